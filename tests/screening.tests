// Screening a batch for repeats and bad requests.

import random
import tracesample {
  Conflict, ConflictReason, Event, Screened, SetAside, Threshold, rebuild, screen, thin,
  with_full_ancestry,
}
import ./helpers/flaws { Sent }
import ./helpers/samples { Draw, Receipt, Stage, from_eighth, past_one_in, policy_of, request_of }

fn root_of(request_id: Str, kind: Str = "http") -> Event<Text> {
  Event.new(request_of(request_id, 7), 1, kind, "")
}

fn aside(reason: ConflictReason, events: List<Event<Text>>) -> SetAside<Text> {
  SetAside { conflict: Conflict { request_id: events[0].request.id, reason }, events }
}

test "resent events are dropped, and the first copy's payload stays" {
  (a, b) = (root_of("A"), root_of("B"))
  (first, second) = (a.child(2, "query", "first"), a.child(2, "query", "second"))
  screened = screen([a, first, b, second, a])
  expect screened == Screened { events: [a, first, b], repeats: 2, set_aside: [] }

  traces = rebuild(screened.events)
  expect traces.size == 2 and traces[0].nodes[1].event.payload == "first"
}

test "each bad request is set aside with its own conflict, in order of first appearance" {
  (c, other_c, d, f) = (root_of("C"), root_of("C", "query"), root_of("D"), root_of("F"))
  other_d = Event.new(request_of("D", 6), 2, "http", "")
  e = Event.new(request_of("E", 7), 1, "http", "", ancestors: [1])
  expect screen([c, f, d, other_c, other_d, e, f]) == Screened {
    events: [f],
    repeats: 1,
    set_aside: [
      aside(:duplicate_event(1), [c, other_c]),
      aside(:mixed_randomness, [d, other_d]),
      aside(:circular_ancestry, [e]),
    ],
  }
}

test "a request that's set aside keeps its repeats, and they aren't counted" {
  g = root_of("G")
  batch: List<Event<Text>> = [g, g, try g.thinned(Threshold.one_in(2)), root_of("G", "query")]
  expect screen(batch)
    == Screened { events: [], repeats: 0, set_aside: [aside(:duplicate_event(1), batch)] }
}

fn with_payload(payload: Str) -> Event<Text> { Event.new(request_of("A", 7), 1, "http", payload) }

test "the copy with the loosest threshold stays in its own place, and the first among equals" {
  (a, b, c) = (past_one_in(4, with_payload("a")), with_payload("b"), with_payload("c"))
  screened = screen([a, root_of("B"), b, c])
  expect screened == Screened { events: [root_of("B"), b], repeats: 2, set_aside: [] }
  expect screened.events[1].weight() == 1.0

  half = past_one_in(2, b)
  expect screen([half, a]) == Screened { events: [half], repeats: 1, set_aside: [] }
  expect half.weight() == 2.0
}

test "a copy with another threshold is still a conflict if it differs in more" {
  larger = Event.new(request_of("A", 7), 1, "http", "", size: 11)
  batch: List<Event<Text>> = [past_one_in(2, root_of("A")), past_one_in(4, larger)]
  expect screen(batch)
    == Screened { events: [], repeats: 0, set_aside: [aside(:duplicate_event(1), batch)] }
}

test "a request first appears with its first event, even if that's a repeat" {
  (a, b) = (root_of("A"), root_of("B"))
  screened = screen([past_one_in(2, a), b, root_of("B", "query"), a, root_of("A", "query")])
  expect screened.set_aside.map(request => request.conflict.request_id) == ["A", "B"]
}

test "a repeat isn't given as the conflict of a request that has another" {
  looped = Event.new(request_of("a", 7), 1, "http", "", ancestors: [1])
  expect screen([looped, looped]).set_aside == [aside(:circular_ancestry, [looped, looped])]
}

test "an event that differs in more than its payload and threshold isn't a repeat" {
  request = request_of("a", 7)
  first = Event.new(request, 1, "http", "", ancestors: [8, 9])
  (second, reason): (Event<Text>, ConflictReason?) = each(
    (Event.new(request_of("b", 7), 1, "http", "", ancestors: [8, 9]), none),
    (Event.new(request, 2, "http", "", ancestors: [8, 9]), none),
    (Event.new(request_of("a", 6), 1, "http", "", ancestors: [8, 9]), :mixed_randomness),
    (Event.new(request, 1, "http", "", ancestors: [7, 9]), :duplicate_event(1)),
    (Event.new(request, 1, "query", "", ancestors: [8, 9]), :duplicate_event(1)),
    (Event.new(request, 1, "http", "", size: 2, ancestors: [8, 9]), :duplicate_event(1)),
  )

  screened = screen([first, second])
  expect screened.repeats == 0 and screened.set_aside.first()?.conflict.reason == reason
}

expect screen(List<Event<Int>>()) == Screened { events: [], repeats: 0, set_aside: [] }

test "payloads needn't be copied or compared" {
  screened = screen(List.filled_by(3, number => {
    Event.new(request_of("a", 7), 1, "http", Receipt { number })
  }))

  expect screened.repeats == 2 and screened.events.map(event => event.payload.number) == [0]
}

// Each payload is the event's position, which tells the copies apart.
fn batch_of(sent: [Sent]) -> List<Event<Int>> {
  List.filled_by(sent.size, at => {
    (one, flaw) = (sent[at], sent[at].flaw())
    event = Event.new(
      request_of("{one.request}", if flaw == :other_integer { 6 } else { 7 }),
      u64(one.id),
      if flaw == :other_kind { "query" } else { "http" },
      at,
      size: if flaw == :other_size { 2 } else { 1 },
      ancestors: one.ancestors(),
    )

    event.thinned(from_eighth(one.luck % 3)) else panic("it passes")
  })
}

fn without_payload_or_threshold(event: Event<Int>) -> Event<Int> {
  Event.new(event.request, event.id, event.kind, 0, event.size, event.ancestors)
}

fn stays(event: Event<Int>, batch: [Event<Int>]) -> Bool {
  copies = batch.filter(
    other => without_payload_or_threshold(other) == without_payload_or_threshold(event)
  )
  copies.min_by(one => (one.threshold.cutoff, one.payload)) == event
}

// Compares every pair of events, and gives each request to `rebuild` alone.
fn model(batch: [Event<Int>]) -> Screened<Int> {
  staying = batch.filter(event => stays(event, batch))
  var request_ids = List<Text>(), set_aside = List<SetAside<Int>>()
  for event in batch { request_ids.push_unique(event.request.id) }

  for id in request_ids {
    _ = rebuild(staying.filter(event => event.request.id == id)) catch conflict {
      set_aside.push(SetAside { conflict, events: batch.filter(event => event.request.id == id) })
    }
  }

  rest = batch.filter(event => not set_aside.any(request => request.events.has(event)))
  Screened {
    events: rest.filter(event => staying.has(event)),
    repeats: rest.count(event => not staying.has(event)),
    set_aside,
  }
}

test "any batch is screened as a slow model does it, and the good events rebuild" (
  sent: List<Sent>,
) {
  batch = batch_of(sent)
  screened = screen(batch)
  expect screened == model(batch)

  expect rebuild(screened.events).sum(trace => trace.nodes.size) == screened.events.size
  expect with_full_ancestry(screened.events).size == screened.events.size
  expect screen(screened.events) == Screened { events: screened.events, repeats: 0, set_aside: [] }
}

// Three requests, each with an event of each kind. An event's payload tells it from the others.
fn good_events(draws: [Draw; 3]) -> List<Event<Int>> {
  var events = List<Event<Int>>()
  for number, draw in draws {
    root = Event.new(request_of("{number}", draw), 1, "http", 3 * number)
    query = root.child(2, "query", 3 * number + 1)
    events += [root, query, query.child(3, "error", 3 * number + 2)]
  }

  events
}

test "good events that came by several routes are left as the most generous would leave them" (
  draws: [Draw; 3],
  routes: List<Stage>,
  seed: u64,
) {
  originals = good_events(draws)
  var batch = routes.flat_map(stage => thin(originals, policy_of(stage))), rng = random.new(seed)
  rng.shuffle(edit batch)

  // An event arrives if it gets through any route, so that's the chance that it has to stand for.
  least = List.filled_by(3, kind => routes.map(stage => stage[kind]).min() else 8)
  generous = policy_of([least[0], least[1], least[2]])

  screened = screen(batch)
  expect screened.set_aside == []
  expect screened.events.sorted_by(event => event.payload) == thin(originals, generous)
  expect screened.repeats == batch.size - screened.events.size
}
