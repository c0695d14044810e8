// The terms and lemmas that the claims in ancestry.stet use. None of this is built into a program.

part of tracesample

pub spec fn all_events<T: Owned>(traces: [Trace<T>]) -> [Event<T>] {
  traces.flat_map(trace => events_of(trace.nodes))
}

pub spec fn without_ancestors<T: Owned>(events: [Event<T>]) -> [Event<T>] {
  events.map(event => event.without_ancestors())
}

// It's the same event, and still lists every ancestor that it was given.
pub spec fn keeps_ancestors<T: Owned>(event: Event<T>, given: Event<T>) -> Bool {
  event.request == given.request
    and event.id == given.id
    and every id in given.ancestors { event.ancestors.has(id) }
}

spec fn all_keep_ancestors<T: Owned>(events: [Event<T>], given: [Event<T>]) -> Bool {
  events.size == given.size and every at, event in events { keeps_ancestors(event, given[at]) }
}

proof fn traces_hold_every_event<T: Owned>(traces: [Trace<T>], events: [Event<T>]) {
  require traces.all_distinct(trace => trace.request.id)
  require every event in events {
    any trace in traces { trace.request.id == event.request.id }
  }

  require every trace in traces { is_trace_of(trace, in_request(events, trace.request.id)) }

  claim is_permutation(all_events(traces), events)

  prove every event in all_events(traces) + events {
    all_events(traces).count_of(event) == events.count_of(event)
  } by {
    counted_in_its_own_trace(traces, events, event)
  }
}

// Only its own request's trace has an event, and has it as often as it was given.
proof fn counted_in_its_own_trace<T: Owned>(
  traces: [Trace<T>],
  events: [Event<T>],
  event: Event<T>,
) {
  require traces.all_distinct(trace => trace.request.id)
  require every trace in traces {
    is_permutation(events_of(trace.nodes), in_request(events, trace.request.id))
  }

  spec has_trace = any trace in traces { trace.request.id == event.request.id }
  claim all_events(traces).count_of(event) == if has_trace { events.count_of(event) } else { 0 }

  if traces.last() is some(last) {
    earlier = traces[..traces.size - 1]
    counted_in_its_own_trace(earlier, events, event)
  }
}
