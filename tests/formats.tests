// Passing events and policies between programs.

import bytes
import codec
import json
import tracesample { Event, Policy, Request, Threshold }

const sent = `{"request":{"id":"a","randomness":72057594037927935},"id":2,"ancestors":[1],`
  + `"kind":"query","size":40,"threshold":{"cutoff":54043195528445952},"payload":"select"}`

test "an event keeps its weight and its exact random integer in JSON" {
  root = Event.new(Request { id: "a", randomness: (1 << 56) - 1 }, 1, "http", Text("GET /"))
  event = try root.child(2, "query", "select", size: 40).thinned(Threshold.one_in(4))
  expect json.encode(event) == sent
  expect json.decode<Event<Text>>(sent) == event
}

test "an event that couldn't have passed its own threshold is refused" {
  forged = sent.replace("72057594037927935", each("54043195528445951", "-1", "72057594037927936"))
  expect json.decode<Event<Text>>(forged) fails json.Error { .. }
}

// Whichever byte is damaged, it can't make an event that its own threshold would have dropped.
test "the same goes for bytes" {
  threshold = Threshold.one_in(4)
  request = Request { id: "a", randomness: threshold.cutoff }
  event = try Event.new(request, 1, "http", Text("GET /")).thinned(threshold)
  whole = bytes.encode(event)
  for at in 0..whole.size {
    for byte in 0..256 {
      var damaged = copy whole
      damaged[at] = u8(byte)
      if bytes.try_decode<Event<Text>>(damaged) is some(forged) {
        expect forged.request.randomness >= forged.threshold.cutoff
      }
    }
  }
}

test "an event with no threshold is refused, rather than given a weight of 1" {
  bare = sent.replace(`"threshold":{"cutoff":54043195528445952},`, "")
  expect json.decode<Event<Text>>(bare) fails json.Error { .. }
}

// A round trip still passes if a field is renamed, but another stage may run an earlier version.
test "an event that an earlier version wrote as bytes is read" {
  stored = try codec.from_hex(
    "871837503baa44d85d14a8c1bafcfa82d85d676141611effffffffffffff4571756572794673656c656374"
      + "02410181429a1e000000000000c01828"
  )

  expect bytes.try_decode<Event<Text>>(stored) == json.decode<Event<Text>>(sent)
}

const policy_sent = `{"others":{"cutoff":54043195528445952},"kinds":{"error":{"cutoff":0}}}`

test "a policy that an earlier version wrote is read" {
  policy = Policy {
    others: Threshold.one_in(4),
    kinds: Map.of_pairs([("error", Threshold.keep_all())]),
  }

  stored = try codec.from_hex("8257eaddfb81429a1e000000000000c062456572726f7281429a00")
  expect bytes.try_decode<Policy>(stored) == policy
  expect json.decode_strict<Policy>(policy_sent) == policy
  expect json.encode(policy) == policy_sent
}

test "a strict reading refuses a policy whose kinds are misspelled" {
  expect json.decode_strict<Policy>(policy_sent.replace("kinds", "kind")) fails json.Error { .. }
}

test "any event reads back" (event: Event<Text>) {
  expect json.decode<Event<Text>>(json.encode(event)) == event
  expect bytes.try_decode<Event<Text>>(bytes.encode(event)) == event
}

test "any policy reads back" (policy: Policy) {
  expect json.decode<Policy>(json.encode(policy)) == policy
  expect bytes.try_decode<Policy>(bytes.encode(policy)) == policy
}
