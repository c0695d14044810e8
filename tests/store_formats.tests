// Saving a store and reading it back.

import bytes
import codec
import json
import tracesample { Event, Store }
import ./helpers/flaws { Sent }
import ./helpers/samples { all, dump_policy, keep_all, request, root }
import ./helpers/stores { full_store, holding, store_of, stream_of, view, weights }

type Format = as_json | as_bytes

fn read_back(store: Store<Int>, format: Format) -> Store<Int> {
  match format {
    :as_json => json.decode_strict<Store<Int>>(json.encode(store))
    :as_bytes => bytes.try_decode<Store<Int>>(bytes.encode(store)) else panic("it should be read")
  }
}

test "a store that's read back carries on as the original would" {
  var store = read_back(full_store(), each(Format.all))
  expect view(store) == view(full_store())
  expect store.offer(root(1)) == :repeat and store.offer(root(3)) == :dropped
  expect store.offer(Event.new(request(2), 3, "query", 0, size: 5)) == :dropped
  expect view(store) == holding(50, dump_policy(all / 4 - 1, all / 8 - 1), [root(1)])
  expect weights(store) == ["4.00"]
}

const saved =
  `{"starting_policy":{"others":{"cutoff":0},"kinds":{"dump":{"cutoff":36028797018963968}}},`
    + `"budget":50,"share":27021597764222975,"events":[`
    + `{"request":{"id":"1","randomness":63050394783186944},"id":2,"ancestors":[1],"kind":"dump",`
    + `"size":30,"threshold":{"cutoff":58546795155816449},"payload":0},`
    + `{"request":{"id":"1","randomness":63050394783186944},"id":1,"ancestors":[],"kind":"http",`
    + `"size":10,"threshold":{"cutoff":45035996273704961},"payload":0},`
    + `{"request":{"id":"2","randomness":54043195528445952},"id":1,"ancestors":[],"kind":"http",`
    + `"size":10,"threshold":{"cutoff":45035996273704961},"payload":0}]}`

// It has a budget of 15, and was offered roots 1 and 2.
const saved_hex =
  "84f155329981995cf11effffffffffff3f0f8257eaddfb81429a00624464756d7081429a1e00000000"
    + "000080a1071837503baa44d85d14a8c1bafcfa82d85d676141311e000000000000e04468747470000140"
    + "81429a1e010000000000c00a"

// A round trip still passes if a field is renamed, but a file may come from an earlier version.
test "a store that an earlier version wrote is read" {
  expect json.encode(full_store()) == saved
  expect view(json.decode<Store<Int>>(saved)) == view(full_store())

  stored = try bytes.try_decode<Store<Int>>(try codec.from_hex(saved_hex))
  expect view(stored) == view(store_of(15, [root(1), root(2)]))
}

test "a store is refused if its events overrun its budget, fail its policy or wouldn't rebuild" {
  (good, bad) = each(
    (`"budget":50`, `"budget":49`),
    (`"share":27021597764222975`, `"share":18014398509481983`),
    (`"dump":{"cutoff":36028797018963968}`, `"dump":{"cutoff":72057594037927936}`),
    (`"id":2,"ancestors":[1]`, `"id":1,"ancestors":[]`),
    (`"id":"2"`, `"id":"1"`),
    (`"id":"2","randomness":54043195528445952`, `"id":"1","randomness":63050394783186944`),
    (`"ancestors":[]`, `"ancestors":[2]`),
  )

  var message = ""
  _ = json.decode<Store<Int>>(saved.replace(good, bad)) catch error { message = "{error}" }
  expect message.contains("fit its budget, pass its current policy and rebuild")
}

test "a store is refused if its last event would fit only by pushing out an earlier one" {
  written = json.encode(store_of(20, [root(2), root(1)], keep_all()))
  store = json.decode<Store<Int>>(written)
  expect store.events() == [root(2), root(1)] and weights(store) == ["1.00", "1.00"]

  smaller = written.replace(`"budget":20`, `"budget":19`)
  expect json.decode<Store<Int>>(smaller) fails json.Error { .. }
}

test "a store is refused if its share is missing or impossible" {
  share = each("", `"share":-1,`, `"share":72057594037927937,`)
  expect json.decode<Store<Int>>(
    saved.replace(`"share":27021597764222975,`, share)
  ) fails json.Error { .. }
}

test "whichever byte is damaged, a store that's read fits and rebuilds" {
  whole = bytes.encode(full_store())
  for at in 0..whole.size {
    for change in [1, 2, 3, 16, 128, 255] {
      var damaged = copy whole
      damaged[at] ^= u8(change)
      forged = bytes.try_decode<Store<Int>>(damaged) else continue
      expect forged.events().sum(event => event.size) == forged.size() <= forged.budget
      expect tracesample.rebuild(forged.events()) succeeds
    }
  }
}

test "any store that's read back behaves as the original does, in offers and merges" (
  sent: [List<Sent>; 3],
  budgets: [u8; 2],
  shaved: [u8; 2],
  format: Format,
) {
  // At these rates, lowering the policy has to round.
  policy = dump_policy(all - shaved[0], all / 3 * 2 - shaved[1])
  var original = store_of(budgets[0], stream_of(sent[0]), policy)
  var store = read_back(original, format)
  expect view(store) == view(original)

  other = store_of(budgets[1], stream_of(sent[1], first: 1000), policy)
  var with_original = copy other, with_store = copy other
  expect with_store.merge(store) == with_original.merge(original)
  expect view(with_store) == view(with_original)

  for event in stream_of(sent[2], first: 2000) {
    expect store.offer(event) == original.offer(event) and view(store) == view(original)
  }

  expect store.merge(other) == original.merge(other) and view(store) == view(original)
}
