test "a kind that isn't listed gets the threshold for others" {
  policy = Policy {
    others: Threshold.one_in(10),
    kinds: Map.of_pairs([("error", Threshold.keep_all()), ("debug", Threshold.keep_none())]),
  }

  expect policy.threshold("error") == Threshold.keep_all()
  expect policy.threshold("debug") == Threshold.keep_none()
  expect policy.threshold(each("query", "Error", "")) == Threshold.one_in(10)
}

test "two stages give each kind its stricter threshold, whichever of them lists it" {
  agent = Policy {
    others: Threshold.one_in(4),
    kinds: Map.of_pairs([("error", Threshold.keep_all()), ("cache", Threshold.one_in(100))]),
  }

  collector = Policy {
    others: Threshold.one_in(2),
    kinds: Map.of_pairs([("query", Threshold.keep_all()), ("cache", Threshold.one_in(20))]),
  }

  both = agent.then(collector)
  expect both.threshold("error") == Threshold.one_in(2)
  expect both.threshold("cache") == Threshold.one_in(100)
  expect both.threshold(each("query", "unlisted")) == Threshold.one_in(4)
  expect both == collector.then(agent)
}
