import system { FakeLog, FakeStdout }

const expected = """
  61777 events, 8646 after two stages, 8271 in 2 MB

  checkout-43:
    POST /checkout, weight 4.0
      insert charge, weight 10.0 (below 1 dropped)
        deadlock, weight 1.6
      insert again, weight 2.0 (below 1 dropped)

                                       true  estimated
  requests                            20000  20072 ± 480
  errors                               1047  1084 ± 52
  milliseconds in queries            489910  494390 ± 24257
  requests with an error and a retry    730  762 ± 55
  requests with an error, no retry      317  322 ± 44

  """

test "the demo prints a tree, and estimates that are close to the truth" {
  set_time_limit(120s)
  var stdout = FakeStdout.new()
  code = with Console = edit stdout, Log = FakeLog.new() { main() }
  expect code == 0
  expect stdout.out.utf8_lossy() == expected
}
