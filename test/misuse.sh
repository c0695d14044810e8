#!/bin/sh
# A program that imports the package can't change an event's threshold or its random integer. If it
# could, the weight would no longer say what the event had passed.
set -eu
mkdir -p tmp/misuse
trap 'rm -r tmp/misuse' EXIT

check() {
  cat > tmp/misuse/main.stet <<END
import tracesample

fn main() {
  request = tracesample.Request { id: "a", randomness: 0 }
  var event = tracesample.Event<Int>.new(request, 1, "http", 0)
  $1
  Console.print("{event.weight()}")
}
END
  stet check tmp/misuse/main.stet > tmp/misuse/report 2>&1
}

expect_refused() {
  if check "$1" || ! grep -q "readonly" tmp/misuse/report; then
    echo "This should be refused for writing a readonly field: $1"
    cat tmp/misuse/report
    exit 1
  fi
}

# The same program is accepted when it changes a field that's open to it.
check 'event.size = 2' || { cat tmp/misuse/report; exit 1; }

expect_refused 'event.threshold = tracesample.Threshold.keep_all()'
expect_refused 'event.request.randomness = 5'
