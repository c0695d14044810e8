#!/bin/sh
# Programs that import the package pass `stet prove` and are released, even if their payloads hold
# floats. Each proves some of the package's claims again, for its own payloads.
# Run it from the top of the package. It can take minutes, since `stet add` proves the package.
set -eu
package=$PWD
project=$(mktemp -d)
trap 'rm -r "$project"' EXIT
cd "$project"

stet new . tool empty
rm -f src/*.tests
stet add "$package" local/tracesample

# Reads a program from standard input.
expect_release_to_print_1() {
  cat > src/main.stet
  stet prove
  stet release
  printed=$(out/main)
  if [ "$printed" != 1 ]; then
    echo "The release should print 1, but printed: $printed"
    exit 1
  fi
}

expect_release_to_print_1 <<'END'
import local/tracesample { Event, Request }

fn main() {
  event = Event<F64>.new(Request { id: "a", randomness: 4 }, 1, "http", 0.5)
  Console.print("{tracesample.rebuild([event]).size}")
}
END

expect_release_to_print_1 <<'END'
import local/tracesample { Event, Request }

data Span { name: Text, ms: F64 }

fn half(count: Size) -> Int {
  claim result <= count

  count / 2
}

fn main() {
  event = Event.new(Request { id: "a", randomness: 4 }, 1, "http", Span { name: "GET", ms: 0.5 })
  traces = tracesample.rebuild(tracesample.with_full_ancestry([event]))
  Console.print("{half(2 * traces.size)}")
}
END

expect_release_to_print_1 <<'END'
import local/tracesample { Event, Policy, Request, Store, Threshold }

fn main() {
  var store = Store<F64>.new(Policy { others: Threshold.keep_all() }, 50)
  _ = store.offer(Event<F64>.new(Request { id: "a", randomness: 4 }, 1, "http", 0.5))
  _ = store.merge(store)
  Console.print("{tracesample.rebuild(store.events()).size}")
}
END
