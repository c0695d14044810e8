#!/bin/sh
# A program that feeds a store and rebuilds its events passes `stet prove`, even if its payloads hold
# floats. It wouldn't if the store's rules were claims on its types (see core/holdings.stet).
# Run it from the top of the package. It can take a minute, since `stet add` proves the package.
set -eu
package=$PWD
project=$(mktemp -d)
trap 'rm -r "$project"' EXIT
cd "$project"

stet new . tool empty
rm -f src/*.tests
stet add "$package" local/tracesample
cat > src/main.stet <<'END'
import local/tracesample { Event, Policy, Request, Store, Threshold }

fn main() {
  var store = Store<F64>.new(Policy { others: Threshold.keep_all() }, 50)
  _ = store.offer(Event<F64>.new(Request { id: "a", randomness: 4 }, 1, "http", 0.5))
  _ = store.merge(store)
  Console.print("{tracesample.rebuild(store.events()).size}")
}
END
stet prove
