# Reviews

## 2027-01-07, at ffbd592
One bug was found: some programs that import the package can't be released. No answer was found that breaks the package's stated rules, and nothing panicked.

### What was tried
All of it ran in separate projects that added the package with `stet add`.
- 150,000 random pairs of streams, with ties, rates of 0 and 1, ids near 2^64, odd kinds, repeats, conflicts and cycles. A store's refusals were compared with `rebuild` and with an independent search for cycles, merges with one store that got both streams, and saved stores with their originals. Stores were also merged with themselves.
- On the same streams: screening, filling in ancestry and then thinning, sparing with the list reversed and doubled, and the same budget twice.
- Estimates of known counts with errors spared, over 20,000 runs at each of four budgets. They were right on average, unless the errors overran the budget (question 1).
- Screening, rebuilding, estimates, both budgets, stores and saving, on 400,000 events: all tied, each of its own kind, and in one wide or branching request. None took much over a second.
- Sizes and budgets of 2^56, payloads that are NaN or none, odd text in JSON, and saved bytes cut short at every length.
- `stet prove` and `stet release` of an importing program, with several types of payload.

### Bug: a program can't be released if it rebuilds events whose payloads hold a float
**Input.** In a new project (`stet new . tool empty`), add the package as README.md says, and run `stet release` on this src/main.stet:

```stet
import local/tracesample { Event, Request }

fn main() {
  event = Event<F64>.new(Request { id: "a", randomness: 4 }, 1, "http", 0.5)
  Console.print("{tracesample.rebuild([event]).size}")
}
```

**The right answer** is a release that prints 1, as `stet run` does. SPEC.md asks for a package that other programs import, and README.md allows "a payload of any type". A duration held as a float is an ordinary payload, and every estimate needs `rebuild`.

**What it did.** No release was built:

```
deps/local.tracesample/trees.stet:89: not proved: its proof doesn't get past `layout_of`, and Stet can't say why.
release: FAILED: the claim at deps/local.tracesample/trees.stet:89 isn't proved.
```

- It fails in the same way with `data Span { name: Text, ms: F64 }` or `Frozen<F64>` as the payload, with `with_full_ancestry` in place of `rebuild`, and for the program in slow/importing.sh. That script passes, since it only runs `stet prove`.
- `stet prove` fails too, once the program has any claim of its own, even an unrelated one. That much was known, but not that a release fails with no claims at all.
- Releases succeed with `Int`, `Text`, `Map<Text, Text>` or a record with a `Duration` as the payload, and for `screen` with floats.
- Stet's message says that this may be a gap in Stet itself.

### For the owner to decide
README.md or NOTES.md names each of these, so they aren't counted as bugs. Each was seen, and could hurt a user.

1. **Should spared errors be able to push out everything else?** This is the open question in NOTES.md. On README.md's batch of 200,000 requests, with a budget of 400 kB and errors spared, no root was left. Roots were estimated as 0, with a standard error of 0, and the call reported nothing amiss. The lowered policy kept other kinds at 1 in 142,000, so it kept no root of the same batch even with a budget of 100 MB. A burst of errors is just when the other counts are wanted.
2. **Should one event that can never fit cost the others their places?** A store of 100 MB held 201,000 events, in 40 MB. It was offered one event of 100 MB and a byte, whose integer was 99% of the way up. The outcome was a plain `:dropped`, and 1,998 events were left, with rates that never recover. Likewise, one error larger than a budget of 2 MB, whose integer was 90% of the way up, left 109 of 1,000 spared errors.
3. **Should a store be this slow on a deep request?** A chain of 100,000 events that each name only their parent, such as the steps of a long job, took 210 s to offer in order. `screen` and `rebuild` together took 0.06 s. Reading the store back costs as much again, as seen on a chain of 20,000.
4. **Should a plain resend set a thinned request aside?** That same batch was thinned to 2 MB, and the survivors were screened together with a resend of the original. All 9,852 requests that had survived were set aside as conflicts, and no event counted as a repeat. A store takes such a resend as repeats.
5. **May `with_full_ancestry` make a right tree wrong?** Take events with these ancestors: 1 has `[]`, 2 has `[1]`, 4 has `[1, 3]` and 5 has `[2, 4]`. If a stage drops 4, then 5 is rebuilt under 2, which is right. If ancestry is filled in first, 5 gets `[2, 1, 3, 4]`, and is rebuilt under 1, though event 2 says that it's below 1. It takes a missing event, and lists that leave out different ancestors.

## 2027-01-07, at b379c4b
No new bug was found. The bug above is still there: its program still can't be released.

### What was tried
This review looked where the last one didn't, again from separate projects that added the package.
- Estimates after several steps: ten budgets in a row of each kind, three stores merged, stores' events joined or offered to another, and a store flushed again and again. Six known counts and sums, with conditions such as "exactly two queries", were right on average over 3,000 runs each. The truth was within two standard errors at least 93% of the time.
- 100,000 small stores merged into one, which took about a second and gave just what `thin_in_proportion` does.
- JavaScript and Wasm builds, on 300 random batches with the largest ids and very large sizes. Their policies, estimates and saved bytes were the same as the native build's.
- Releases of README.md's three programs, of the package, and of importers with seven more types of payload, among them a `unique` one and a recursive one. Also of importers that save stores, share one among eight tasks, or have a claim of their own. All passed. So did one with floats that uses screening, both budgets and a store, but doesn't rebuild.
- A saved store of over 2 GB, as bytes and as JSON, and one whose payload was upgraded to a new version. All read back. Even adding an optional field to the payload makes Stet ask for a `stet accept` with `Store:same`, which a saved list of events doesn't need.
- Time on inputs meant to be slow: a chain and a cycle of a million events with patchy lists, ids that differ only in their high bits, and 500,000 conflicts over one id. No call took 2 s, apart from stores on deep trees (question 10).
- Changing a threshold, a random integer or a budget by `..` or `swap`. None of it compiles.

### For the owner to decide
README.md or NOTES.md names the gap behind each of these, so they aren't counted as bugs. Each was seen, and could hurt a user. The numbers go on from those above.

6. **Should a budget notice integers that are too narrow?** README.md warns that "nearly nothing would pass", but that isn't what happens with a policy that keeps all. With 32-bit integers, 200,000 requests of size 200 and a budget of 2 MB, a store and both budgets kept the usual 10,000. They were estimated as 10,000, with a standard error of 0.02. With 53 bits, which is all that a JavaScript number holds exactly, it was 11,348 with a standard error of 39. The sample looks healthy, and the count is about a twentieth of the truth.
7. **How should a store take events that name only their parents?** Most tracers' do, and `with_full_ancestry` has to come before thinning, which a store does as each event arrives. Each of 10,000 requests had a root, an rpc below it and a query below that, and rpcs were kept at 1 in 10. From a store with room to spare, 8,999 trees came back in two pieces, even with ancestry filled in afterward. With the batch calls, none did. The advice on choosing a store doesn't mention this.
8. **Should merging a small store shrink a large one for good?** A store of 100 MB held 200,000 events, in 40 MB. Merging in an empty store of 1 MB left 5,000 events and a budget of 1 MB, and the call returned an empty list. So a central store can't be larger than the smallest that's merged into it. Offering it the other's `events()` avoids that, and gave right estimates.
9. **Should one long job be able to use up the memory?** `with_full_ancestry` took 3 GB for a chain of 20,000 events that name only their parents, four times what 10,000 took. At that rate 60,000 would take 27 GB, which wasn't tried. `screen` doesn't set such a request aside, and the call has no limit on depth.
10. **Should a store be this slow when lists of ancestors are capped?** This adds to question 3. A request of 100,000 events, nearly all at a depth of 200, took 1 s to offer with full lists. With only the last 50 ancestors in each, it took 14 s, and 16 s more to save and read back. `rebuild` took 0.07 s.
11. **Should a later copy with another payload be dropped as a repeat?** A span was sent as it began, with a duration of 0, and again as it ended, with 80. `screen` counted one repeat and set nothing aside, and the total duration was estimated as 0.
12. **Should a saved store have a checksum?** Each bit of a saved store of 20 events was flipped in turn. Of 6,432 damaged copies, 3,413 were read. In 41 the estimate of 998 requests moved by more than 1, and at worst by 177.
