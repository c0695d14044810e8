# Reviews

## 2027-01-07, at ffbd592
One bug was found: some programs that import the package can't be released. No answer was found that breaks the package's stated rules, and nothing panicked.

### What was tried
All of it ran in separate projects that added the package with `stet add`.
- 150,000 random pairs of streams, with ties, rates of 0 and 1, ids near 2^64, odd kinds, repeats, conflicts and cycles. A store's refusals were compared with `rebuild` and with an independent search for cycles, merges with one store that got both streams, and saved stores with their originals. Stores were also merged with themselves.
- On the same streams: screening, filling in ancestry and then thinning, sparing with the list reversed and doubled, and the same budget twice.
- Estimates of known counts with errors spared, over 20,000 runs at each of four budgets. They were right on average, unless the errors overran the budget (question 1).
- Screening, rebuilding, estimates, both budgets, stores and saving, on 400,000 events: all tied, each of its own kind, and in one wide or branching request. None took much over a second.
- Sizes and budgets of 2^56, payloads that are NaN or none, odd text in JSON, and saved bytes cut short at every length.
- `stet prove` and `stet release` of an importing program, with several types of payload.

### Bug: a program can't be released if it rebuilds events whose payloads hold a float
**Input.** In a new project (`stet new . tool empty`), add the package as README.md says, and run `stet release` on this src/main.stet:

```stet
import local/tracesample { Event, Request }

fn main() {
  event = Event<F64>.new(Request { id: "a", randomness: 4 }, 1, "http", 0.5)
  Console.print("{tracesample.rebuild([event]).size}")
}
```

**The right answer** is a release that prints 1, as `stet run` does. SPEC.md asks for a package that other programs import, and README.md allows "a payload of any type". A duration held as a float is an ordinary payload, and every estimate needs `rebuild`.

**What it did.** No release was built:

```
deps/local.tracesample/trees.stet:89: not proved: its proof doesn't get past `layout_of`, and Stet can't say why.
release: FAILED: the claim at deps/local.tracesample/trees.stet:89 isn't proved.
```

- It fails in the same way with `data Span { name: Text, ms: F64 }` or `Frozen<F64>` as the payload, with `with_full_ancestry` in place of `rebuild`, and for the program in slow/importing.sh. That script passes, since it only runs `stet prove`.
- `stet prove` fails too, once the program has any claim of its own, even an unrelated one. That much was known, but not that a release fails with no claims at all.
- Releases succeed with `Int`, `Text`, `Map<Text, Text>` or a record with a `Duration` as the payload, and for `screen` with floats.
- Stet's message says that this may be a gap in Stet itself.

### For the owner to decide
README.md or NOTES.md names each of these, so they aren't counted as bugs. Each was seen, and could hurt a user.

1. **Should spared errors be able to push out everything else?** This is the open question in NOTES.md. On README.md's batch of 200,000 requests, with a budget of 400 kB and errors spared, no root was left. Roots were estimated as 0, with a standard error of 0, and the call reported nothing amiss. The lowered policy kept other kinds at 1 in 142,000, so it kept no root of the same batch even with a budget of 100 MB. A burst of errors is just when the other counts are wanted.
2. **Should one event that can never fit cost the others their places?** A store of 100 MB held 201,000 events, in 40 MB. It was offered one event of 100 MB and a byte, whose integer was 99% of the way up. The outcome was a plain `:dropped`, and 1,998 events were left, with rates that never recover. Likewise, one error larger than a budget of 2 MB, whose integer was 90% of the way up, left 109 of 1,000 spared errors.
3. **Should a store be this slow on a deep request?** A chain of 100,000 events that each name only their parent, such as the steps of a long job, took 210 s to offer in order. `screen` and `rebuild` together took 0.06 s. Reading the store back costs as much again, as seen on a chain of 20,000.
4. **Should a plain resend set a thinned request aside?** That same batch was thinned to 2 MB, and the survivors were screened together with a resend of the original. All 9,852 requests that had survived were set aside as conflicts, and no event counted as a repeat. A store takes such a resend as repeats.
5. **May `with_full_ancestry` make a right tree wrong?** Take events with these ancestors: 1 has `[]`, 2 has `[1]`, 4 has `[1, 3]` and 5 has `[2, 4]`. If a stage drops 4, then 5 is rebuilt under 2, which is right. If ancestry is filled in first, 5 gets `[2, 1, 3, 4]`, and is rebuilt under 1, though event 2 says that it's below 1. It takes a missing event, and lists that leave out different ancestors.
