// Screens a budget's survivors together with a resend of the originals. No request is lost.

import tracesample { thin_in_proportion }
import ./helpers/batches { estimate_of, keep_all, requests, roots }

fn main() {
  originals = roots()
  lowered = thin_in_proportion(originals, keep_all(), 2_000_000)
  screened = tracesample.screen(lowered.events + originals)
  if screened.events != originals or screened.repeats != 10_000 or screened.set_aside.size > 0 {
    panic("the survivors should be repeats of the originals")
  }

  if estimate_of(screened.events).value != F64(requests) { panic("the count should be exact") }
  if thin_in_proportion(screened.events, lowered.policy, 2_000_000).events != lowered.events {
    panic("the next budget should have the same survivors, with the same weights")
  }
}
