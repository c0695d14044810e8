// A request's random integer, the thresholds that it has to pass, and the shares that lower those.

must only panic explicitly

// How many different random integers there are. OpenTelemetry uses the same 56 bits.
pub const outcomes = 1 << 56

// A request's random integer. It has to be drawn evenly from this whole range, or the rates and
// the estimates will be wrong.
pub type Randomness = Int where 0 <= it < outcomes

// The least random integer that a threshold lets through. The largest lets none through.
pub type Cutoff = Int where 0 <= it <= outcomes

// How much of each rate a budget leaves. It has a part for each random integer, so it can lower a
// rate of 1 to any other.
pub const whole_share = outcomes
pub type Share = Int where 0 <= it <= whole_share

// A sampling rate, held as an integer so that every stage makes exactly the same decision.
pub data Threshold { cutoff: Cutoff }

// A rate that no threshold stands for.
pub type BadRate = out_of_range | too_small

BadRate is Shown {
  fn text(self) -> Text {
    match self {
      :out_of_range => "a sampling rate must be between 0 and 1"
      :too_small => "a sampling rate must be 0, or at least 1 in 2^56"
    }
  }
}

pub fn Threshold.keep_all() -> Threshold {
  claim every randomness: Randomness { result.keeps(randomness) }

  Threshold { cutoff: 0 }
}

pub fn Threshold.keep_none() -> Threshold {
  claim every randomness: Randomness { not result.keeps(randomness) }

  Threshold { cutoff: outcomes }
}

// Returns the threshold that comes closest to keeping one request in `count`.
pub fn Threshold.one_in(count: Int) -> Threshold fails BadRate {
  claim fails == (count < 1 or count > outcomes)
  claim if succeeds {
    2 * ((outcomes - result.cutoff) * count - outcomes).abs() <= count
  }

  if count < 1 { fail :out_of_range }
  if count > outcomes { fail :too_small }
  Threshold { cutoff: outcomes - (outcomes + count / 2) / count }
}

// Returns the threshold that comes closest to keeping this share of requests, from 0 to 1.
pub fn Threshold.from_rate(rate: F64) -> Threshold fails BadRate {
  if not 0.0 <= rate <= 1.0 { fail :out_of_range }
  scaled = rate * F64(outcomes)

  // Rounding such a rate would either keep nothing, or keep far more than was asked for.
  if 0.0 < scaled < 1.0 { fail :too_small }
  passing = scaled.round().to_int(0, outcomes) else panic("the rate is between 0 and 1")
  Threshold { cutoff: outcomes - passing }
}

pub fn Threshold.keeps(self, randomness: Randomness) -> Bool {
  // The laws of stages are worded with this function, so it needs a claim of its own.
  claim result == (randomness >= @cutoff)

  randomness >= @cutoff
}

// Returns whichever of the two keeps less.
pub fn Threshold.stricter(self, other: Threshold) -> Threshold {
  claim result == self or result == other
  claim every randomness: Randomness {
    result.keeps(randomness) == (@keeps(randomness) and other.keeps(randomness))
  }

  Threshold { cutoff: max(@cutoff, other.cutoff) }
}

// The share of requests that pass, from 0 to 1.
pub fn Threshold.rate(self) -> F64 { F64(outcomes - @cutoff) / F64(outcomes) }

// How many events each one that passed stands for. It's infinite if nothing can pass.
pub fn Threshold.weight(self) -> F64 {
  claim if @cutoff < outcomes { @is_balanced_by(result) }

  F64(outcomes) / F64(outcomes - @cutoff)
}

// At this weight, the random integers that pass stand for all that there are, apart from rounding.
pub spec fn Threshold.is_balanced_by(self, weight: F64) -> Bool {
  (weight * F64(outcomes - @cutoff) / F64(outcomes) - 1.0).abs() <= 1e-14
}
