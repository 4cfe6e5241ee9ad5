// Whether a sample was detected, and how little could have been. Both figures allow 5% of errors.
import ./statistics { Tally }

// A background is low if it's under the listed one by more than this factor.
const low_factor = 10.0

// With fewer counts predicted than this, a working detector may well give a low background.
const least_prediction_to_doubt = 10.0

// The figures are in counts per second.
pub data Detection {
  decision_level: F64,
  detection_limit: F64,
  is_detected: Bool,
  has_low_turn: Bool,
  has_too_low_turn: Bool,  // A turn is low, and chance doesn't explain it.
}

// The tests below compare rates, and not counts. A product with the listed rate could round across
// a tie, or down to zero, which would pass a detector that counts nothing.
fn per_second(counts: F64, time: Duration) -> F64 { counts * 1e6 / F64(time.micros()) }

fn is_low(turn: Tally) -> Bool {
  per_second(low_factor * F64(turn.background.counts), turn.background.live_time) < turn.listed_rate
}

fn is_too_low(turn: Tally) -> Bool {
  is_low(turn)
    and turn.listed_rate >= per_second(least_prediction_to_doubt, turn.background.live_time)
}

// What a turn adds to the variance of the net counts, if the sample is a blank.
fn blank_variance(turn: Tally) -> F64 {
  ratio = turn.sample.live_time.float_seconds() / turn.background.live_time.float_seconds()
  (F64(turn.background.counts) + 0.4) * ratio * (1.0 + ratio)
}

// Whether a turn in the net rate had no background counts, on a detector that's listed with some.
pub spec fn has_empty_background(tallies: [Tally]) -> Bool {
  any turn in tallies {
    turn.sample.live_time > 0s
      and turn.background.live_time > 0s
      and turn.background.counts == 0
      and turn.listed_rate > 0.0
  }
}

// Returns none if there's no net rate.
pub fn assess(tallies: [Tally]) -> Detection? {
  claim (result is none) == (statistics.estimate(tallies) is none)
  claim if result is some(found) and statistics.estimate(tallies) is some(estimate) {
    found.is_detected == (estimate.net_rate > found.decision_level)
  }

  claim if result is some(found) and has_empty_background(tallies) { found.has_low_turn }

  estimate = try statistics.estimate(tallies)
  turns = statistics.usable_turns(tallies)
  seconds = turns.sum(turn => turn.sample.live_time.float_seconds())
  ratio = seconds / turns.sum(turn => turn.background.live_time.float_seconds())
  deviation = turns.sum(turn => blank_variance(turn)).sqrt()
  decision_level = (0.4 * (ratio - 1.0) + 0.677 * (ratio + 1.0) + 1.645 * deviation) / seconds
  Detection {
    decision_level,
    detection_limit: (2.71 * (ratio + 1.0) + 3.29 * deviation) / seconds,
    is_detected: estimate.net_rate > decision_level,
    has_low_turn: turns.any(turn => is_low(turn)),
    has_too_low_turn: turns.any(turn => is_too_low(turn)),
  }
}
