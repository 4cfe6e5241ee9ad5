// Totals and turns, for the tests of the rules that read them.
import ./statistics { Tally, Total }

// These two have no dead time.
pub fn counts_in(seconds: Int, counts: Int) -> Total {
  Total { seconds, live_time: 1s * seconds, counts }
}

pub fn rate_for(seconds: Int, rate: Int) -> Total { counts_in(seconds, seconds * rate) }

// Half of the preset time is dead time.
pub fn half_dead(live_seconds: Int, counts: Int) -> Total {
  Total { ..counts_in(live_seconds, counts), seconds: 2 * live_seconds }
}

pub fn turn(sample: Total, background: Total, listed_rate: F64 = 1.0) -> Tally {
  Tally { detector: 0, listed_rate, sample, background }
}
