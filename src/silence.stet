// Notices a detector that still answers, but has stopped counting.
//
// A stretch is a turn's counts of 0 in a row. Once one was due too many counts for chance to
// explain, the turn is silent for good.
import ./statistics { LiveTimes, Reading, Tally, Total }

// A turn's own rate is used once it rests on this many counts, and the listed rate until then.
const enough_for_a_rate = 30

// This is 30, less what rounding could take from an exact tie.
const telling_counts = 30.0 - 1e-13

// A stretch adds no counts, so the total's were all there before it.
fn due_in_stretch(total: Total, live_before: Duration, listed_rate: F64) -> F64 {
  rate = if total.counts >= enough_for_a_rate {
    F64(total.counts) / live_before.float_seconds()
  } else {
    listed_rate
  }

  (total.live_time - live_before).float_seconds() * rate
}

// Takes note of a reading that has just been added to one of the turn's totals.
pub fn watch(edit turn: Tally, reading: Reading) {
  if reading.counts > 0 {
    turn.before_stretch = LiveTimes {
      sample: turn.sample.live_time,
      background: turn.background.live_time,
    }

    return
  }

  due = due_in_stretch(turn.sample, turn.before_stretch.sample, turn.listed_rate)
    + due_in_stretch(turn.background, turn.before_stretch.background, turn.listed_rate)
  if due >= telling_counts { turn.is_silent = true }
}
