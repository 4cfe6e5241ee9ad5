// Notices a detector that still answers, but has stopped counting.
//
// A stretch is a turn's counts of 0 in a row. Once one was due too many counts for chance to
// explain, the turn is silent for good.
import ./statistics { Reading, Tally, Total }

// A turn's own rate is used once it rests on this many counts, and the listed rate until then.
const enough_for_a_rate = 30

// This is 30, less what rounding could take from an exact tie.
const least_due_for_silence = 30.0 - 1e-13

// A turn's latest stretch, which may be empty. It's known by the live times that came before it.
pub data Stretch { sample_before: Duration = 0s, background_before: Duration = 0s }

// A stretch adds no counts, so the total's were all there before it.
fn due_in_stretch(total: Total, live_before: Duration, listed_rate: F64) -> F64 {
  rate = if total.counts >= enough_for_a_rate {
    F64(total.counts) / live_before.float_seconds()
  } else {
    listed_rate
  }

  (total.live_time - live_before).float_seconds() * rate
}

// Takes note of a reading that has just been added to one of the turn's totals.
pub fn Stretch.watch(edit self, edit turn: Tally, reading: Reading) {
  if reading.counts > 0 {
    @sample_before = turn.sample.live_time
    @background_before = turn.background.live_time
    return
  }

  due = due_in_stretch(turn.sample, @sample_before, turn.listed_rate)
    + due_in_stretch(turn.background, @background_before, turn.listed_rate)
  if due >= least_due_for_silence { turn.is_silent = true }
}
