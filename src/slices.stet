// Divides a slice of counting time between a sample and its background.
import ./statistics { Tally, Total }

// A detector's listed background rate is trusted as much as a measurement of this length. So it
// steers the first slices, and a rate that's out of date is soon outweighed.
const listed_rate_seconds = 600.0

pub type Seconds = Int where it >= 0

pub data Split { sample: Int, background: Int }

// The preset time that it takes to get a second of live time.
fn dead_time_factor(total: Total) -> F64 { F64(total.seconds) / total.live_time.float_seconds() }

// The net rate's variance is gross/t_sample + background/t_background. For a given total time,
// that's least when t_sample : t_background = √gross : √background. Dead time raises a count's
// variance just as a higher rate would.
fn best_sample_fraction(tally: Tally) -> F64 {
  gross_rate = tally.sample.count_variance() / tally.sample.live_time.float_seconds()
  background_rate = (tally.background.count_variance() + tally.listed_rate * listed_rate_seconds)
    / (tally.background.live_time.float_seconds() + listed_rate_seconds)
  sample_weight = (gross_rate * dead_time_factor(tally.sample)).sqrt()
  background_weight = (background_rate * dead_time_factor(tally.background)).sqrt()
  sample_weight / (sample_weight + background_weight)
}

// Aims the totals at the best ratio, rather than the slice alone, so that later slices make up for
// earlier ones that were split on less evidence.
fn sample_share(slice: Seconds, tally: Tally) -> Int {
  claim 0 <= result <= slice

  // A lone second goes to the background, since a sample count is no use without one.
  if slice == 1 and tally.background.is_empty() { return 0 }
  if tally.sample.is_empty() or tally.background.is_empty() { return slice - slice / 2 }

  total_after = F64(tally.sample.seconds) + F64(tally.background.seconds) + F64(slice)
  shortfall = total_after * best_sample_fraction(tally) - F64(tally.sample.seconds)

  // If one side is far behind, it gets the whole slice.
  shortfall.round().to_int_clamped(0, slice)
}

// Splits the next slice on a detector that has recorded `tally`. Until both rates have been
// measured, the split is even.
pub fn split(slice: Seconds, tally: Tally) -> Split {
  claim result.sample >= 0 and result.background >= 0
  claim result.sample + result.background == slice

  sample = sample_share(slice, tally)
  Split { sample, background: slice - sample }
}
