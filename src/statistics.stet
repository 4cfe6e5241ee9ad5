// Counting statistics: a sample's net rate and its uncertainty, from what was recorded.

// Rounding can put an exact tie just over its target, so a miss by this fraction counts as one.
const tie_margin = 5e-10

pub type Subject = sample | background

// What a detector reports of one finished count.
pub data Reading { live_time: Duration, counts: Int } where live_time > 0s and counts >= 0

// The sum of several counts. `seconds` is their preset time, which includes dead time.
pub data Total { seconds: Int = 0, live_time: Duration = 0s, counts: i128 = 0 }

// All that one detector has recorded for one sample, in one turn.
pub data Tally {
  detector: Size,
  listed_rate: F64,  // That detector's usual background, from the list.
  sample: Total = Total {},
  background: Total = Total {},
  is_silent: Bool = false,
}

// Both are in counts per second. The uncertainty is one standard deviation.
pub data Estimate { net_rate: F64, uncertainty: F64 }

pub fn Total.plus(self, seconds: Int, reading: Reading) -> Total {
  claim result.seconds == @seconds + seconds
  claim result.live_time == @live_time + reading.live_time
  claim result.counts == @counts + reading.counts

  Total {
    seconds: @seconds + seconds,
    live_time: @live_time + reading.live_time,
    counts: @counts + reading.counts,
  }
}

pub fn Total.is_empty(self) -> Bool { @live_time == 0s }

// A Poisson count's variance is estimated by the count itself. But seeing nothing doesn't show that
// the rate is exactly zero, so that's taken to be as uncertain as seeing one.
pub fn Total.count_variance(self) -> F64 { F64(max(@counts, 1)) }

fn Total.rate(self) -> F64 { F64(@counts) / @live_time.float_seconds() }

pub fn Total.rate_variance(self) -> F64 { @count_variance() / @live_time.float_seconds().powi(2) }

pub fn Tally.is_in_net_rate(self) -> Bool { not @sample.is_empty() and not @background.is_empty() }

pub fn usable_turns(tallies: [Tally]) -> List<Tally> {
  tallies.filter(tally => tally.is_in_net_rate())
}

// Returns none if no turn has counted both the sample and its background.
pub fn estimate(tallies: [Tally]) -> Estimate? {
  claim (result is not none)
    == tallies.any(tally => tally.sample.live_time != 0s and tally.background.live_time != 0s)

  usable = usable_turns(tallies)
  if usable.is_empty() { none } else { average(usable) }
}

// Each turn's own background is subtracted from its own sample counts. Their net rates are then
// averaged by the sample's live time.
fn average(usable: [Tally]) -> Estimate {
  live_seconds = usable.sum(tally => tally.sample.live_time.float_seconds())
  var net_rate = 0.0, variance = 0.0
  for tally in usable {
    weight = tally.sample.live_time.float_seconds() / live_seconds
    net_rate += weight * (tally.sample.rate() - tally.background.rate())
    variance += weight * weight * (tally.sample.rate_variance() + tally.background.rate_variance())
  }

  Estimate { net_rate, uncertainty: variance.sqrt() }
}

// Returns none for a sample that's no more active than its background.
pub fn Estimate.relative_percent(self) -> F64? {
  if @net_rate > 0.0 { 100.0 * @uncertainty / @net_rate } else { none }
}

pub fn Estimate.meets(self, target_percent: F64) -> Bool {
  claim result
    == (@net_rate > 0.0 and 100.0 * @uncertainty / @net_rate <= target_percent * (1.0 + 5e-10))

  @relative_percent() is some(percent) and percent <= target_percent * (1.0 + tie_margin)
}
