// One sample's counting: what has been recorded, which count comes next, and when to stop.
import ./detection { Detection }
import ./inputs { Sample }
import ./run_settings { RunSettings }
import ./silence { Stretch }
import ./slices { Split }
import ./statistics { Estimate, Reading, Subject, Tally }

// A sample has `no_rate` if its cap went by with no turn counting both it and its background.
pub type Verdict = reached_target | below_limit | hit_cap | no_rate

// A reason not to trust a sample's figures, whatever its verdict. The report treats them all alike,
// and lists them in this order.
pub type Doubt = background_too_low | silent_turn

pub data Count { subject: Subject, seconds: Int }

pub type Progress {
  pub readonly sample: Sample,
  pub readonly settings: RunSettings,
  pub readonly tallies: List<Tally> = [],  // The last is for the detector that has the sample now.
  pub readonly stretch: Stretch = Stretch {},  // That of the last turn.
  pub readonly spent_seconds: Int = 0,
  pub readonly was_judged_detected: Bool = false,
  rest_of_slice: Split = Split { sample: 0, background: 0 },
}
  // The recorded counts never run past the cap, and nor will those that are planned.
  claim @spent_seconds == @tallies.sum(tally => tally.sample.seconds + tally.background.seconds)
  claim @spent_seconds >= 0 and @rest_of_slice.sample >= 0 and @rest_of_slice.background >= 0
  claim @spent_seconds + @rest_of_slice.sample + @rest_of_slice.background <= @sample.cap_seconds

  // A least live time of 0 holds no sample back.
  claim @is_counted_for(0)

  // Once it has a detector, a sample with time left always has a count planned.
  claim if not @tallies.is_empty() and @spent_seconds < @sample.cap_seconds {
    @rest_of_slice.sample + @rest_of_slice.background > 0
  }

  // What's recorded and planned on a detector is a whole number of slices, or ends at the cap.
  claim if @tallies.last() is some(tally) {
    planned = @rest_of_slice.sample + @rest_of_slice.background
    planned <= @settings.slice_seconds
      and ((tally.sample.seconds + tally.background.seconds + planned) % @settings.slice_seconds
          == 0
        or @spent_seconds + planned == @sample.cap_seconds)
  }

  // The sample and the settings stay as they were asked for.
  claim every method {
    identical(@sample, old @sample) and @settings == old @settings
  }

  claim every method except [record] { @was_judged_detected == old @was_judged_detected }

// Whether what's planned is the two shares of a whole slice. Only the cap can make that shorter.
pub spec fn Progress.is_at_start_of_slice(self) -> Bool {
  length = min(@settings.slice_seconds, @sample.cap_seconds - @spent_seconds)
  @tallies.last() is some(tally)
    and @rest_of_slice == slices.split(length, tally)
    and @rest_of_slice.sample + @rest_of_slice.background == length
}

// Whether its sample counts, over all its turns, have at least this many seconds of live time.
pub spec fn Progress.is_counted_for(self, seconds: Int) -> Bool {
  @tallies.sum(tally => tally.sample.live_time.micros()) >= seconds * 1_000_000
}

// Whether its detection limit is the one required or better, and none of its turns is low.
pub spec fn Progress.meets_limit(self) -> Bool {
  @settings.uses_limits
    and @sample.limit_cps is some(limit)
    and detection.assess(@tallies) is some(found)
    and found.detection_limit <= limit
    and not found.has_low_turn
}

pub spec fn Progress.is_above_decision_level(self) -> Bool {
  statistics.estimate(@tallies) is some(estimate)
    and detection.assess(@tallies) is some(found)
    and estimate.net_rate > found.decision_level
}

// Whether `after`, which has one more count than `before`, is marked as that count leaves it.
pub spec fn is_judged_once(before: Progress, after: Progress) -> Bool {
  after.was_judged_detected
    == (before.was_judged_detected
      or (after.is_counted_for(after.settings.min_live_seconds)
        and not after.has_silent_turn()
        and after.meets_limit()
        and after.is_above_decision_level()))
}

pub fn Progress.new(sample: Sample, settings: RunSettings) -> Progress {
  Progress { sample, settings }
}

pub fn Progress.estimate(self) -> Estimate? { statistics.estimate(@tallies) }

// Returns none if there's no net rate, or the run doesn't use limits.
pub fn Progress.detection(self) -> Detection? {
  if @settings.uses_limits { detection.assess(@tallies) } else { none }
}

// Whether its net rate takes in a turn in which the detector went silent.
pub fn Progress.has_silent_turn(self) -> Bool {
  claim result == any turn in @tallies {
    turn.is_silent and turn.sample.live_time != 0s and turn.background.live_time != 0s
  }

  @tallies.any(turn => turn.is_silent and turn.is_in_net_rate())
}

pub fn Progress.has_doubt(self, doubt: Doubt) -> Bool {
  match doubt {
    :background_too_low => @detection() is some(found) and found.has_too_low_turn
    :silent_turn => @has_silent_turn()
  }
}

pub fn Progress.is_in_doubt(self) -> Bool { Doubt.all.any(doubt => @has_doubt(doubt)) }

fn Progress.is_detected(self) -> Bool { @detection() is some(found) and found.is_detected }

// Whole microseconds are added, since seconds as floats could fall just short of an exact tie.
fn Progress.has_min_live(self) -> Bool {
  live_micros = @tallies.sum(tally => i128(tally.sample.live_time.micros()))
  live_micros >= i128(@settings.min_live_seconds) * 1_000_000
}

fn Progress.meets_target(self) -> Bool {
  @has_min_live()
    and not @has_silent_turn()
    and @estimate() is some(estimate)
    and estimate.meets(@sample.target_percent)
    and (not @settings.uses_limits or @is_detected())
}

// A sample that was judged to be detected isn't judged again, since further looks would miss more
// real activity. One that wasn't detected gets no further count, so that judgment needs no record.
fn Progress.can_be_judged(self) -> Bool {
  not @was_judged_detected
    and @has_min_live()
    and not @has_silent_turn()
    and @sample.limit_cps is some(limit)
    and @detection() is some(found)
    and found.detection_limit <= limit
    and not found.has_low_turn
}

// Returns none if the sample needs more counting.
pub fn Progress.verdict(self) -> Verdict? {
  claim (result is some(:reached_target))
    == (@is_counted_for(@settings.min_live_seconds)
      and not @has_silent_turn()
      and statistics.estimate(@tallies) is some(estimate)
      and estimate.meets(@sample.target_percent)
      and (not @settings.uses_limits or @is_above_decision_level()))
  claim (result is some(:below_limit))
    == (@is_counted_for(@settings.min_live_seconds)
      and not @has_silent_turn()
      and @meets_limit()
      and not @is_above_decision_level()
      and not @was_judged_detected)

  // A detector that counts nothing finds no sample below its limit.
  claim if detection.has_empty_background(@tallies) { result is not some(:below_limit) }

  claim if result is some(:hit_cap | :no_rate) { @spent_seconds == @sample.cap_seconds }
  claim (result is some(:no_rate))
    == (@spent_seconds == @sample.cap_seconds and @estimate() is none)
  claim if result is none { @spent_seconds < @sample.cap_seconds }

  if @meets_target() { return :reached_target }
  if @can_be_judged() and not @is_detected() { return :below_limit }
  if @spent_seconds < @sample.cap_seconds { return none }
  if @estimate() is none { :no_rate } else { :hit_cap }
}

pub fn Progress.is_unfinished(self) -> Bool { @verdict() is none | some(:no_rate) }

// Starts a turn with a new slice. The background is measured afresh, even on a detector that has
// had the sample before.
pub fn Progress.move_to(edit self, detector: Size, listed_rate: F64) {
  claim identical(@tallies, old @tallies + [Tally { detector, listed_rate }])
  claim @is_at_start_of_slice() and @stretch == Stretch {}
  claim @verdict() == (old self).verdict()
  claim if @spent_seconds < @sample.cap_seconds { @next_count().subject is :background }

  tally = Tally { detector, listed_rate }
  slice = min(@settings.slice_seconds, @sample.cap_seconds - @spent_seconds)
  @rest_of_slice = slices.split(slice, tally)
  @tallies.push(tally)
  @stretch = Stretch {}
}

// A slice's background comes first. So if a detector fails halfway through its first slice, no
// sample count is left without a background to subtract. A count that's aborted stays next.
pub fn Progress.next_count(self) -> Count {
  require not @tallies.is_empty() and @spent_seconds < @sample.cap_seconds
  claim 0 < result.seconds <= @sample.cap_seconds - @spent_seconds

  // A count is the whole of one share.
  claim match result.subject {
    :background => result.seconds == @rest_of_slice.background
    :sample => result.seconds == @rest_of_slice.sample and @rest_of_slice.background == 0
  }

  if @rest_of_slice.background > 0 {
    Count { subject: :background, seconds: @rest_of_slice.background }
  } else {
    Count { subject: :sample, seconds: @rest_of_slice.sample }
  }
}

// Whether `after` is `before` with the whole of this count added, and nothing else changed.
pub spec fn gains(before: Tally, after: Tally, count: Count, reading: Reading) -> Bool {
  (counted, counted_after, other, other_after) = match count.subject {
    :sample => (before.sample, after.sample, before.background, after.background)
    :background => (before.background, after.background, before.sample, after.sample)
  }

  counted_after.seconds == counted.seconds + count.seconds
    and counted_after.live_time == counted.live_time + reading.live_time
    and counted_after.counts == counted.counts + reading.counts
    and other_after == other
    and after.detector == before.detector
    and identical(after.listed_rate, before.listed_rate)
}

// Whether a turn that was silent still is, and one that wasn't became so only by a count of 0.
pub spec fn keeps_silence(before: Tally, after: Tally, reading: Reading) -> Bool {
  if before.is_silent { after.is_silent } else { reading.counts == 0 or not after.is_silent }
}

// Records the reading of `next_count`.
pub fn Progress.record(edit self, reading: Reading) {
  require not @tallies.is_empty() and @spent_seconds < @sample.cap_seconds
  spec last = (old @tallies).size - 1
  claim @tallies.size == last + 1 and identical(@tallies[..last], (old @tallies)[..last])
  claim gains((old @tallies)[last], @tallies[last], (old self).next_count(), reading)
  claim keeps_silence((old @tallies)[last], @tallies[last], reading)
  claim is_judged_once(old self, self)

  // The sample's share follows the background's, and the next slice begins once both are counted.
  spec shares = old @rest_of_slice
  claim if shares.background > 0 and shares.sample > 0 {
    @rest_of_slice == Split { sample: shares.sample, background: 0 }
  } else {
    @is_at_start_of_slice()
  }

  count = @next_count()
  edit tally = @tallies[@tallies.size - 1]
  match count.subject {
    :sample => {
      tally.sample = tally.sample.plus(count.seconds, reading)
      @rest_of_slice.sample = 0
    }
    :background => {
      tally.background = tally.background.plus(count.seconds, reading)
      @rest_of_slice.background = 0
    }
  }

  @stretch.watch(edit tally, reading)
  @spent_seconds += count.seconds
  if @rest_of_slice.sample == 0 {
    slice = min(@settings.slice_seconds, @sample.cap_seconds - @spent_seconds)
    @rest_of_slice = slices.split(slice, tally)
  }

  if @can_be_judged() and @is_detected() { @was_judged_detected = true }
}
