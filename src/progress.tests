const with_limits = RunSettings { uses_limits: true }

fn with_min_live(min_live_seconds: Int, uses_limits: Bool = false) -> RunSettings {
  RunSettings { min_live_seconds, uses_limits }
}

// A sample that has just been put on its first detector.
fn started(
  target_percent: F64,
  cap_seconds: Int,
  settings: RunSettings = RunSettings {},
  limit_cps: F64? = none,
  listed_rate: F64 = 1.0,
) -> Progress {
  var progress = Progress(Sample { name: "s", target_percent, cap_seconds, limit_cps }, settings)
  progress.move_to(0, listed_rate)
  progress
}

// Makes the next count, on a detector with no noise and a background of one count a second.
fn Progress.count_once(edit self, net_rate: Int) -> Text {
  count = @next_count()
  rate = if count.subject is :sample { net_rate + 1 } else { 1 }
  @record(Reading { live_time: 1s * count.seconds, counts: rate * count.seconds })
  "{count.subject} {count.seconds}"
}

fn Progress.count_to_end(edit self, net_rate: Int) -> Text {
  var counts = List<Text>()
  while @verdict() is none { counts.push(@count_once(net_rate)) }
  counts.join(", ")
}

fn Progress.record_first_slice(edit self, background_counts: Int, sample_counts: Int) {
  for counts in [background_counts, sample_counts] {
    expect @verdict() is none
    @record(Reading { live_time: 30s, counts })
  }
}

test "a sample stops as soon as it reaches its target" {
  var progress = started(5.0, 3600)
  expect progress.count_to_end(8) == "background 30, sample 30, sample 60"
  expect progress.verdict() == :reached_target
}

test "a blank runs to its cap, and its last slice is cut to fit" {
  var progress = started(5.0, 130)
  expect progress.count_to_end(0)
    == "background 30, sample 30, background 30, sample 30, background 5, sample 5"
  expect progress.verdict() == :hit_cap
}

test "a target that's reached by the last count isn't reported as a cap" {
  var progress = started(5.0, 120)
  _ = progress.count_to_end(8)
  expect progress.spent_seconds == 120 and progress.verdict() == :reached_target
}

type Factor = Int where 1 <= it <= 1000
type SmallFactor = Int where 1 <= it <= 4
type LiveMicros = Int where 1 <= it <= 30_000_000

// The counts are built in whole numbers so that each turn's net counts are exactly `sigmas` times
// their uncertainty. Then n² such turns are n times as precise as one.
test "an exact tie reaches a target, and a miss by one part in a billion doesn't" (
  scale: Factor,
  ratio: SmallFactor,
  background_micros: LiveMicros,
) {
  sigmas = each(1, 2, 5, 8, 10, 20, 50, 125, 1000)
  uncertainty = sigmas + scale * ratio * (ratio + 1)
  background = Reading { live_time: 1us * background_micros, counts: uncertainty * scale }
  sample = Reading {
    live_time: background.live_time * ratio,
    counts: sigmas * uncertainty + ratio * background.counts,
  }

  expect sample.counts + ratio * ratio * background.counts == uncertainty * uncertainty

  n = each(1, 2)
  is_tie = each(true, false)
  exact_percent = 100.0 / F64(sigmas * n)
  target_percent = if is_tie { exact_percent } else { exact_percent / (1.0 + 1e-9) }
  var progress = started(target_percent, 9000, RunSettings { slice_seconds: 240 })
  for turn in 0..n * n {
    if turn > 0 { progress.move_to(0, 1.0) }
    for reading in [background, sample] { progress.record(reading) }
  }

  expect progress.verdict() == if is_tie { :reached_target } else { none }
}

test "a long run ends with its times in the best ratio" {
  var progress = started(0.01, 40_000)
  _ = progress.count_to_end(8)
  expect progress.tallies.map(tally => (tally.sample.seconds, tally.background.seconds))
    == [(30_000, 10_000)]
}

test "a sample that's moved keeps its counts, and starts with the new background" {
  var progress = started(1.0, 100)
  expect progress.count_once(8) == "background 30"
  progress.move_to(1, 1.0)
  expect progress.count_to_end(8) == "background 30, sample 30, sample 10"
  expect progress.tallies.map(tally => tally.background.counts) == [30, 30]
}

test "the shortest slice still counts both" {
  var progress = started(1.0, 2, RunSettings { slice_seconds: 2 })
  expect progress.count_to_end(8) == "background 1, sample 1"
  expect progress.estimate() is some(estimate) and estimate.net_rate == 8.0
}

test "a detector with no background at all still lets a sample reach its target" {
  var progress = started(5.0, 6000, listed_rate: 0.0)
  while progress.verdict() is none {
    count = progress.next_count()
    counts = if count.subject is :sample { (count.seconds + 5) / 10 } else { 0 }
    progress.record(Reading { live_time: 1s * count.seconds, counts })
  }

  expect progress.verdict() == :reached_target
}

test "a slice that's longer than the cap is cut to it" {
  var progress = started(1.0, 5, RunSettings { slice_seconds: each(6, Int.max_value()) })
  expect progress.count_to_end(8) == "background 2, sample 3"
}

test "the longest cap and slice are shared without loss" {
  settings = RunSettings { slice_seconds: Int.max_value() / 2 }
  var progress = started(1e-300, Int.max_value(), settings)
  while progress.verdict() is none { progress.record(Reading { live_time: 1s, counts: 1 }) }
  expect progress.verdict() == :hit_cap and progress.spent_seconds == Int.max_value()
}

test "a sample that's moved with one second left ends at its cap, without a made-up rate" {
  var progress = started(100.0, 2)
  expect progress.count_once(8) == "background 1"
  progress.move_to(1, 1.0)
  expect progress.count_to_end(8) == "background 1"
  expect progress.verdict() == :no_rate and progress.estimate() is none
}

test "a last second goes to a new detector's background, and the earlier rate stands" {
  var progress = started(1.0, 61)
  for _ in 0..2 { _ = progress.count_once(8) }
  progress.move_to(1, 1.0)
  expect progress.count_to_end(8) == "background 1"
  expect progress.verdict() == :hit_cap and progress.estimate()?.net_rate == 8.0
}

// Even 10 net counts are known to 71%, but the decision level is 11.9 of them.
test "with limits, a sample reaches its target only when it's also detected" {
  uses_limits = each(false, true)
  net_counts = each(10, 15)
  var progress = started(80.0, 600, RunSettings { uses_limits })
  for counts in [20, 20 + net_counts] { progress.record(Reading { live_time: 30s, counts }) }
  expect progress.verdict() == if uses_limits and net_counts == 10 { none } else { :reached_target }
}

// In the tests of limits, 20 background counts and 30 s of each give a decision level of 11.9 net
// counts, and a detection limit of 0.881 cps.
test "a quiet sample is below its limit once its detection limit is, even at its cap" {
  var progress = started(1.0, each(600, 60), with_limits, limit_cps: 0.882)
  progress.record_first_slice(20, 31)
  expect progress.verdict() == :below_limit and not progress.is_unfinished()
}

test "a detection limit that's exactly the one required is enough" {
  var without = started(1.0, 600, with_limits, limit_cps: none)
  without.record_first_slice(20, 20)
  var exact = started(1.0, 600, with_limits, limit_cps: without.detection()?.detection_limit)
  exact.record_first_slice(20, 20)
  expect without.verdict() is none and exact.verdict() == :below_limit
}

test "a sample that's detected before it can be judged may still be below its limit" {
  var progress = started(1.0, 600, with_limits, limit_cps: 0.5)
  progress.record_first_slice(20, 32)
  expect progress.is_detected()
  _ = progress.count_to_end(0)
  expect progress.verdict() == :below_limit
}

test "a sample that's judged to be detected isn't judged again, even on another detector" {
  var progress = started(1.0, 600, with_limits, limit_cps: 0.882)
  progress.record_first_slice(20, 32)
  if each(false, true) { progress.move_to(1, 1.0) }
  _ = progress.count_to_end(0)
  expect progress.verdict() == :hit_cap and not progress.is_detected()
}

test "a sample is judged after a background count too" {
  var progress = started(1.0, 600, with_limits, limit_cps: 0.88)
  progress.record_first_slice(30, 30)
  expect progress.count_to_end(0) == "background 30" and progress.verdict() == :below_limit
}

test "a low turn puts the judgment off until it's low no more" {
  var progress = started(1.0, 600, with_limits, limit_cps: 100.0)
  progress.record_first_slice(2, each(2, 20))
  expect progress.verdict() is none
  _ = progress.count_to_end(0)
  expect progress.verdict() == :below_limit
}

test "a turn that ended low is held to its own detector's rate, and rules out a judgment" {
  var progress = started(1.0, 600, with_limits, limit_cps: 100.0)
  progress.record_first_slice(2, 2)
  progress.move_to(1, 0.0)
  _ = progress.count_to_end(0)
  expect progress.verdict() == :hit_cap and progress.has_doubt(:background_too_low)
}

test "a detector that counts nothing passes no sample, however small its listed rate" {
  listed_rate = each(5e-324, 1e-12, 0.3, 1e6)
  var progress = started(1.0, 600, with_limits, F64.max_value(), listed_rate)
  live_time = each(1us, 1s)
  while progress.verdict() is none { progress.record(Reading { live_time, counts: 0 }) }
  expect progress.verdict() == :hit_cap
}

test "a silent turn keeps a sample from its target, even once it's on a working detector" {
  var progress = started(5.0, 3600)
  progress.record_first_slice(30, 0)
  if each(false, true) { progress.move_to(1, 1.0) }
  _ = progress.count_to_end(8)
  expect progress.estimate() is some(estimate) and estimate.meets(5.0)
  expect progress.verdict() == :hit_cap and progress.has_silent_turn()
}

test "a sample with a silent turn isn't judged, though its background isn't low" {
  var progress = started(1.0, 600, with_limits, limit_cps: 100.0)
  progress.record_first_slice(30, 0)
  _ = progress.count_to_end(each(0, 1))
  expect progress.verdict() == :hit_cap and not progress.was_judged_detected
}

test "a silent turn that isn't in the net rate holds nothing back" {
  var progress = started(5.0, 3600)
  progress.record(Reading { live_time: 30s, counts: 0 })
  progress.move_to(1, 1.0)
  _ = progress.count_to_end(8)
  expect progress.tallies[0].is_silent and progress.verdict() == :reached_target
}

test "a stretch ends with its turn" {
  var progress = started(5.0, 3600)
  for _ in 0..2 {
    for _ in 0..2 { progress.record(Reading { live_time: 10s, counts: 0 }) }
    progress.move_to(0, 1.0)
  }

  expect not progress.has_silent_turn()
}

// In the tests of the least live time, one slice is enough for a target of 10% at a net rate of
// 8 cps, and for a limit of 2 cps.
test "exactly the least live time is enough, and a second more costs a whole count" {
  limit_cps = each(none, some(2.0))
  uses_limits = limit_cps is not none
  var exact = started(10.0, 600, with_min_live(each(0, 30), uses_limits), limit_cps)
  var longer = started(10.0, 600, with_min_live(each(31, 90), uses_limits), limit_cps)
  expect exact.count_to_end(8) == "background 30, sample 30"
  expect longer.count_to_end(8) == "background 30, sample 30, sample 60"
  expect exact.verdict() == :reached_target and longer.verdict() == :reached_target
}

test "dead time adds nothing to the least live time, which is compared unrounded" {
  var progress = started(10.0, 600, with_min_live(30))
  progress.record(Reading { live_time: 30s, counts: 30 })
  progress.record(Reading { live_time: 30s - 1us, counts: 270 })
  expect progress.verdict() is none
  progress.record(Reading { live_time: 1us, counts: 0 })
  expect progress.verdict() == :reached_target
}

// As floats, ten tenths add up to less than 1.
test "the live times of all of a sample's turns add up, exactly" {
  var progress = started(10.0, 3600, with_min_live(1))
  for turn in 0..10 {
    expect progress.verdict() is none
    if turn > 0 { progress.move_to(turn % 2, 1.0) }
    progress.record(Reading { live_time: 30s, counts: 30 })
    progress.record(Reading { live_time: 100ms, counts: 1000 })
  }

  expect progress.verdict() == :reached_target
}

test "a target that was met before the least live time counts for nothing" {
  var progress = started(10.0, 600, with_min_live(31))
  progress.record_first_slice(30, 180)
  expect progress.estimate() is some(estimate) and estimate.meets(10.0)
  _ = progress.count_to_end(0)
  expect progress.verdict() == :hit_cap
}

test "a target that's missed at the least live time is still tested after every count" {
  var progress = started(10.0, 3600, with_min_live(31)), without = started(10.0, 3600)
  expect progress.count_to_end(1) == without.count_to_end(1)
  expect progress.verdict() == :reached_target and progress.tallies[0].sample.seconds > 90
}

test "a count before the least live time doesn't settle that a sample was detected" {
  var progress = started(10.0, 900, with_min_live(300, uses_limits: true), limit_cps: 0.882)
  progress.record_first_slice(20, 32)
  expect progress.is_detected()
  _ = progress.count_to_end(0)
  expect progress.verdict() == :below_limit
}

test "a sample that's quiet before the least live time, and detected at it, isn't judged again" {
  var progress = started(10.0, 7200, with_min_live(31, uses_limits: true), limit_cps: 2.0)
  progress.record_first_slice(30, 30)
  while progress.tallies[0].sample.seconds == 30 { _ = progress.count_once(1) }
  expect progress.is_detected() and progress.verdict() is none
  _ = progress.count_to_end(0)
  expect progress.verdict() == :hit_cap and not progress.is_detected()
}

test "a cap that comes before the least live time still ends a sample, however good it looks" {
  settings = with_min_live(each(31, 60, 61, Int.max_value()), uses_limits: true)
  var progress = started(10.0, 60, settings, limit_cps: 2.0)
  expect progress.count_to_end(each(0, 8)) == "background 30, sample 30"
  expect progress.verdict() == :hit_cap
}

test "the count that uses up a cap may also make up the least live time" {
  var progress = started(10.0, 120, with_min_live(90))
  _ = progress.count_to_end(8)
  expect progress.spent_seconds == 120 and progress.verdict() == :reached_target
}
