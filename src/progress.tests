fn started(target_percent: F64, cap_seconds: Int, slice_seconds: Int = 60) -> Progress {
  var progress = Progress(Sample { name: "s", target_percent, cap_seconds }, slice_seconds)
  progress.move_to(0, 1.0)
  progress
}

// Makes the next count, on a detector with no noise and a background of one count a second.
fn Progress.count_once(edit self, net_rate: Int) -> Text {
  count = @next_count()
  rate = if count.subject is :sample { net_rate + 1 } else { 1 }
  @record(Reading { live_time: 1s * count.seconds, counts: rate * count.seconds })
  "{count.subject} {count.seconds}"
}

fn Progress.count_to_end(edit self, net_rate: Int) -> Text {
  var counts = List<Text>()
  while @verdict() is none { counts.push(@count_once(net_rate)) }
  counts.join(", ")
}

test "a sample stops as soon as it reaches its target" {
  var progress = started(5.0, 3600)
  expect progress.count_to_end(8) == "background 30, sample 30, sample 60"
  expect progress.verdict() == :reached_target
}

test "a blank runs to its cap, and its last slice is cut to fit" {
  var progress = started(5.0, 130)
  expect progress.count_to_end(0)
    == "background 30, sample 30, background 30, sample 30, background 5, sample 5"
  expect progress.verdict() == :hit_cap
}

test "a target that's reached by the last count isn't reported as a cap" {
  var progress = started(5.0, 120)
  _ = progress.count_to_end(8)
  expect progress.spent_seconds == 120 and progress.verdict() == :reached_target
}

test "a long run ends with its times in the best ratio" {
  var progress = started(0.01, 40_000)
  _ = progress.count_to_end(8)
  expect progress.tallies.map(tally => (tally.sample.seconds, tally.background.seconds))
    == [(30_000, 10_000)]
}

test "a sample that's moved keeps its counts, and starts with the new background" {
  var progress = started(1.0, 100)
  expect progress.count_once(8) == "background 30"
  progress.move_to(1, 1.0)
  expect progress.count_to_end(8) == "background 30, sample 30, sample 10"
  expect progress.tallies.map(tally => tally.background.counts) == [30, 30]
}

test "the shortest slice still counts both" {
  var progress = started(1.0, 2, slice_seconds: 2)
  expect progress.count_to_end(8) == "background 1, sample 1"
  expect progress.estimate() is some(estimate) and estimate.net_rate == 8.0
}

test "a detector with no background at all still lets a sample reach its target" {
  var progress = Progress(Sample { name: "s", target_percent: 5.0, cap_seconds: 6000 }, 60)
  progress.move_to(0, 0.0)
  while progress.verdict() is none {
    count = progress.next_count()
    counts = if count.subject is :sample { (count.seconds + 5) / 10 } else { 0 }
    progress.record(Reading { live_time: 1s * count.seconds, counts })
  }

  expect progress.verdict() == :reached_target
}

test "a slice that's longer than the cap is cut to it" {
  var progress = started(1.0, 5, slice_seconds: each(6, Int.max_value()))
  expect progress.count_to_end(8) == "background 2, sample 3"
}

test "the longest cap and slice are shared without loss" {
  var progress = started(1e-300, Int.max_value(), slice_seconds: Int.max_value() / 2)
  while progress.verdict() is none { progress.record(Reading { live_time: 1s, counts: 1 }) }
  expect progress.verdict() == :hit_cap and progress.spent_seconds == Int.max_value()
}

test "a sample that's moved with one second left ends at its cap, without a made-up rate" {
  var progress = started(100.0, 2)
  expect progress.count_once(8) == "background 1"
  progress.move_to(1, 1.0)
  expect progress.count_to_end(8) == "background 1"
  expect progress.verdict() == :no_rate and progress.estimate() is none
}

test "a last second goes to a new detector's background, and the earlier rate stands" {
  var progress = started(1.0, 61)
  for _ in 0..2 { _ = progress.count_once(8) }
  progress.move_to(1, 1.0)
  expect progress.count_to_end(8) == "background 1"
  expect progress.verdict() == :hit_cap and progress.estimate()?.net_rate == 8.0
}

// Even 10 net counts are known to 71%, but the decision level is 11.9 of them.
test "with limits, a sample reaches its target only when it's also detected" {
  uses_limits = each(false, true)
  net_counts = each(10, 15)
  var progress =
    Progress(Sample { name: "s", target_percent: 80.0, cap_seconds: 600 }, 60, uses_limits)
  progress.move_to(0, 1.0)
  for counts in [20, 20 + net_counts] { progress.record(Reading { live_time: 30s, counts }) }
  expect progress.verdict() == if uses_limits and net_counts == 10 { none } else { :reached_target }
}
