import ./inputs { Sample }
import ./run_settings { RunSettings }
import ./statistics { Reading }

fn Schedule.count(edit self, detector: Size, live_time: Duration, counts: Int) {
  expect @next_step(detector) is :count(_)
  @record(detector, Reading { live_time, counts })
}

fn Schedule.clear(edit self, detector: Size) {
  expect @next_step(detector) is :clear
  @confirm_cleared(detector)
}

test "the report shows each sample's result, and what needs attention" {
  samples = ["hot", "blank", "stuck", "later"].map(name => Sample {
    name,
    target_percent: 2.5,
    cap_seconds: 200,
  })

  var schedule =
    Schedule(samples, [("A", 1.0), ("B", 1.0)], RunSettings { slice_seconds: 200, max_rests: 0 })
  for detector in 0..2 { schedule.clear(detector) }

  schedule.count(0, 100s, 400)
  schedule.count(0, 50s, 2400)
  schedule.count(1, 100s, 9)
  schedule.count(1, 100s, 7)
  schedule.clear(1)
  schedule.count(1, 99.5s, 8)
  expect schedule.next_step(1) is :count(_)
  schedule.abort(1)
  schedule.fail_clearing(1)

  expect not is_all_well(schedule)
  expect text(schedule) == """
    Sample  Net cps  ± cps   ± %  Target %  Sample live s  Background live s  Detector  Result
    hot        44.0    1.0  2.27       2.5           50.0              100.0  A         reached target
    blank    -0.020  0.040     -       2.5          100.0              100.0  B         hit cap
    stuck         -      -     -       2.5            0.0               99.5  -         unfinished
    later         -      -     -       2.5            0.0                0.0  -         unfinished

    Hit the time cap: blank
    Unfinished after detector failures: stuck, later
    Out of service: B, which may still hold stuck
    Counts: 6 started, 5 recorded, 1 aborted

    """
}

test "with limits, the report says what was detected, and which backgrounds were too low" {
  samples = ["hot", "blank", "low bg", "halfway", "later"].map(name => Sample {
    name,
    target_percent: 2.5,
    cap_seconds: 400,
  })

  var schedule =
    Schedule(samples, [("A", 0.5)], RunSettings { slice_seconds: 200, uses_limits: true })
  turns: List<List<Int>> = [[50, 900_000], [50, 50, 50, 50], [4, 4000], [0, 0]]
  for turn in turns {
    schedule.clear(0)
    for counts in turn { schedule.count(0, 100s, counts) }
  }

  schedule.stop()
  expect text(schedule) == """
    Sample   Net cps  ± cps   ± %  Target %  Decision level  Detection limit  Detected  Sample live s  Background live s  Detector  Result
    hot       8999.5    9.5  0.11       2.5            0.18             0.38       yes          100.0              100.0  A         reached target
    blank      0.000  0.071     -       2.5            0.12             0.26        no          200.0              200.0  A         hit cap
    low bg     39.96   0.63  1.58       2.5           0.062             0.15         ?          100.0              100.0  A         reached target
    halfway    0.000  0.014     -       2.5           0.028            0.084         ?          100.0              100.0  A         unfinished
    later          -      -     -       2.5               -                -         -            0.0                0.0  -         unfinished

    Hit the time cap: blank
    Background too low: low bg, halfway
    Detector went silent: halfway
    Unfinished when the run was stopped: halfway, later
    Counts: 10 started, 10 recorded, 0 aborted

    """
}

test "a limit is listed as not met only for a sample that hit its cap with a plain no" {
  // Each has its limit, and then its background and sample counts.
  rows: List<(Text, F64, Int, Int)> = [
    ("silent", 0.01, 0, 0),
    ("short", 0.01, 50, 50),
    ("active", 0.01, 50, 100),
    ("fading", 0.01, 50, 0),
    ("met", 1.0, 50, 50),
    ("shorter", 0.001, 50, 40),
  ]

  var samples = rows.map(((name, limit_cps, _, _)) => Sample {
    name,
    target_percent: 1.0,
    cap_seconds: 200,
    limit_cps,
  })

  samples.push(Sample { name: "stopped", target_percent: 1.0, cap_seconds: 400, limit_cps: 0.01 })
  var schedule =
    Schedule(samples, [("A", 0.5)], RunSettings { slice_seconds: 200, uses_limits: true })
  schedule.clear(0)
  for (_, _, background, sample) in rows {
    for counts in [background, sample] { schedule.count(0, 100s, counts) }
    schedule.clear(0)
  }

  for _ in 0..2 { schedule.count(0, 100s, 50) }
  schedule.stop()
  expect summary(schedule) == """
    Hit the time cap: silent, short, active, fading, shorter
    Limit not met: short, shorter
    Background too low: silent
    Detector went silent: silent, fading
    Unfinished when the run was stopped: stopped
    Counts: 14 started, 14 recorded, 0 aborted

    """
}

test "an aborted count doesn't end a stretch" {
  samples = [Sample { name: "s", target_percent: 1.0, cap_seconds: 60 }]
  var schedule = Schedule(samples, [("A", 0.5)], RunSettings {})
  schedule.clear(0)
  schedule.count(0, 30s, 0)
  expect schedule.next_step(0) is :count(_)
  schedule.abort(0)
  schedule.clear(0)
  schedule.count(0, 30s, 0)
  expect summary(schedule).contains("\nDetector went silent: s\n") and not is_all_well(schedule)
}

test "a rate is shown to two digits of its uncertainty" {
  expect estimate_cells(Estimate { net_rate: 0.0123456, uncertainty: 0.000567 })
    == ["0.01235", "0.00057", "4.59"]
  expect estimate_cells(Estimate { net_rate: 1234567.8, uncertainty: 123.4 })
    == ["1234568", "123", "0.0100"]
}

test "any readings can be reported" (sample: Reading, background: Reading) {
  samples = [Sample { name: "s", target_percent: 1.0, cap_seconds: 2 }]
  var schedule = Schedule(samples, [("A", 0.0)], RunSettings { slice_seconds: 2 })
  schedule.clear(0)
  for reading in [background, sample] { schedule.count(0, reading.live_time, reading.counts) }
  expect is_all_well(schedule) and text(schedule).contains("2 recorded")
}

test "any readings can be reported with limits" (sample: Reading, background: Reading) {
  samples = [Sample { name: "s", target_percent: 1.0, cap_seconds: 2 }]
  var schedule =
    Schedule(samples, [("A", 0.0)], RunSettings { slice_seconds: 2, uses_limits: true })
  schedule.clear(0)
  for reading in [background, sample] { schedule.count(0, reading.live_time, reading.counts) }
  expect is_all_well(schedule) and text(schedule).contains("2 recorded")
}
