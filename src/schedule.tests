// No sample reaches its target on readings like these, so each takes two counts to hit its cap.
const faint = Reading { live_time: 1s, counts: 1 }

fn unchecked(sample_names: [Str]) -> Schedule {
  samples = sample_names.map(name => Sample { name, target_percent: 1.0, cap_seconds: 20 })
  Schedule(samples, [("A", 1.0), ("B", 1.0)], RunSettings {})
}

fn cleared(sample_names: [Str]) -> Schedule {
  var schedule = unchecked(sample_names)
  for detector in 0..2 { schedule.confirm_cleared(detector) }
  schedule
}

fn Schedule.ask(edit self, detector: Size) -> Text {
  step = @next_step(detector)
  if step is :count(order) { "{order.count.subject} {order.sample_name}" } else { "{step}" }
}

fn Schedule.fail_count(edit self, detector: Size, expected: Str) {
  expect @ask(detector) == expected
  @abort(detector)
  expect @ask(detector) == "clear"
  @confirm_cleared(detector)
}

test "samples are taken in order, and cleared away when they're done" {
  var schedule = cleared(["a", "b", "c"])
  expect schedule.ask(1) == "background a" and schedule.ask(0) == "background b"
  schedule.record(0, faint)
  expect schedule.ask(0) == "sample b"
  schedule.record(0, faint)
  expect schedule.ask(0) == "clear"
  schedule.confirm_cleared(0)
  expect schedule.ask(0) == "background c"
}

test "nothing is counted until every detector is cleared or out of service" {
  var schedule = unchecked(["a"])
  expect schedule.ask(0) == "clear"
  schedule.confirm_cleared(0)
  expect schedule.ask(0) == "wait"
  schedule.fail_clearing(1)
  expect schedule.ask(0) == "background a" and schedule.ask(1) == "retire"
}

fn Schedule.give_up(edit self, detector: Size, expected: Str) {
  for _ in 0..3 { @fail_count(detector, expected) }
  expect @ask(detector) == "rest"
}

// Records the background that begins a turn, and fails the sample's counts.
fn Schedule.use_turn(edit self, detector: Size, sample_name: Str) {
  expect @ask(detector) == "background {sample_name}"
  @record(detector, faint)
  @give_up(detector, "sample {sample_name}")
}

test "a sample moves on after three aborts in a row, and is left after two turns on each detector" {
  var schedule = cleared(["a"])
  for _ in 0..2 { schedule.fail_count(0, "background a") }
  expect schedule.ask(0) == "background a"
  schedule.record(0, faint)

  for _ in 0..3 {
    expect schedule.ask(1) == "wait"
    schedule.fail_count(0, "sample a")
  }

  expect schedule.ask(0) == "rest"
  for detector in [1, 0, 1] { schedule.use_turn(detector, "a") }
  expect schedule.ask(0) == "finish" and schedule.ask(1) == "finish"
  expect schedule.jobs[0].progress.spent_seconds == 10 + 5 + 2 + 1
}

test "aborted backgrounds use no turn, and a detector that's out of rests holds no sample back" {
  var schedule = cleared(["a", "b"])
  for _ in 0..30 { schedule.give_up(0, "background a") }
  for _ in 0..3 { schedule.fail_count(0, "background a") }
  expect schedule.ask(0) == "retire" and schedule.ask(1) == "background a"
}

test "a recorded count gives a detector its rests back, and gives the others none" {
  var schedule = cleared(["a", "b"])
  for detector in 0..2 {
    for _ in 0..30 { schedule.give_up(detector, "background a") }
  }

  schedule.use_turn(0, "a")
  for _ in 0..3 { schedule.fail_count(1, "background a") }
  expect schedule.ask(1) == "retire"
}

test "samples that have used no turn on a detector go before those that have used one" {
  var schedule = cleared(["a", "b", "c"])
  for name in ["a", "b", "c", "a", "b", "c"] { schedule.use_turn(0, name) }
  expect schedule.ask(0) == "finish" and schedule.ask(1) == "background a"
}

test "a third abort after a stop brings no rest, and puts no detector out of service" {
  var schedule = cleared(["a"])
  for _ in 0..each(0, 30) { schedule.give_up(0, "background a") }
  for _ in 0..2 { schedule.fail_count(0, "background a") }
  expect schedule.ask(0) == "background a"
  schedule.stop()
  schedule.abort(0)
  schedule.confirm_cleared(0)
  expect schedule.ask(0) == "finish"
}

test "a sample stays in a detector that can't be cleared, through its rests and after them" {
  var schedule = cleared(["a"])
  expect schedule.ask(0) == "background a"
  schedule.abort(0)
  for _ in 0..30 {
    schedule.fail_clearing(0)
    expect schedule.ask(0) == "rest" and schedule.ask(1) == "wait" and schedule.ask(0) == "clear"
  }

  schedule.fail_clearing(0)
  expect schedule.ask(0) == "retire" and schedule.ask(1) == "finish"
  expect schedule.jobs[0].place == :on_detector(0)
}

test "after a stop, detectors are cleared and nothing more is counted" {
  var schedule = cleared(["a", "b"])
  expect schedule.ask(0) == "background a"
  schedule.stop()
  schedule.record(0, faint)
  expect schedule.ask(0) == "clear" and schedule.ask(1) == "finish"
  schedule.confirm_cleared(0)
  expect schedule.ask(0) == "finish"
}
