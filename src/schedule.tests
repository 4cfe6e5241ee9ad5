// No sample reaches its target on readings like these, so each takes two counts to hit its cap.
const faint = Reading { live_time: 1s, counts: 1 }

fn unchecked(sample_names: [Str]) -> Schedule {
  samples = sample_names.map(name => Sample { name, target_percent: 1.0, cap_seconds: 20 })
  Schedule(samples, [("A", 1.0), ("B", 1.0)], 60)
}

fn cleared(sample_names: [Str]) -> Schedule {
  var schedule = unchecked(sample_names)
  for detector in 0..2 { schedule.confirm_cleared(detector) }
  schedule
}

fn Schedule.ask(edit self, detector: Size) -> Text {
  step = @next_step(detector)
  if step is :count(order) { "{order.count.subject} {order.sample_name}" } else { "{step}" }
}

fn Schedule.fail_count(edit self, detector: Size, expected: Str) {
  expect @ask(detector) == expected
  @abort(detector)
  expect @ask(detector) == "clear"
  @confirm_cleared(detector)
}

test "samples are taken in order, and cleared away when they're done" {
  var schedule = cleared(["a", "b", "c"])
  expect schedule.ask(1) == "background a" and schedule.ask(0) == "background b"
  schedule.record(0, faint)
  expect schedule.ask(0) == "sample b"
  schedule.record(0, faint)
  expect schedule.ask(0) == "clear"
  schedule.confirm_cleared(0)
  expect schedule.ask(0) == "background c"
}

test "nothing is counted until every detector is cleared or out of service" {
  var schedule = unchecked(["a"])
  expect schedule.ask(0) == "clear"
  schedule.confirm_cleared(0)
  expect schedule.ask(0) == "wait"
  schedule.fail_clearing(1)
  expect schedule.ask(0) == "background a" and schedule.ask(1) == "retire"
}

test "a sample moves on after three aborts in a row, and is left when every detector has failed" {
  var schedule = cleared(["a"])
  for _ in 0..2 { schedule.fail_count(0, "background a") }
  expect schedule.ask(0) == "background a"
  schedule.record(0, faint)

  for _ in 0..3 {
    expect schedule.ask(1) == "wait"
    schedule.fail_count(0, "sample a")
  }

  for _ in 0..3 { schedule.fail_count(1, "background a") }
  expect schedule.ask(0) == "finish" and schedule.ask(1) == "finish"
  expect schedule.jobs[0].progress.spent_seconds == 10
}

test "a sample stays in a detector that can't be cleared, through its rests and after them" {
  var schedule = cleared(["a"])
  expect schedule.ask(0) == "background a"
  schedule.abort(0)
  for _ in 0..30 {
    schedule.fail_clearing(0)
    expect schedule.ask(0) == "rest" and schedule.ask(1) == "wait" and schedule.ask(0) == "clear"
  }

  schedule.fail_clearing(0)
  expect schedule.ask(0) == "retire" and schedule.ask(1) == "finish"
  expect schedule.jobs[0].place == :on_detector(0)
}

test "after a stop, detectors are cleared and nothing more is counted" {
  var schedule = cleared(["a", "b"])
  expect schedule.ask(0) == "background a"
  schedule.stop()
  schedule.record(0, faint)
  expect schedule.ask(0) == "clear" and schedule.ask(1) == "finish"
  schedule.confirm_cleared(0)
  expect schedule.ask(0) == "finish"
}
