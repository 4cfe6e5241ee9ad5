import ./statistics { Subject }

// Half of each preset time is dead time, which mustn't matter.
fn is_silent(listed_rate: F64, counts: [(Subject, Duration, Int)]) -> Bool {
  var turn = Tally { detector: 0, listed_rate }, stretch = Stretch {}
  for (subject, live_time, total_counts) in counts {
    reading = Reading { live_time, counts: total_counts }
    edit total = if subject is :sample { turn.sample } else { turn.background }
    total = total.plus(2 * live_time.seconds(), reading)
    stretch.watch(edit turn, reading)
  }

  turn.is_silent
}

test "a stretch is silent once it was due 30 counts, of both kinds together" {
  expect not is_silent(0.5, [(:background, 30s, 0), (:sample, 30s - 1us, 0)])
  expect is_silent(0.5, [(:background, 30s, 0), (:sample, 30s, 0)])
  expect not is_silent(0.0, [(:background, 24h, 0), (:sample, 24h, 0)])
}

test "each kind is due its own rate once it has 30 counts, and the listed rate until then" {
  expect not is_silent(0.1, [(:background, 30s, 29), (:sample, 30s, 900), (:background, 60s, 0)])
  expect is_silent(0.1, [(:background, 30s, 30), (:sample, 30s, 1), (:background, 30s, 0)])
  expect not is_silent(0.1, [(:background, 30s, 900), (:sample, 30s, 29), (:sample, 60s, 0)])
  expect is_silent(0.1, [(:background, 30s, 1), (:sample, 30s, 30), (:sample, 30s, 0)])
  expect not is_silent(9.0, [(:background, 300s, 30), (:background, 299s, 0)])
}

test "a stretch doesn't lower its own rate, but an earlier one does" {
  expect is_silent(0.0, [(:sample, 30s, 30), (:sample, 15s, 0), (:sample, 15s, 0)])
  expect not is_silent(0.0, [(:sample, 20s, 0), (:sample, 10s, 30), (:sample, 29s, 0)])
}

test "a count of either kind ends a stretch, but a turn that's silent stays so" {
  subject = each(Subject.all)
  expect not is_silent(1.0, [(:background, 29s, 0), (subject, 1s, 1), (:background, 29s, 0)])
  expect is_silent(1.0, [(:background, 30s, 0), (subject, 30s, 30), (:sample, 1s, 0)])
}

type TieSeconds = Int where 2 <= it <= 5000

test "rounding doesn't save a stretch that was due exactly 30" (seconds: TieSeconds) {
  before: (Subject, Duration, Int) = (:sample, 1s * seconds, 30)
  expect is_silent(0.0, [before, (:sample, 1s * seconds, 0)])
  expect not is_silent(0.0, [before, (:sample, 1s * seconds - 1us, 0)])
  expect is_silent(30.0 / F64(seconds), [(:background, 1s, 0), (:sample, 1s * (seconds - 1), 0)])
}
