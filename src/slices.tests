import ./tally_helpers { rate_for, turn }

test "the first slice is split evenly" {
  expect split(60, Tally { detector: 0, listed_rate: 1.0 }) == Split { sample: 30, background: 30 }
  expect split(3, Tally { detector: 0, listed_rate: 1.0 }) == Split { sample: 2, background: 1 }
}

test "nine times the background rate gets three times the time" {
  expect split(60, turn(rate_for(300, 9), rate_for(100, 1), 1.0))
    == Split { sample: 45, background: 15 }
}

test "a side that's far behind gets the whole slice" {
  expect split(60, turn(rate_for(30, 900), rate_for(30, 1), 1.0))
    == Split { sample: 60, background: 0 }
  expect split(60, turn(rate_for(900, 1), rate_for(30, 1), 1.0))
    == Split { sample: 0, background: 60 }
}

test "the listed rate steers the first slices, and a long measurement outweighs it" {
  expect split(60, turn(rate_for(30, 9), rate_for(30, 1), 9.0)).sample == 31
  expect split(60, turn(rate_for(30, 9), rate_for(30, 1), 1.0)).sample == 60

  late = turn(rate_for(3_000_000, 9), rate_for(1_000_000, 1), 9.0)
  expect split(4_000_000, late).sample / 10_000 == 299
}

type SmallRate = Int where 1 <= it <= 500
type ShortTime = Int where 1 <= it <= 300
type LivePercent = Int where 10 <= it <= 100

test "no other split leaves a smaller variance" (
  gross: SmallRate,
  background: SmallRate,
  live_percent: LivePercent,
  sample_seconds: ShortTime,
  background_seconds: ShortTime,
  slice: ShortTime,
) {
  // Times are in hundreds of seconds, so that live times and counts are whole numbers.
  live_seconds = sample_seconds * live_percent
  counted = Total {
    seconds: 100 * sample_seconds,
    live_time: 1s * live_seconds,
    counts: gross * live_seconds,
  }

  so_far = turn(counted, rate_for(100 * background_seconds, background), F64(background))
  variances = List.filled_by(slice + 1, share => {
    sample_live = F64(100 * sample_seconds + share) * F64(live_percent) / 100.0
    F64(gross) / sample_live + F64(background) / F64(100 * background_seconds + slice - share)
  })

  // Rounding to whole seconds may pick the best split's neighbor.
  best = variances.find_min_by(variance => variance) else panic("there's a split")
  expect (split(slice, so_far).sample - best).abs() <= 1
}
