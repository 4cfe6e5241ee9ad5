import ./inputs { Sample }
import ./run_settings { RunSettings }
import ./schedule { Schedule }

fn mean_and_variance(values: [F64]) -> (F64, F64) {
  mean = values.sum() / F64(values.size)
  (mean, values.sum(value => (value - mean).powi(2)) / F64(values.size - 1))
}

test "draws have a Poisson distribution's mean and variance" {
  expected = each(0.0, 0.5, 20.0, 500.0, 1e6)
  var rng = random.new(1)
  draws = List.filled_by(4000, _ => F64(draw_poisson(edit rng, expected) else panic("it fits")))
  (mean, variance) = mean_and_variance(draws)
  expect (mean - expected).abs() <= 4.0 * (expected / 4000.0).sqrt()
  expect (variance - expected).abs() <= 0.12 * expected
}

test "a rate that no counter could hold is a fault" {
  var rng = random.new(1)
  expect draw_poisson(edit rng, each(1e19, F64.infinity())) is none
}

// This checks the statistics as a whole against a known truth, without using their formulas.
test "results scatter around the true rate by their stated uncertainty" {
  samples =
    List.filled_by(300, n => Sample { name: "s{n}", target_percent: 5.0, cap_seconds: 9000 })
  net_rates = Map.of(samples, sample => ("{sample.name}", 2.0))
  var schedule = Schedule(samples, [("A", 0.5), ("B", 1.5)], RunSettings { slice_seconds: 120 })
  counting.run(edit schedule, at => SimulatedDetector(0.5 + F64(at), net_rates, at), _ => {})

  errors = schedule.jobs.map(job => {
    estimate = job.progress.estimate() else panic("every sample was counted")
    expect estimate.uncertainty <= 0.05 * estimate.net_rate
    (estimate.net_rate - 2.0) / estimate.uncertainty
  })

  (mean, variance) = mean_and_variance(errors)
  expect mean.abs() < 0.25 and 0.75 < variance < 1.25
}

// The share of 1,000 samples that are found below a limit of 0.1 cps.
fn share_below_limit(net_rate: F64, background_rate: F64) -> F64 {
  samples = List.filled_by(1000, n => Sample {
    name: "s{n}",
    target_percent: 30.0,
    cap_seconds: 9000,
    limit_cps: 0.1,
  })

  net_rates = Map.of(samples, sample => ("{sample.name}", net_rate))
  settings = RunSettings { slice_seconds: 300, uses_limits: true }
  var schedule = Schedule(samples, [("A", background_rate), ("B", background_rate)], settings)
  counting.run(edit schedule, at => SimulatedDetector(background_rate, net_rates, at), _ => {})
  F64(schedule.jobs.count(job => job.progress.verdict() is some(:below_limit))) / 1000.0
}

// This too checks against a known truth. Chance moves a share of 5% by about 0.7%.
test "about 5% of blanks are taken to be detected, and no more of those at the limit are missed" {
  background_rate = each(0.05, 0.5)
  expect 0.93 <= share_below_limit(0.0, background_rate) <= 0.97
  expect share_below_limit(0.1, background_rate) <= 0.07
}
