import ./tally_helpers { counts_in, half_dead, turn }

fn shown(tallies: [Tally]) -> Text {
  found = estimate(tallies) else return "none"
  "{found.net_rate.to_fixed(4)} {found.uncertainty.to_fixed(4)}"
}

// 16 - 4.5, and the root of 1600/100² + 225/50².
expect shown([turn(counts_in(100, 1600), counts_in(50, 225))]) == "11.5000 0.5000"

test "rates are taken over live time, and not preset time" {
  expect shown([turn(half_dead(100, 1600), counts_in(50, 225))]) == "11.5000 0.5000"
}

test "there's no estimate without both kinds of count" {
  expect shown([]) == "none"
  expect shown([turn(counts_in(10, 50), Total {}), turn(Total {}, counts_in(10, 5))]) == "none"
}

test "seeing no counts still leaves an uncertainty" {
  expect shown([turn(counts_in(10, 0), counts_in(10, 0))]) == "0.0000 0.1414"
}

test "each detector's own background is subtracted" {
  quiet = turn(counts_in(300, 3300), counts_in(100, 100))
  noisy = turn(counts_in(100, 6400), counts_in(100, 5000))

  // 3/4 of 10 and 1/4 of 14, and the root of 9/16 of 0.04667 plus 1/16 of 1.14.
  expect shown([quiet, noisy]) == "11.0000 0.3122"
}

test "a target is met at or below its percentage, by a positive net rate" {
  expect Estimate { net_rate: 10.0, uncertainty: 0.5 }.meets(5.0)
  expect not Estimate { net_rate: 10.0, uncertainty: 0.5 }.meets(4.99)
  expect not Estimate { net_rate: -10.0, uncertainty: 0.5 }.meets(100.0)
  expect not Estimate { net_rate: 0.0, uncertainty: 0.5 }.meets(100.0)
}

test "any readings give a finite estimate" (sample: Reading, background: Reading) {
  found = estimate([turn(Total {}.plus(1, sample), Total {}.plus(1, background))])
    else panic("both were counted")
  expect found.net_rate.is_finite() and found.uncertainty.is_finite() and found.uncertainty > 0.0
}
