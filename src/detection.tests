// The totals here have dead time, which mustn't matter.
import ./inputs { Rate }
import ./statistics { Reading, Total }
import ./tally_helpers { half_dead, turn }

fn assessed(tallies: [Tally]) -> Detection { assess(tallies) else panic("there's a net rate") }

fn figures(tallies: [Tally]) -> Text {
  found = assessed(tallies)
  "{found.decision_level.to_fixed(6)} {found.detection_limit.to_fixed(6)}"
}

// S is 300, R is 3 and V is 604.8.
expect figures([turn(half_dead(300, 0), half_dead(100, 50))]) == "0.146543 0.305833"

// S is 400, R is 0.8 and V is 604.8 + 2000.4 × 0.25 × 1.25.
test "each turn's background is weighed by its own ratio of times" {
  expect figures([
    turn(half_dead(300, 0), half_dead(100, 50)),
    turn(half_dead(100, 0), half_dead(400, 2000)),
  ]) == "0.147073 0.300648"
}

test "a turn that isn't in the net rate adds nothing, and isn't low" {
  whole = turn(half_dead(300, 0), half_dead(100, 50))
  half = each(turn(Total {}, half_dead(100, 0), 5.0), turn(half_dead(100, 900), Total {}, 5.0))
  expect assess([half]) is none
  expect assess([half, whole, half]) == assess([whole])
}

// The decision level is 43.96 net counts, over a background of 150. Both show as 0.15 cps.
test "a sample is detected if its unrounded net rate is above the decision level" {
  expect not assessed([turn(half_dead(300, 193), half_dead(100, 50))]).is_detected
  expect assessed([turn(half_dead(300, 194), half_dead(100, 50))]).is_detected
}

fn background_check(counts: Int, live_time: Duration, listed_rate: F64) -> Str {
  background = Total { seconds: 1000, live_time, counts }
  healthy = turn(half_dead(30, 0), half_dead(500, 500), 1.0)
  found = assessed([healthy, turn(half_dead(7, 0), background, listed_rate), healthy])
  expect found.has_low_turn or not found.has_too_low_turn
  if found.has_too_low_turn { "too low" } else if found.has_low_turn { "low" } else { "fine" }
}

test "a turn is low under a tenth of its prediction, and too low if that's 10 counts or more" {
  expect background_check(3, 30s, 1.0) == "fine"
  expect background_check(2, 30s, 1.0) == "too low"
  expect background_check(1, 20s, 0.5) == "fine"
  expect background_check(0, 20s, 0.5) == "too low"
  expect background_check(0, 20s - 1us, 0.5) == "low"
  expect background_check(0, 30s, 0.0) == "fine"
}

// In floats, 1.1 × 100 is above 110, and 5e-324 × 0.000001 is zero.
test "rounding neither makes a turn low nor saves it" {
  expect background_check(11, 100s, 1.1) == "fine"
  expect background_check(299, 29.9s, 100.0) == "fine"
  expect background_check(0, 1us, 5e-324) == "low"
  expect background_check(1, 100s, F64.max_value()) == "too low"
}

test "any readings give figures that are positive and finite" (
  readings: List<(Reading, Reading)>,
  listed_rate: Rate,
) {
  turns = readings.map(((sample, background)) => {
    turn(Total {}.plus(1, sample), Total {}.plus(1, background), listed_rate)
  })

  found = assess(turns) else return
  expect 0.0 < found.decision_level < found.detection_limit and found.detection_limit.is_finite()
}
