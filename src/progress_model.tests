// Compares a sample's progress with a plain model of its figures and its result: the target, the
// cap, --limits, --min-live and silent turns. The model shares no code with what it checks.
import ./inputs { Sample }
import ./progress { Progress, Verdict }
import ./run_settings { RunSettings }
import ./statistics { Reading, Subject }

data Recorded { subject: Subject, counts: F64, live: F64 }

data Turn {
  listed_rate: F64,
  history: List<Recorded> = [],
  sample_counts: F64 = 0.0,
  sample_live: F64 = 0.0,
  background_counts: F64 = 0.0,
  background_live: F64 = 0.0,
}

fn Turn.prediction(self) -> F64 { @listed_rate * @background_live }

fn Turn.is_low(self) -> Bool { 10.0 * @background_counts < @prediction() }

// The rate that's due after these counts, as counts and seconds.
fn Turn.rate_after(self, earlier: [Recorded], subject: Subject) -> (F64, F64) {
  own = earlier.filter(it => it.subject == subject)
  counts = own.sum(it => it.counts)
  if counts >= 30.0 { (counts, own.sum(it => it.live)) } else { (@listed_rate, 1.0) }
}

// Nothing is divided, and the test's numbers are small multiples of an eighth, so this is exact.
fn Turn.is_silent(self) -> Bool {
  for start in 0..@history.size {
    if start > 0 and @history[start - 1].counts == 0.0 { continue }
    (sample_counts, sample_live) = @rate_after(@history[..start], :sample)
    (background_counts, background_live) = @rate_after(@history[..start], :background)
    var due = 0.0
    for count in @history[start..] {
      if count.counts > 0.0 { break }
      due += count.live * match count.subject {
        :sample => sample_counts * background_live
        :background => background_counts * sample_live
      }
    }

    if due >= 30.0 * sample_live * background_live { return true }
  }

  false
}

data Figures { net_rate: F64, uncertainty: F64, decision_level: F64, detection_limit: F64 }

fn figures(turns: [Turn]) -> Figures {
  s = turns.sum(turn => turn.sample_live)
  big_r = s / turns.sum(turn => turn.background_live)
  var net_counts = 0.0, net_variance = 0.0, v = 0.0
  for turn in turns {
    r = turn.sample_live / turn.background_live
    net_counts += turn.sample_counts - turn.background_counts * r
    net_variance += max(turn.sample_counts, 1.0) + max(turn.background_counts, 1.0) * r * r
    v += (turn.background_counts + 0.4) * r * (1.0 + r)
  }

  Figures {
    net_rate: net_counts / s,
    uncertainty: net_variance.sqrt() / s,
    decision_level: (0.4 * (big_r - 1.0) + 0.677 * (big_r + 1.0) + 1.645 * v.sqrt()) / s,
    detection_limit: (2.71 * (big_r + 1.0) + 3.29 * v.sqrt()) / s,
  }
}

data Model {
  sample: Sample,
  uses_limits: Bool,
  min_live: Int,
  turns: List<Turn> = [],
  seconds: Int = 0,
  was_judged: Bool = false,
  verdict: Verdict? = none,
}

fn Model.whole_turns(self) -> List<Turn> {
  @turns.filter(turn => turn.sample_live > 0.0 and turn.background_live > 0.0)
}

fn Model.add(edit self, count: progress.Count, reading: Reading) {
  edit turn = @turns[@turns.size - 1]
  turn.history.push(Recorded {
    subject: count.subject,
    counts: F64(reading.counts),
    live: reading.live_time.float_seconds(),
  })

  if count.subject is :sample {
    turn.sample_counts += F64(reading.counts)
    turn.sample_live += reading.live_time.float_seconds()
  } else {
    turn.background_counts += F64(reading.counts)
    turn.background_live += reading.live_time.float_seconds()
  }

  @seconds += count.seconds
  whole = @whole_turns()
  if @seconds == @sample.cap_seconds {
    @verdict = if whole.is_empty() { :no_rate } else { :hit_cap }
  }

  if whole.is_empty() or @turns.sum(it => it.sample_live) < F64(@min_live) { return }
  if whole.any(it => it.is_silent()) { return }

  now = figures(whole)
  is_detected = now.net_rate > now.decision_level
  is_precise = now.uncertainty <= now.net_rate * @sample.target_percent / 100.0
  if is_precise and (is_detected or not @uses_limits) { @verdict = :reached_target }
  if not @uses_limits { return }

  limit = @sample.limit_cps else return
  if @was_judged or now.detection_limit > limit or whole.any(it => it.is_low()) { return }
  @was_judged = true
  if not is_detected { @verdict = :below_limit }
}

table Listing | rate: F64 {
  unlisted    | 0.0
  faint       | 0.125
  usual       | 1.0
  high        | 16.0
}

type Counts = Int where 0 <= it <= 60
type DeadQuarters = Int where 0 <= it <= 3

data Step {
  counts: Counts,
  dead_quarters: DeadQuarters,
  listing: Listing,
  moves: (Bool, Bool),
  may_be_lost: Bool,
}

fn is_close(one: F64, other: F64) -> Bool { (one - other).abs() <= 1e-12 * other }

test "a sample's figures and result agree with a plain model's, after every count" (
  steps: List<Step>,
) {
  sample = Sample {
    name: "s",
    target_percent: each(7.3, 93.7),
    cap_seconds: each(61, 900),
    limit_cps: each(none, some(0.4), some(3.0)),
  }

  min_live = each(0, 30, 100)
  uses_limits = each(true, false)
  loses_counts = each(false, true)
  var real = Progress(sample, RunSettings { uses_limits, min_live_seconds: min_live })
  var model = Model { sample, uses_limits, min_live }
  for step in steps {
    if model.verdict is not none { break }
    if model.turns.is_empty() or step.moves == (true, true) {
      real.move_to(model.turns.size, step.listing.rate)
      model.turns.push(Turn { listed_rate: step.listing.rate })
    }

    count = real.next_count()
    live_time = 250ms * count.seconds * (4 - step.dead_quarters)
    counts = if loses_counts and step.may_be_lost { 0 } else { step.counts }
    reading = Reading { live_time, counts }
    real.record(reading)
    model.add(count, reading)

    whole = model.whole_turns()
    expect real.verdict() == model.verdict
    expect (real.detection() is none) == (whole.is_empty() or not uses_limits)
    found = real.detection() else continue
    expected = figures(whole)
    expect is_close(found.decision_level, expected.decision_level)
    expect is_close(found.detection_limit, expected.detection_limit)
    expect found.is_detected == (expected.net_rate > expected.decision_level)
    expect found.has_too_low_turn == whole.any(turn => turn.is_low() and turn.prediction() >= 10.0)
  }
}
