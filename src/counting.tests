// These tests run the real tasks and the real schedule on the fake bench.
import sim
import ./chambers { Chamber }
import ./fake_bench { Bench, FakeBench, FakeInstrument, Mishap, Outage, Silence, Vial }
import ./inputs { Name, Sample }
import ./report
import ./run_settings { RunSettings }
import ./statistics { Subject, Tally }

type DetectorCount = Int where 1 <= it <= 3

const with_limits = RunSettings { uses_limits: true }

// In a run that uses limits, each vial's is 2 cps.
fn count_vials(
  detector_count: Size,
  settings: RunSettings = RunSettings {},
  time_to_log: Duration = 0s,
) -> Schedule {
  samples = Vial.all.map(it => Sample {
    name: it.name,
    target_percent: 5.0,
    cap_seconds: it.cap_seconds,
    limit_cps: if settings.uses_limits { 2.0 } else { none },
  })

  detectors = List.filled_by(detector_count, at => (Name("D{at}"), F64(at + 1)))
  var schedule = Schedule(samples, detectors, settings)
  always(
    () => Bench.is_sound(),
    () => run(
      edit schedule,
      detector => FakeInstrument { detector },
      _ => if time_to_log > 0s { expect tasks.sleep(time_to_log) is :woke },
    ),
  )
  schedule
}

// Stops the run as a signal would, unless it has ended by then.
fn count_and_stop(
  detector_count: Size,
  after: Duration,
  settings: RunSettings = RunSettings {},
  time_to_log: Duration = 0s,
) -> Schedule {
  tasks.cancel_when(
    () => count_vials(detector_count, settings, time_to_log),
    () => sim.sleep(after),
  )
}

// What was recorded is exactly what the detectors delivered, and every other count was aborted.
fn expect_books_balance(schedule: Schedule) {
  books = Bench.books()
  expect schedule.recorded == books.delivered.size
  expect schedule.aborted == books.begun - books.delivered.size

  for job in schedule.jobs {
    own = books.delivered.filter(it => it.order.sample_name == job.progress.sample.name)
    expect own.sum(it => it.order.count.seconds) == job.progress.spent_seconds
    for detector in 0..schedule.stations.size {
      turns = job.progress.tallies.filter(tally => tally.detector == detector)
      for subject in Subject.all {
        totals =
          turns.map(tally => if subject is :sample { tally.sample } else { tally.background })
        counts = own.filter(it => it.detector == detector and it.order.count.subject == subject)
        expect totals.sum(it => it.counts) == counts.sum(it => it.reading.counts)
        expect totals.sum(it => it.live_time.ms()) == counts.sum(it => it.reading.live_time.ms())
      }
    }
  }

  for detector, station in schedule.stations {
    expect station.activity is :out_of_service or books.chambers[detector] == Chamber {}
  }
}

// A sample is left with time to spare only if it's stuck in a detector, or every working one has
// failed it twice.
fn expect_nothing_neglected(schedule: Schedule) {
  for job in schedule.jobs {
    if job.progress.verdict() is not none { continue }
    if job.place is :on_detector(detector) {
      expect schedule.stations[detector].activity is :out_of_service
      continue
    }

    for detector, station in schedule.stations {
      expect job.turns_used_on(detector) == 2 or station.activity is :out_of_service
    }
  }
}

test "the detectors count at the same time" with Bench = FakeBench {} {
  began = Clock.monotonic()
  schedule = count_vials(3)
  expect schedule.jobs.map(job => job.progress.spent_seconds) == [60, 139, 100]
  expect Clock.monotonic() - began < 150s
  expect_books_balance(schedule)
}

test "in any order, the books balance, and two failures cost no sample its result"
    with Bench = FakeBench {} {
  schedule = simulate(() => count_vials(2))
  expect_books_balance(schedule)
  expect_nothing_neglected(schedule)

  // The simulation also fails long runs of calls, which may leave no detector to count on.
  if Bench.books().mishap_count <= 2 {
    expect schedule.jobs.map(job => job.progress.verdict())
      == [some(:reached_target), some(:reached_target), some(:hit_cap)]
  }
}

test "however the detectors fail, nothing is half-recorded or forgotten" (
  mishaps: List<Mishap>,
  detector_count: DetectorCount,
) with Bench = FakeBench { mishaps } {
  schedule = count_vials(detector_count)
  expect_books_balance(schedule)
  expect_nothing_neglected(schedule)
  for vial in Vial.all {
    if schedule.jobs[Int(vial)].progress.estimate() is some(estimate) {
      expect (estimate.net_rate - F64(vial.net_rate)).abs() < 1e-9
    }
  }
}

test "a fault that lasts five seconds doesn't end the night" with Bench = FakeBench {} {
  Bench.plan_outage(Outage { from: Clock.monotonic(), length: 5s })
  schedule = count_vials(1)
  expect schedule.jobs.all(job => job.progress.verdict() is not none)
}

type OutageSecond = Int where 0 <= it <= 300
type OutageMs = Int where 0 <= it < 20_000

test "an outage of under twenty seconds costs no sample its turn, and no detector its place" (
  second: OutageSecond,
  length_ms: OutageMs,
  spoils_clearing: Bool,
  detector_count: DetectorCount,
) with Bench = FakeBench {} {
  from = Clock.monotonic() + 1s * second
  Bench.plan_outage(Outage { from, length: 1ms * length_ms, spoils_clearing })
  schedule = count_vials(detector_count)
  expect_books_balance(schedule)
  expect schedule.jobs.all(job => job.place is :done and job.progress.tallies.size == 1)
  expect schedule.stations.all(station => station.activity is :ready)
}

// Counting begins after a second, when the detectors have been cleared.
type CountingSecond = Int where 1 <= it <= 300
type LongOutageMs = Int where 0 <= it < 1_800_000

test "an outage of under half an hour costs no sample its result, and no detector its place" (
  second: CountingSecond,
  length_ms: LongOutageMs,
  spoils_clearing: Bool,
  hangs: Bool,
  struck_count: DetectorCount,
  detector_count: DetectorCount,
) with Bench = FakeBench {} {
  Bench.plan_outage(Outage {
    from: Clock.monotonic() + 1s * second,
    length: 1ms * length_ms,
    spoils_clearing,
    hangs,
    detector_count: struck_count,
  })

  schedule = count_vials(detector_count)
  expect_books_balance(schedule)
  expect schedule.jobs.all(job => job.place is :done)
  expect schedule.stations.all(station => station.activity is :ready)
}

test "the longest outage that has to be ridden out is, whichever count it meets"
    with Bench = FakeBench {} {
  from = Clock.monotonic() + each(1s, 31s, 62s)
  Bench.plan_outage(Outage { from, length: 30m - 1ms, spoils_clearing: each(false, true) })
  schedule = count_vials(each(1, 3))
  expect report.is_all_well(schedule)
}

test "with limits, an outage of under half an hour still leaves every sample finished" (
  second: CountingSecond,
  length_ms: LongOutageMs,
  spoils_clearing: Bool,
  detector_count: DetectorCount,
) with Bench = FakeBench {} {
  from = Clock.monotonic() + 1s * second
  Bench.plan_outage(Outage { from, length: 1ms * length_ms, spoils_clearing })
  schedule = count_vials(detector_count, with_limits)
  expect_books_balance(schedule)
  expect report.is_all_well(schedule)
}

test "each detector judges its own sample, and a blank gets no count once it's below its limit"
    with Bench = FakeBench {} {
  schedule = count_vials(3, with_limits)
  expect schedule.jobs.map(job => job.progress.spent_seconds) == [60, 139, 60]
  expect schedule.jobs.map(job => job.progress.verdict())
    == [some(:reached_target), some(:reached_target), some(:below_limit)]
  expect_books_balance(schedule)
}

type SilentCount = Int where 0 <= it <= 3

test "whichever detectors fail or count nothing, no active sample passes as below its limit" (
  mishaps: List<Mishap>,
  detector_count: DetectorCount,
  silent_count: SilentCount,
) with Bench = FakeBench { mishaps } {
  Bench.plan_silence(Silence { from: Clock.monotonic(), detector_count: silent_count })
  schedule = count_vials(detector_count, with_limits)
  expect_books_balance(schedule)
  expect_nothing_neglected(schedule)

  passed =
    Vial.all.filter(vial => schedule.jobs[Int(vial)].progress.verdict() is some(:below_limit))
  expect passed.all(vial => vial is :blank)
  if silent_count >= detector_count { expect passed.is_empty() }
}

// The blank's cap of 100 s is too short for most of these.
type MinLive = Int where 0 <= it <= 150

test "however the detectors fail, no sample passes on less than the least live time" (
  mishaps: List<Mishap>,
  detector_count: DetectorCount,
  min_live_seconds: MinLive,
) with Bench = FakeBench { mishaps } {
  settings = RunSettings { min_live_seconds, uses_limits: each(false, true) }
  schedule = count_vials(detector_count, settings)
  expect_books_balance(schedule)
  expect_nothing_neglected(schedule)

  rows = report.text(schedule).lines()[1..].map(line => "{line}")
  for vial in Vial.all {
    row = rows[Int(vial)]
    counts = Bench.books().delivered
      .filter(it => it.order.sample_name == vial.name and it.order.count.subject is :sample)
    has_its_time = counts.sum(it => it.reading.live_time.ms()) >= 1000 * min_live_seconds
    if row.ends_with("reached target") or row.ends_with("below limit") { expect has_its_time }

    // The hot vial's first count meets its target, so only the time can hold it back.
    if vial is :hot and has_its_time and not counts.is_empty() {
      expect row.ends_with("reached target")
    }
  }
}

// The time in a turn that gave no counts. Every detector is listed at 1 cps or more.
fn lost_seconds(turn: Tally, vial: Vial) -> i128 {
  rate = 1 + turn.detector
  turn.background.seconds
    - turn.background.counts / rate
    + turn.sample.seconds
    - turn.sample.counts / (rate + vial.net_rate)
}

test "whenever detectors go silent, a net rate with half a minute of that neither passes nor hides" (
  mishaps: List<Mishap>,
  detector_count: DetectorCount,
  silent_count: SilentCount,
  second: CountingSecond,
  min_live_seconds: MinLive,
) with Bench = FakeBench { mishaps } {
  from = Clock.monotonic() + 1s * second
  Bench.plan_silence(Silence { from, detector_count: silent_count })
  settings = RunSettings { min_live_seconds, uses_limits: each(false, true) }
  schedule = count_vials(detector_count, settings)
  expect_books_balance(schedule)
  expect_nothing_neglected(schedule)

  text = report.text(schedule)
  lines = text.lines()
  listed = lines.first_where(line => line.starts_with("Detector went silent: ")) else ""
  for vial in Vial.all {
    turns = schedule.jobs[Int(vial)].progress.tallies.filter(turn => turn.sample.seconds > 0)
    if turns.all(turn => lost_seconds(turn, vial) == 0) { expect not listed.contains(vial.name) }
    if turns.any(turn => lost_seconds(turn, vial) >= 30) {
      row = lines[1 + Int(vial)]
      expect not row.ends_with("reached target") and not row.ends_with("below limit")
      expect row.contains(" ? ") == settings.uses_limits
      expect listed.contains(vial.name) and not report.is_all_well(schedule)
    }
  }
}

type FewRests = Int where 0 <= it <= 4

test "a run ends by itself, even if the failures never do" (
  mishaps: List<Mishap>,
  repeated: List<Mishap>,
  max_rests: FewRests,
  detector_count: DetectorCount,
) with Bench = FakeBench { mishaps, repeated } {
  schedule = count_and_stop(detector_count, after: 1000h, settings: RunSettings { max_rests })
  expect not schedule.is_stopping
  expect_books_balance(schedule)
  expect_nothing_neglected(schedule)
}

test "an outage that never ends puts every detector out of service after its 30 rests"
    with Bench = FakeBench {} {
  from = Clock.monotonic() + 31s
  Bench.plan_outage(Outage {
    from,
    length: 1000h,
    spoils_clearing: each(false, true),
    hangs: each(false, true),
  })

  schedule = count_vials(3)
  expect schedule.stations.all(it => it.activity is :out_of_service and it.rests_in_a_row == 30)
  expect_books_balance(schedule)
}

type StopSecond = Int where 0 <= it <= 200

test "a run that's stopped at any time ends every count, and clears the detectors" (
  second: StopSecond,
  mishaps: List<Mishap>,
) with Bench = FakeBench { mishaps } {
  began = Clock.monotonic()
  schedule = count_and_stop(2, after: 1s * second)
  expect_books_balance(schedule)
  expect Clock.monotonic() - began < 1s * second + handling_time * 2
}

test "the report names each unfinished sample, and blames a stop only if there was one" (
  second: StopSecond,
  mishaps: List<Mishap>,
  detector_count: DetectorCount,
) with Bench = FakeBench { mishaps } {
  // All else happens on a whole second, so the run can't end at the instant of the stop.
  stop_after = each(1s * second + 0.5s, 24h)
  began = Clock.monotonic()
  schedule = count_and_stop(detector_count, after: stop_after)
  was_stopped = Clock.monotonic() - began >= stop_after

  unfinished =
    Vial.all.filter(vial => schedule.jobs[Int(vial)].progress.verdict() is none | some(:no_rate))
  cause = if was_stopped { "when the run was stopped" } else { "after detector failures" }
  line = "Unfinished {cause}: {unfinished.map(vial => "{vial.name}").join(", ")}"
  shown = report.text(schedule).lines().filter(it => it.starts_with("Unfinished")).join("\n")
  expect shown == if unfinished.is_empty() { "" } else { line }
}

type LogSeconds = Int where 0 <= it <= 20

test "however slow the log is, no count is started after a stop" (
  second: StopSecond,
  log_seconds: LogSeconds,
  mishaps: List<Mishap>,
  detector_count: DetectorCount,
) with Bench = FakeBench { mishaps } {
  stopped_at = Clock.monotonic() + 1s * second
  schedule = count_and_stop(detector_count, after: 1s * second, time_to_log: 1s * log_seconds)
  expect_books_balance(schedule)
  if Bench.books().last_begun_at is some(begun_at) { expect begun_at <= stopped_at }
}

test "in any order, a stop at the instant that counts end loses none of them"
    with Bench = FakeBench {} {
  second = each(1, 31, 61, 62)
  schedule = simulate(() => count_and_stop(3, after: 1s * second))
  expect_books_balance(schedule)
}

// Both first counts end at 31s. One detector asks for more at 36s, as the other's is being logged.
test "a detector that asked before a stop, and is answered after it, isn't given a count"
    with Bench = FakeBench {} {
  schedule = count_and_stop(2, after: 38s, time_to_log: 5s)
  expect schedule.started == 2 and schedule.recorded == 2
}

// In the next three tests, one detector's first clearing fails after a second, and its next runs
// from 11s to 12s. The other detector waits for that.
test "a detector that's waiting when the run is stopped isn't given a count"
    with Bench = FakeBench { mishaps: [:breaks_off] } {
  schedule = count_and_stop(2, after: each(5s, 11.5s))
  expect schedule.started == 0 and Bench.books().begun == 0
}

test "a stop between two attempts at clearing still gets its one attempt"
    with Bench = FakeBench { mishaps: [:breaks_off] } {
  schedule = count_and_stop(2, after: 5s)
  expect schedule.stations.map(station => station.activity) == [:ready, :ready]
}

test "an attempt at clearing that's under way at a stop is the last"
    with Bench = FakeBench { mishaps: [:breaks_off] } {
  schedule = count_and_stop(2, after: 0.5s)
  expect schedule.stations.map(station => station.activity) == [:out_of_service, :ready]
}

// The first count fails at 31s, and the detector is cleared from 41s to 42s.
test "a clearing that's under way at a stop, and succeeds, isn't made again"
    with Bench = FakeBench { mishaps: [:breaks_off, :nothing] } {
  began = Clock.monotonic()
  schedule = count_and_stop(1, after: 41.5s)
  expect schedule.aborted == 1 and Clock.monotonic() - began == 42s
}

// The first count fails at 31s, and the clearings at 42s, 53s and 64s.
const jam: List<Mishap> = [:breaks_off, :breaks_off, :breaks_off, :breaks_off, :nothing]

test "a detector that can't be cleared rests for a minute, and goes on with its sample"
    with Bench = FakeBench { mishaps: jam } {
  began = Clock.monotonic()
  schedule = count_and_stop(1, after: 130s)
  expect Bench.books().last_begun_at == began + 64s + 60s + 1s
  expect schedule.jobs.map(job => job.progress.tallies.size) == [1, 0, 0]
}

test "a stop cuts that rest short, and leaves one attempt at clearing" (is_still_jammed: Bool)
    with Bench = FakeBench {
      mishaps: if is_still_jammed { [Mishap.breaks_off] + jam } else { jam },
    } {
  began = Clock.monotonic()
  schedule = count_and_stop(1, after: 70s)
  expect Clock.monotonic() - began == 71s and schedule.started == 1
  expect schedule.stations[0].activity == if is_still_jammed { :out_of_service } else { :ready }
}

// The counts fail at 1s, 12s and 23s, and the detector is empty at 34s.
test "a stop cuts short the rest of a detector that's empty" with Bench = FakeBench {} {
  began = Clock.monotonic()
  Bench.plan_outage(Outage { from: began, length: 1h })
  schedule = count_and_stop(1, after: 50s)
  expect Clock.monotonic() - began == 50s and schedule.started == 3
  expect schedule.stations[0].activity is :ready
}

// One detector rests from 34s to 94s. The other ends its first slice at 61s, and then a background.
test "the other detectors carry on while one rests" with Bench = FakeBench {} {
  Bench.plan_outage(Outage { from: Clock.monotonic(), length: 1h, detector_count: 1 })
  schedule = count_and_stop(2, after: 90s)
  expect schedule.stations[0].rests_in_a_row == 1 and schedule.recorded == 3
}
