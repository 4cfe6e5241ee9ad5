// The sample queue, and what each detector is doing. It decides every step, and uses no ports.
// Samples and detectors are known by their positions in their lists.
import ./inputs { Name, Sample }
import ./progress { Count, Progress, gains, is_judged_once, keeps_silence }
import ./run_settings { RestCount, RunSettings }
import ./silence { Stretch }
import ./statistics { Reading, Tally }

// After this many aborted counts in a row, a detector gives up its sample, since the fault may be
// the vial's. It also rests, since the fault may be its own.
const max_aborts = 3

// The turns that a sample may use on each detector.
const max_turns = 2

// The claims have their own copies of those limits, as README.md gives them. If they shared the
// code's, a slip in one would change the claims too, and they would still be proved.
spec fn promised_aborts() -> Int { 3 }
spec fn promised_turns() -> Int { 2 }

pub type Place = queued | on_detector(Size) | done

// A turn is a sample's stay on a detector. It's only used if it ends in aborted sample counts, and
// `used_turns` has the detector of each one that did.
pub data Job { progress: Progress, place: Place = :queued, used_turns: List<Size> = [] }

pub fn Job.turns_used_on(self, detector: Int) -> Int { @used_turns.count(it => it == detector) }

// To clear a detector is to stop any count and return its sample to the changer. It's only `ready`
// once it has confirmed that, or has finished a count.
pub type Activity = unchecked | ready | counting | needs_clearing | out_of_service

// A sample stays a detector's own during its background counts, and between retries.
pub data Station {
  name: Name,
  listed_rate: F64,
  activity: Activity = :unchecked,
  sample: Size? = none,
  aborts_in_a_row: Int = 0,
  rests_in_a_row: Int = 0,  // Since it last recorded a count, and including one that's due.
  is_due_a_rest: Bool = false,
}

pub spec fn Station.is_free(self) -> Bool { @activity is :ready and @sample is none }

pub data Order { sample_name: Name, count: Count }
pub type Step = count(Order) | clear | rest | wait | retire | finish

pub type Schedule {
  pub readonly jobs: List<Job>,
  pub readonly stations: List<Station>,
  pub readonly settings: RunSettings,
  pub readonly started: Int = 0,
  pub readonly recorded: Int = 0,
  pub readonly aborted: Int = 0,
  pub readonly is_stopping: Bool = false,
}
  // ## What the run was given
  // The settings never change. Each sample carries the same ones, since its verdict and the claims
  // about its slices depend on them.
  claim every method { @settings == old @settings }
  claim every job in @jobs { job.progress.settings == @settings }

  // The samples and the detectors stay as they were listed.
  claim every method {
    @jobs.size == (old @jobs).size and @stations.size == (old @stations).size
  }

  claim every method {
    every sample, job in @jobs {
      identical(job.progress.sample, (old @jobs)[sample].progress.sample)
    }
  }

  claim every method {
    every detector, station in @stations {
      identical(station.listed_rate, (old @stations)[detector].listed_rate)
    }
  }

  // ## Where each sample is

  // No two detectors have the same sample.
  claim every first, one in @stations {
    every second, other in @stations {
      if first != second and one.sample is not none { one.sample != other.sample }
    }
  }

  // A detector's sample is marked as being there, so it can't be taken from the queue.
  claim every detector, station in @stations {
    if station.sample is some(sample) {
      sample < @jobs.size and @jobs[sample].place is :on_detector(holder) and holder == detector
    }
  }

  // A sample that's marked as being on a detector really is that detector's, so it can't be
  // forgotten. It's only done with a verdict, and only queued without one.
  claim every sample, job in @jobs {
    match job.place {
      :queued => job.progress.verdict() is none
      :on_detector(holder) => holder < @stations.size and @stations[holder].sample == sample
      :done => job.progress.verdict() is not none
    }
  }

  // Until a detector confirms that it's idle and empty, it keeps its sample. And if it may still be
  // running a count that was aborted, or one from an earlier run, it isn't given another.
  claim every method except [confirm_cleared] {
    every detector, earlier in old @stations { awaits_clearing(earlier, @stations[detector]) }
  }

  // ## Counts, and what they record

  // Every count that was started has been recorded or aborted, apart from one for each detector
  // that's counting now.
  claim @started == @recorded + @aborted + @stations.count(station => station.activity is :counting)

  // A count is always for a sample that has no verdict yet.
  claim every station in @stations {
    if station.activity is :counting {
      station.sample is some(sample)
        and sample < @jobs.size
        and @jobs[sample].progress.verdict() is none
    }
  }

  // A running count stays as it was ordered, until its own detector records or aborts it.
  claim every method except [record, abort] {
    every detector in 0..@stations.size { keeps_count(old self, self, detector) }
  }

  // Only `record` changes what's recorded.
  claim every method except [record] {
    @recorded == old @recorded
      and every sample, job in @jobs { keeps_totals((old @jobs)[sample], job, @stations) }
  }

  // What a detector records goes to a tally of its own, so it has its own background subtracted.
  claim every detector, station in @stations {
    if station.sample is some(sample) {
      sample < @jobs.size
        and @jobs[sample].progress.tallies.last() is some(tally)
        and tally.detector == detector
    }
  }

  // Each turn is held to the listed rate of its own detector.
  claim every job in @jobs {
    every tally in job.progress.tallies {
      @stations.get(tally.detector) is some(station)
        and identical(tally.listed_rate, station.listed_rate)
    }
  }

  // A sample's result is final once it has reached its target or its cap, or is below its limit.
  claim every method {
    every sample, earlier in old @jobs {
      if earlier.progress.verdict() is not none {
        identical(@jobs[sample].progress, earlier.progress)
      }
    }
  }

  // ## Failures, and the end of the run

  // A detector can't fail forever. Every third abort and every failed clearing costs it a rest, and
  // only a recorded count, which uses some of a cap, gives its rests back.
  claim every station in @stations {
    0 <= station.rests_in_a_row <= @settings.max_rests
      and if station.sample is not none and station.activity is :ready | :counting {
        station.aborts_in_a_row < promised_aborts()
      }
  }

  claim every method except [record, confirm_cleared, fail_clearing] {
    every detector, station in @stations {
      station.rests_in_a_row == (old @stations)[detector].rests_in_a_row
    }
  }

  // Nothing else makes a rest due, so each one is counted.
  claim every method except [confirm_cleared, fail_clearing] {
    every detector, station in @stations {
      if station.is_due_a_rest { (old @stations)[detector].is_due_a_rest }
    }
  }

  // A turn can only be used as the sample leaves a detector.
  claim every method except [confirm_cleared] {
    every sample, job in @jobs { job.used_turns == (old @jobs)[sample].used_turns }
  }

  // Once a detector has nothing more to do for a sample, it never will, so it's safe to finish.
  claim every method {
    every sample in 0..@jobs.size {
      every detector in 0..@stations.size {
        if (old self).has_no_work(detector, sample) { @has_no_work(detector, sample) }
      }
    }
  }

  // Only `stop` stops a run, and nothing starts it again.
  claim every method except [stop] { @is_stopping == old @is_stopping }

// Whether the sample has its verdict, has used both its turns on this detector, or is stuck in a
// detector that's out of service.
pub spec fn Schedule.has_no_work(self, detector: Int, sample: Int) -> Bool {
  @jobs.get(sample) is some(job)
    and (job.progress.verdict() is not none
      or job.turns_used_on(detector) >= promised_turns()
      or (job.place is :on_detector(holder) and @stations[holder].activity is :out_of_service))
}

// Whether the detector has a sample that it should go on counting.
pub spec fn Schedule.has_work_in_hand(self, detector: Size) -> Bool {
  @stations.get(detector) is some(station)
    and station.sample is some(sample)
    and @jobs[sample].progress.verdict() is none
    and not @is_stopping
}

// Whether the station has lost neither its sample nor its need to be cleared.
pub spec fn awaits_clearing(before: Station, after: Station) -> Bool {
  (before.sample is none or after.sample == before.sample) and match before.activity {
    :unchecked | :needs_clearing =>
      after.activity == before.activity or after.activity is :out_of_service
    :out_of_service => after.activity is :out_of_service
    :ready | :counting => true
  }
}

// Whether the station is due one more rest, or is out of service because it has had them all.
pub spec fn rests_or_retires(before: Station, after: Station, max_rests: Int) -> Bool {
  if before.rests_in_a_row < max_rests {
    after.is_due_a_rest
      and after.rests_in_a_row == before.rests_in_a_row + 1
      and after.activity is not :out_of_service
  } else {
    after.activity is :out_of_service
  }
}

// Whether its progress is unchanged, but for an empty tally if a detector took it from the queue.
pub spec fn keeps_totals(before: Job, after: Job, stations: [Station]) -> Bool {
  if before.place is :queued and after.place is :on_detector(detector) {
    stations.get(detector) is some(station)
      and identical(
        after.progress.tallies,
        before.progress.tallies + [Tally { detector, listed_rate: station.listed_rate }],
      )
      and after.progress.is_at_start_of_slice()
      and after.progress.stretch == Stretch {}
      and after.progress.was_judged_detected == before.progress.was_judged_detected
  } else {
    identical(after.progress, before.progress)
  }
}

// Whether the detector is counting, and `order` is the count that `record` would credit.
pub spec fn Schedule.is_running(self, detector: Size, order: Order) -> Bool {
  @stations.get(detector) is some(station)
    and station.activity is :counting
    and station.sample is some(sample)
    and order.sample_name == @jobs[sample].progress.sample.name
    and order.count == @jobs[sample].progress.next_count()
}

// Whether a count that the detector was running is still the one that it's running.
pub spec fn keeps_count(before: Schedule, after: Schedule, detector: Size) -> Bool {
  every order: Order {
    if before.is_running(detector, order) { after.is_running(detector, order) }
  }
}

pub spec fn keeps_other_stations(before: Schedule, after: Schedule, detector: Size) -> Bool {
  every other, station in after.stations {
    if other != detector {
      before.stations.get(other) is some(earlier) and identical(station, earlier)
    }
  }
}

pub fn Schedule.new(
  samples: [Sample],
  detectors: [(Name, F64)],
  settings: RunSettings,
) -> Schedule {
  claim result.jobs.size == samples.size and result.stations.size == detectors.size
  claim every sample, job in result.jobs {
    identical(job.progress.sample, samples[sample])
      and job.progress.tallies.is_empty()
      and not job.progress.was_judged_detected
      and job.used_turns.is_empty()
  }

  claim every detector, station in result.stations {
    identical(station.listed_rate, detectors[detector].1)
  }

  claim every station in result.stations {
    station.activity is :unchecked
      and station.sample is none
      and station.rests_in_a_row == 0
      and not station.is_due_a_rest
  }

  claim result.started == 0 and result.recorded == 0 and not result.is_stopping
  claim result.settings == settings

  Schedule {
    jobs: samples.map(sample => Job { progress: Progress(sample, settings) }),
    stations: detectors.map(((name, listed_rate)) => Station { name, listed_rate }),
    settings,
  }
}

// From now on no count is started, and each detector is cleared and finishes.
pub fn Schedule.stop(edit self) {
  claim identical(self, Schedule { ..old self, is_stopping: true })

  @is_stopping = true
}

fn Job.is_open_to(self, detector: Size) -> Bool {
  @place is :queued and @turns_used_on(detector) < max_turns
}

fn Station.may_return_a_sample(self) -> Bool {
  @sample is not none and @activity is not :out_of_service
}

// A limit on rests is what ends a run in which a detector never recovers.
fn Station.rest_or_retire(edit self, max_rests: RestCount) {
  if @rests_in_a_row < max_rests {
    @rests_in_a_row += 1
    @is_due_a_rest = true
  } else {
    @activity = :out_of_service
  }
}

// Returns the first queued sample that has used no turn on this detector, or else the first that
// has a turn left.
fn Schedule.next_in_queue(self, detector: Size) -> Size? {
  first = try @jobs.find_where(job => job.is_open_to(detector))
  if @jobs[first].turns_used_on(detector) == 0 { return first }
  @jobs.find_where(job => job.place is :queued and job.turns_used_on(detector) == 0) else first
}

fn Schedule.take_from_queue(edit self, detector: Size) -> Size? {
  require @stations[detector].sample is none

  sample = try @next_in_queue(detector)
  @jobs[sample].place = :on_detector(detector)
  @jobs[sample].progress.move_to(detector, @stations[detector].listed_rate)
  @stations[detector].sample = sample
  @stations[detector].aborts_in_a_row = 0
  sample
}

fn Schedule.needs_counting(self, sample: Size) -> Bool {
  not @is_stopping and @jobs[sample].progress.verdict() is none
}

fn Schedule.step_with_sample(edit self, detector: Size, sample: Size) -> Step {
  require @stations[detector].activity is :ready
  proved require @stations[detector].sample == sample

  if not @needs_counting(sample) {
    @stations[detector].activity = :needs_clearing
    return :clear
  }

  progress = @jobs[sample].progress
  order = Order { sample_name: progress.sample.name, count: progress.next_count() }
  @stations[detector].activity = :counting
  @started += 1
  :count(order)
}

// Returns what a detector should do now. After `:wait`, ask again once another has reported.
pub fn Schedule.next_step(edit self, detector: Size) -> Step {
  require @stations[detector].activity is not :counting

  // A count goes only to a detector that's known to be idle, which is then marked as counting.
  claim if result is :count(_) { (old @stations)[detector].activity is :ready }
  claim (result is :count(_)) == (@stations[detector].activity is :counting)

  // What's ordered is what `record` will credit.
  claim if result is :count(order) { @is_running(detector, order) }

  // It isn't given a new sample while another detector may still hold one from an earlier run.
  claim if @stations[detector].sample != (old @stations)[detector].sample {
    every station in @stations { station.activity is not :unchecked }
  }

  // It takes the first queued sample that has used no turn on it, or else the first that has used
  // one.
  claim if (old @stations)[detector].sample is none and @stations[detector].sample is some(taken) {
    used = (old @jobs)[taken].turns_used_on(detector)
    used < promised_turns() and every sample, job in old @jobs {
      if job.place is :queued {
        job.turns_used_on(detector) > used
          or (job.turns_used_on(detector) == used and sample >= taken)
      }
    }
  }

  // A new sample starts with no aborts against it.
  spec earlier = (old @stations)[detector]
  claim @stations[detector].aborts_in_a_row
    == if @stations[detector].sample == earlier.sample { earlier.aborts_in_a_row } else { 0 }

  // Every turn begins with a background count.
  claim if result is :count(order) and earlier.sample is none { order.count.subject is :background }

  // It's for that detector's own sample, and fits in the time that the sample has left.
  claim if result is :count(order) {
    @stations[detector].sample is some(sample)
      and order.sample_name == @jobs[sample].progress.sample.name
      and order.count.seconds + @jobs[sample].progress.spent_seconds
        <= @jobs[sample].progress.sample.cap_seconds
  }

  // A detector only stops counting its sample, waits or finishes when it has to.
  claim match result {
    :count(_) => not @is_stopping
    :clear => earlier.activity is :unchecked | :needs_clearing
      or (earlier.sample is some(sample)
        and (@is_stopping or @jobs[sample].progress.verdict() is not none))
    :rest => earlier.is_due_a_rest and not @is_stopping
    :wait => earlier.is_free() and not @is_stopping and any other in @stations {
      other.activity is :unchecked
        or (other.sample is not none and other.activity is not :out_of_service)
    }
    :retire => earlier.activity is :out_of_service
    :finish => earlier.is_free()
      and (@is_stopping or every sample in 0..@jobs.size { @has_no_work(detector, sample) })
  }

  // A rest that's due comes before any other work, and is taken once.
  claim if earlier.is_due_a_rest and not @is_stopping { result is :rest | :retire }
  claim if result is :rest {
    identical(@stations[detector], Station { ..earlier, is_due_a_rest: false })
  }

  // Once every detector is checked, none waits while the queue has a sample with a turn left there.
  claim if result is :wait and every station in @stations { station.activity is not :unchecked } {
    every sample, job in @jobs {
      if job.place is :queued { @has_no_work(detector, sample) }
    }
  }

  claim if result is :clear { @stations[detector].activity is :unchecked | :needs_clearing }
  claim if result is :wait | :retire | :finish { identical(self, old self) }
  claim keeps_other_stations(old self, self, detector)

  if @stations[detector].activity is :out_of_service { return :retire }
  if @stations[detector].is_due_a_rest and not @is_stopping {
    @stations[detector].is_due_a_rest = false
    return :rest
  }

  if @stations[detector].activity is not :ready { return :clear }
  if @stations[detector].sample is some(sample) { return @step_with_sample(detector, sample) }
  if @is_stopping { return :finish }

  // An earlier run that was killed may have left any sample in a detector.
  if @stations.any(station => station.activity is :unchecked) { return :wait }

  if @take_from_queue(detector) is some(sample) { return @step_with_sample(detector, sample) }
  if @stations.any(station => station.may_return_a_sample()) { :wait } else { :finish }
}

pub fn Schedule.record(edit self, detector: Size, reading: Reading) {
  require @stations[detector].activity is :counting
  claim @recorded == old @recorded + 1 and @aborted == old @aborted
  claim @stations[detector].activity is :ready and @stations[detector].aborts_in_a_row == 0
  claim @stations[detector].rests_in_a_row == 0

  // The whole reading goes to the detector's own sample, and nothing goes to any other.
  claim @jobs.size == (old @jobs).size
  claim every sample, job in @jobs {
    earlier = (old @jobs)[sample].progress
    if (old @stations)[detector].sample is some(own) and own == sample {
      last = earlier.tallies.size - 1
      job.progress.tallies.size == last + 1
        and identical(job.progress.tallies[..last], earlier.tallies[..last])
        and gains(earlier.tallies[last], job.progress.tallies[last], earlier.next_count(), reading)
        and keeps_silence(earlier.tallies[last], job.progress.tallies[last], reading)
        and is_judged_once(earlier, job.progress)
    } else {
      identical(job.progress, earlier)
    }
  }

  claim keeps_other_stations(old self, self, detector)
  claim every other in 0..@stations.size {
    if other != detector { keeps_count(old self, self, other) }
  }

  sample = @stations[detector].sample else panic("a detector that's counting has a sample")
  @jobs[sample].progress.record(reading)
  @stations[detector].activity = :ready
  @stations[detector].aborts_in_a_row = 0
  @stations[detector].rests_in_a_row = 0
  @recorded += 1
}

pub fn Schedule.abort(edit self, detector: Size) {
  require @stations[detector].activity is :counting
  claim @aborted == old @aborted + 1 and @recorded == old @recorded
  claim @stations[detector].aborts_in_a_row == (old @stations)[detector].aborts_in_a_row + 1

  // Nothing of the count is kept. It may still be running, so the detector has to be cleared.
  claim identical(@jobs, old @jobs)
  claim @stations[detector].activity is :needs_clearing
  claim keeps_other_stations(old self, self, detector)
  claim every other in 0..@stations.size {
    if other != detector { keeps_count(old self, self, other) }
  }

  @stations[detector].activity = :needs_clearing
  @stations[detector].aborts_in_a_row += 1
  @aborted += 1
}

// The detector has confirmed that it's idle and empty. This is the only way that a sample leaves.
pub fn Schedule.confirm_cleared(edit self, detector: Size) {
  require @stations[detector].activity is :unchecked | :needs_clearing

  // It keeps a sample that needs more counting, unless the run is stopping or three counts in a row
  // were aborted.
  spec earlier = (old @stations)[detector]
  spec has_work = (old self).has_work_in_hand(detector)
  spec gives_up = has_work and earlier.aborts_in_a_row >= promised_aborts()
  claim @stations[detector].aborts_in_a_row == earlier.aborts_in_a_row
  claim @stations[detector].sample == if has_work and not gives_up { earlier.sample } else { none }

  // Giving up a sample is the only reason to rest.
  claim if gives_up {
    rests_or_retires(earlier, @stations[detector], @settings.max_rests)
  } else {
    @stations[detector].rests_in_a_row == earlier.rests_in_a_row
      and @stations[detector].is_due_a_rest == earlier.is_due_a_rest
  }

  claim @stations[detector].activity is :ready
    or (gives_up and @stations[detector].activity is :out_of_service)

  // It uses that sample's turn, unless the aborted counts were backgrounds, with no vial inside.
  claim every sample, job in old @jobs {
    if gives_up and earlier.sample == sample and job.progress.next_count().subject is :sample {
      @jobs[sample].used_turns == job.used_turns + [detector]
    } else {
      @jobs[sample].used_turns == job.used_turns
    }
  }

  // It speaks for no other detector.
  claim keeps_other_stations(old self, self, detector)

  needs_more = @stations[detector].sample is some(held) and @needs_counting(held)
  @stations[detector].activity = :ready
  sample = @stations[detector].sample else return
  if needs_more {
    if @stations[detector].aborts_in_a_row < max_aborts { return }

    aborted = @jobs[sample].progress.next_count()
    if aborted.subject is :sample { @jobs[sample].used_turns.push(detector) }
    @stations[detector].rest_or_retire(@settings.max_rests)
  }

  @stations[detector].sample = none
  @jobs[sample].place = if @jobs[sample].progress.verdict() is none { :queued } else { :done }
}

// The detector couldn't be cleared.
pub fn Schedule.fail_clearing(edit self, detector: Size) {
  require @stations[detector].activity is :unchecked | :needs_clearing

  // Its sample may still be inside, so no other detector can have it.
  spec earlier = (old @stations)[detector]
  claim @stations[detector].sample == earlier.sample
  claim keeps_other_stations(old self, self, detector)

  // It gets no rest after a stop, or at the start of a run, when all the others are waiting for it.
  claim if earlier.activity is :unchecked or @is_stopping {
    @stations[detector].activity is :out_of_service
  } else {
    rests_or_retires(earlier, @stations[detector], @settings.max_rests)
  }

  edit station = @stations[detector]
  if station.activity is :unchecked or @is_stopping {
    station.activity = :out_of_service
  } else {
    station.rest_or_retire(@settings.max_rests)
  }
}
