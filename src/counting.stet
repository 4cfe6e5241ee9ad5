// Runs all the detectors at once, each in a task that asks the scheduler for work.
import system
import tasks
import server/mailbox
import ./schedule { Order, Schedule }
import ./scheduler { EndedCount, Inbox, StartedCount }
import ./statistics { Reading }

const clear_attempts = 3

// This gives a passing fault time to pass before the next attempt. A stop cuts it short.
const pause_after_failure = 10s

// This gives an outage time to pass. A stop cuts it short too.
const rest_time = 60s

// How long a changer may take to move a vial, beyond any counting time.
pub const handling_time = 2m

pub data Fault { reason: Text }

// One detector's hardware. Its calls are given a time limit, and have to fail if it runs out.
pub trait Instrument {
  // Stops any count, and returns any sample to the changer.
  clear(edit self) fails Fault

  // Loads the sample, or unloads it for a background count, and counts for the preset time.
  count(edit self, order: Order) -> Reading fails Fault
}

fn warn(name: Str, message: Str) {
  Log.line("countq: {system.unquoted_line("{name}: {message}")}")
}

fn take_reading(edit instrument: any Instrument, order: Order) -> Reading {
  preset = Duration.from_seconds(order.count.seconds)
  reading = tasks.limit_waits(preset + handling_time, () => instrument.count(order))
  if reading.live_time > preset {
    fail Fault { reason: "it reported a live time of {reading.live_time} in {preset}" }
  }

  reading
}

fn run_count(edit instrument: any Instrument, name: Str, take count: StartedCount) {
  // Only a reading that was taken for this count's order is recorded.
  claim before StartedCount.record(ended, reading) {
    last take_reading(_, order) returned taken and order == ended.order and taken == reading
  }

  // A good reading is never thrown away, which would bias the rates.
  claim before StartedCount.abort(_) { take_reading never returned _ }

  reading = take_reading(edit instrument, count.order) catch fault {
    reason = if tasks.is_canceled() { "the run was stopped" } else { fault.reason[..] }
    subject = count.order.count.subject
    warn(name, "aborted a {subject} count for {count.order.sample_name}: {reason}")
    count.abort()
    _ = tasks.sleep(pause_after_failure)
    return
  }

  count.record(reading)
}

fn attempt_clearing(edit instrument: any Instrument) {
  tasks.uncanceled(handling_time, () => instrument.clear())
}

// Returns whether the detector confirmed it. A run that's being stopped still makes one attempt.
fn clear(edit instrument: any Instrument, name: Str) -> Bool {
  claim result == last attempt_clearing returned _

  for attempt in 0..clear_attempts {
    if attempt > 0 {
      if tasks.is_canceled() { break }
      _ = tasks.sleep(pause_after_failure)
    }

    attempt_clearing(edit instrument) catch fault {
      warn(name, "couldn't be cleared: {fault.reason}")
      continue
    }

    return true
  }

  false
}

fn run_detector(take instrument: any Instrument, detector: Size, name: Str) {
  claim before scheduler.confirm_cleared(confirmed) {
    confirmed == detector and last clear returned true
  }

  claim before scheduler.fail_clearing(failed) { failed == detector and last clear returned false }

  loop {
    match scheduler.next_work(detector) {
      :count(count) => run_count(edit instrument, name, count)
      :clear => if clear(edit instrument, name) {
        scheduler.confirm_cleared(detector)
      } else {
        scheduler.fail_clearing(detector)
      }
      :rest => {
        warn(name, "resting for {rest_time.seconds()} s")
        _ = tasks.sleep(rest_time)
      }
      :retire => {
        warn(name, "out of service")
        return
      }
      :finish => return
    }
  }
}

// Counts until there's nothing left to do. If it's canceled, it aborts the counts that are running
// and clears the detectors.
pub fn run<I: Instrument + Owned>(
  edit schedule: Schedule,
  instrument_at: concurrent fn(Size) -> I,
  on_count_ended: fn(EndedCount),
) {
  names = schedule.stations.map(station => station.name)
  with Inbox = mailbox.new() {
    _ = tasks.all(
      () => scheduler.serve(edit schedule, on_count_ended),
      () => {
        tasks.each_index(names.size, at => run_detector(instrument_at(at), at, names[at]))
        Inbox.close()
      },
    )
  }
}
