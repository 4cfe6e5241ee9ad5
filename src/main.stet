// The command line of countq: reads the two lists, runs the detectors and prints the report.
import addr
import cli
import io
import settings
import sockets
import system
import tasks
import ./count_log
import ./counting
import ./inputs { BadList, CountingTime, Detector, Sample }
import ./link { Link }
import ./report
import ./run_settings {
  RestCount, RunSettings, WholeSeconds, default_max_rests, default_slice_seconds,
}
import ./schedule { Schedule }
import ./scheduler
import ./simulated { SimulatedDetector }

// There's no way around the functions whose claims say when these may be called.
claim never uses Schedule.record except [scheduler.serve]
claim never uses Schedule.confirm_cleared except [scheduler.serve]
claim never uses Schedule.abort except [scheduler.serve]
claim never uses Schedule.fail_clearing except [scheduler.serve]
claim never uses Schedule.stop except [scheduler.serve]
claim never uses scheduler.StartedCount.abort except [counting.run_count]
claim never uses scheduler.fail_clearing except [counting.run_detector]
claim never uses scheduler.StartedCount.record except [counting.run_count]
claim never uses scheduler.confirm_cleared except [counting.run_detector]

// No other code writes to a file.
claim never uses files except [files.read, count_log.save_with]

// After a signal, each detector gets an attempt at clearing. The rest is for the log and report.
const time_to_stop = counting.handling_time * 2 + 1m

// Counts each sample until it reaches its target uncertainty or its time cap.
data Options {
  samples: cli.File,    // a CSV file with name, target_percent and cap_seconds
  detectors: cli.File,  // a CSV file with name, background_cps and address
  // the seconds in a slice, which a sample shares with its background
  slice: CountingTime = default_slice_seconds,
  min_live: WholeSeconds = 0,  // the least live time for each sample, unless its cap comes first
  rests: RestCount = default_max_rests,  // the most rests in a row for a failing detector
  limits: Bool,  // say what was detected, and stop a quiet sample at its limit_cps
  simulate: Bool,  // rehearse on simulated detectors, with each sample's expected_cps
  log: cli.File?,  // add a row to this CSV file as each count ends
} where not simulate or log is none, "--log is only for real counts, and not for --simulate"

Options is cli.Cli {
  samples as "SAMPLES",
  detectors as "DETECTORS",
  slice as "--slice SECONDS",
  min_live as "--min-live SECONDS",
  rests as "--rests N"
}

fn Options.run_settings(self) -> RunSettings {
  RunSettings {
    slice_seconds: @slice,
    min_live_seconds: @min_live,
    max_rests: @rests,
    uses_limits: @limits,
  }
}

// A reason not to start counting.
data Refusal { message: Text }

fn parse_list<T>(path: Path, bytes: [u8], parse: fn(Str) -> List<T> fails BadList) -> List<T> {
  text = bytes.utf8() else fail Refusal { message: "{path}: it isn't UTF-8 text" }
  parse(text) catch e { fail Refusal { message: "{path}: {e.message}" } }
}

fn read_samples(path: Path, uses_limits: Bool) -> List<Sample> {
  bytes = io.read(path) catch e { fail Refusal { message: e.unquoted() } }
  parse_list(path, bytes, text => inputs.parse_samples(text, uses_limits))
}

// This list names hosts, and the program may only connect to one that's read in `settings.load`.
// That takes a function that captures nothing, not even the path, so it gets the options again.
fn read_detectors() -> List<Detector> {
  settings.load(() => {
    options = cli.given<Options>() catch e { fail Refusal { message: "{e}" } }
    path = options.detectors.path()
    bytes = settings.read_file(path) catch e { fail Refusal { message: e.unquoted() } }
    parse_list(path, bytes, text => inputs.parse_detectors(text))
  })
}

fn rehearse(edit schedule: Schedule, samples: [Sample], detectors: [Detector]) {
  var net_rates = Map<Text, F64>()
  for sample in samples {
    net_rates[sample.name] = sample.expected_cps
      else fail Refusal { message: "--simulate needs an expected_cps for {sample.name}" }
  }

  counting.run(
    edit schedule,
    at => SimulatedDetector(detectors[at].background_cps, net_rates, Random.bytes(8).load_le64(0)),
    _ => {},
  )
}

// Two rows for one instrument would give it two counts at once, and a host has many spellings. A
// name that can't be looked up isn't refused, since the other detectors can count without that one.
fn refuse_shared_addresses(path: Path, detectors: [Detector]) {
  var owners = Map<addr.Endpoint, Size>()
  for at, endpoints in tasks.map(detectors, detector => link.endpoints(detector.address)) {
    for endpoint in endpoints {
      owner = owners.get_or_insert(endpoint, at)
      if owner != at {
        names = "{detectors[owner].name} and {detectors[at].name}"
        fail Refusal { message: "{path}: the detectors {names} are both at {endpoint}" }
      }
    }
  }
}

fn begin_log(log: Path, options: Options) {
  {
    for list in [options.samples, options.detectors] {
      if io.is_same_file(log, list.path()) {
        fail Refusal { message: "--log names one of the lists" }
      }
    }

    // Saving a row replaces the file, so whatever was printed to the old one would be lost.
    if io.is_same_file(log, "/dev/stdout") or io.is_same_file(log, "/dev/stderr") {
      fail Refusal { message: "--log names the file that the report or the warnings go to" }
    }

    count_log.begin(log) catch count_log.NotALog(e) { fail Refusal { message: "{log}: {e}" } }
  } catch io.Error(e) {
    fail Refusal { message: e.unquoted() }
  }
}

// Returns false if the log is missing a count. Counting goes on, since the report will have it.
fn measure(edit schedule: Schedule, detectors: [Detector], log: Path?) -> Bool {
  var is_log_whole = true
  counting.run(
    edit schedule,
    at => Link(detectors[at].address),
    ended => {
      count_log.add(log else return, ended) catch e {
        Log.line("countq: a count is missing from the log: {e}")
        is_log_whole = false
      }
    },
  )

  is_log_whole
}

fn run(options: Options) -> u8 {
  claim before Schedule.new(_, _, chosen) {
    chosen.slice_seconds == options.slice
      and chosen.min_live_seconds == options.min_live
      and chosen.max_rests == options.rests
      and chosen.uses_limits == options.limits
  }

  // No result that's reported has to be counted again for want of live time.
  claim before report.text(final) {
    every job in final.jobs {
      if job.progress.verdict() is some(:reached_target | :below_limit) {
        job.progress.is_counted_for(options.min_live)
      }
    }
  }

  // A script can take the exit code 0 to mean that every sample was finished, and has a net rate
  // whose background isn't too low, and whose detector didn't go silent.
  claim if succeeds and result == 0 {
    last report.is_all_well(final) returned true and every job in final.jobs {
      job.progress.verdict() is not none
        and job.progress.estimate() is not none
        and not job.progress.has_doubt(:background_too_low)
        and not job.progress.has_silent_turn()
    }
  }

  samples = read_samples(options.samples.path(), options.limits)
  detectors = read_detectors()
  var schedule =
    Schedule(samples, detectors.map(it => (it.name, it.background_cps)), options.run_settings())
  var heading = "", is_log_whole = true
  if options.simulate {
    rehearse(edit schedule, samples, detectors)
    heading = "SIMULATED: these are not measurements.\n\n"
  } else {
    refuse_shared_addresses(options.detectors.path(), detectors)
    if options.log is some(log) { begin_log(log.path(), options) }
    is_log_whole = measure(edit schedule, detectors, options.log?.path())
  }

  // A run that was stopped still reports what it has.
  tasks.uncanceled(forever, () => io.write_stdout(heading + report.text(schedule))) catch e {
    return io.report(3, "countq: the report was lost: {e}")
  }

  if report.is_all_well(schedule) and is_log_whole { 0 } else { 1 }
}

fn main() -> u8 {
  options = cli.read<Options>("countq") catch e { return cli.report(e) }
  (exit_code, received) = sockets.until_signal([:int, :term, :hup], time_to_stop, () => {
    run(options) catch e { io.report(2, "countq: {system.unquoted_line(e.message)}") }
  })

  if received is some(signal) { Signals.exit_with_signal(signal) }
  exit_code
}
