// A CSV file with a row for each count, saved as it ends, so that a crash doesn't lose the night.
import csv
import io
import ./scheduler { EndedCount }

const header = "ended,detector,sample,subject,preset_seconds,live_seconds,counts,outcome"

// Every detector waits while a row is saved, so another program's lock mustn't hold it up for long.
const lock_wait = 5s

pub data NotALog {}

pub NotALog is Shown {
  fn text(self) -> LogLine { "--log names a file that isn't a log" }
}

fn is_log(contents: [u8]) -> Bool {
  rest = contents.strip_prefix(header) else return false
  rest.is_empty() or rest.starts_with("\n") or rest.starts_with("\r\n")
}

// Returns what the file should hold once these rows are added to it.
fn with_rows(earlier: [u8], rows: Str) -> List<u8> {
  // Only an empty file or a log is added to, and all that it held is kept.
  claim succeeds
    == (earlier.is_empty()
      or earlier == header.bytes
      or earlier.starts_with("{header}\n")
      or earlier.starts_with("{header}\r\n"))
  claim if succeeds { result.starts_with(earlier) }

  if earlier.is_empty() { return concat([header, "\n", rows]) }
  if not is_log(earlier) { fail NotALog {} }
  concat([earlier, if earlier.ends_with("\n") { "" } else { "\n" }, rows])
}

// This replaces the whole file. Appending would be cheaper, but a power cut could then leave half a
// row, or lose later rows after a failed sync. A night's log is only a few hundred kilobytes.
fn save_with(path: Path, rows: Str) {
  io.update(path, wait: lock_wait, saved => with_rows(saved else [], rows))
}

// Creates the log, or checks that the file that's there is one.
pub fn begin(path: Path) { save_with(path, "") }

pub fn add(path: Path, ended: EndedCount) { save_with(path, row(Clock.now(), ended)) }

fn row(now: Moment, ended: EndedCount) -> Text {
  count = ended.order.count
  var cells: List<Text> = [
    "{now}",
    ended.detector_name,
    ended.order.sample_name,
    "{count.subject}",
    "{count.seconds}",
  ]
  cells.append(match ended.reading {
    some(reading) => ["{reading.live_time.float_seconds()}", "{reading.counts}", "recorded"]
    none => ["", "", "aborted"]
  })

  var writer = csv.Writer.for_people(',', line_ending: :lf)
  writer.write_row(cells)
  writer.take_text()
}
