// A CSV file with a row for each count, saved as it ends, so that a crash doesn't lose the night.
import csv
import io
import ./scheduler { EndedCount }

// The outcome comes last, so a row that a power cut has torn can't pass for a recorded count.
const header = "ended,detector,sample,subject,preset_seconds,live_seconds,counts,outcome\n"

// Every detector waits while a row is saved, so another program's lock mustn't hold it up for long.
const lock_wait = 5s

// Creates the log, or checks that an earlier one can be added to.
pub fn begin(path: Path) { io.append_lines(path, "", header, lock_wait) }

pub fn add(path: Path, ended: EndedCount) {
  io.append_lines(path, row(Clock.now(), ended), header, lock_wait)
}

fn row(now: Moment, ended: EndedCount) -> Text {
  count = ended.order.count
  var cells: List<Text> = [
    "{now}",
    ended.detector_name,
    ended.order.sample_name,
    "{count.subject}",
    "{count.seconds}",
  ]
  cells.append(match ended.reading {
    some(reading) => ["{reading.live_time.float_seconds()}", "{reading.counts}", "recorded"]
    none => ["", "", "aborted"]
  })

  var writer = csv.Writer.for_people(',', line_ending: :lf)
  writer.write_row(cells)
  writer.take_text()
}
