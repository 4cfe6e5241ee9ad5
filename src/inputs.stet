// Reads the technician's two lists, of samples and of detectors.
import csv
import format
import settings
import system
import unicode

// A sample's name is sent to a detector as part of a line, so it mustn't hold a line break.
pub type Name = Text where is_name(it), "must not be blank or hold a control character"

// A shorter time couldn't be shared between a sample and its background.
pub type CountingTime = Int where it >= 2, "must be at least 2 seconds"

pub type Percent = F64 where 0.0 < it <= 100.0, "must be above 0 and at most 100"

// In counts per second.
pub type Rate = F64 where 0.0 <= it <= F64.max_value(), "must be a number that isn't negative"

pub type Limit = F64 where 0.0 < it <= F64.max_value(), "must be a finite number above 0"

pub data Sample {
  name: Name,
  target_percent: Percent,
  cap_seconds: CountingTime,
  expected_cps: Rate? = none,  // The net rate that a simulated detector gives it.
  limit_cps: Limit? = none,    // The detection limit that's required.
}

// Without --limits, that column is ignored, whatever it holds.
Sample is csv.Csv { skip limit_cps }

data RowWithLimit is csv.Csv { sample: format.Flat<Sample>, limit_cps: Limit? }

pub data Detector { name: Name, background_cps: Rate, address: settings.Peer }

data DetectorRow is csv.Csv { name: Name, background_cps: Rate, address: Text }

pub data BadList { message: Text }

fn is_name(text: Str) -> Bool {
  not text.is_blank() and not text.char_list().any(char => char.is_unsafe_to_print())
}

// A line that's wrong in some other way is left for `csv.decode` to refuse.
fn has_broken_cell(line: Str) -> Bool {
  rows = csv.rows(line, ',') catch e { return e.kind is :unclosed_quote }
  rows.any(row => row.any(cell => cell.has('\r')))
}

fn decode<Row: csv.Csv + Owned>(text: Str) -> List<Row> {
  // CSV lets a quoted cell span lines, so a ditto mark would swallow the rows down to the next one.
  if text.lines().find_where(line => has_broken_cell(line)) is some(at) {
    fail BadList { message: "a cell holds a line break, or a quote isn't closed, on line {at + 1}" }
  }

  options = csv.RecordOptions { trim_cells: true, allow_missing: ["expected_cps", "limit_cps"] }
  csv.decode<Row>(text, ',', options) catch e { fail BadList { message: "{e}" } }
}

// Two rows for one vial or one instrument would let it be used twice at once.
fn refuse_repeats(what: Str, names: [Text]) {
  var seen = Set<Text>()
  for name in names {
    if not seen.add(unicode.name_key(name)) {
      fail BadList { message: "the {what} {name} is listed twice" }
    }
  }
}

// limit_cps is optional, so under any other spelling it would pass for an unused column.
fn refuse_misspelled_limits(text: Str) {
  reader = csv.named_reader(text, ',') catch e { fail BadList { message: "{e}" } }

  // These are trimmed just as `decode` trims them.
  headings = reader.names.map(name => "{name.trim_chars(ascii_set(" \t"))}")
  suspects = headings.filter(heading => heading.lower_ascii().contains("limit"))
  if suspects.is_empty() or suspects.has("limit_cps") { return }

  named = suspects.map(heading => "\"{heading}\"").join(" or ")
  fail BadList {
    message: "no column is headed limit_cps, so the limits in {named} would be ignored",
  }
}

pub fn parse_samples(text: Str, uses_limits: Bool) -> List<Sample> {
  samples = if uses_limits {
    decode<RowWithLimit>(text).map(row => Sample { ..row.sample.value, limit_cps: row.limit_cps })
  } else {
    decode<Sample>(text)
  }

  if uses_limits { refuse_misspelled_limits(text) }
  if samples.is_empty() { fail BadList { message: "no samples are listed" } }
  refuse_repeats("sample", samples.map(sample => "{sample.name}"))
  samples
}

fn parse_address(text: Str) -> settings.Peer? { settings.parse_peer(try system.Setting.read(text)) }

// The list names hosts to connect to, so this has to be called inside `settings.load`.
pub fn parse_detectors(text: Str) -> List<Detector> {
  var detectors = List<Detector>()
  for row in decode<DetectorRow>(text) {
    address = parse_address(row.address)
      else fail BadList { message: "the address of detector {row.name} isn't HOST:PORT" }
    detectors.push(Detector { name: row.name, background_cps: row.background_cps, address })
  }

  if detectors.is_empty() { fail BadList { message: "no detectors are listed" } }
  refuse_repeats("detector", detectors.map(detector => "{detector.name}"))
  refuse_repeats("address", detectors.map(it => "{it.address.host}:{it.address.port.number()}"))
  detectors
}
