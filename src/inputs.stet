// Reads the technician's two lists, of samples and of detectors.
import csv
import format
import settings
import system
import unicode

// A sample's name is sent to a detector as part of a line, so it mustn't hold a line break.
pub type Name = Text where is_name(it), "must not be blank or hold a control character"

// A shorter time couldn't be shared between a sample and its background.
pub type CountingTime = Int where it >= 2, "must be at least 2 seconds"

pub type Percent = F64 where 0.0 < it <= 100.0, "must be above 0 and at most 100"

// In counts per second.
pub type Rate = F64 where 0.0 <= it <= F64.max_value(), "must be a number that isn't negative"

pub type Limit = F64 where 0.0 < it <= F64.max_value(), "must be a finite number above 0"

pub data Sample {
  name: Name,
  target_percent: Percent,
  cap_seconds: CountingTime,
  expected_cps: Rate? = none,  // The net rate that a simulated detector gives it.
  limit_cps: Limit? = none,    // The detection limit that's required.
}

// The columns that every run reads. Without --limits, limit_cps is unused, whatever it holds.
data SampleRow is csv.Csv {
  name: Name,
  target_percent: Percent,
  cap_seconds: CountingTime,
  expected_cps: Rate?,
}

data LimitsRow is csv.Csv { common: format.Flat<SampleRow>, limit_cps: Limit? }

pub data Detector { name: Name, background_cps: Rate, address: settings.Peer }

data DetectorRow is csv.Csv { name: Name, background_cps: Rate, address: Text }

// The headings include those of unused columns.
data Sheet<Row> { headings: List<Text>, rows: List<Row> }

pub data BadList { message: Text }

fn is_name(text: Str) -> Bool {
  not text.is_blank() and not text.char_list().any(char => char.is_unsafe_to_print())
}

// A line that's wrong in some other way is left for `csv.decode` to refuse.
fn has_broken_cell(line: Str) -> Bool {
  rows = csv.rows(line, ',') catch e { return e.kind is :unclosed_quote }
  rows.any(row => row.any(cell => cell.has('\r')))
}

// Spaces and tabs around a heading or a cell are dropped.
fn decode<Row: csv.Csv + Owned>(text: Str, optional_columns: [Str] = []) -> Sheet<Row> {
  // CSV lets a quoted cell span lines, so a ditto mark would swallow the rows down to the next one.
  if text.lines().find_where(line => has_broken_cell(line)) is some(at) {
    fail BadList { message: "a cell holds a line break, or a quote isn't closed, on line {at + 1}" }
  }

  options = csv.RecordOptions { trim_cells: true, allow_missing: optional_columns }
  {
    rows = csv.decode<Row>(text, ',', options)

    // `csv.decode` doesn't return the headings that it matched the fields against.
    names = csv.named_reader(text, ',').names
    Sheet { headings: names.map(name => "{name.trim_chars(ascii_set(" \t"))}"), rows }
  } catch e {
    fail BadList { message: "{e}" }
  }
}

// Two rows for one vial or one instrument would let it be used twice at once.
fn refuse_repeats(what: Str, names: [Text]) {
  var seen = Set<Text>()
  for name in names {
    if not seen.add(unicode.name_key(name)) {
      fail BadList { message: "the {what} {name} is listed twice" }
    }
  }
}

// limit_cps is optional, so under any other spelling it would pass for an unused column.
fn refuse_misspelled_limits(headings: [Text]) {
  suspects = headings.filter(heading => heading.lower_ascii().contains("limit"))
  if suspects.is_empty() or suspects.has("limit_cps") { return }

  named = suspects.map(heading => "\"{heading}\"").join(" or ")
  fail BadList {
    message: "no column is headed limit_cps, so the limits in {named} would be ignored",
  }
}

fn SampleRow.sample(self, limit_cps: Limit?) -> Sample {
  Sample {
    name: @name,
    target_percent: @target_percent,
    cap_seconds: @cap_seconds,
    expected_cps: @expected_cps,
    limit_cps,
  }
}

fn decode_with_limits(text: Str) -> List<Sample> {
  sheet = decode<LimitsRow>(text, optional_columns: ["expected_cps", "limit_cps"])
  refuse_misspelled_limits(sheet.headings)
  sheet.rows.map(row => row.common.value.sample(row.limit_cps))
}

fn decode_without_limits(text: Str) -> List<Sample> {
  sheet = decode<SampleRow>(text, optional_columns: ["expected_cps"])
  sheet.rows.map(row => row.sample(limit_cps: none))
}

pub fn parse_samples(text: Str, uses_limits: Bool) -> List<Sample> {
  samples = if uses_limits { decode_with_limits(text) } else { decode_without_limits(text) }
  if samples.is_empty() { fail BadList { message: "no samples are listed" } }
  refuse_repeats("sample", samples.map(sample => "{sample.name}"))
  samples
}

fn parse_address(text: Str) -> settings.Peer? { settings.parse_peer(try system.Setting.read(text)) }

// The list names hosts to connect to, so this has to be called inside `settings.load`.
pub fn parse_detectors(text: Str) -> List<Detector> {
  var detectors = List<Detector>()
  for row in decode<DetectorRow>(text).rows {
    address = parse_address(row.address)
      else fail BadList { message: "the address of detector {row.name} isn't HOST:PORT" }
    detectors.push(Detector { name: row.name, background_cps: row.background_cps, address })
  }

  if detectors.is_empty() { fail BadList { message: "no detectors are listed" } }
  refuse_repeats("detector", detectors.map(detector => "{detector.name}"))
  refuse_repeats("address", detectors.map(it => "{it.address.host}:{it.address.port.number()}"))
  detectors
}
