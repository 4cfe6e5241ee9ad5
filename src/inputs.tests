test "each limit goes to its own sample, and a blank cell means none" {
  text =
    "limit_cps,name,target_percent,cap_seconds\n 0.25 ,a,5,60\n,,,\n,b,5,60\n  ,c,5,60\n1e-3,d,5,60"
  expect parse_samples(text, true).map(it => it.limit_cps) == [some(0.25), none, none, some(0.001)]
  expect parse_samples(text, false).all(it => it.limit_cps is none)
}

fn outcome(text: Str, uses_limits: Bool) -> Text {
  "{parse_samples(text, uses_limits) catch e { return e.message }}"
}

test "--limits changes nothing in how the other columns are read" {
  header = each(
    "name,target_percent,cap_seconds",
    "name,target_percent,cap_seconds,expected_cps",
    "name,target,cap_seconds",
  )
  rows =
    each("", "a,5,60", "a,5,60,1", "a,5,60,", "a,5,60,-1", "a,0,60", " ,5,60", "a,5,60\nA,5,60")
  expect outcome("{header}\n{rows}", true) == outcome("{header}\n{rows}", false)
}

test "a bad limit_cps is named ahead of any other fault in its row" {
  list = "name,target_percent,cap_seconds,limit_cps\na,0,60,-1"
  expect outcome(list, true).starts_with("limit_cps: ")
  expect outcome(list, false).starts_with("target_percent: ")
}

table Note     | cell: Str           | is_one_line: Bool {
  blank        | ""                  | true
  word         | "river"             | true
  comma        | `"river, upstream"` | true
  quoted_ditto | `""""`              | true
  inches       | `"2"" planchet"`    | true
  ditto        | `"`                 | false
  left_open    | `"as above`         | false
  with_lf      | "\"one\ntwo\""      | false
  with_crlf    | "\"one\r\ntwo\""    | false
  with_cr      | "\"one\rtwo\""      | false
}

// The same text serves as either list.
fn names_read(text: Str, list: Str) -> Text {
  names = match list {
    "detectors" => decode<DetectorRow>(text).rows.map(it => "{it.name}")
    else => parse_samples(text, list == "samples with limits").map(it => "{it.name}")
  } catch e {
    return e.message
  }

  names.join(" ")
}

test "every line of a list is read as a row, or the first cell that leaves its line is refused" (
  heading: Note,
  first: (Note, Bool),
  others: List<(Note, Bool)>,
  is_note_first: Bool,
) {
  columns = "name,target_percent,cap_seconds,background_cps,address"
  var lines: List<(Text, Note?)> = [(columns, heading)], names = List<Text>()
  for at, (note, follows_a_gap) in [first] + others {
    if follows_a_gap { lines.push(("", none)) }
    lines.push(("n{at},5,60,1,host:{at + 1}", note))
    names.push("n{at}")
  }

  typed = lines.map(((cells, note)) => match note {
    some(it) => if is_note_first { "{it.cell},{cells}" } else { "{cells},{it.cell}" }
    none => cells
  })

  ending = each("\n", "\r\n")
  text = each("", "\u{feff}") + typed.join(ending) + each("", ending)
  found = names_read(text, each("samples", "samples with limits", "detectors"))
  match lines.find_where(((_, note)) => note is some(it) and not it.is_one_line) {
    some(at) => expect found.ends_with(", on line {at + 1}")
    none => expect found == names.join(" ")
  }
}

test "a column about limits is never ignored, unless limit_cps is there or --limits isn't" (
  capitals: [Bool; 5],
) {
  var word = ""
  for at, letter in "limit".char_list() {
    word.add(if capitals[at] { "{letter}".upper_ascii() } else { "{letter}" })
  }

  before = each("", " ", "Detection ")
  heading = before + word + each("", "_cps", "_cps\t", "_cps\u{c}", "_cps\u{a0}", " cps", "s")
  quote = each("", "\"")
  list = "note,name,target_percent,cap_seconds,{quote}{heading}{quote}\nlimit,a,5,60,0.5"
  expect parse_samples(list, false).map(it => it.limit_cps) == [none]

  samples = parse_samples(list, true) catch e {
    expect e.message.contains(heading.trim()) and e.message.contains("limit_cps")
    with_limits = list.replace("note,", " limit_cps ,").replace("\nlimit,", "\n2,")
    expect parse_samples(with_limits, true).map(it => it.limit_cps) == [some(2.0)]
    return
  }

  expect samples.map(it => it.limit_cps) == [some(0.5)]
}

test "only a heading can be taken for a misspelled limit_cps" {
  list = "name,target_percent,cap_seconds,lim it\nlimit,5,60,limit"
  expect parse_samples(list, true).map(it => it.limit_cps) == [none]
}

expect outcome("name,target_percent,cap_seconds,legal limit,Limit_cps\na,5,60,8,0.5", true)
  == `no column is headed limit_cps, so the limits in "legal limit" or "Limit_cps" would be ignored`
