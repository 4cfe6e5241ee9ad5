// The file that --log adds a row to as each count ends.
import server/scenarios { CommandResult, read_file, set_disk_fault, wait, write_file }
import ../fake_rack { FakeRack, Rack }
import ./lab {
  count, rehearse, sample_header, start_counting, with_lab, write_detectors, write_samples,
}

with Rack = FakeRack.new()

const with_log = "--log log.csv"

const log_header = "ended,detector,sample,subject,preset_seconds,live_seconds,counts,outcome"

// The log's rows, without their times.
fn logged_rows() -> List<Text> {
  (read_file("log.csv") else "").lines().map(line => "{line.cut(',').1 else ""}")
}

fn expect_whole_log_after(first_run: fn()) {
  with_lab(() => {
    write_samples("hot,1,3600\n")
    write_detectors("A,1,127.0.0.1:7001\n")
    first_run()
    expect count(with_log).exit_code == 0

    // A lost command or reply aborts its count.
    recorded = ["A,hot,background,30,30,30,recorded", "A,hot,sample,30,30,12030,recorded"]
    aborted = ["A,hot,background,30,,,aborted", "A,hot,sample,30,,,aborted"]
    rows = logged_rows()
    expect rows.count(row => recorded.has(row)) >= 2
    expect rows[1..].all(row => recorded.has(row) or aborted.has(row))
  })
}

test "the log has a row for each count, and later runs add to it" with scenarios {
  with_lab(() => {
    write_samples("hot,1,3600\n")
    Rack.sabotage("3 SAMPLE 30 hot", "3 DONE 30 120")
    expect count(with_log).exit_code == 0

    stopped = start_counting(with_log)
    wait(10s)
    stopped.signal(:term)
    expect stopped.wait_for_exit(5s) == 143

    expect logged_rows() == [
      "detector,sample,subject,preset_seconds,live_seconds,counts,outcome",
      "A,hot,background,30,30,30,recorded",
      "A,hot,sample,30,,,aborted",
      "A,hot,sample,30,30,12030,recorded",
      "A,hot,background,30,,,aborted",
    ]
  })
}

test "dead time and a total of zero get from the wire to the report and the log" with scenarios {
  with_lab(() => {
    write_samples("hot,5,3600\n")
    Rack.plan_reply("2 BACKGROUND 30", "2 DONE 29.999999 0\n")
    Rack.plan_reply("3 SAMPLE 30 hot", "3 DONE 12.5 2500\r\n")
    expect count(with_log).stdout.lines()[1]
      == "hot       200.0    4.0  2.00         5           12.5               30.0  A         reached target"
    expect logged_rows()[1..]
      == ["A,hot,background,30,29.999999,0,recorded", "A,hot,sample,30,12.5,2500,recorded"]
  })
}

test "a log that can't be used is refused before anything is counted" with scenarios {
  with_lab(() => {
    for log in ["samples.csv", "detectors.csv", "missing/log.csv", "log.csv --simulate"] {
      expect count("--log {log}").exit_code == 2
    }

    expect Rack.commands(0).is_empty()
  })
}

test "the refusal says why a list, or a rehearsal, can't have the log" with scenarios {
  with_lab(() => {
    expect count("--log samples.csv")
      == CommandResult { exit_code: 2, stderr: "countq: --log names one of the lists\n" }

    result = rehearse("Blank,5,60,0,\n", with_log)
    expect result.exit_code == 2 and result.stdout == ""
    expect result.stderr.contains("--log is only for real counts, and not for --simulate")
  })
}

test "an old sample list that's given as the log is refused, and left as it was" with scenarios {
  with_lab(() => {
    write_file("old.csv", "{sample_header}\nold,5,600\n")
    expect count("--log old.csv") == CommandResult {
      exit_code: 2,
      stderr: "countq: old.csv: --log names a file that isn't a log\n",
    }

    expect read_file("old.csv") == "{sample_header}\nold,5,600\n" and Rack.commands(0).is_empty()
  })
}

table Found     | contents: Text                 | may_be_added_to: Bool {
  empty         | ""                             | true
  bare_header   | log_header                     | true
  with_lf       | "{log_header}\nrow\n"          | true
  with_crlf     | "{log_header}\r\nrow"          | true
  report        | "Sample  Net cps\n"            | false
  blank_line    | "\n"                           | false
  half_a_header | "ended,detector"               | false
  more_columns  | "{log_header},note\n"          | false
  with_cr       | "{log_header}\r"               | false
  second_line   | "\n{log_header}\n"             | false
  with_mark     | "\u{feff}{log_header}\n"       | false
  capitals      | "{log_header.upper_ascii()}\n" | false
}

test "only a log is added to, whether a file is there at the start or takes the log's place"
    with scenarios {
  found = each(Found.all)
  is_there_at_start = each(true, false)
  with_lab(() => {
    if is_there_at_start { write_file("log.csv", found.contents) }
    process = start_counting(with_log)
    wait(10s)
    if not is_there_at_start { write_file("log.csv", found.contents) }
    exit_code = process.wait_for_exit(1h)
    saved = read_file("log.csv") else panic("the file is still there")
    if found.may_be_added_to {
      expect saved.starts_with(found.contents) and saved.lines()[0] == log_header
      expect saved.lines().size == max(found.contents.lines().size, 1) + 6 and exit_code == 0
    } else {
      expect saved == found.contents and process.stderr().contains("--log")
      expect exit_code == if is_there_at_start { 2 } else { 1 }
      expect Rack.commands(0).is_empty() == is_there_at_start
    }
  })
}

test "a disk that fills up spoils the log, and not the report" with scenarios {
  with_lab(() => {
    process = start_counting(with_log)
    wait(10s)
    set_disk_fault(:full)
    expect process.wait_for_exit(1h) == 1 and process.stdout().contains("6 recorded")
    expect process.stderr().count("a count is missing from the log") == 6
  })
}

test "through crashes and disk faults, every row of the log is whole" with scenarios {
  expect_whole_log_after(() => _ = simulate(() => count(with_log)))
}

test "a failed sync doesn't let a power cut take the next run's rows" with scenarios {
  expect_whole_log_after(() => {
    _ = simulate(replay: "error(Disk.sync_yielding, 1, failed(other))", () => count(with_log))
  })
}

test "a log whose last line has no ending is continued on a new one" with scenarios {
  expect_whole_log_after(() => write_file("log.csv", log_header))
}
