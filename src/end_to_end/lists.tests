// Which lists are refused before anything is counted, and which columns are read.
import server/scenarios { CommandResult, run_command, write_file }
import ../fake_rack { FakeRack, Rack }
import ./lab {
  count, detector_header, limit_header, rehearsal_header, rehearse, sample_header, with_lab,
  write_detectors, write_samples,
}

with Rack = FakeRack.new()

const note_header = "{rehearsal_header},note"
const line_break = "a cell holds a line break, or a quote isn't closed"

// Each of these leads to the rack.
const rack_hosts: [Str] = [
  "127.0.0.1", "localhost", "LocalHost.", "rack.localhost", "[::ffff:127.0.0.1]", "[::ffff:7f00:1]",
  "0.0.0.0",
]

fn expect_refusal(file: Str, contents: [u8], message: Str) {
  write_file(file, contents)
  expect count() == CommandResult { exit_code: 2, stderr: "countq: {file}: {message}\n" }
}

fn expect_bad_samples(rows: Str, message: Str) {
  expect_refusal("samples.csv", "{sample_header}\n{rows}", message)
}

fn expect_bad_detectors(rows: Str, message: Str) {
  expect_refusal("detectors.csv", "{detector_header}\n{rows}", message)
}

test "a bad sample list is refused" with scenarios {
  with_lab(() => {
    expect_bad_samples("", "no samples are listed")
    expect_bad_samples("a,5,60\n A ,5,60", "the sample A is listed twice")
    expect_bad_samples("a,0,60", "target_percent: must be above 0 and at most 100, on line 2")
    expect_bad_samples("a,5,1", "cap_seconds: must be at least 2 seconds, on line 2")
    expect_bad_samples("\"a\nCLEAR\",5,60", "{line_break}, on line 2")
    expect_bad_samples(
      "a\u{1b}b,5,60",
      "name: must not be blank or hold a control character, on line 2",
    )
    expect_refusal("samples.csv", [0xff], "it isn't UTF-8 text")
    expect run_command("missing.csv detectors.csv")
      == CommandResult { exit_code: 2, stderr: "countq: missing.csv: no such file or folder\n" }
  })
}

test "a bad detector list is refused" with scenarios {
  with_lab(() => {
    expect_bad_detectors("", "no detectors are listed")
    expect_bad_detectors("A,1,a:1\nA,1,b:1", "the detector A is listed twice")
    expect_bad_detectors("A,1,a:1\nB,1,A:01", "the address A:1 is listed twice")
    expect_bad_detectors("A,1,nowhere", "the address of detector A isn't HOST:PORT")
    expect_bad_detectors(
      "A,-1,a:1",
      "background_cps: must be a number that isn't negative, on line 2",
    )
  })
}

test "a rehearsal refuses a name or an address that's listed twice, too" with scenarios {
  with_lab(() => {
    expect rehearse("Well 1,5,60,0,\nWell 2,5,60,0,\nWELL 1,5,60,0,\n") == CommandResult {
      exit_code: 2,
      stderr: "countq: samples.csv: the sample WELL 1 is listed twice\n",
    }

    write_samples("Blank,5,60,0,\n", limit_header)
    write_detectors("A,0,127.0.0.1:9001\nB,0,127.0.0.1:9001\n")
    expect count("--simulate") == CommandResult {
      exit_code: 2,
      stderr: "countq: detectors.csv: the address 127.0.0.1:9001 is listed twice\n",
    }
  })
}

test "a rehearsal refuses a sample whose expected_cps is blank" with scenarios {
  with_lab(() => {
    expect rehearse("Well 1,5,60,0\nWell 2,5,60,\n", header: rehearsal_header) == CommandResult {
      exit_code: 2,
      stderr: "countq: --simulate needs an expected_cps for Well 2\n",
    }
  })
}

test "a spreadsheet's lists are read, with their marks, gaps and order of columns" with scenarios {
  with_lab(() => {
    header = "\u{feff}cap_seconds,expected_cps,name,target_percent"
    write_file("samples.csv", "{header}\r\n 60 ,0, Löss 1 ,5\r\n,,,\r\n120,0,Réactif µ,2.5\r\n")
    write_file("detectors.csv", "\u{feff}address,name,background_cps\r\n127.0.0.1:9001,A,0")
    expect count("--simulate") == CommandResult {
      stdout: """
        SIMULATED: these are not measurements.

        Sample     Net cps  ± cps  ± %  Target %  Sample live s  Background live s  Detector  Result
        Löss 1       0.000  0.047    -         5           30.0               30.0  A         hit cap
        Réactif µ    0.000  0.035    -       2.5           90.0               30.0  A         hit cap

        Hit the time cap: Löss 1, Réactif µ
        Counts: 5 started, 5 recorded, 0 aborted

        """,
    }
  })
}

test "ditto marks don't join two rows of either list" with scenarios {
  with_lab(() => {
    expect_refusal(
      "detectors.csv",
      "name,background_cps,address,room\r\nA,0,127.0.0.1:7001,\"\r\nB,0,127.0.0.1:7002,\"\r\n",
      "{line_break}, on line 2",
    )
    expect_refusal(
      "samples.csv",
      "{note_header}\na,5,600,0,river\nb,5,600,0,\"\nc,5,600,0,\"\nd,5,600,0,well\n",
      "{line_break}, on line 3",
    )
    expect Rack.commands(0).is_empty()
  })
}

test "a quoted cell on one line may hold commas and quotes" with scenarios {
  with_lab(() => {
    rows = [`a,5,60,0,"river, upstream"`, `b,5,60,0,""""`, `c,5,60,0,"2"" planchet"`]
    write_file("samples.csv", "{note_header}\r\n{rows.join("\r\n")}\r\n")
    write_detectors("A,0,127.0.0.1:9001\n")
    expect count("--simulate") == CommandResult {
      stdout: """
        SIMULATED: these are not measurements.

        Sample  Net cps  ± cps  ± %  Target %  Sample live s  Background live s  Detector  Result
        a         0.000  0.047    -         5           30.0               30.0  A         hit cap
        b         0.000  0.047    -         5           30.0               30.0  A         hit cap
        c         0.000  0.047    -         5           30.0               30.0  A         hit cap

        Hit the time cap: a, b, c
        Counts: 6 started, 6 recorded, 0 aborted

        """,
    }
  })
}

test "a detector that's listed by its name and by its number is refused" with scenarios {
  with_lab(() => {
    write_detectors("A,1,127.0.0.1:7001\nB,4,localhost:7001\n")
    expect count() == CommandResult {
      exit_code: 2,
      stderr: "countq: detectors.csv: the detectors A and B are both at 127.0.0.1:7001\n",
    }
  })
}

test "however they're spelled, two addresses are refused just when they're one detector's"
    with scenarios {
  first = each(rack_hosts)
  second = each(rack_hosts)
  port = each(7001, 7002)
  with_lab(() => {
    write_detectors("A,1,{first}:7001\nB,4,{second}:{port}\n")
    exit_code = count().exit_code
    if port == 7001 {
      expect exit_code == 2 and Rack.commands(0).is_empty()
    } else {
      expect exit_code == 0
    }
  })
}

test "a limit_cps that isn't a finite number above 0 is refused" with scenarios {
  with_lab(() => {
    for cell in ["0", "-0.0", "-1", "none", "nan", "inf", "1e999", "1e-999", "0.5 cps", "\"0,5\""] {
      write_samples("Blank 1,5,60,0,0.5\nBlank 2,5,60,0,{cell}\n", limit_header)
      for options in ["--simulate --limits", "--limits"] {
        result = count(options)
        expect result.exit_code == 2 and result.stdout == ""
        expect result.stderr.starts_with("countq: samples.csv: limit_cps: ")
        expect result.stderr.ends_with(", on line 3\n")
      }
    }

    expect Rack.commands(0).is_empty()
  })
}

test "with --limits, a misspelled heading for the limits is refused" with scenarios {
  heading = each("Limit_cps", "limit cps", "Detection LIMIT (cps)")
  options = each("--simulate --limits", "--limits")
  with_lab(() => {
    write_samples("Blank,5,3600,0,0.5\n", "{rehearsal_header},{heading}")
    expect count(options) == CommandResult {
      exit_code: 2,
      stderr: "countq: samples.csv: no column is headed limit_cps, so the limits in \"{heading}\" would be ignored\n",
    }

    expect Rack.commands(0).is_empty()
  })
}

test "such a heading is ignored without --limits, or beside limit_cps" with scenarios {
  with_lab(() => {
    expect rehearse("Blank,5,120,0,0.5\n", header: "{rehearsal_header},limit cps")
      == CommandResult {
        stdout: """
          SIMULATED: these are not measurements.

          Sample  Net cps  ± cps  ± %  Target %  Sample live s  Background live s  Detector  Result
          Blank     0.000  0.035    -         5           90.0               30.0  A         hit cap

          Hit the time cap: Blank
          Counts: 3 started, 3 recorded, 0 aborted

          """,
      }

    row = "Blank,5,3600,0,0.5,8 pCi/L\n"
    expect rehearse(row, "--limits", "{limit_header},legal limit") == CommandResult {
      stdout: """
        SIMULATED: these are not measurements.

        Sample  Net cps  ± cps  ± %  Target %  Decision level  Detection limit  Detected  Sample live s  Background live s  Detector  Result
        Blank     0.000  0.047    -         5           0.094             0.28        no           30.0               30.0  A         below limit

        Hit the time cap: none
        Counts: 2 started, 2 recorded, 0 aborted

        """,
    }
  })
}

test "without --limits, limit_cps is ignored" with scenarios {
  with_lab(() => {
    expect rehearse("Blank 1,5,120,0,0.5\nBlank 2,5,60,0,none\n") == CommandResult {
      stdout: """
        SIMULATED: these are not measurements.

        Sample   Net cps  ± cps  ± %  Target %  Sample live s  Background live s  Detector  Result
        Blank 1    0.000  0.035    -         5           90.0               30.0  A         hit cap
        Blank 2    0.000  0.047    -         5           30.0               30.0  A         hit cap

        Hit the time cap: Blank 1, Blank 2
        Counts: 5 started, 5 recorded, 0 aborted

        """,
    }
  })
}
