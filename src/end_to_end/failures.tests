// Counts and clearings that fail, outages, and the rests that a failing detector takes.
import server/scenarios { CommandResult, wait }
import ../fake_rack { FakeRack, OutageKind, Rack }
import ./lab {
  count, rehearsal_header, rehearse, start_counting, with_lab, write_detectors, write_samples,
}

with Rack = FakeRack.new()

// Makes the first three counts of the only sample fail, on the first detector that has it.
fn fail_three_counts() {
  write_samples("hot,1,3600\n")
  for number in [3, 5, 7] {
    Rack.sabotage("{number} SAMPLE 30 hot", "{number} FAULT tripped\n")
  }
}

// Makes every sample count fail, in both of its turns on both detectors.
fn fail_every_turn() {
  for _ in 0..2 {
    fail_three_counts()
    for number in [10, 12, 14] {
      Rack.sabotage("{number} SAMPLE 30 hot", "{number} FAULT tripped\n")
    }
  }
}

// Counts twelve samples on one detector.
fn count_through_outage(kind: OutageKind, length: Duration, options: Str = "") -> CommandResult {
  rows = List.filled_by(12, at => "warm{at + 1},5,600\n")
  write_samples(rows.join(""))
  write_detectors("A,1,127.0.0.1:7001\n")
  Rack.plan_outage(kind, length)
  count(options)
}

table BadReply | text: Str?                  | reason: Str {
  fault        | "3 FAULT no high voltage\n" | "no high voltage"
  cut_short    | "3 DONE 30 12"              | "the connection was lost"
  no_counts    | "3 DONE 30\n"               | "unexpected reply: 3 DONE 30"
  stale        | "2 DONE 30 30\n"            | "unexpected reply: 2 DONE 30 30"
  too_long     | "3 DONE 31 9\n"             | "it reported a live time of 31s in 30s"
  hang_up      | ""                          | "it closed the connection"
  no_reply     | none                        | "timed out"
}

test "a count that goes wrong is discarded and made again" with scenarios {
  reply = each(BadReply.all)
  with_lab(() => {
    Rack.sabotage("3 SAMPLE 30 hot", reply.text)
    result = count()
    expect result.stderr == "countq: A: aborted a sample count for hot: {reply.reason}\n"
    expect result.stdout.contains(
      "400.0    3.7  0.92         1           30.0               30.0  A"
    )
    expect result.stdout.contains("7 started, 6 recorded, 1 aborted") and result.exit_code == 0
  })
}

test "a sample moves once its detector is empty, and gets the new one's background" with scenarios {
  with_lab(() => {
    fail_three_counts()
    Rack.sabotage("8 CLEAR", "8 FAULT jammed\n")
    result = count()
    expect Rack.commands(0)[7..] == ["8 CLEAR", "9 CLEAR"]
    expect Rack.commands(1) == ["1 CLEAR", "2 BACKGROUND 30", "3 SAMPLE 30 hot", "4 CLEAR"]
    expect result.stdout.contains("hot       400.0    3.7") and result.exit_code == 0
  })
}

test "a sample that comes back starts afresh, and its detector is named once" with scenarios {
  with_lab(() => {
    write_samples("hot,0.7,3600\n")
    write_detectors("A,1,127.0.0.1:7001\n")
    for number in [4, 6, 8] {
      Rack.sabotage("{number} SAMPLE 60 hot", "{number} FAULT tripped\n")
    }

    Rack.plan_reply("10 BACKGROUND 30", "10 DONE 30 90\n")
    result = count()
    expect Rack.commands(0)[8..] == ["9 CLEAR", "10 BACKGROUND 30", "11 SAMPLE 30 hot", "12 CLEAR"]
    expect result.stdout.lines()[1]
      == "hot       399.0    2.6  0.65       0.7           60.0               60.0  A         reached target"
    expect result.stderr.count("A: resting") == 1 and result.exit_code == 0
  })
}

table BadClearing | text: Str?         | reason: Str {
  fault           | "# FAULT jammed\n" | "jammed"
  other_word      | "# BUSY\n"         | "unexpected reply: # BUSY"
  more_words      | "# EMPTY SOON\n"   | "unexpected reply: # EMPTY SOON"
  stale           | "1 EMPTY\n"        | "unexpected reply: 1 EMPTY"
  cut_short       | "# EMPTY"          | "the connection was lost"
  hang_up         | ""                 | "it closed the connection"
  no_reply        | none               | "timed out"
}

test "a sample goes to no other detector until its own says that it's empty" with scenarios {
  reply = each(BadClearing.all)
  with_lab(() => {
    fail_three_counts()

    // There are three attempts before the first of its 30 rests, and three after each.
    for number in 8..8 + 3 * 31 {
      text = reply.text.map(it => it.replace("#", "{number}"))
      Rack.sabotage("{number} CLEAR", text)
    }

    result = count()
    expect result.stderr.contains("A: couldn't be cleared: {reply.reason.replace("#", "8")}\n")
    expect result.stdout.contains(
      "Unfinished after detector failures: hot\nOut of service: A, which may still hold hot\n"
    )
    expect Rack.commands(1) == ["1 CLEAR"] and result.exit_code == 1
    expect result.stderr.count("A: resting") == 30 and result.stderr.count("A: out of service") == 1
  })
}

test "a sample that no detector can count is returned, and reported as unfinished" with scenarios {
  with_lab(() => {
    fail_every_turn()
    result = count()
    expect result.stdout.ends_with(
      "Unfinished after detector failures: hot\nCounts: 16 started, 4 recorded, 12 aborted\n"
    )
    expect result.exit_code == 1 and Rack.is_empty()
  })
}

test "the report tells a run that was stopped from a sample that couldn't be counted"
    with scenarios {
  with_lab(() => {
    fail_every_turn()
    expect count().stdout.contains("\nUnfinished after detector failures: hot\n")

    stopped = start_counting()
    wait(10s)
    stopped.signal(:term)
    expect stopped.wait_for_exit(5s) == 143
    expect stopped.stdout().contains("\nUnfinished when the run was stopped: hot\n")
  })
}

test "a sample whose cap goes by without a net rate is unfinished" with scenarios {
  with_lab(() => {
    write_samples("hot,5,2\n")
    for number in [3, 5, 7] {
      Rack.sabotage("{number} SAMPLE 1 hot", "{number} FAULT tripped\n")
    }

    result = count()
    expect result.stdout.lines()[1].ends_with(" unfinished") and result.exit_code == 1
    expect result.stdout.ends_with("""
      Hit the time cap: none
      Unfinished after detector failures: hot
      Counts: 5 started, 2 recorded, 3 aborted

      """)
  })
}

test "a detector that's switched off or unknown leaves the samples to the others" with scenarios {
  address = each("127.0.0.1:7999", "unknown.invalid:7999")
  with_lab(() => {
    write_detectors("A,1,{address}\nB,4,127.0.0.1:7002\n")
    result = count()
    expect result.stdout.ends_with(
      "Hit the time cap: blank\nOut of service: A\nCounts: 6 started, 6 recorded, 0 aborted\n"
    )
    expect result.exit_code == 1 and result.stderr.count("A: couldn't be cleared") == 3
  })
}

test "a detector that's out of service and empty leaves its sample to another" with scenarios {
  with_lab(() => {
    fail_three_counts()
    result = count("--rests 0")
    expect result.stdout.contains("B         reached target\n")
    expect result.stdout.contains("\nOut of service: A\n") and result.exit_code == 1
    expect result.stderr.ends_with("tripped\ncountq: A: out of service\n")
  })
}

test "a detector that reboots for 45 seconds still finishes every sample" with scenarios {
  with_lab(() => {
    result = count_through_outage(:hangs_up, 45s)
    expect result.stdout.count("reached target") == 12 and result.exit_code == 0
    expect result.stderr == """
      countq: A: aborted a sample count for warm1: it closed the connection
      countq: A: couldn't be cleared: it closed the connection
      countq: A: couldn't be cleared: it closed the connection
      countq: A: couldn't be cleared: it closed the connection
      countq: A: resting for 60 s

      """
  })
}

test "a detector with no high voltage for 135 seconds still finishes every sample" with scenarios {
  with_lab(() => {
    result = count_through_outage(:no_high_voltage, 135s)
    expect result.stdout.count("reached target") == 12 and result.exit_code == 0
    expect result.stderr.count("A: resting") == 2
  })
}

test "--rests sets how often a detector rests before it's out of service" with scenarios {
  rests = each(0, 1, 40)
  with_lab(() => {
    result = count_through_outage(:hangs_up, 24h, "--rests {rests}")
    expect result.stderr.count("A: resting") == rests
    expect result.stderr.count("A: couldn't be cleared") == 3 * (rests + 1)
    expect result.stderr.ends_with("countq: A: out of service\n") and result.exit_code == 1
    expect result.stdout.contains("\nOut of service: A, which may still hold warm1\n")
  })
}

test "--rests has to be a whole number, 0 or more" with scenarios {
  with_lab(() => {
    for options in ["--simulate --rests -1", "--rests 1.5", "--rests many", "--rests=", "--rests"] {
      result = count(options)
      expect result.exit_code == 2 and result.stdout == "" and result.stderr.contains("--rests")
    }

    expect Rack.commands(0).is_empty()
  })
}

test "--rests makes no difference to a run with no failures" with scenarios {
  with_lab(() => {
    expect rehearse("Blank,5,2,0\n", "--rests 0", rehearsal_header) == CommandResult {
      stdout: """
        SIMULATED: these are not measurements.

        Sample  Net cps  ± cps  ± %  Target %  Sample live s  Background live s  Detector  Result
        Blank       0.0    1.4    -         5            1.0                1.0  A         hit cap

        Hit the time cap: Blank
        Counts: 2 started, 2 recorded, 0 aborted

        """,
    }

    for options in ["--rests 500", ""] {
      expect rehearse("Blank 1,5,61,0\nBlank 2,10,3,0\n", options, rehearsal_header)
        == CommandResult {
          stdout: """
            SIMULATED: these are not measurements.

            Sample   Net cps  ± cps  ± %  Target %  Sample live s  Background live s  Detector  Result
            Blank 1    0.000  0.046    -         5           31.0               30.0  A         hit cap
            Blank 2      0.0    1.1    -        10            2.0                1.0  A         hit cap

            Hit the time cap: Blank 1, Blank 2
            Counts: 5 started, 5 recorded, 0 aborted

            """,
        }
    }
  })
}
