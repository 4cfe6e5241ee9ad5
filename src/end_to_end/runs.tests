// An ordinary run: its commands, its slices and its report, and a rehearsal of one.
import server/scenarios { CommandResult }
import ../fake_rack { FakeRack, Rack }
import ./lab {
  count, rehearsal_header, rehearse, start_counting, with_lab, write_detectors, write_samples,
}

with Rack = FakeRack.new()

test "samples are counted on the detectors, and reported" with scenarios {
  with_lab(() => {
    expect count() == CommandResult {
      stdout: """
        Sample  Net cps  ± cps   ± %  Target %  Sample live s  Background live s  Detector  Result
        hot       400.0    3.7  0.92         1           30.0               30.0  A         reached target
        blank      0.00   0.37     -         5           60.0               60.0  B         hit cap

        Hit the time cap: blank
        Counts: 6 started, 6 recorded, 0 aborted

        """,
    }

    expect Rack.commands(0) == ["1 CLEAR", "2 BACKGROUND 30", "3 SAMPLE 30 hot", "4 CLEAR"]
  })
}

// That's 180 ± 18 net counts.
test "a sample that's exactly at its target has reached it" with scenarios {
  cap = each(60, 3600)
  options = each("", "--limits")
  with_lab(() => {
    write_samples("a,10,{cap}\n")
    write_detectors("A,2.4,127.0.0.1:7001\n")
    Rack.plan_reply("2 BACKGROUND 30", "2 DONE 30 72\n")
    Rack.plan_reply("3 SAMPLE 30 a", "3 DONE 30 252\n")
    result = count(options)
    expect result.stdout.ends_with("""
      reached target

      Hit the time cap: none
      Counts: 2 started, 2 recorded, 0 aborted

      """)
    expect result.stdout.contains(" 6.00   0.60  10.00 ") and result.exit_code == 0
  })
}

test "--slice sets the length of a slice" with scenarios {
  with_lab(() => {
    expect count("--slice 1").exit_code == 2
    expect count("--slice 100").exit_code == 0
    expect Rack.commands(0)[1] == "2 BACKGROUND 50"
  })
}

test "a cap cuts the last slice short, wherever in it the cap falls" with scenarios {
  with_lab(() => {
    rows = "Two,5,2,0,\nSeven,5,7,0,\nEight,5,8,0,\nThirty,100,30,0,\n"
    expect rehearse(rows, "--slice 7") == CommandResult {
      stdout: """
        SIMULATED: these are not measurements.

        Sample  Net cps  ± cps  ± %  Target %  Sample live s  Background live s  Detector  Result
        Two         0.0    1.4    -         5            1.0                1.0  A         hit cap
        Seven      0.00   0.42    -         5            4.0                3.0  A         hit cap
        Eight      0.00   0.39    -         5            5.0                3.0  A         hit cap
        Thirty     0.00   0.20    -       100           25.0                5.0  A         hit cap

        Hit the time cap: Two, Seven, Eight, Thirty
        Counts: 15 started, 15 recorded, 0 aborted

        """,
    }
  })
}

test "a count of an hour isn't taken to be late" with scenarios {
  with_lab(() => {
    write_samples("hot,1,7200\n")
    result = count("--slice 7200")
    expect Rack.commands(0) == ["1 CLEAR", "2 BACKGROUND 3600", "3 SAMPLE 3600 hot", "4 CLEAR"]
    expect result.exit_code == 0 and result.stderr == ""
  })
}

test "a report that can't be written is an error" with scenarios {
  with_lab(() => {
    process = start_counting()
    process.close_output()
    expect process.wait_for_exit(1h) == 3 and process.stderr().contains("the report was lost")
  })
}

test "a rehearsal is marked as one, and leaves the real detectors alone" with scenarios {
  with_lab(() => {
    expect count("--simulate") == CommandResult {
      exit_code: 2,
      stderr: "countq: --simulate needs an expected_cps for hot\n",
    }

    write_samples("h,2,600,90\nb,1,600,0", rehearsal_header)
    result = count("--simulate")
    expect result.exit_code == 0 and result.stdout.starts_with("SIMULATED")
    expect result.stdout.contains("Hit the time cap: b\n")
    expect Rack.commands(0).is_empty() and Rack.commands(1).is_empty()
  })
}
