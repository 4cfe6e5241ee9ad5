// What --limits adds: what was detected, stopping at a limit, and backgrounds that are too low.
import server/scenarios { CommandResult }
import ../fake_rack { FakeRack, Rack }
import ./lab { count, rehearsal_header, rehearse, with_lab, write_detectors }

with Rack = FakeRack.new()

test "--limits adds its columns, even to a list with no limit_cps" with scenarios {
  with_lab(() => {
    expect rehearse("Blank,5,20,0\n", "--limits --slice 10", rehearsal_header) == CommandResult {
      stdout: """
        SIMULATED: these are not measurements.

        Sample  Net cps  ± cps  ± %  Target %  Decision level  Detection limit  Detected  Sample live s  Background live s  Detector  Result
        Blank      0.00   0.21    -         5            0.47              1.2        no           15.0                5.0  A         hit cap

        Hit the time cap: Blank
        Counts: 3 started, 3 recorded, 0 aborted

        """,
    }
  })
}

test "a quiet sample stops at its limit, and is finished" with scenarios {
  with_lab(() => {
    rows = "Blank,5,3600,0,0.5\n"
    expect rehearse(rows, "--limits") == CommandResult {
      stdout: """
        SIMULATED: these are not measurements.

        Sample  Net cps  ± cps  ± %  Target %  Decision level  Detection limit  Detected  Sample live s  Background live s  Detector  Result
        Blank     0.000  0.047    -         5           0.094             0.28        no           30.0               30.0  A         below limit

        Hit the time cap: none
        Counts: 2 started, 2 recorded, 0 aborted

        """,
    }
  })
}

test "a limit is compared unrounded, and one that the cap leaves unmet is listed" with scenarios {
  with_lab(() => {
    rows = "Just met,5,60,0,0.279\nJust short,5,60,0,0.278\nNo limit,10,60,0,\nFar short,5,3,0,1\n"
    expect rehearse(rows, "--limits") == CommandResult {
      stdout: """
        SIMULATED: these are not measurements.

        Sample      Net cps  ± cps  ± %  Target %  Decision level  Detection limit  Detected  Sample live s  Background live s  Detector  Result
        Just met      0.000  0.047    -         5           0.094             0.28        no           30.0               30.0  A         below limit
        Just short    0.000  0.047    -         5           0.094             0.28        no           30.0               30.0  A         hit cap
        No limit      0.000  0.047    -        10           0.094             0.28        no           30.0               30.0  A         hit cap
        Far short       0.0    1.1    -         5             2.5              6.6        no            2.0                1.0  A         hit cap

        Hit the time cap: Just short, No limit, Far short
        Limit not met: Just short, Far short
        Counts: 8 started, 8 recorded, 0 aborted

        """,
    }
  })
}

test "a lower limit takes longer, and may be out of a cap's reach" with scenarios {
  with_lab(() => {
    rows = "Well 1,5,3600,0,0.05\nWell 2,5,3600,0,0.12\nWell 3,5,120,0,0.05\n"
    expect rehearse(rows, "--limits") == CommandResult {
      stdout: """
        SIMULATED: these are not measurements.

        Sample  Net cps   ± cps  ± %  Target %  Decision level  Detection limit  Detected  Sample live s  Background live s  Detector  Result
        Well 1   0.0000  0.0078    -         5           0.017            0.047        no          235.0              152.0  A         below limit
        Well 2    0.000   0.016    -         5           0.034            0.092        no          131.0               74.0  A         below limit
        Well 3    0.000   0.035    -         5           0.079             0.20        no           90.0               30.0  A         hit cap

        Hit the time cap: Well 3
        Limit not met: Well 3
        Counts: 21 started, 21 recorded, 0 aborted

        """,
    }
  })
}

test "a turn that's low by chance passes no sample, and raises no alarm" with scenarios {
  with_lab(() => {
    rows = "Quiet,5,120,0,0.5\n"
    expect rehearse(rows, "--limits", background_cps: "0.000000000001") == CommandResult {
      stdout: """
        SIMULATED: these are not measurements.

        Sample  Net cps  ± cps  ± %  Target %  Decision level  Detection limit  Detected  Sample live s  Background live s  Detector  Result
        Quiet     0.000  0.035    -         5           0.079             0.20        no           90.0               30.0  A         hit cap

        Hit the time cap: Quiet
        Counts: 3 started, 3 recorded, 0 aborted

        """,
    }
  })
}

test "a background that's too low makes the exit code 1, but only with --limits" with scenarios {
  with_lab(() => {
    write_detectors("A,1,127.0.0.1:7001\nB,41,127.0.0.1:7002\n")
    result = count("--limits")
    expect result.stdout.contains("\nHit the time cap: blank\nBackground too low: blank\nCounts: ")
    expect result.exit_code == 1 and result.stderr == ""
    expect count().exit_code == 0
  })
}
