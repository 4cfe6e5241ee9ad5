// The least counting time that --min-live gives every sample.
import server/scenarios { CommandResult, run_command, wait }
import ../fake_rack { FakeRack, Rack }
import ./lab { count, limit_header, rehearse, start_counting, with_lab, write_samples }

with Rack = FakeRack.new()

test "--min-live keeps an easy blank counting" with scenarios {
  with_lab(() => {
    expect rehearse("Blank,5,3600,0,0.5\n", "--limits --min-live 600") == CommandResult {
      stdout: """
        SIMULATED: these are not measurements.

        Sample  Net cps   ± cps  ± %  Target %  Decision level  Detection limit  Detected  Sample live s  Background live s  Detector  Result
        Blank    0.0000  0.0027    -         5          0.0057            0.016        no          616.0              464.0  A         below limit

        Hit the time cap: none
        Counts: 35 started, 35 recorded, 0 aborted

        """,
    }
  })
}

test "exactly --min-live is enough, and no count is shortened to land on it" with scenarios {
  with_lab(() => {
    expect rehearse("Blank,5,3600,0,0.5\n", "--limits --min-live 30") == CommandResult {
      stdout: """
        SIMULATED: these are not measurements.

        Sample  Net cps  ± cps  ± %  Target %  Decision level  Detection limit  Detected  Sample live s  Background live s  Detector  Result
        Blank     0.000  0.047    -         5           0.094             0.28        no           30.0               30.0  A         below limit

        Hit the time cap: none
        Counts: 2 started, 2 recorded, 0 aborted

        """,
    }

    expect rehearse("Blank,5,3600,0,0.5\n", "--limits --min-live 31") == CommandResult {
      stdout: """
        SIMULATED: these are not measurements.

        Sample  Net cps  ± cps  ± %  Target %  Decision level  Detection limit  Detected  Sample live s  Background live s  Detector  Result
        Blank     0.000  0.035    -         5           0.079             0.20        no           90.0               30.0  A         below limit

        Hit the time cap: none
        Counts: 3 started, 3 recorded, 0 aborted

        """,
    }
  })
}

test "--min-live makes no difference to a sample that needs longer anyway" with scenarios {
  with_lab(() => {
    rows = """
      Easy limit,5,3600,0,0.5
      Hard limit,5,3600,0,0.05
      No limit,10,600,0,
      Out of reach,5,600,0,0.001
      """
    expect rehearse(rows, "--limits --min-live 100") == CommandResult {
      stdout: """
        SIMULATED: these are not measurements.

        Sample        Net cps   ± cps  ± %  Target %  Decision level  Detection limit  Detected  Sample live s  Background live s  Detector  Result
        Easy limit      0.000   0.022    -         5           0.049             0.13        no          131.0               49.0  A         below limit
        Hard limit     0.0000  0.0078    -         5           0.017            0.047        no          235.0              152.0  A         below limit
        No limit       0.0000  0.0051    -        10           0.011            0.030        no          365.0              235.0  A         hit cap
        Out of reach   0.0000  0.0051    -         5           0.011            0.030        no          365.0              235.0  A         hit cap

        Hit the time cap: No limit, Out of reach
        Limit not met: Out of reach
        Counts: 55 started, 55 recorded, 0 aborted

        """,
    }

    expect rehearse("Blank,5,300,0,0.5\n", "--min-live 60") == CommandResult {
      stdout: """
        SIMULATED: these are not measurements.

        Sample  Net cps  ± cps  ± %  Target %  Sample live s  Background live s  Detector  Result
        Blank     0.000  0.011    -         5          200.0              100.0  A         hit cap

        Hit the time cap: Blank
        Counts: 9 started, 9 recorded, 0 aborted

        """,
    }
  })
}

test "--min-live 0 holds nothing back" with scenarios {
  with_lab(() => {
    expect rehearse("Blank,5,3600,0,2\n", "--limits --slice 10 --min-live 0") == CommandResult {
      stdout: """
        SIMULATED: these are not measurements.

        Sample  Net cps  ± cps  ± %  Target %  Decision level  Detection limit  Detected  Sample live s  Background live s  Detector  Result
        Blank      0.00   0.28    -         5            0.57              1.7        no            5.0                5.0  A         below limit

        Hit the time cap: none
        Counts: 2 started, 2 recorded, 0 aborted

        """,
    }
  })
}

test "--min-live has to be a whole number, 0 or more" with scenarios {
  with_lab(() => {
    write_samples("Blank,5,3600,0,0.5\n", limit_header)
    for value in [" -1", " 1.5", " 30s", " 1e3", " many", "=", ""] {
      for options in ["--simulate", "--limits"] {
        result = count("{options} --min-live{value}")
        expect result.exit_code == 2 and result.stdout == ""
        expect result.stderr.contains("--min-live")
      }
    }

    expect Rack.commands(0).is_empty()
    expect run_command("--help").stdout.contains("--min-live SECONDS")
  })
}

test "a standard's dead time and aborted counts add nothing to --min-live" with scenarios {
  with_lab(() => {
    write_samples("hot,1,3600\n")
    Rack.sabotage("3 SAMPLE 30 hot", "3 FAULT tripped\n")
    Rack.plan_reply("5 SAMPLE 30 hot", "5 DONE 29.999999 12030\n")
    result = count("--min-live 30")
    expect Rack.commands(0)[4..] == ["5 SAMPLE 30 hot", "6 SAMPLE 60 hot", "7 CLEAR"]
    expect result.stdout.contains(" 90.0               30.0  A         reached target\n")
    expect result.exit_code == 0
  })
}

test "a sample whose cap is too short for --min-live hits it, and is counted no further"
    with scenarios {
  with_lab(() => {
    expect count("--min-live 100") == CommandResult {
      stdout: """
        Sample  Net cps  ± cps   ± %  Target %  Sample live s  Background live s  Detector  Result
        hot       400.0    1.6  0.41         1          150.0               30.0  A         reached target
        blank      0.00   0.37     -         5           60.0               60.0  B         hit cap

        Hit the time cap: blank
        Counts: 8 started, 8 recorded, 0 aborted

        """,
    }

    expect rehearse("Blank,5,60,0,0.5\n", "--limits --min-live 31") == CommandResult {
      stdout: """
        SIMULATED: these are not measurements.

        Sample  Net cps  ± cps  ± %  Target %  Decision level  Detection limit  Detected  Sample live s  Background live s  Detector  Result
        Blank     0.000  0.047    -         5           0.094             0.28        no           30.0               30.0  A         hit cap

        Hit the time cap: Blank
        Counts: 2 started, 2 recorded, 0 aborted

        """,
    }
  })
}

test "a sample that's short of --min-live is under Limit not met only if it missed its limit"
    with scenarios {
  with_lab(() => {
    rows = "Short,5,60,0,0.5\nShort and far,5,60,0,0.05\nLong enough,5,120,0,0.5\n"
    expect rehearse(rows, "--limits --min-live 31") == CommandResult {
      stdout: """
        SIMULATED: these are not measurements.

        Sample         Net cps  ± cps  ± %  Target %  Decision level  Detection limit  Detected  Sample live s  Background live s  Detector  Result
        Short            0.000  0.047    -         5           0.094             0.28        no           30.0               30.0  A         hit cap
        Short and far    0.000  0.047    -         5           0.094             0.28        no           30.0               30.0  A         hit cap
        Long enough      0.000  0.035    -         5           0.079             0.20        no           90.0               30.0  A         below limit

        Hit the time cap: Short, Short and far
        Limit not met: Short and far
        Counts: 7 started, 7 recorded, 0 aborted

        """,
    }
  })
}

test "a sample that meets its target, and is stopped short of --min-live, is unfinished"
    with scenarios {
  with_lab(() => {
    write_samples("hot,1,3600\n")
    process = start_counting("--min-live 31")
    wait(70s)
    process.signal(:int)
    expect process.wait_for_exit(5s) == 130
    expect process.stdout().lines()[1]
      == "hot       400.0    3.7  0.92         1           30.0               30.0  A         unfinished"
  })
}
