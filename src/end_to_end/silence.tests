// A detector that goes on answering, but counts nothing.
import server/scenarios { CommandResult }
import ../fake_rack { FakeRack, Rack }
import ./lab { count, with_lab, write_detectors, write_samples }

with Rack = FakeRack.new()

// The standard is 42 cps.
fn count_until_silent(options: Str) -> CommandResult {
  write_samples("std,5,3600\n")
  write_detectors("A,0.5,127.0.0.1:7001\n")
  Rack.go_silent_after([15, 1275])
  count(options)
}

test "a detector that goes silent can't make up a sample's --min-live" with scenarios {
  with_lab(() => {
    expect count_until_silent("--min-live 600") == CommandResult {
      exit_code: 1,
      stdout: """
        Sample  Net cps  ± cps   ± %  Target %  Sample live s  Background live s  Detector  Result
        std       0.538  0.016  2.92         5         2320.0             1280.0  A         hit cap

        Hit the time cap: std
        Detector went silent: std
        Counts: 118 started, 118 recorded, 0 aborted

        """,
    }

    expect count_until_silent("--min-live 600 --limits") == CommandResult {
      exit_code: 1,
      stdout: """
        Sample  Net cps  ± cps   ± %  Target %  Decision level  Detection limit  Detected  Sample live s  Background live s  Detector  Result
        std       0.538  0.016  2.92         5          0.0072            0.016         ?         2320.0             1280.0  A         hit cap

        Hit the time cap: std
        Background too low: std
        Detector went silent: std
        Counts: 118 started, 118 recorded, 0 aborted

        """,
    }
  })
}
