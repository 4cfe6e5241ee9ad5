// These tests run the real main on a simulated machine.
import server/scenarios { CommandResult, run_command, write_file }

const sample_header = "name,target_percent,cap_seconds\n"
const detector_header = "name,background_cps,address\n"

fn with_lists(scene: fn()) {
  scenarios.run(main, autostart: false, () => {
    write_file("samples.csv", "{sample_header}hot,1,3600\nblank,5,600\n")
    write_file("detectors.csv", "{detector_header}A,1,127.0.0.1:7001\nB,4,127.0.0.1:7002\n")
    scene()
  })
}

fn expect_refusal(file: Str, contents: [u8], message: Str) {
  write_file(file, contents)
  expect run_command("samples.csv detectors.csv")
    == CommandResult { exit_code: 2, stderr: "countq: {file}: {message}\n" }
}

fn expect_bad_samples(rows: Str, message: Str) {
  expect_refusal("samples.csv", "{sample_header}{rows}", message)
}

fn expect_bad_detectors(rows: Str, message: Str) {
  expect_refusal("detectors.csv", "{detector_header}{rows}", message)
}

test "both lists are read" with scenarios {
  with_lists(() => {
    expect run_command("samples.csv detectors.csv").stdout == "samples: 2, detectors: 2\n"
  })
}

test "a bad sample list is refused" with scenarios {
  with_lists(() => {
    expect_bad_samples("", "no samples are listed")
    expect_bad_samples("a,5,60\n A ,5,60", "the sample A is listed twice")
    expect_bad_samples("a,0,60", "target_percent: must be above 0 and at most 100, on line 2")
    expect_bad_samples("a,5,1", "cap_seconds: must be at least 2 seconds, on line 2")
    expect_bad_samples(
      "\"a\nCLEAR\",5,60",
      "name: must not be blank or hold a control character, on line 2",
    )
    expect_refusal("samples.csv", [0xff], "it isn't UTF-8 text")
    expect run_command("missing.csv detectors.csv")
      == CommandResult { exit_code: 2, stderr: "countq: missing.csv: no such file or folder\n" }
  })
}

test "a bad detector list is refused" with scenarios {
  with_lists(() => {
    expect_bad_detectors("", "no detectors are listed")
    expect_bad_detectors("A,1,a:1\nA,1,b:1", "the detector A is listed twice")
    expect_bad_detectors("A,1,a:1\nB,1,A:01", "the address A:1 is listed twice")
    expect_bad_detectors("A,1,nowhere", "the address of detector A isn't HOST:PORT")
    expect_bad_detectors(
      "A,-1,a:1",
      "background_cps: must be a number that isn't negative, on line 2",
    )
  })
}
