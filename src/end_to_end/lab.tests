// The tests in this folder run the real main on a simulated machine, with a fake rack of detectors
// on its network. Each file has one subject, and these are the helpers that they share.
import server/scenarios { CommandResult, run_command, start_command, write_file }
import ../fake_rack { Rack }
import ../main

pub const sample_header = "name,target_percent,cap_seconds"
pub const rehearsal_header = "{sample_header},expected_cps"
pub const limit_header = "{rehearsal_header},limit_cps"
pub const detector_header = "name,background_cps,address"

pub fn write_samples(rows: Str, header: Str = sample_header) {
  write_file("samples.csv", "{header}\n{rows}")
}

pub fn write_detectors(rows: Str) { write_file("detectors.csv", "{detector_header}\n{rows}") }

// Throughout the scene, no detector may hold two counts, and no sample may be in two detectors.
pub fn with_lab(scene: fn()) {
  scenarios.run(main.main, autostart: false, beside: fake_rack.serve, () => {
    write_samples("hot,1,3600\nblank,5,120\n")
    write_detectors("A,1,127.0.0.1:7001\nB,4,127.0.0.1:7002\n")
    always(() => Rack.is_sound(), () => scene())
  })
}

pub fn count(options: Str = "") -> CommandResult {
  run_command("samples.csv detectors.csv {options}")
}

// Returns at once, for a test that does something while the run goes on.
pub fn start_counting(options: Str = "") -> scenarios.HostProcess {
  start_command("samples.csv detectors.csv {options}")
}

// Runs with --simulate on one detector. Where every rate is 0, nothing is left to chance.
pub fn rehearse(
  rows: Str,
  options: Str = "",
  header: Str = limit_header,
  background_cps: Str = "0",
) -> CommandResult {
  write_samples(rows, header)
  write_detectors("A,{background_cps},127.0.0.1:9001\n")
  count("--simulate {options}")
}
