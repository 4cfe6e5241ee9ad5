// What the command line chose for the whole run. The defaults are those of a run with no options.
import ./inputs { CountingTime }

pub type WholeSeconds = Int where it >= 0, "must be 0 or more"

pub type RestCount = Int where it >= 0, "must be 0 or more"

pub const default_slice_seconds = 60

// This many rests add up to half an hour.
pub const default_max_rests = 30

pub data RunSettings {
  slice_seconds: CountingTime = default_slice_seconds,
  min_live_seconds: WholeSeconds = 0,
  max_rests: RestCount = default_max_rests,
  uses_limits: Bool = false,
}
