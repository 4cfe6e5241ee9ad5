// The technician's report of a run.
import unicode
import ./detection { Detection }
import ./progress { Doubt, Progress }
import ./schedule { Job, Schedule }
import ./statistics { Estimate }

fn headings(uses_limits: Bool) -> List<Text> {
  var cells: List<Text> = ["Sample", "Net cps", "± cps", "± %", "Target %"]
  if uses_limits {
    cells.append(["Decision level", "Detection limit", "Detected"])
  }

  cells.append(["Sample live s", "Background live s", "Detector", "Result"])
  cells
}

// The decimal places that show two significant digits of a positive number.
fn places_for(value: F64) -> Int {
  magnitude = value.log10().floor().to_int() else panic("a figure is positive and finite")
  max(1 - magnitude, 0)
}

fn estimate_cells(estimate: Estimate) -> List<Text> {
  places = places_for(estimate.uncertainty)
  percent = estimate.relative_percent().map(it => it.to_fixed(max(places_for(it), 2)))
  [estimate.net_rate.to_fixed(places), estimate.uncertainty.to_fixed(places), percent else "-"]
}

fn detection_cells(found: Detection, is_in_doubt: Bool) -> List<Text> {
  [
    found.decision_level.to_fixed(places_for(found.decision_level)),
    found.detection_limit.to_fixed(places_for(found.detection_limit)),
    if is_in_doubt { "?" } else if found.is_detected { "yes" } else { "no" },
  ]
}

fn result_text(progress: Progress) -> Str {
  match progress.verdict() {
    some(:reached_target) => "reached target"
    some(:below_limit) => "below limit"
    some(:hit_cap) => "hit cap"
    some(:no_rate) | none => "unfinished"
  }
}

fn row(schedule: Schedule, progress: Progress) -> List<Text> {
  claim result.size == headings(schedule.settings.uses_limits).size
    and result[0] == progress.sample.name
  claim result.last() == match progress.verdict() {
    some(:reached_target) => "reached target"
    some(:below_limit) => "below limit"
    some(:hit_cap) => "hit cap"
    some(:no_rate) | none => "unfinished"
  }

  // No sample passes for finished without a net rate.
  claim if progress.estimate() is none { result.last() == "unfinished" }

  // Nor does one pass with less than the least live time.
  claim if result.last() == "reached target" or result.last() == "below limit" {
    progress.is_counted_for(progress.settings.min_live_seconds)
  }

  // Nor with a silent turn in its net rate.
  claim if progress.has_silent_turn() {
    result.last() != "reached target" and result.last() != "below limit"
  }

  tallies = progress.tallies
  var detectors = List<Text>()
  for tally in tallies {
    if not tally.sample.is_empty() {
      detectors.push_unique(schedule.stations[tally.detector].name)
    }
  }

  var cells: List<Text> = [progress.sample.name]
  cells.append(progress.estimate().map(estimate => estimate_cells(estimate)) else ["-", "-", "-"])
  cells.push("{progress.sample.target_percent}")
  if schedule.settings.uses_limits {
    shown = progress.detection().map(found => detection_cells(found, progress.is_in_doubt()))
    cells.append(shown else ["-", "-", "-"])
  }

  cells.append([
    tallies.sum(tally => tally.sample.live_time.float_seconds()).to_fixed(1),
    tallies.sum(tally => tally.background.live_time.float_seconds()).to_fixed(1),
    if detectors.is_empty() { "-" } else { detectors.join("+") },
    result_text(progress),
  ])
  cells
}

fn sample_names(schedule: Schedule, is_listed: fn(Job) -> Bool) -> List<Text> {
  schedule.jobs.filter(is_listed).map(job => "{job.progress.sample.name}")
}

// A sample that's detected needs no limit, and one that's shown as "?" has a line of its own.
fn missed_its_limit(progress: Progress) -> Bool {
  progress.verdict() is some(:hit_cap)
    and progress.sample.limit_cps is some(limit)
    and progress.detection() is some(found)
    and not found.is_detected
    and not progress.is_in_doubt()
    and found.detection_limit > limit
}

table doubt_label(doubt: Doubt) -> Str {
  :background_too_low => "Background too low"
  :silent_turn        => "Detector went silent"
}

fn summary(schedule: Schedule) -> Text {
  capped = sample_names(schedule, job => job.progress.verdict() is some(:hit_cap))
  var text = "Hit the time cap: {if capped.is_empty() { "none" } else { capped.join(", ") }}\n"

  missed = sample_names(schedule, job => missed_its_limit(job.progress))
  if not missed.is_empty() { text.add("Limit not met: {missed.join(", ")}\n") }

  for doubt in Doubt.all {
    doubted = sample_names(schedule, job => job.progress.has_doubt(doubt))
    if not doubted.is_empty() { text.add("{doubt_label(doubt)}: {doubted.join(", ")}\n") }
  }

  unfinished = sample_names(schedule, job => job.progress.is_unfinished())
  if not unfinished.is_empty() {
    cause = if schedule.is_stopping {
      "when the run was stopped"
    } else {
      "after detector failures"
    }

    text.add("Unfinished {cause}: {unfinished.join(", ")}\n")
  }

  for station in schedule.stations {
    if station.activity is not :out_of_service { continue }
    text.add("Out of service: {station.name}")
    if station.sample is some(sample) {
      text.add(", which may still hold {schedule.jobs[sample].progress.sample.name}")
    }

    text.add("\n")
  }

  text
    + "Counts: {schedule.started} started, {schedule.recorded} recorded, {schedule.aborted} aborted\n"
}

pub fn text(schedule: Schedule) -> Text {
  var rows: List<List<Text>> = [headings(schedule.settings.uses_limits)]
  for job in schedule.jobs { rows.push(row(schedule, job.progress)) }

  // All but the first column and the last two are aligned right.
  alignments = [unicode.Align.left] + List.filled(rows[0].size - 3, unicode.Align.right)
  results = unicode.format_table(rows, alignments)
  "{results}\n{summary(schedule)}"
}

fn is_trusted(progress: Progress) -> Bool {
  not progress.is_unfinished() and not progress.is_in_doubt()
}

// Whether every sample has a result that can be trusted, and every detector is in working order.
pub fn is_all_well(schedule: Schedule) -> Bool {
  schedule.jobs.all(job => is_trusted(job.progress))
    and schedule.stations.all(station => station.activity is not :out_of_service)
}
