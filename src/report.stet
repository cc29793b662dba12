// Writes a plan out for the contractor.
import math
import unicode
import ./job { Cable, Job }
import ./plan { Advice }
import ./trial { Limit, Placement, Reading, Trial }

pub fn write(job: Job, advice: [Advice], lists_every_trial: Bool) -> Text {
  require advice.size == job.cables.size

  var sections: List<Text> = [overview(job, advice), stock_table(job, advice)]
  for index, cable in job.cables {
    sections.push(
      why_not_kept(job, cable, advice[index]) + cable_section(job, cable, advice[index])
    )
    if lists_every_trial {
      sections.push(trials_section(job, cable, advice[index].trials))
    }
  }

  sections.join("\n")
}

fn overview(job: Job, advice: [Advice]) -> Text {
  var rows: List<List<Text>> = [
    ["cable", "damper", "clamp m", "support", "damping %", "required %", "stroke mm", "force kN"],
  ]

  for index, cable in job.cables {
    required = "{cable.required_damping_percent}"
    rows.push(match advice[index].recommended {
      none => [cable.name, "NONE", "-", "-", "-", required, "-", "-"]
      some(chosen) => [
        cable.name,
        job.dampers[chosen.placement.damper].name,
        "{chosen.placement.position_m}",
        chosen.placement.support_name(),
        rounded_down(chosen.least_damping_percent(), 3),
        required,
        rounded_up(chosen.longest_stroke_mm(), 1),
        rounded_up(chosen.greatest_force_kn(), 2),
        if advice[index].is_kept { "kept" } else { "" },
      ]
    })
  }

  served = advice.count(each => each.recommended is not none)
  "Dampers for {served} of {job.cables.size.with_noun("cable", "cables")}, "
    + "with the worst figures of any mode at any stage:\n"
    + support_table(job, rows, [:left, :left, :right, :left, :right, :right, :right, :right])
}

// Formats a table that has a column of supports, which is left out unless a cable lists its own.
fn support_table(
  job: Job,
  take rows: List<List<Text>>,
  take alignments: List<unicode.Align>,
) -> Text {
  if job.cables.all(cable => cable.clamp_supports is none) {
    column = rows[0].find("support") else panic("the table has that column")
    for edit row in rows { _ = row.remove(column) }
    _ = alignments.remove(column)
  }

  unicode.format_table(rows, alignments)
}

fn stock_table(job: Job, advice: [Advice]) -> Text {
  var rows: List<List<Text>> = [["damper", "used", "in stock"]]
  for kind, damper in job.dampers {
    used = advice.count(each => each.recommended?.placement.damper == kind)
    rows.push([damper.name, "{used}", "{damper.stock}"])
  }

  unicode.format_table(rows, [:left, :right, :right])
}

// Returns a line on why the cable's fitted damper isn't kept, or nothing if it has none or keeps
// it. The line doesn't say whether that damper is then moved, taken down or left up.
fn why_not_kept(job: Job, cable: Cable, advice: Advice) -> Text {
  if cable.fitted is none or advice.is_kept { return "" }

  fitted = advice.trials.first_where(trial => trial.placement.is_fitted(job, cable))
    else panic("what's fitted is listed, so it was tried")
  reason = if fitted.passes(job, cable) {
    "passes, but another cable needs it"
  } else {
    "won't do: {trial_faults(job, cable, fitted)}"
  }

  "{cable.name}: the fitted {describe(job, fitted)} {reason}.\n"
}

fn cable_section(job: Job, cable: Cable, advice: Advice) -> Text {
  if advice.recommended is some(chosen) {
    verb = if advice.is_kept { "keep" } else { "fit" }
    return "{cable.name}: {verb} {describe(job, chosen)} from the anchor.\n"
      + readings_table(job, cable, chosen)
  }

  would_do = List
    .filled_by(job.dampers.size, kind => kind)
    .filter_map(kind => plan.best_passing(job, cable, advice.trials, kind))
    .map(trial => describe(job, trial))
  if not would_do.is_empty() {
    return "{cable.name}: NO DAMPER is left in stock for it. One more would do: "
      + "{would_do.join(", or ")}.\n"
  }

  nearest = advice.trials.min_by(trial => shortfall(job, cable, trial))
    else return "{cable.name}: NO DAMPER is listed in the job.\n"
  "{cable.name}: NO DAMPER passes. The nearest miss is {describe(job, nearest)}.\n"
    + readings_table(job, cable, nearest)
}

// Returns the factor by which a trial misses the worst of its limits.
fn shortfall(job: Job, cable: Cable, trial: Trial) -> F64 {
  var worst = 0.0
  for stage in trial.readings {
    for reading in stage {
      for limit in Limit.all {
        demand = limit.demand(job, cable, trial.placement, reading) else continue
        worst = max(worst, demand.needed / demand.available)
      }
    }
  }

  worst
}

fn describe(job: Job, trial: Trial) -> Text {
  on_support = trial.placement.support.map(support => " on {support.name}") else ""
  "{job.dampers[trial.placement.damper].name}{on_support} at {trial.placement.position_m} m"
}

fn readings_table(job: Job, cable: Cable, trial: Trial) -> Text {
  var rows: List<List<Text>> = [
    ["stage", "tension kN", "mode", "Hz", "damping %", "halves in s", "stroke mm", "force kN"],
  ]

  for stage, readings in trial.readings {
    for index, reading in readings {
      rows.push([
        if index == 0 { job.stages[stage] } else { "" },
        if index == 0 { "{cable.tensions_kn[stage]}" } else { "" },
        "{index + 1}",
        reading.frequency_hz.to_fixed(2),
        rounded_down(reading.damping_percent, 3),
        half_life(reading),
        rounded_up(reading.stroke_mm, 1),
        rounded_up(reading.force_kn, 2),
        faults(job, cable, trial.placement, [reading]),
      ])
    }
  }

  unicode.format_table(rows, [:left, :right, :right, :right, :right, :right, :right, :right])
}

fn trials_section(job: Job, cable: Cable, trials: [Trial]) -> Text {
  var rows: List<List<Text>> = [
    ["damper", "clamp m", "support", "damping %", "stroke mm", "force kN"],
  ]
  for trial in trials {
    rows.push([
      job.dampers[trial.placement.damper].name,
      "{trial.placement.position_m}",
      trial.placement.support_name(),
      rounded_down(trial.least_damping_percent(), 3),
      rounded_up(trial.longest_stroke_mm(), 1),
      rounded_up(trial.greatest_force_kn(), 2),
      trial_faults(job, cable, trial),
    ])
  }

  "All that was tried on {cable.name}:\n"
    + support_table(job, rows, [:left, :right, :left, :right, :right, :right])
}

fn trial_faults(job: Job, cable: Cable, trial: Trial) -> Text {
  faults(job, cable, trial.placement, trial.readings.flat_map(stage => stage))
}

// Names each limit that any of the readings misses.
fn faults(job: Job, cable: Cable, placement: Placement, readings: [Reading]) -> Text {
  Limit.all
    .filter(limit => not limit.is_met(job, cable, placement, readings))
    .map(limit => limit.fault)
    .join(", ")
}

// Says in how many seconds the amplitude falls by half. With next to no damping, that has no end.
fn half_life(reading: Reading) -> Text {
  seconds = F64(2).ln() / (reading.damping_percent / 100.0 * math.tau * reading.frequency_hz)
  if seconds <= 3600.0 { rounded_up(seconds, 1) } else { "over 3600" }
}

test "a half-life is shown in seconds, up to an hour" {
  reading = Reading { frequency_hz: 1.0, damping_percent: 1.0, stroke_mm: 0.0, force_kn: 0.0 }
  expect half_life(reading) == "11.1"
  expect half_life(Reading { ..reading, damping_percent: each(0.0, 1e-30) }) == "over 3600"
}

// Each figure is rounded to its safe side, so that a near miss never prints as a pass.
fn rounded_down(value: F64, places: Int) -> Text {
  scale = F64(10).powi(places)
  ((value * scale).floor() / scale).to_fixed(places)
}

fn rounded_up(value: F64, places: Int) -> Text {
  scale = F64(10).powi(places)
  ((value * scale).ceil() / scale).to_fixed(places)
}

expect rounded_down(0.49999, 3) == "0.499" and rounded_down(0.5, 3) == "0.500"
expect rounded_up(50.001, 1) == "50.1" and rounded_up(50.0, 1) == "50.0"
