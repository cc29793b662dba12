import ./job as jobs { Damper, Fitted, JobFile }
import ./samples {
  at_1_m, is_already_on, job_of, sample, tripod, varied_job, with_ratings, with_supports,
}

// Returns each section's lines, with single spaces between the columns.
fn sections(report: Str) -> List<List<Text>> {
  report.split_text("\n\n")
    .map(section => section.lines().map(line => line.words().list().join(" ")))
}

fn report_of(file: JobFile, lists_every_trial: Bool = true) -> Text {
  job = job_of(file)
  write(job, plan.make(job), lists_every_trial)
}

// At 3 m, the soft damper gives about 0.65% and travels 35 mm, and the stiff one gives about 1.28%
// and travels 21 mm. Each has a stroke of 50 mm.
const stiff = sample.dampers[0]
const soft = Damper { ..stiff, name: "soft", coefficient_kn_s_per_m: 30.0 }

// Returns the report on the sample's cable, if it requires that much and has these dampers to try.
fn report_requiring(required_damping_percent: F64, dampers: List<Damper>) -> Text {
  cable = Cable { ..sample.cables[0], required_damping_percent }
  report_of(JobFile { ..sample, cables: [cable], dampers }, lists_every_trial: false)
}

test "the stock table counts a cable against its own kind of damper" {
  expect sections(report_requiring(1.0, [soft, stiff]))[1]
    == ["damper used in stock", "soft 0 1", "D100 1 1"]
  expect sections(report_requiring(0.5, [soft, Damper { ..stiff, stroke_mm: 5.0 }]))[1]
    == ["damper used in stock", "soft 1 1", "D100 0 1"]
}

test "the best damping isn't the nearest miss if it's far over its stroke" {
  expect report_requiring(1.3, [soft, stiff]).contains("The nearest miss is D100 at 3 m.")
  expect report_requiring(1.3, [soft, Damper { ..stiff, stroke_mm: 5.0 }])
    .contains("The nearest miss is soft at 3 m.")
}

test "a nearest miss is judged by its own damper's stroke" {
  roomy = report_requiring(1.3, [Damper { ..soft, stroke_mm: 5.0 }, stiff])
  expect roomy.contains("The nearest miss is D100") and not roomy.contains("over stroke")

  tight = report_requiring(1.3, [
    Damper { ..soft, stroke_mm: 500.0 },
    Damper { ..stiff, stroke_mm: 20.0 },
  ])
  expect tight.contains("The nearest miss is D100") and tight.count("over stroke") == 1
}

test "supports are shown only if a cable lists them, even if they're all rigid" {
  expect report_of(JobFile { ..sample, supports: [] }) == report_of(sample)

  report = report_of(with_supports([], ["rigid", "rigid"]))
  expect report_of(with_supports([tripod], ["rigid", "rigid"])) == report
  expect report.count("  clamp m  support  damping %") == 2 and report.count("  rigid    ") == 3
  expect report.contains("C1: fit D100 at 3 m from the anchor.")
}

// On the tripod, 3 m gives about 0.76% and 11 kN, and 1 m gives about 0.19% and 6 kN.
test "the nearest miss goes by force over rating, if that's its worst miss" {
  (rating, position_m) = each((4.0, 3), (2.0, 1))
  var file = each(
    with_ratings(rating, none),
    with_ratings(none, rating),
    with_ratings(rating, 99.0),
    with_ratings(99.0, rating),
  )
  file.cables[0].required_damping_percent = 0.7
  expect report_of(file).contains("The nearest miss is D100 on tripod at {position_m} m.")
}

test "one more damper is only offered where it's within the ratings" {
  var file = each(with_ratings(8.0, none), with_ratings(none, 8.0))
  file.dampers[0].stock = 0
  file.cables[0].required_damping_percent = 0.05
  expect report_of(file).contains("One more would do: D100 on tripod at 1 m.\n")

  file.cables[0].required_damping_percent = 0.5
  expect report_of(file).contains("NO DAMPER passes.")
}

test "a fitted damper that won't do has every fault named, just before the cable's sentence" {
  var file = with_ratings(1.0, 1.0)
  file.dampers[0].stroke_mm = 1.0
  file.cables[0].fitted = Fitted { ..at_1_m, support: "tripod" }
  expect report_of(file).contains(
    "\n\nC1: the fitted D100 on tripod at 1 m won't do: too little damping, over stroke, "
      + "over damper force, over support force.\nC1: NO DAMPER passes."
  )
}

test "a fitted damper that passes but is moved isn't called kept, and the report says why" {
  weak = Damper { ..stiff, name: "weak", coefficient_kn_s_per_m: 20.0 }
  easy = Cable { ..sample.cables[0], name: "easy", required_damping_percent: 0.1, fitted: at_1_m }
  report = report_of(JobFile { ..sample, cables: [easy, sample.cables[0]], dampers: [stiff, weak] })
  expect report.starts_with("Dampers for 2 of 2 cables,")
  expect not report.contains("kept") and not report.contains("keep")
  expect report.contains(
    "\n\neasy: the fitted D100 at 1 m passes, but another cable needs it.\n"
      + "easy: fit weak at 3 m from the anchor.\n"
  )
}

test "a figure is rounded to its safe side, and by less than its last digit" (millionths: u32) {
  value = F64(millionths) / 1e6 + 1e-7
  places = each(1, 2, 3)
  down = rounded_down(value, places).to_float() else panic("it's a number")
  up = rounded_up(value, places).to_float() else panic("it's a number")
  expect down < value < up and (up - down).is_near(F64(10).powi(-places), 1e-9)
}

type Hundredths = Int where 1 <= it <= 1000

// A long stay's slowest mode is well under 1 Hz.
test "a swing has just halved by the time that's shown, at any frequency and damping" (
  frequency: Hundredths,
  damping: Hundredths,
) {
  frequency_hz = F64(frequency) / 100.0
  damping_percent = F64(damping) / 100.0
  shown = half_life(Reading { frequency_hz, damping_percent, stroke_mm: 0.0, force_kn: 0.0 })
  left_after_a_second = (-math.tau * frequency_hz * damping_percent / 100.0).exp()
  if shown.to_float() is some(seconds) {
    expect left_after_a_second.pow(seconds) <= 0.5 < left_after_a_second.pow(seconds - 0.1)
  } else {
    expect shown == "over 3600" and left_after_a_second.pow(3600.0) > 0.5
  }
}

// The rest is a plain model of the report. It shares only the rounding and the half-life, which are
// tested by themselves.

data Worst { damping_percent: F64, stroke_mm: F64, force_kn: F64 }

fn worst_of(trial: Trial) -> Worst {
  var worst = Worst { damping_percent: F64.infinity(), stroke_mm: 0.0, force_kn: 0.0 }
  for stage in trial.readings {
    for reading in stage {
      worst.damping_percent = min(worst.damping_percent, reading.damping_percent)
      worst.stroke_mm = max(worst.stroke_mm, reading.stroke_mm)
      worst.force_kn = max(worst.force_kn, reading.force_kn)
    }
  }

  worst
}

fn damper_of(job: Job, trial: Trial) -> Damper { job.dampers[trial.placement.damper] }

fn label(job: Job, trial: Trial) -> Text {
  match trial.placement.support {
    none => "{damper_of(job, trial).name} at {trial.placement.position_m} m"
    some(own) => "{damper_of(job, trial).name} on {own.name} at {trial.placement.position_m} m"
  }
}

fn support_cell(job: Job, text: Str) -> Text {
  if job.cables.any(cable => cable.clamp_supports is not none) { "{text} " } else { "" }
}

fn damper_rating(job: Job, trial: Trial) -> F64 {
  damper_of(job, trial).max_force_kn else F64.infinity()
}

fn support_rating(trial: Trial) -> F64 { trial.placement.support?.max_force_kn else F64.infinity() }

fn marks(job: Job, cable: Cable, trial: Trial, row: Worst) -> Text {
  var found = List<Text>()
  if row.damping_percent < cable.required_damping_percent { found.push(" too little damping") }
  if row.stroke_mm > damper_of(job, trial).stroke_mm { found.push(" over stroke") }
  if row.force_kn > damper_rating(job, trial) { found.push(" over damper force") }
  if row.force_kn > support_rating(trial) { found.push(" over support force") }
  found.join(",")
}

fn model_overview(job: Job, advice: [Advice]) -> List<Text> {
  var rows = List<Text>(), served = 0
  for index, cable in job.cables {
    if advice[index].recommended is some(chosen) {
      worst = worst_of(chosen)
      served += 1
      rows.push(
        "{cable.name} {damper_of(job, chosen).name} {chosen.placement.position_m} "
          + support_cell(job, chosen.placement.support?.name else "rigid")
          + "{rounded_down(worst.damping_percent, 3)} {cable.required_damping_percent} "
          + "{rounded_up(worst.stroke_mm, 1)} {rounded_up(worst.force_kn, 2)}"
          + if is_already_on(job, cable, chosen.placement) { " kept" } else { "" }
      )
    } else {
      rows.push(
        "{cable.name} NONE - {support_cell(job, "-")}- {cable.required_damping_percent} - -"
      )
    }
  }

  support = support_cell(job, "support")
  rows.insert(0, "cable damper clamp m {support}damping % required % stroke mm force kN")
  rows.insert(
    0,
    "Dampers for {served} of {job.cables.size.with_noun("cable", "cables")}, "
      + "with the worst figures of any mode at any stage:",
  )

  rows
}

fn model_readings(heading: Text, job: Job, cable: Cable, trial: Trial) -> List<Text> {
  var lines: List<Text> = [
    heading,
    "stage tension kN mode Hz damping % halves in s stroke mm force kN",
  ]

  for stage, name in job.stages {
    for mode in 1..=job.modes {
      reading = trial.readings[stage][mode - 1]
      start = if mode == 1 { "{name} {cable.tensions_kn[stage]} " } else { "" }
      lines.push(
        "{start}{mode} {reading.frequency_hz.to_fixed(2)} "
          + "{rounded_down(reading.damping_percent, 3)} {half_life(reading)} "
          + "{rounded_up(reading.stroke_mm, 1)} {rounded_up(reading.force_kn, 2)}"
          + marks(job, cable, trial, worst_of(Trial { ..trial, readings: [[reading]] }))
      )
    }
  }

  lines
}

// It's 1 or less for a trial that passes.
fn miss_factor(job: Job, cable: Cable, trial: Trial) -> F64 {
  worst = worst_of(trial)
  lower_rating = min(damper_rating(job, trial), support_rating(trial))
  max(
    cable.required_damping_percent / worst.damping_percent,
    max(worst.stroke_mm / damper_of(job, trial).stroke_mm, worst.force_kn / lower_rating),
  )
}

fn model_fitted(job: Job, cable: Cable, advice: Advice) -> List<Text> {
  if advice.recommended is some(chosen) and is_already_on(job, cable, chosen.placement) {
    return []
  }

  fitted =
    advice.trials.first_where(trial => is_already_on(job, cable, trial.placement)) else return []
  start = "{cable.name}: the fitted {label(job, fitted)}"
  found = marks(job, cable, fitted, worst_of(fitted))
  if found.is_empty() { return ["{start} passes, but another cable needs it."] }
  ["{start} won't do:{found}."]
}

fn model_cable(job: Job, cable: Cable, advice: Advice) -> List<Text> {
  if advice.recommended is some(chosen) {
    verb = if is_already_on(job, cable, chosen.placement) { "keep" } else { "fit" }
    heading = "{cable.name}: {verb} {label(job, chosen)} from the anchor."
    return model_readings(heading, job, cable, chosen)
  }

  passing = advice.trials
    .filter(trial => miss_factor(job, cable, trial) <= 1.0)
    .sorted_by(trial => (trial.placement.damper, -worst_of(trial).damping_percent))
  if passing.is_empty() {
    nearest = advice.trials.sorted_by(trial => miss_factor(job, cable, trial))[0]
    heading = "{cable.name}: NO DAMPER passes. The nearest miss is {label(job, nearest)}."
    return model_readings(heading, job, cable, nearest)
  }

  best_of_each = passing.chunks_by(trial => trial.placement.damper).map(kind => label(job, kind[0]))
  [
    "{cable.name}: NO DAMPER is left in stock for it. One more would do: "
      + "{best_of_each.join(", or ")}.",
  ]
}

fn model_trial(job: Job, cable: Cable, trial: Trial) -> Text {
  worst = worst_of(trial)
  damper = damper_of(job, trial)
  "{damper.name} {trial.placement.position_m} "
    + support_cell(job, trial.placement.support?.name else "rigid")
    + "{rounded_down(worst.damping_percent, 3)} "
    + "{rounded_up(worst.stroke_mm, 1)} {rounded_up(worst.force_kn, 2)}"
    + marks(job, cable, trial, worst)
}

test "the report of any job says just what's in its plan" (seed: u64) {
  job = varied_job(seed, has_fitted: each(false, true))
  advice = plan.make(job)
  printed = sections(write(job, advice, true))
  expect printed.size == 2 + 2 * job.cables.size
  expect printed[0] == model_overview(job, advice)
  expect printed[1][1..] == job.dampers.map(damper => {
    "{damper.name} {printed[0].count(row => row.contains(" {damper.name} "))} {damper.stock}"
  })

  for index, cable in job.cables {
    expect printed[2 + 2 * index]
      == model_fitted(job, cable, advice[index]) + model_cable(job, cable, advice[index])
    tried = printed[3 + 2 * index]
    expect tried[0] == "All that was tried on {cable.name}:"
    expect tried[1] == "damper clamp m {support_cell(job, "support")}damping % stroke mm force kN"
    expect tried[2..] == advice[index].trials.map(trial => model_trial(job, cable, trial))
  }
}
