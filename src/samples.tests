// Jobs for the tests of several modules.
import json
import random
import ./job { Cable, Damper, Fitted, Job, JobFile, Quantity, Support }
import ./trial { Placement }

// Waves run at 200 m/s in the first stage and 250 m/s in the second, so the slowest mode is at 1 Hz
// and then 1.25 Hz.
pub const one_cable: Str = embed "../test/one_cable.json"

// The same job as a record, for a test to copy and change.
pub const sample = json.try_decode<JobFile>(one_cable) else panic("the sample is a job file")

pub const tripod = Support { name: "tripod", stiffness_kn_per_m: 2000.0 }
pub const at_1_m = Fitted { damper: "D100", clamp_position_m: 1.0 }

// Reads a file as the command would.
pub fn job_of(file: JobFile) -> Job { job.read(json.encode(file)) }

// Returns the sample with these supports, and these names for its clamps at 1 m and 3 m.
pub fn with_supports(supports: List<Support>, clamp_supports: List<Text>) -> JobFile {
  JobFile { ..sample, supports, cables: [Cable { ..sample.cables[0], clamp_supports }] }
}

// Returns the sample with both of its clamps on the tripod, and these force ratings.
pub fn with_ratings(damper_kn: Quantity?, tripod_kn: Quantity?) -> JobFile {
  var file = with_supports([Support { ..tripod, max_force_kn: tripod_kn }], ["tripod", "tripod"])
  file.dampers[0].max_force_kn = damper_kn
  file
}

// Returns a small, realistic job in which no two numbers are alike, so that using one in place of
// another shows. The limits are such that some trials pass and some fail. About half of
// these jobs have supports, and about half have force ratings. With `has_fitted`, it's the same job
// with some of its stock already on the cables.
pub fn varied_job(seed: u64, has_fitted: Bool = false) -> Job {
  var rng = random.new(seed)
  modes = 1 + rng.below(3)
  stages: List<job.Name> = List.filled_by(1 + rng.below(3), stage => "stage{stage}")
  var dampers = List<Damper>()
  for kind in 0..1 + rng.below(3) {
    dampers.push(Damper {
      name: "D{kind}",
      coefficient_kn_s_per_m: between(edit rng, 20.0, 300.0),
      stroke_mm: between(edit rng, 5.0, 80.0),
      stock: rng.below(3),
    })
  }

  var cables = List<Cable>()
  for index in 0..1 + rng.below(4) {
    length_m = between(edit rng, 40.0, 300.0)
    mass_kg_per_m = between(edit rng, 20.0, 120.0)
    taut_kn = max(1500.0, 0.05 * mass_kg_per_m * length_m)
    cables.push(Cable {
      name: "C{index}",
      length_m,
      mass_kg_per_m,
      tensions_kn: List.filled_by(stages.size, _ => between(edit rng, taut_kn, 8000.0)),
      clamp_positions_m: List.filled_by(
        1 + rng.below(3),
        _ => between(edit rng, 0.01 * length_m, 0.07 * length_m),
      ),
      amplitude_mm: between(edit rng, 20.0, 250.0),
      required_damping_percent: between(edit rng, 0.1, 1.5),
    })
  }

  var supports = List<Support>()
  if rng.below(2) == 0 {
    for index in 0..1 + rng.below(3) {
      stiffness_kn_per_m = F64(10).pow(between(edit rng, 2.5, 5.0))
      supports.push(Support { name: "prop{index}", stiffness_kn_per_m })
    }

    for edit cable in cables {
      if rng.below(4) > 0 { add_supports(edit cable, supports, edit rng) }
    }

    if cables.all(cable => cable.clamp_supports is none) {
      add_supports(edit cables[0], supports, edit rng)
    }
  }

  if rng.below(2) == 0 {
    for edit damper in dampers { damper.max_force_kn = some_rating(edit rng) }
    for edit support in supports { support.max_force_kn = some_rating(edit rng) }
  }

  if has_fitted { fit_some(edit cables, dampers, edit rng) }

  job_of(JobFile {
    stages,
    modes,
    cables,
    dampers,
    supports,
    segments: 20 * modes,
    time_step_s: none,
  })
}

// Lists the cable's first position again, and gives each position one of the supports, or `rigid`.
fn add_supports(edit cable: Cable, supports: [Support], edit rng: random.Rng) {
  cable.clamp_positions_m.push(cable.clamp_positions_m[0])
  cable.clamp_supports = cable.clamp_positions_m.map(_ => {
    supports.get(rng.below(supports.size + 1))?.name else "rigid"
  })
}

// Puts dampers from the stock on some of the cables, whether or not they suit them.
fn fit_some(edit cables: [Cable], dampers: [Damper], edit rng: random.Rng) {
  var left = dampers.map(damper => Int(damper.stock))
  for edit cable in cables {
    kind = rng.below(dampers.size)
    clamp = rng.below(cable.clamp_positions_m.size)
    if left[kind] == 0 or rng.below(4) == 0 { continue }
    left[kind] -= 1
    cable.fitted = Fitted {
      damper: dampers[kind].name,
      clamp_position_m: cable.clamp_positions_m[clamp],
      support: cable.clamp_supports.map(names => names[clamp]),
    }
  }
}

// Says whether that's what the cable has already, without the help of the code under test.
pub fn is_already_on(job: Job, cable: Cable, placement: Placement) -> Bool {
  fitted = cable.fitted else return false
  (fitted.damper, fitted.clamp_position_m, fitted.support else "rigid")
    == (
      job.dampers[placement.damper].name,
      placement.position_m,
      placement.support?.name else "rigid",
    )
}

// Returns the support that a cable's clamp is listed with, without the help of the code under test.
pub fn listed_support(job: Job, cable: Cable, clamp: Int) -> Support? {
  names = try cable.clamp_supports
  job.supports.filter(support => support.name == names[clamp]).first()
}

fn some_rating(edit rng: random.Rng) -> Quantity? {
  if rng.below(4) == 0 { none } else { between(edit rng, 1.0, 30.0) }
}

fn between(edit rng: random.Rng, low: F64, high: F64) -> F64 {
  (100.0 * (low + (high - low) * rng.float())).round() / 100.0
}
