// Jobs for the tests of several modules.
import json
import random
import ./job { Cable, Damper, Job, Support }

// Waves run at 200 m/s in the first stage and 250 m/s in the second, so the slowest mode is at 1 Hz
// and then 1.25 Hz.
pub const one_cable: Str = embed "../test/one_cable.json"

// Returns `one_cable` with one part of its text replaced.
pub fn changed(from: Str, to: Str) -> Text {
  require one_cable.count(from) == 1

  one_cable.replace(from, to)
}

// Returns `one_cable` with these supports, and these names for its clamps at 1 m and 3 m.
pub fn supported(supports: List<Support>, clamp_supports: List<Text>) -> Text {
  changed(`"cables"`, `"supports": ` + json.encode(supports) + `, "cables"`)
    .replace("[1, 3]", `[1, 3], "clamp_supports": ` + json.encode(clamp_supports))
}

pub const tripod = Support { name: "tripod", stiffness_kn_per_m: 2000.0 }

// Returns a job of two stages and two modes.
pub fn job_text(cables: List<Cable>, dampers: List<Damper>) -> Text {
  `{"stages": ["1", "2"], "modes": 2, "segments": 40, `
    + "\"cables\": {json.encode(cables)}, \"dampers\": {json.encode(dampers)}}"
}

// Returns a small, realistic job in which no two numbers are alike, so that using one in place of
// another shows. The limits are such that some trials pass and some fail.
pub fn varied_job(seed: u64) -> Job {
  var rng = random.new(seed)
  modes = 1 + rng.below(3)
  stages = List.filled_by(1 + rng.below(3), stage => "stage{stage}")
  var dampers = List<Damper>()
  for kind in 0..1 + rng.below(3) {
    dampers.push(Damper {
      name: "D{kind}",
      coefficient_kn_s_per_m: between(edit rng, 20.0, 300.0),
      stroke_mm: between(edit rng, 5.0, 80.0),
      stock: rng.below(3),
    })
  }

  var cables = List<Cable>()
  for index in 0..1 + rng.below(4) {
    length_m = between(edit rng, 40.0, 300.0)
    cables.push(Cable {
      name: "C{index}",
      length_m,
      mass_kg_per_m: between(edit rng, 20.0, 120.0),
      tensions_kn: List.filled_by(stages.size, _ => between(edit rng, 1500.0, 8000.0)),
      clamp_positions_m: List.filled_by(
        1 + rng.below(3),
        _ => between(edit rng, 0.01 * length_m, 0.07 * length_m),
      ),
      amplitude_mm: between(edit rng, 20.0, 250.0),
      required_damping_percent: between(edit rng, 0.1, 1.5),
    })
  }

  job.read(
    "\{\"stages\": {json.encode(stages)}, \"modes\": {modes}, \"segments\": {20 * modes}, "
      + "\"cables\": {json.encode(cables)}, \"dampers\": {json.encode(dampers)}}"
  )
}

fn between(edit rng: random.Rng, low: F64, high: F64) -> F64 {
  (100.0 * (low + (high - low) * rng.float())).round() / 100.0
}
