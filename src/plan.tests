import json
import ./exact
import ./job as jobs { Damper }
import ./samples { changed, one_cable, varied_job }

// Says what's recommended for each cable, as in "D100 at 3".
fn summary(source: Str) -> List<Text> {
  job = jobs.read(source)
  make(job).map(advice => {
    placement = advice.recommended?.placement else return "nothing"
    "{job.dampers[placement.damper].name} at {placement.position_m}"
  })
}

// At 3 m the least damping is about 1.3%, and the longest stroke about 21 mm. At 1 m they're about
// 0.24% and 11 mm.
test "the position with the most damping is recommended" {
  expect summary(one_cable) == ["D100 at 3"]
  expect summary(changed(`percent": 1`, `percent": 0.1`)) == ["D100 at 3"]
}

test "a short stroke moves the damper toward the anchor, or rules it out" {
  short = changed(`"stroke_mm": 50`, `"stroke_mm": 14`)
  expect summary(short) == ["nothing"]
  expect summary(short.replace(`percent": 1`, `percent": 0.1`)) == ["D100 at 1"]
}

test "a stronger wind needs a longer stroke" {
  expect summary(changed(`"amplitude_mm": 100`, `"amplitude_mm": 230`)) == ["D100 at 3"]
  expect summary(changed(`"amplitude_mm": 100`, `"amplitude_mm": 240`)) == ["nothing"]
}

// The claims on `make` trust the simulation, and this doesn't.
test "on the exact string, no recommended damper is over 2% short of damping or of stroke" (
  seed: u64,
) {
  job = varied_job(seed)
  for index, advice in make(job) {
    placement = advice.recommended?.placement else continue
    cable = job.cables[index]
    damper = job.dampers[placement.damper]
    for tension in cable.tensions_kn {
      for mode in 1..=job.modes {
        real = exact.reading(cable, damper, placement.position_m, tension, mode)
        expect real.damping_percent >= 0.98 * cable.required_damping_percent
        expect real.stroke_mm <= 1.02 * damper.stroke_mm
      }
    }
  }
}

test "one stage or one mode can rule a damper out" {
  expect summary(changed("2000, 3125", each("200, 3125", "2000, 50000"))) == ["nothing"]
  expect summary(changed(`"modes": 2`, `"modes": 4`).replace("40", "80")) == ["nothing"]
}

test "nothing is recommended from an empty shelf" {
  expect summary(changed(`"stock": 1`, `"stock": 0`)) == ["nothing"]
  expect summary(job_text([sample_cable("a", 1.0)], [])) == ["nothing"]
}

fn sample_cable(name: Str, required_damping_percent: F64) -> Cable {
  Cable { ..jobs.read(one_cable).cables[0], name, required_damping_percent }
}

fn job_text(cables: List<Cable>, dampers: List<Damper>) -> Text {
  `{"stages": ["1", "2"], "modes": 2, "segments": 40, `
    + "\"cables\": {json.encode(cables)}, \"dampers\": {json.encode(dampers)}}"
}

test "the better damper goes to the cable that can't do without it" {
  dampers: List<Damper> = [
    Damper { name: "good", coefficient_kn_s_per_m: 80.0, stroke_mm: 50.0, stock: 1 },
    Damper { name: "weak", coefficient_kn_s_per_m: 20.0, stroke_mm: 50.0, stock: 1 },
  ]

  easy = sample_cable("easy", 0.3)
  hard = sample_cable("hard", 1.0)
  expect summary(job_text([easy], dampers)) == ["good at 3"]
  expect summary(job_text([easy, hard], dampers)) == ["weak at 3", "good at 3"]
  expect summary(job_text([hard, easy], dampers)) == ["good at 3", "weak at 3"]
  expect summary(job_text([hard, sample_cable("twin", 1.1)], dampers)) == ["good at 3", "nothing"]
}
