import json
import math
import random
import ./exact
import ./job as jobs { Damper, Fitted, JobFile, Support }
import ./samples {
  at_1_m, is_already_on, job_of, listed_support, sample, tripod, varied_job, with_ratings,
  with_supports,
}
import ./trial { Placement, Reading }

const example_text: Str = embed "../examples/bridge.json"
const example = json.try_decode<JobFile>(example_text) else panic("the example is a job file")

// Says what's recommended for each cable, as in "D100 at 3" or "keep D100 at 3 on tripod".
fn summary(file: JobFile) -> List<Text> {
  job = job_of(file)
  make(job).map(advice => {
    placement = advice.recommended?.placement else return "nothing"
    on_support = placement.support.map(support => " on {support.name}") else ""
    keep = if advice.is_kept { "keep " } else { "" }
    "{keep}{job.dampers[placement.damper].name} at {placement.position_m}{on_support}"
  })
}

// Says what's recommended if these cables share these dampers.
fn sharing(cables: List<Cable>, dampers: List<Damper>) -> List<Text> {
  summary(JobFile { ..sample, cables, dampers })
}

// At 3 m the least damping is about 1.3%, and the longest stroke about 21 mm. At 1 m they're about
// 0.24% and 11 mm.
test "the position with the most damping is recommended" {
  var file = sample
  file.cables[0].required_damping_percent = each(1.0, 0.1)
  expect summary(file) == ["D100 at 3"]
}

test "a short stroke moves the damper toward the anchor, or rules it out" {
  var file = sample
  file.dampers[0].stroke_mm = 14.0
  expect summary(file) == ["nothing"]

  file.cables[0].required_damping_percent = 0.1
  expect summary(file) == ["D100 at 1"]
}

test "a stronger wind needs a longer stroke" {
  var file = sample
  file.cables[0].amplitude_mm = 230.0
  expect summary(file) == ["D100 at 3"]

  file.cables[0].amplitude_mm = 240.0
  expect summary(file) == ["nothing"]
}

// At 3 m the tripod leaves about 0.76% of damping, and a support of 300 kN/m about 0.09%.
test "a support that gives can rule a damper out, or move it to another position" {
  var file = with_supports([tripod], ["rigid", "tripod"])
  expect summary(file) == ["nothing"]

  file.cables[0].required_damping_percent = 0.05
  expect summary(file) == ["D100 at 3 on tripod"]

  file.supports = [Support { ..tripod, stiffness_kn_per_m: 300.0 }]
  expect summary(file) == ["D100 at 1"]
}

test "at one position the stiffer support is chosen, and the first listed wins a tie" {
  supports = [tripod, Support { ..tripod, name: "twin" }]
  (first, second, chosen) = each(
    ("tripod", "rigid", "D100 at 3"),
    ("rigid", "tripod", "D100 at 3"),
    ("tripod", "twin", "D100 at 3 on tripod"),
    ("twin", "tripod", "D100 at 3 on twin"),
  )

  var file = with_supports(supports, [first, second])
  file.cables[0].clamp_positions_m = [3.0, 3.0]
  file.cables[0].required_damping_percent = 0.5
  expect summary(file) == [chosen]
}

// On the tripod, the greatest force is about 11 kN at 3 m, and 6 kN at 1 m.
test "either force rating moves the damper toward the anchor, or rules it out" {
  (rating, chosen) =
    each((15.0, "D100 at 3 on tripod"), (8.0, "D100 at 1 on tripod"), (4.0, "nothing"))
  var file = each(
    with_ratings(rating, none),
    with_ratings(none, rating),
    with_ratings(rating, 99.0),
    with_ratings(99.0, rating),
  )
  file.cables[0].required_damping_percent = 0.05
  expect summary(file) == [chosen]
}

test "the stronger damper goes to the cable that would overload the other" {
  strong = sample.dampers[0]
  dampers = [strong, Damper { ..strong, name: "light", max_force_kn: 10.0 }]
  calm = Cable { ..sample_cable("calm", 1.0), amplitude_mm: 50.0 }
  windy = sample_cable("windy", 1.0)
  expect sharing([calm, windy], dampers) == ["light at 3", "D100 at 3"]
  expect sharing([windy, calm], dampers) == ["D100 at 3", "light at 3"]
}

// The claims on `make` trust the simulation, and this doesn't.
test "on the exact string, no recommended damper is 2% past its damping, stroke or a rating" (
  seed: u64,
) {
  job = varied_job(seed, has_fitted: each(false, true))
  for index, advice in make(job) {
    placement = advice.recommended?.placement else continue
    cable = job.cables[index]
    damper = job.dampers[placement.damper]
    for tension in cable.tensions_kn {
      for mode in 1..=job.modes {
        real = exact.reading(cable, damper, placement.position_m, placement.support, tension, mode)
        expect real.damping_percent >= 0.98 * cable.required_damping_percent
        expect real.stroke_mm <= 1.02 * damper.stroke_mm
        for rating in [damper.max_force_kn, placement.support?.max_force_kn] {
          expect real.force_kn <= 1.02 * (rating else continue)
        }
      }
    }
  }
}

test "one stage or one mode can rule a damper out" {
  var file = sample
  file.cables[0].tensions_kn = each([250.0, 3125.0], [2000.0, 50000.0])
  expect summary(file) == ["nothing"]
  expect summary(JobFile { ..sample, modes: 4, segments: 80 }) == ["nothing"]
}

test "nothing is recommended from an empty shelf" {
  expect sharing(sample.cables, [Damper { ..sample.dampers[0], stock: 0 }]) == ["nothing"]
  expect sharing([sample_cable("a", 1.0)], []) == ["nothing"]
}

fn sample_cable(name: Str, required_damping_percent: F64) -> Cable {
  Cable { ..sample.cables[0], name, required_damping_percent }
}

// At 3 m the good damper gives about 1.36%, and the weak one about 0.44%.
fn good_and_weak(good_stock: Size, weak_stock: Size) -> List<Damper> {
  [
    Damper { name: "good", coefficient_kn_s_per_m: 80.0, stroke_mm: 50.0, stock: good_stock },
    Damper { name: "weak", coefficient_kn_s_per_m: 20.0, stroke_mm: 50.0, stock: weak_stock },
  ]
}

test "the better damper goes to the cable that can't do without it" {
  dampers = good_and_weak(1, 1)
  easy = sample_cable("easy", 0.3)
  hard = sample_cable("hard", 1.0)
  expect sharing([easy], dampers) == ["good at 3"]
  expect sharing([easy, hard], dampers) == ["weak at 3", "good at 3"]
  expect sharing([hard, easy], dampers) == ["good at 3", "weak at 3"]
  expect sharing([hard, sample_cable("twin", 1.1)], dampers) == ["good at 3", "nothing"]
}

// Returns a made-up trial of the sample's damper, with one stage and these modes.
fn trial_with(position_m: F64, damping_percents: [F64]) -> Trial {
  readings = damping_percents.map(damping_percent => {
    Reading { frequency_hz: 1.0, damping_percent, stroke_mm: 1.0, force_kn: 1.0 }
  })

  Trial { placement: Placement { damper: 0, position_m }, readings: [readings] }
}

test "the best position is the one whose weakest mode is damped most" {
  job = job_of(sample)
  trials = [trial_with(1.0, [9.0, 1.5]), trial_with(2.0, [2.0, 2.0]), trial_with(3.0, [1.9, 9.0])]
  expect best_passing(job, job.cables[0], trials, 0)?.placement.position_m == 2.0
}

// Returns the cable's required damping over the least that it's given, if the placement will do.
fn needed_share(job: Job, cable: Cable, placement: Placement) -> F64? {
  var share = 0.0
  for tension in cable.tensions_kn {
    for mode in 1..=job.modes {
      reading = simulate_mode(job, cable, placement, tension, mode)
      if reading.stroke_mm > job.dampers[placement.damper].stroke_mm { return none }
      for rating in [job.dampers[placement.damper].max_force_kn, placement.support?.max_force_kn] {
        if reading.force_kn > (rating else continue) { return none }
      }

      share = max(share, cable.required_damping_percent / reading.damping_percent)
    }
  }

  if share <= 1.0 { share } else { none }
}

data Choice { damper: Size, trips: Int, share: F64 }

// Counts the cables that have a damper fitted, get none, and have to give theirs up because no
// other of its kind is free.
fn stripped(job: Job, kinds: [Size?]) -> Int {
  var free = job.dampers.map(damper => Int(damper.stock)), count = 0
  for kind in kinds { free[kind else continue] -= 1 }
  for index, cable in job.cables {
    own = job.dampers.find_where(damper => damper.name == cable.fitted?.damper) else continue
    if kinds[index] is not none { continue }
    if free[own] > 0 { free[own] -= 1 } else { count += 1 }
  }

  count
}

// Returns the cables that a plan leaves out, the dampers that it has to fit, and the cables that it
// strips.
fn drawbacks(job: Job, plan: [Choice?]) -> (Int, Int, Int) {
  (
    plan.count(choice => choice is none),
    plan.sum(choice => choice?.trips else 0),
    stripped(job, plan.map(choice => choice?.damper)),
  )
}

// Returns every way to give each cable one of its choices or nothing, within the stock.
fn every_plan(job: Job, choices: [List<Choice>]) -> List<List<Choice?>> {
  var plans: List<List<Choice?>> = [[]]
  for own in choices {
    var longer = List<List<Choice?>>()
    for plan in plans {
      longer.push(plan + [none])
      for choice in own {
        used = plan.count(each => each?.damper == choice.damper)
        if used < job.dampers[choice.damper].stock { longer.push(plan + [choice]) }
      }
    }

    plans = longer
  }

  plans
}

fn choice_of(job: Job, cable: Cable, placement: Placement) -> Choice? {
  Choice {
    damper: placement.damper,
    trips: Int(not is_already_on(job, cable, placement)),
    share: try needed_share(job, cable, placement),
  }
}

fn expect_best_plan(job: Job, advice: [Advice]) {
  var choices = List<List<Choice>>(), planned = List<Choice?>()
  for index, cable in job.cables {
    choices.push([])
    for damper in 0..job.dampers.size {
      for clamp, position_m in cable.clamp_positions_m {
        placement = Placement { damper, position_m, support: listed_support(job, cable, clamp) }
        choices[index].push(choice_of(job, cable, placement) else continue)
      }
    }

    planned.push(advice[index].recommended.map(chosen => {
      choice_of(job, cable, chosen.placement) else panic("it was recommended")
    }))

    expect advice[index].is_kept == (planned[index]?.trips == 0)
  }

  plans = every_plan(job, choices)
  expect plans.has(planned)

  least = drawbacks(job, planned)
  less_planned = planned.map(choice => -(choice?.share else 0.0))
  for other in plans {
    expect drawbacks(job, other) >= least

    // The sum is exact, so that a large share can't hide a difference in a small one.
    if drawbacks(job, other) == least {
      expect math.exact_sum(other.map(choice => choice?.share else 0.0) + less_planned) >= 0.0
    }
  }
}

test "no other plan serves more cables, or as many with more to spare" (seed: u64) {
  job = varied_job(seed)
  expect_best_plan(job, make(job))
}

test "with dampers fitted, no other plan serves more, or then keeps more, or then strips fewer" (
  seed: u64,
) {
  job = varied_job(seed, has_fitted: true)
  expect_best_plan(job, make(job))
}

test "a small difference in what's needed decides who gets the last damper" {
  dampers = sample.dampers
  expect sharing([sample_cable("a", 1.0001), sample_cable("b", 1.0)], dampers)
    == ["nothing", "D100 at 3"]
}

// A clamp at 3 m gives about 1.28%, and one at 1 m about 0.24%.
test "the last damper goes to the cable that needs the smaller share of it" {
  dampers = sample.dampers
  far = sample_cable("far", 0.6)
  near = Cable { ..sample_cable("near", 0.2), clamp_positions_m: [1.0] }
  expect sharing([far, near], dampers) == ["D100 at 3", "nothing"]
  expect sharing([far, Cable { ..near, required_damping_percent: 0.1 }], dampers)
    == ["nothing", "D100 at 1"]
}

test "a fitted damper that passes is kept, though it would do better farther out" {
  cable = Cable { ..sample_cable("a", 0.1), fitted: at_1_m }
  expect sharing([cable], sample.dampers) == ["keep D100 at 1"]
}

test "a fitted damper that fails is moved to where it passes, or else isn't recommended" {
  var file = sample
  file.cables[0].fitted = at_1_m
  expect summary(file) == ["D100 at 3"]

  file.cables[0].required_damping_percent = 9.0
  expect summary(file) == ["nothing"]
}

test "a fitted damper stays on its own support, even beside a twin or a stiffer one" {
  supports = [tripod, Support { ..tripod, name: "twin" }]
  var file = with_supports(supports, [each("rigid", "twin", "tripod"), "tripod"])
  file.cables[0].clamp_positions_m = [3.0, 3.0]
  file.cables[0].required_damping_percent = 0.5
  file.cables[0].fitted = Fitted { ..at_1_m, clamp_position_m: 3.0, support: "tripod" }
  expect summary(file) == ["keep D100 at 3 on tripod"]
}

fn fitted_cable(name: Str, required_damping_percent: F64, damper: Str) -> Cable {
  Cable {
    ..sample_cable(name, required_damping_percent),
    fitted: Fitted { damper, clamp_position_m: 3.0 },
  }
}

test "a fitted damper is kept, though another kind or another cable would have more to spare" {
  expect sharing([fitted_cable("a", 0.4, "weak")], good_and_weak(1, 1)) == ["keep weak at 3"]

  cables = [sample_cable("easy", 0.01), fitted_cable("hard", 1.2, "good")]
  expect sharing(cables, good_and_weak(1, 0)) == ["nothing", "keep good at 3"]
}

test "a fitted damper that fails can go to another cable" {
  cables = [fitted_cable("hard", 1.0, "weak"), sample_cable("easy", 0.3)]
  expect sharing(cables, good_and_weak(1, 1)) == ["good at 3", "weak at 3"]
}

test "a fitted damper that passes is given up only if that serves another cable" {
  cables = [fitted_cable("easy", 0.3, "good"), sample_cable("hard", 1.0)]
  expect sharing(cables, good_and_weak(1, 1)) == ["weak at 3", "good at 3"]
  expect sharing(cables, good_and_weak(2, 1)) == ["keep good at 3", "good at 3"]
  expect sharing(cables, good_and_weak(1, 0)) == ["keep good at 3", "nothing"]
}

test "no more fitted dampers are given up than are needed, and the easiest cable's goes first" {
  cables = [
    fitted_cable("middling", 0.4, "good"),
    fitted_cable("easy", 0.3, "good"),
    sample_cable("hard", 1.0),
  ]

  expect sharing(cables, good_and_weak(2, 2)) == ["keep good at 3", "weak at 3", "good at 3"]
}

// Nothing gives S6 more than the 1.379% of its VD-90.
test "a damper that just misses stays up, if a spare would serve the other cable" {
  var file = example
  file.cables[0].required_damping_percent = 1.38
  file.cables[0].fitted = Fitted { damper: "VD-90", clamp_position_m: 3.6 }
  file.cables[1].required_damping_percent = 0.6
  expect summary(file) == ["nothing", "VD-250 at 4.1"]
}

test "a tiny requirement gets the damper with the most to spare, whichever is listed first" {
  s6 = Cable {
    ..example.cables[0],
    tensions_kn: [3350.0, 4300.0],
    required_damping_percent: each(1e-6, 1e-9),
  }

  dampers = each(example.dampers, example.dampers.reversed())
  expect summary(JobFile { ..example, stages: sample.stages, cables: [s6], dampers })
    == ["VD-90 at 3.6"]
}

test "a cable has first call on its own damper, if moving the clamp will do" {
  own = Cable { ..sample_cable("own", 1.0), fitted: Fitted { ..at_1_m, damper: "good" } }
  expect sharing([sample_cable("easy", 0.01), own], good_and_weak(1, 0)) == ["nothing", "good at 3"]
}

test "two cables are stripped to serve two others, but none is to give them more to spare" {
  cables = [
    fitted_cable("hopeless", 9.0, "good"),
    fitted_cable("hopeless too", 9.0, "good"),
    sample_cable("a", 0.4),
    sample_cable("b", 0.3),
  ]

  (weak_stock, for_a, for_b) = each((0, "good", "good"), (1, "good", "weak"), (2, "weak", "weak"))
  expect sharing(cables, good_and_weak(2, weak_stock))
    == ["nothing", "nothing", "{for_a} at 3", "{for_b} at 3"]
}

test "the first of two twins gets the last damper, unless that would strip the other" {
  cables = [sample_cable("first", 1.0), fitted_cable("second", 1.0, "weak")]
  expect sharing(cables, good_and_weak(1, 1)) == ["good at 3", "nothing"]
  expect sharing(cables + [sample_cable("easy", 0.3)], good_and_weak(1, 1))
    == ["nothing", "good at 3", "weak at 3"]
}

// Returns a job whose five cables compete for a few dampers, with many ties. The stiffer a damper
// is, the more it damps and the less stroke it has, so no kind suits every cable.
fn crowded_job(edit rng: random.Rng, required_percents: [F64]) -> Job {
  var dampers = List.filled_by(3, kind => Damper {
    name: "D{kind}",
    coefficient_kn_s_per_m: [20.0, 35.0, 80.0][kind],
    stroke_mm: [99.0, 50.0, 20.0][kind],
    stock: rng.below(2),
  })

  var cables = List<Cable>()
  for index in 0..5 {
    var cable = sample_cable("C{index}", required_percents[rng.below(required_percents.size)])
    cable.clamp_positions_m = [3.0, 2.8]
    cable.amplitude_mm = [50.0, 50.0, 100.0, 200.0][rng.below(4)]
    if edit dampers.get(rng.below(5)) is some(damper) {
      cable.fitted = Fitted { damper: damper.name, clamp_position_m: 2.8 }
      damper.stock += 1
    }

    cables.push(cable)
  }

  job_of(JobFile { ..sample, cables, dampers })
}

// Most of the fitted dampers miss, and some cables can't be served at all.
test "in a crowded job, no plan that serves and keeps as many strips fewer" {
  set_time_limit(120s)
  var rng = random.new(2), with_stripping = 0, with_one_left_up = 0
  for _ in 0..150 {
    job = crowded_job(edit rng, [0.3, 0.42, 0.7, 1.3, 9.0])
    advice = make(job)
    expect_best_plan(job, advice)

    kinds = advice.map(each => each.recommended?.placement.damper)
    var unserved = 0
    for index, cable in job.cables {
      unserved += Int(cable.fitted is not none and kinds[index] is none)
    }

    with_stripping += Int(stripped(job, kinds) > 0)
    with_one_left_up += Int(stripped(job, kinds) < unserved)
  }

  expect with_stripping >= 20 and with_one_left_up >= 20  // Both cases were met.
}

// Some requirements differ only in their last digits.
test "the most to spare decides, among requirements of any size" {
  set_time_limit(120s)
  var rng = random.new(3)
  for _ in 0..40 {
    percents = List.filled_by(2, _ => F64(10).pow(-9.0 * rng.float()))
    job = crowded_job(edit rng, percents + [1e-9, 1.00000000000001e-9, 0.3, 0.300000000000001])
    expect_best_plan(job, make(job))
  }
}

// Keeps every fitted damper that passes, and shares the rest out as a job of its own, with nothing
// fitted. Unlike `make`, it never moves a passing damper to serve one more cable, and it doesn't
// care how many cables it strips.
fn keep_then_share(job: Job) -> List<Placement?> {
  var dampers = job.dampers, others = List<Cable>(), kept = List<Placement?>()
  for cable in job.cables {
    placement = run_all(job, cable)
      .map(trial => trial.placement)
      .first_where(
        own => is_already_on(job, cable, own) and needed_share(job, cable, own) is not none
      )
    kept.push(placement)
    if placement is some(own) {
      dampers[own.damper].stock -= 1
    } else {
      others.push(Cable { ..cable, fitted: none })
    }
  }

  if others.is_empty() { return kept }
  var rest = make(job_of(JobFile { ..sample, cables: others, dampers }))
  kept.map(placement => placement else rest.remove(0).recommended?.placement)
}

test "all that passes is kept and the rest is shared as usual, unless another plan is better" {
  set_time_limit(120s)
  var rng = random.new(1), clashes = 0
  for _ in 0..100 {
    job = crowded_job(edit rng, [0.3, 0.6, 1.0])
    advice = make(job)
    expect_best_plan(job, advice)

    planned = advice.map(each => each.recommended?.placement)
    all_kept = keep_then_share(job)
    if planned == all_kept { continue }
    if planned.count(each => each is none) < all_kept.count(each => each is none) {
      clashes += 1
    } else {
      expect stripped(job, planned.map(each => each?.damper))
        < stripped(job, all_kept.map(each => each?.damper))
    }

    // A cable whose own damper passes is never left bare for another's sake.
    for index, cable in job.cables {
      if all_kept[index] is some(own) and is_already_on(job, cable, own) {
        expect planned[index] is not none
      }
    }
  }

  expect 5 <= clashes <= 30  // Both cases were met.
}
