// The checks that a file has to pass to become a Job, in the order that they're made.
part of job

const least_default_segments = 100

fn accept(file: JobFile) -> Job {
  // The job is the one that was entered, so what's claimed of a Job is true of its file too.
  claim if succeeds {
    result.stages == file.stages
      and result.modes == file.modes
      and identical(result.cables, file.cables)
      and identical(result.dampers, file.dampers)
      and identical(result.supports, file.supports else [])
      and identical(result.time_step_s, file.time_step_s)
      and (file.segments is none or file.segments == result.segments)
  }

  // A job with several mistakes is refused for the first that's found, so this order is part of
  // what a user sees. Merging two of the loops over the cables would change it too.
  if file.stages.is_empty() { fail Refusal { message: "there are no stages" } }
  if file.cables.is_empty() { fail Refusal { message: "there are no cables" } }
  check_names("stages", file.stages)
  check_names("cables", file.cables.map(cable => cable.name))
  check_names("dampers", file.dampers.map(damper => damper.name))
  for cable in file.cables {
    check_tension_count(cable, file.stages.size)
    check_clamp_positions(cable, file.modes)
  }

  supports = file.supports else []
  check_support_names(supports)
  for cable in file.cables { check_clamp_supports(cable, supports) }
  for cable in file.cables { check_fitted(cable, file.dampers) }
  check_fitted_stock(file.cables, file.dampers)

  needed = decay.segments_per_mode * file.modes
  segments = file.segments else max(needed, least_default_segments)
  if segments < needed {
    fail Refusal { message: "{segments} segments are too few for mode {file.modes}: use {needed}" }
  }

  if file.time_step_s is some(step) { check_time_step(step, file, segments) }

  // Don't move these two up beside the other checks of supports and tensions. Any other mistake is
  // reported before them.
  check_supports_are_placed(file.cables, supports)
  for cable in file.cables { check_taut(cable, file.stages) }

  Job {
    stages: file.stages,
    modes: file.modes,
    cables: file.cables,
    dampers: file.dampers,
    supports,
    segments,
    time_step_s: file.time_step_s,
  }
}

fn Cable.refusal(self, reason: Str) -> Refusal { Refusal { message: "cable {@name}: {reason}" } }

fn check_names(kind: Str, names: [Name]) {
  claim succeeds == are_distinct(names)

  var seen = Set<Text>()
  for name in names {
    if not seen.add(name_key(name)) { fail Refusal { message: "two {kind} are named {name}" } }
  }
}

fn check_tension_count(cable: Cable, stage_count: Size) {
  claim succeeds == (cable.tensions_kn.size == stage_count)

  if cable.tensions_kn.size != stage_count {
    tensions = cable.tensions_kn.size.with_noun("tension", "tensions")
    fail cable.refusal("it has {tensions} for {stage_count.with_noun("stage", "stages")}")
  }
}

fn check_clamp_positions(cable: Cable, modes: Modes) {
  claim succeeds == cable.has_measurable_clamps(modes)

  if cable.clamp_positions_m.is_empty() { fail cable.refusal("it has no clamp positions") }
  for position in cable.clamp_positions_m {
    if not cable.allows_clamp(position, modes) { fail cable.clamp_refusal(position, modes) }
  }
}

fn Cable.allows_clamp(self, position_m: Quantity, modes: Modes) -> Bool {
  position_m / @length_m <= decay.farthest_clamp(modes)
}

fn check_support_names(supports: [Support]) {
  if supports.first_where(support => name_key(support.name) == name_key(rigid)) is some(twin) {
    fail Refusal { message: "a support can't be named {twin.name}, since {rigid} is built in" }
  }

  check_names("supports", supports.map(support => support.name))
}

fn check_clamp_supports(cable: Cable, supports: [Support]) {
  claim succeeds == cable.has_known_supports(supports)

  names = cable.clamp_supports else return
  if names.size != cable.clamp_positions_m.size {
    positions = cable.clamp_positions_m.size.with_noun("clamp position", "clamp positions")
    fail cable.refusal("it has {names.size.with_noun("support", "supports")} for {positions}")
  }

  for name in names {
    if name != rigid and not supports.any(support => support.name == name) {
      fail cable.refusal("no support is named \"{name}\"")
    }
  }
}

fn check_fitted(cable: Cable, dampers: [Damper]) {
  claim succeeds == cable.has_known_fitted(dampers)

  fitted = cable.fitted else return
  if not dampers.any(damper => damper.name == fitted.damper) {
    fail cable.refusal("no damper is named \"{fitted.damper}\"")
  }

  for clamp, position_m in cable.clamp_positions_m {
    listed_name = if cable.clamp_supports is some(names) { names.get(clamp) } else { rigid }
    if position_m == fitted.clamp_position_m and listed_name == fitted.support_name() { return }
  }

  fail cable.refusal(
    "the fitted {fitted.damper} is at {fitted.clamp_position_m} m on \"{fitted.support_name()}\", "
      + "which isn't a listed pair of position and support"
  )
}

fn check_fitted_stock(cables: [Cable], dampers: [Damper]) {
  claim succeeds == owns_all_fitted(cables, dampers)

  for damper in dampers {
    count = cables.count(cable => cable.fitted?.damper == damper.name)
    if count > damper.stock {
      fitted_on = count.with_noun("cable", "cables")
      reason = "it's fitted on {fitted_on}, but its stock is {damper.stock}"
      fail Refusal { message: "damper {damper.name}: {reason}" }
    }
  }
}

fn check_time_step(step_s: Quantity, file: JobFile, segments: chain.Segments) {
  claim if succeeds {
    waves_cross_at_most(1.0 + 1e-12, step_s, file.cables, segments)
  }

  // A step that's right at the limit is accepted, whichever way its numbers were rounded.
  claim if waves_cross_at_most(1.0 + 1e-14, step_s, file.cables, segments) { succeeds }

  is_stable = file.cables.all(cable => {
    cable.tensions_kn.all(tension => cable.allows_step(step_s, tension, segments))
  })

  if not is_stable { fail step_refusal(step_s, file, segments) }
}

// The simulation can only pass a wave on by one mass in each step.
fn Cable.longest_step_s(self, tension_kn: Quantity, segments: chain.Segments) -> F64 {
  @crossing_s(tension_kn, segments) * rounding.allowance
}

fn Cable.allows_step(
  self,
  step_s: Quantity,
  tension_kn: Quantity,
  segments: chain.Segments,
) -> Bool {
  claim if result {
    @segments_crossed(step_s, tension_kn, segments) <= 1.0 + 1e-12
  }

  claim result or @segments_crossed(step_s, tension_kn, segments) > 1.0 + 1e-14

  step_s <= @longest_step_s(tension_kn, segments)
}

fn check_supports_are_placed(cables: [Cable], supports: [Support]) {
  if not supports.is_empty() and cables.all(cable => cable.clamp_supports is none) {
    fail Refusal {
      message: "supports are listed, but no cable has clamp_supports to say where they stand",
    }
  }
}

// With less tension than this many times its weight, a cable is nothing like a taut string.
const least_tension_in_weights = 5.0

fn check_taut(cable: Cable, stages: [Name]) {
  claim if succeeds { cable.is_pulled_by_at_least(5.0 - 5e-12) }

  // A tension that's right at the limit is accepted, whichever way its numbers were rounded.
  claim if cable.is_pulled_by_at_least(5.0 - 5e-14) { succeeds }

  weight_kn = 9.81 * cable.mass_kg_per_m * cable.length_m / 1000.0
  for stage, tension in cable.tensions_kn {
    if tension * rounding.allowance < least_tension_in_weights * weight_kn {
      about_kn = rounding.down(weight_kn * rounding.allowance, significant_digits: 6)
      fail cable.refusal(
        "it's slack at {tension} kN, in stage \"{stages[stage]}\": "
          + "that's under {least_tension_in_weights} times its weight of about {about_kn} kN"
      )
    }
  }
}
