// The refusals that tell the contractor what to enter instead.
part of job

fn Cable.clamp_refusal(self, position_m: Quantity, modes: Modes) -> Refusal {
  limit_m = decay.farthest_clamp(modes) * @length_m
  (advice, or_else) = match suggestion(limit_m, 4, each => @allows_clamp(each, modes)) {
    some(farthest_m) => ("keep within {farthest_m} m", ", or test fewer modes")
    none => ("no clamp position is near enough", ", unless you test fewer modes")
  }

  @refusal(
    "a clamp at {position_m} m is too far from the anchor to measure mode {modes}: {advice}"
      + if @allows_clamp(position_m, 1) { or_else } else { "" }
  )
}

// Names the tightest limit of all, so that the step it suggests suits the whole job.
fn step_refusal(step_s: Quantity, file: JobFile, segments: chain.Segments) -> Refusal {
  cable = file.cables.min_by(each => each.longest_step_s(each.highest_tension_kn(), segments))
    else panic("a job has cables")
  tension = cable.highest_tension_kn()
  stage = cable.tensions_kn.find(tension) else panic("the highest tension is one of them")
  limit_s = cable.longest_step_s(tension, segments)
  advice = match suggestion(limit_s, 3, each => cable.allows_step(each, tension, segments)) {
    some(longest_s) => "use {longest_s} s or less"
    none => "no time step is short enough"
  }

  cable.refusal(
    "a time step of {step_s} s is too long for {tension} kN, in stage \"{file.stages[stage]}\": "
      + advice
  )
}

fn Cable.highest_tension_kn(self) -> Quantity { @tensions_kn.max() else panic("a job has stages") }

const least_quantity: Quantity = 1e-9

// Returns the number that a refusal should suggest, or none if `is_allowed` accepts no quantity.
// That's normally the limit, rounded down. But the check does its own arithmetic, and may refuse a
// number that's right at the limit. So this then tries from just below the limit, and last of all
// the least quantity that can be entered.
fn suggestion(limit: F64, significant_digits: Int, is_allowed: fn(Quantity) -> Bool) -> Quantity? {
  for near in [limit, limit / rounding.allowance] {
    if Quantity.of(rounding.down(near, significant_digits)) is some(value) and is_allowed(value) {
      return value
    }
  }

  if is_allowed(least_quantity) { least_quantity } else { none }
}
