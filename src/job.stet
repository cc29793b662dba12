// What the contractor enters. A Job can only come from `read`, which refuses what can't be
// simulated faithfully.
import json { Json }
import unicode
import ./chain
import ./decay

// The range is far wider than any bridge needs. It keeps products of these from overflowing.
pub type Quantity = F64 where 1e-9 <= it <= 1e9, "must be a positive number, from 1e-9 to 1e9"

const least_quantity: Quantity = 1e-9

pub type Name = Text where is_name(it), "must not be blank, or hold control characters"
pub type Modes = Int where 1 <= it <= 65_535

fn is_name(text: Str) -> Bool {
  not name_key(text).is_empty() and not text.chars.any(c => c.is_unsafe_to_print())
}

// Names have the same key if they differ only in case, in the kind or width of their spaces, or in
// characters that can't be seen.
fn name_key(name: Str) -> Text {
  visible = Text.from_chars(name.chars.filter(c => not unicode.is_default_ignorable(c)))
  unicode.name_key(unicode.words(visible).join(" "))
}

pub data Cable is Json {
  name: Name,
  length_m: Quantity,
  mass_kg_per_m: Quantity,
  tensions_kn: List<Quantity>,        // One for each stage.
  clamp_positions_m: List<Quantity>,  // From the anchor.
  amplitude_mm: Quantity,             // How far the wind swings the cable to either side.
  required_damping_percent: Quantity,

  // One for each position. They aren't Names, so that even a blank one is refused with its cable.
  clamp_supports: List<Text>? = none,
  fitted: Fitted? = none,
}

// The damper that's on a cable already. Any text or number is read, so that a wrong one is refused
// with its cable.
pub data Fitted is Json { damper: Text, clamp_position_m: F64, support: Text? = none }

pub fn Fitted.support_name(self) -> Text { @support else rigid }

pub data Damper is Json {
  name: Name,
  coefficient_kn_s_per_m: Quantity,
  stroke_mm: Quantity,  // From end to end.
  stock: Size,
  max_force_kn: Quantity? = none,
}

pub data Support is Json {
  name: Name,
  stiffness_kn_per_m: Quantity,
  max_force_kn: Quantity? = none,
}

// The support that every job has without listing it. It has no give and no force limit.
pub const rigid = "rigid"

data JobFile is Json {
  stages: List<Name>,
  modes: Modes,
  cables: List<Cable>,
  dampers: List<Damper>,
  supports: List<Support>?,
  segments: chain.Segments?,
  time_step_s: Quantity?,
}

pub type Job {
  pub readonly stages: List<Name>,
  pub readonly modes: Modes,  // Modes 1 to this one are tested.
  pub readonly cables: List<Cable>,
  pub readonly dampers: List<Damper>,
  pub readonly supports: List<Support>,
  pub readonly segments: chain.Segments,
  pub readonly time_step_s: Quantity?,  // If it's none, each simulation chooses its own.
}
  // No job passes by testing nothing.
  claim not @stages.is_empty() and not @cables.is_empty()
  claim every cable in @cables { cable.tensions_kn.size == @stages.size }

  // No cable is slack at any stage, so no plan can recommend a damper for one that is.
  claim every cable in @cables { cable.is_pulled_by_at_least(5.0 - 5e-12) }

  // Every mode can be measured, at every clamp position.
  claim @segments >= decay.segments_per_mode * @modes
  claim every cable in @cables { cable.has_measurable_clamps(@modes) }

  // No two stages, cables, dampers or supports share a name.
  claim are_distinct(@stages)
  claim are_distinct(@cables.map(cable => cable.name))
  claim are_distinct(@dampers.map(damper => damper.name))
  claim are_distinct(@supports.map(support => support.name))
  claim every support in @supports { name_key(support.name) != name_key(rigid) }

  // Every clamp has a support.
  claim every cable in @cables { cable.has_known_supports(@supports) }

  // No job that lists a support is all on `rigid` just because it didn't say otherwise.
  claim @supports.is_empty() or any cable in @cables { cable.clamp_supports is not none }

  // What's fitted is one of the job's dampers at a listed pair, and is counted in the stock.
  claim every cable in @cables { cable.has_known_fitted(@dampers) }
  claim owns_all_fitted(@cables, @dampers)

  // No job has a time step that's too long for any cable at any stage.
  claim if @time_step_s is some(step) { waves_cross_at_most(1.0 + 1e-12, step, @cables, @segments) }

// At every stage, the tension is at least that many times the cable's weight.
spec fn Cable.is_pulled_by_at_least(self, weights: F64) -> Bool {
  every tension in @tensions_kn {
    tension >= weights * (9.81 * @mass_kg_per_m * @length_m / 1000.0)
  }
}

spec fn Cable.has_measurable_clamps(self, modes: Modes) -> Bool {
  not @clamp_positions_m.is_empty() and every position_m in @clamp_positions_m {
    position_m / @length_m <= decay.farthest_clamp(modes)
  }
}

spec fn Cable.has_known_supports(self, supports: [Support]) -> Bool {
  names = @clamp_supports else return true
  names.size == @clamp_positions_m.size and every name in names {
    name == rigid or any support in supports { support.name == name }
  }
}

spec fn Cable.has_known_fitted(self, dampers: [Damper]) -> Bool {
  fitted = @fitted else return true
  (any damper in dampers { damper.name == fitted.damper })
    and any clamp, position_m in @clamp_positions_m {
      listed_name = if @clamp_supports is some(names) { names.get(clamp) } else { rigid }
      position_m == fitted.clamp_position_m and listed_name == (fitted.support else rigid)
    }
}

spec fn owns_all_fitted(cables: [Cable], dampers: [Damper]) -> Bool {
  every damper in dampers {
    cables.count(cable => cable.fitted?.damper == damper.name) <= damper.stock
  }
}

spec fn are_distinct(names: [Name]) -> Bool {
  every later in 0..names.size {
    every earlier in 0..later { name_key(names[earlier]) != name_key(names[later]) }
  }
}

// In one step, no wave on any cable at any stage crosses more than `limit` segments.
spec fn waves_cross_at_most(
  limit: F64,
  step_s: Quantity,
  cables: [Cable],
  segments: chain.Segments,
) -> Bool {
  every cable in cables {
    every tension in cable.tensions_kn {
      cable.segments_crossed(step_s, tension, segments) <= limit
    }
  }
}

spec fn Cable.segments_crossed(
  self,
  time_s: F64,
  tension_kn: Quantity,
  segments: chain.Segments,
) -> F64 {
  time_s * (1000.0 * tension_kn / @mass_kg_per_m).sqrt() * F64(segments) / @length_m
}

// Returns the support at one of a cable's clamp positions, by its index, or none if it's rigid.
pub fn Job.support_at(self, cable: Cable, clamp: Size) -> Support? {
  name = (try cable.clamp_supports)[clamp]
  if name == rigid { return none }
  found = @supports.first_where(support => support.name == name) else panic("the job has it")
  found
}

// Returns the time that a wave takes to cross one segment.
pub fn Cable.crossing_s(self, tension_kn: Quantity, segments: chain.Segments) -> F64 {
  claim (@segments_crossed(result, tension_kn, segments) - 1.0).abs() <= 1e-14

  segment_m = @length_m / F64(segments)
  wave_speed = (1000.0 * tension_kn / @mass_kg_per_m).sqrt()
  segment_m / wave_speed
}

// The simulation can only pass a wave on by one mass in each step.
fn Cable.longest_step_s(self, tension_kn: Quantity, segments: chain.Segments) -> F64 {
  @crossing_s(tension_kn, segments) * decay.rounding_allowance
}

fn Cable.allows_step(
  self,
  step_s: Quantity,
  tension_kn: Quantity,
  segments: chain.Segments,
) -> Bool {
  claim if result {
    @segments_crossed(step_s, tension_kn, segments) <= 1.0 + 1e-12
  }

  claim result or @segments_crossed(step_s, tension_kn, segments) > 1.0 + 1e-14

  step_s <= @longest_step_s(tension_kn, segments)
}

// Why a job can't be run, in words for the contractor.
pub data Refusal { message: Text }

const least_default_segments = 100

pub fn read(source: [u8]) -> Job {
  file = json.decode_strict<JobFile>(source) catch e { fail Refusal { message: "{e}" } }
  accept(file)
}

fn accept(file: JobFile) -> Job {
  // The job is the one that was entered, so what's claimed of a Job is true of its file too.
  claim if succeeds {
    result.stages == file.stages
      and result.modes == file.modes
      and identical(result.cables, file.cables)
      and identical(result.dampers, file.dampers)
      and identical(result.supports, file.supports else [])
      and identical(result.time_step_s, file.time_step_s)
      and (file.segments is none or file.segments == result.segments)
  }

  if file.stages.is_empty() { fail Refusal { message: "there are no stages" } }
  if file.cables.is_empty() { fail Refusal { message: "there are no cables" } }
  check_names("stages", file.stages)
  check_names("cables", file.cables.map(cable => cable.name))
  check_names("dampers", file.dampers.map(damper => damper.name))
  for cable in file.cables { check_cable(cable, file.stages.size, file.modes) }

  supports = file.supports else []
  check_supports(supports)
  for cable in file.cables { check_clamp_supports(cable, supports) }
  for cable in file.cables { check_fitted(cable, file.dampers) }
  check_fitted_stock(file.cables, file.dampers)

  needed = decay.segments_per_mode * file.modes
  segments = file.segments else max(needed, least_default_segments)
  if segments < needed {
    fail Refusal { message: "{segments} segments are too few for mode {file.modes}: use {needed}" }
  }

  if file.time_step_s is some(step) { check_time_step(step, file, segments) }
  check_supports_are_placed(file.cables, supports)
  for cable in file.cables { check_taut(cable, file.stages) }

  Job {
    stages: file.stages,
    modes: file.modes,
    cables: file.cables,
    dampers: file.dampers,
    supports,
    segments,
    time_step_s: file.time_step_s,
  }
}

fn check_names(kind: Str, names: [Name]) {
  claim succeeds == are_distinct(names)

  var seen = Set<Text>()
  for name in names {
    if not seen.add(name_key(name)) { fail Refusal { message: "two {kind} are named {name}" } }
  }
}

fn check_cable(cable: Cable, stage_count: Size, modes: Modes) {
  claim succeeds == (cable.tensions_kn.size == stage_count and cable.has_measurable_clamps(modes))

  if cable.tensions_kn.size != stage_count {
    tensions = cable.tensions_kn.size.with_noun("tension", "tensions")
    fail cable.refusal("it has {tensions} for {stage_count.with_noun("stage", "stages")}")
  }

  if cable.clamp_positions_m.is_empty() { fail cable.refusal("it has no clamp positions") }
  for position in cable.clamp_positions_m {
    if not cable.allows_clamp(position, modes) { fail cable.clamp_refusal(position, modes) }
  }
}

// With less tension than this many times its weight, a cable is nothing like a taut string.
const least_tension_in_weights = 5.0

fn check_taut(cable: Cable, stages: [Name]) {
  claim if succeeds { cable.is_pulled_by_at_least(5.0 - 5e-12) }

  // A tension that's right at the limit is accepted, whichever way its numbers were rounded.
  claim if cable.is_pulled_by_at_least(5.0 - 5e-14) { succeeds }

  weight_kn = 9.81 * cable.mass_kg_per_m * cable.length_m / 1000.0
  for stage, tension in cable.tensions_kn {
    if tension * decay.rounding_allowance < least_tension_in_weights * weight_kn {
      about_kn = round_down(weight_kn * decay.rounding_allowance, significant_digits: 6)
      fail cable.refusal(
        "it's slack at {tension} kN, in stage \"{stages[stage]}\": "
          + "that's under {least_tension_in_weights} times its weight of about {about_kn} kN"
      )
    }
  }
}

fn check_supports(supports: [Support]) {
  if supports.first_where(support => name_key(support.name) == name_key(rigid)) is some(twin) {
    fail Refusal { message: "a support can't be named {twin.name}, since {rigid} is built in" }
  }

  check_names("supports", supports.map(support => support.name))
}

fn check_clamp_supports(cable: Cable, supports: [Support]) {
  claim succeeds == cable.has_known_supports(supports)

  names = cable.clamp_supports else return
  if names.size != cable.clamp_positions_m.size {
    positions = cable.clamp_positions_m.size.with_noun("clamp position", "clamp positions")
    fail cable.refusal("it has {names.size.with_noun("support", "supports")} for {positions}")
  }

  for name in names {
    if name != rigid and not supports.any(support => support.name == name) {
      fail cable.refusal("no support is named \"{name}\"")
    }
  }
}

fn check_supports_are_placed(cables: [Cable], supports: [Support]) {
  if not supports.is_empty() and cables.all(cable => cable.clamp_supports is none) {
    fail Refusal {
      message: "supports are listed, but no cable has clamp_supports to say where they stand",
    }
  }
}

fn check_fitted(cable: Cable, dampers: [Damper]) {
  claim succeeds == cable.has_known_fitted(dampers)

  fitted = cable.fitted else return
  if not dampers.any(damper => damper.name == fitted.damper) {
    fail cable.refusal("no damper is named \"{fitted.damper}\"")
  }

  for clamp, position_m in cable.clamp_positions_m {
    listed_name = if cable.clamp_supports is some(names) { names.get(clamp) } else { rigid }
    if position_m == fitted.clamp_position_m and listed_name == fitted.support_name() { return }
  }

  fail cable.refusal(
    "the fitted {fitted.damper} is at {fitted.clamp_position_m} m on \"{fitted.support_name()}\", "
      + "which isn't a listed pair of position and support"
  )
}

fn check_fitted_stock(cables: [Cable], dampers: [Damper]) {
  claim succeeds == owns_all_fitted(cables, dampers)

  for damper in dampers {
    count = cables.count(cable => cable.fitted?.damper == damper.name)
    if count > damper.stock {
      fitted_on = count.with_noun("cable", "cables")
      reason = "it's fitted on {fitted_on}, but its stock is {damper.stock}"
      fail Refusal { message: "damper {damper.name}: {reason}" }
    }
  }
}

fn Cable.allows_clamp(self, position_m: Quantity, modes: Modes) -> Bool {
  position_m / @length_m <= decay.farthest_clamp(modes)
}

fn Cable.clamp_refusal(self, position_m: Quantity, modes: Modes) -> Refusal {
  limit_m = decay.farthest_clamp(modes) * @length_m
  (advice, or_else) = match suggestion(limit_m, 4, each => @allows_clamp(each, modes)) {
    some(farthest_m) => ("keep within {farthest_m} m", ", or test fewer modes")
    none => ("no clamp position is near enough", ", unless you test fewer modes")
  }

  @refusal(
    "a clamp at {position_m} m is too far from the anchor to measure mode {modes}: {advice}"
      + if @allows_clamp(position_m, 1) { or_else } else { "" }
  )
}

fn Cable.refusal(self, reason: Str) -> Refusal { Refusal { message: "cable {@name}: {reason}" } }

fn check_time_step(step_s: Quantity, file: JobFile, segments: chain.Segments) {
  claim if succeeds {
    waves_cross_at_most(1.0 + 1e-12, step_s, file.cables, segments)
  }

  // A step that's right at the limit is accepted, whichever way its numbers were rounded.
  claim if waves_cross_at_most(1.0 + 1e-14, step_s, file.cables, segments) { succeeds }

  is_stable = file.cables.all(cable => {
    cable.tensions_kn.all(tension => cable.allows_step(step_s, tension, segments))
  })

  if not is_stable { fail step_refusal(step_s, file, segments) }
}

// Names the tightest limit of all, so that the step it suggests suits the whole job.
fn step_refusal(step_s: Quantity, file: JobFile, segments: chain.Segments) -> Refusal {
  cable = file.cables.min_by(each => each.longest_step_s(each.highest_tension_kn(), segments))
    else panic("a job has cables")
  tension = cable.highest_tension_kn()
  stage = cable.tensions_kn.find(tension) else panic("the highest tension is one of them")
  limit_s = cable.longest_step_s(tension, segments)
  advice = match suggestion(limit_s, 3, each => cable.allows_step(each, tension, segments)) {
    some(longest_s) => "use {longest_s} s or less"
    none => "no time step is short enough"
  }

  cable.refusal(
    "a time step of {step_s} s is too long for {tension} kN, in stage \"{file.stages[stage]}\": "
      + advice
  )
}

fn Cable.highest_tension_kn(self) -> Quantity { @tensions_kn.max() else panic("a job has stages") }

// Returns a round number that's just within an upper limit, or none if no quantity is. It's tried
// first, since the check may round the other way from the limit.
fn suggestion(limit: F64, significant_digits: Int, is_allowed: fn(Quantity) -> Bool) -> Quantity? {
  for near in [limit, limit / decay.rounding_allowance] {
    if Quantity.of(round_down(near, significant_digits)) is some(value) and is_allowed(value) {
      return value
    }
  }

  if is_allowed(least_quantity) { least_quantity } else { none }
}

fn round_down(value: F64, significant_digits: Int) -> F64 {
  var (digits, exponent) = value.decimal_digits() else panic("the value is finite")
  while digits >= u64(10).pow(significant_digits) {
    digits /= 10
    exponent += 1
  }

  F64.from_decimal(digits, exponent)
}
