// What the contractor enters. A Job can only come from `read`, which refuses what can't be
// simulated faithfully.
part job_spec, job_checks, job_advice

import json { Json }
import unicode
import ./chain
import ./decay
import ./rounding

// The range is far wider than any bridge needs. It keeps products of these from overflowing.
pub type Quantity = F64 where 1e-9 <= it <= 1e9, "must be a positive number, from 1e-9 to 1e9"

pub type Name = Text where is_name(it), "must not be blank, or hold control characters"
pub type Modes = Int where 1 <= it <= 65_535

fn is_name(text: Str) -> Bool {
  not name_key(text).is_empty() and not text.chars.any(c => c.is_unsafe_to_print())
}

// Names have the same key if they differ only in case, in the kind or width of their spaces, or in
// characters that can't be seen.
fn name_key(name: Str) -> Text {
  visible = Text.from_chars(name.chars.filter(c => not unicode.is_default_ignorable(c)))
  unicode.name_key(unicode.words(visible).join(" "))
}

pub data Cable is Json {
  name: Name,
  length_m: Quantity,
  mass_kg_per_m: Quantity,
  tensions_kn: List<Quantity>,        // One for each stage.
  clamp_positions_m: List<Quantity>,  // From the anchor.
  amplitude_mm: Quantity,             // How far the wind swings the cable to either side.
  required_damping_percent: Quantity,

  // One for each position. They aren't Names, so that even a blank one is refused with its cable.
  clamp_supports: List<Text>? = none,
  fitted: Fitted? = none,
}

// The damper that's on a cable already. Any text or number is read, so that a wrong one is refused
// with its cable.
pub data Fitted is Json { damper: Text, clamp_position_m: F64, support: Text? = none }

pub fn Fitted.support_name(self) -> Text { @support else rigid }

pub data Damper is Json {
  name: Name,
  coefficient_kn_s_per_m: Quantity,
  stroke_mm: Quantity,  // From end to end.
  stock: Size,
  max_force_kn: Quantity? = none,
}

pub data Support is Json {
  name: Name,
  stiffness_kn_per_m: Quantity,
  max_force_kn: Quantity? = none,
}

// The support that every job has without listing it. It has no give and no force limit.
pub const rigid = "rigid"

// A job as it was entered, before it's checked.
pub data JobFile is Json {
  stages: List<Name>,
  modes: Modes,
  cables: List<Cable>,
  dampers: List<Damper>,
  supports: List<Support>?,
  segments: chain.Segments?,
  time_step_s: Quantity?,
}

pub type Job {
  pub readonly stages: List<Name>,
  pub readonly modes: Modes,  // Modes 1 to this one are tested.
  pub readonly cables: List<Cable>,
  pub readonly dampers: List<Damper>,
  pub readonly supports: List<Support>,
  pub readonly segments: chain.Segments,
  pub readonly time_step_s: Quantity?,  // If it's none, each simulation chooses its own.
}
  // No job passes by testing nothing.
  claim not @stages.is_empty() and not @cables.is_empty()
  claim every cable in @cables { cable.tensions_kn.size == @stages.size }

  // No cable is slack at any stage, so no plan can recommend a damper for one that is.
  claim every cable in @cables { cable.is_pulled_by_at_least(5.0 - 5e-12) }

  // Every mode can be measured, at every clamp position.
  claim @segments >= decay.segments_per_mode * @modes
  claim every cable in @cables { cable.has_measurable_clamps(@modes) }

  // No two stages, cables, dampers or supports share a name.
  claim are_distinct(@stages)
  claim are_distinct(@cables.map(cable => cable.name))
  claim are_distinct(@dampers.map(damper => damper.name))
  claim are_distinct(@supports.map(support => support.name))
  claim every support in @supports { name_key(support.name) != name_key(rigid) }

  // Every clamp has a support.
  claim every cable in @cables { cable.has_known_supports(@supports) }

  // No job that lists a support is all on `rigid` just because it didn't say otherwise.
  claim @supports.is_empty() or any cable in @cables { cable.clamp_supports is not none }

  // What's fitted is one of the job's dampers at a listed pair, and is counted in the stock.
  claim every cable in @cables { cable.has_known_fitted(@dampers) }
  claim owns_all_fitted(@cables, @dampers)

  // No job has a time step that's too long for any cable at any stage.
  claim if @time_step_s is some(step) { waves_cross_at_most(1.0 + 1e-12, step, @cables, @segments) }

// Returns the support at one of a cable's clamp positions, by its index, or none if it's rigid.
pub fn Job.support_at(self, cable: Cable, clamp: Size) -> Support? {
  name = (try cable.clamp_supports)[clamp]
  if name == rigid { return none }
  found = @supports.first_where(support => support.name == name) else panic("the job has it")
  found
}

// Returns the time that a wave takes to cross one segment.
pub fn Cable.crossing_s(self, tension_kn: Quantity, segments: chain.Segments) -> F64 {
  claim (@segments_crossed(result, tension_kn, segments) - 1.0).abs() <= 1e-14

  segment_m = @length_m / F64(segments)
  wave_speed = (1000.0 * tension_kn / @mass_kg_per_m).sqrt()
  segment_m / wave_speed
}

// Why a job can't be run, in words for the contractor.
pub data Refusal { message: Text }

pub fn read(source: [u8]) -> Job {
  file = json.decode_strict<JobFile>(source) catch e { fail Refusal { message: "{e}" } }
  accept(file)
}
