// What the contractor enters. A Job can only come from `read`, which refuses what can't be
// simulated faithfully.
import json { Json }
import unicode
import ./chain
import ./decay

// The range is only there so that no product of these can overflow or round to zero.
pub type Quantity = F64 where 1e-30 <= it <= 1e30, "must be a positive number, from 1e-30 to 1e30"

pub type Name = Text where is_name(it), "must not be blank, or hold control characters"
pub type Modes = Int where 1 <= it <= 65_535

fn is_name(text: Str) -> Bool {
  not unicode.trim(text).is_empty() and not text.chars.any(c => c.is_unsafe_to_print())
}

pub data Cable is Json {
  name: Name,
  length_m: Quantity,
  mass_kg_per_m: Quantity,
  tensions_kn: List<Quantity>,        // One for each stage.
  clamp_positions_m: List<Quantity>,  // From the anchor.
  amplitude_mm: Quantity,             // How far the wind swings the cable to either side.
  required_damping_percent: Quantity,
}

pub data Damper is Json {
  name: Name,
  coefficient_kn_s_per_m: Quantity,
  stroke_mm: Quantity,  // From end to end.
  stock: Size,
}

data JobFile is Json {
  stages: List<Name>,
  modes: Modes,
  cables: List<Cable>,
  dampers: List<Damper>,
  segments: chain.Segments?,
}

pub type Job {
  pub readonly stages: List<Name>,
  pub readonly modes: Modes,  // Modes 1 to this one are tested.
  pub readonly cables: List<Cable>,
  pub readonly dampers: List<Damper>,
  pub readonly segments: chain.Segments,
}
  claim every cable in @cables { cable.tensions_kn.size == @stages.size }

// Why a job can't be run, in words for the contractor.
pub data Refusal { message: Text }

const least_default_segments = 100

pub fn read(source: [u8]) -> Job {
  file = json.decode_strict<JobFile>(source) catch e { fail Refusal { message: "{e}" } }
  if file.stages.is_empty() { fail Refusal { message: "there are no stages" } }
  if file.cables.is_empty() { fail Refusal { message: "there are no cables" } }
  check_names("stages", file.stages)
  check_names("cables", file.cables.map(cable => cable.name))
  check_names("dampers", file.dampers.map(damper => damper.name))
  for cable in file.cables { check_cable(cable, file.stages.size, file.modes) }

  needed = decay.segments_per_mode * file.modes
  segments = file.segments else max(needed, least_default_segments)
  if segments < needed {
    fail Refusal { message: "{segments} segments are too few for mode {file.modes}: use {needed}" }
  }

  Job {
    stages: file.stages,
    modes: file.modes,
    cables: file.cables,
    dampers: file.dampers,
    segments,
  }
}

fn check_names(kind: Str, names: [Name]) {
  var seen = Set<Text>()
  for name in names {
    if not seen.add(unicode.name_key(name)) {
      fail Refusal { message: "two {kind} are named {name}" }
    }
  }
}

fn check_cable(cable: Cable, stage_count: Size, modes: Modes) {
  if cable.tensions_kn.size != stage_count {
    tensions = cable.tensions_kn.size.with_noun("tension", "tensions")
    fail cable.refusal("it has {tensions} for {stage_count.with_noun("stage", "stages")}")
  }

  if cable.clamp_positions_m.is_empty() { fail cable.refusal("it has no clamp positions") }
  farthest = decay.farthest_clamp(modes)
  for position in cable.clamp_positions_m {
    if position / cable.length_m > farthest {
      farthest_m = (farthest * cable.length_m * 100.0).floor() / 100.0
      fail cable.refusal(
        "a clamp at {position} m is too far from the anchor to measure mode {modes}: "
          + "keep within {farthest_m} m, or test fewer modes"
      )
    }
  }
}

fn Cable.refusal(self, reason: Str) -> Refusal { Refusal { message: "cable {@name}: {reason}" } }
