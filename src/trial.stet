// Tries a damper at a position and on a support, in every mode at every stage, and judges the
// result.
import parallel
import ./chain
import ./decay
import ./job { Cable, Job, Quantity, Support, rigid }

// The share of the longest stable step that's used when the job gives none.
const default_step_share = 0.9

// How one mode behaves at one tension. Stroke and force are for the cable's full amplitude.
pub data Reading { frequency_hz: F64, damping_percent: F64, stroke_mm: F64, force_kn: F64 }

// One of the job's dampers, by its index, at one clamp position. With no support, it's on `rigid`.
pub data Placement { damper: Size, position_m: Quantity, support: Support? = none }

pub fn Placement.support_name(self) -> Text { @support?.name else rigid }

// It has the position and the support that the job lists for that one of the cable's clamps.
pub spec fn Placement.is_at(self, job: Job, cable: Cable, clamp: Int) -> Bool {
  listed_name = if cable.clamp_supports is some(names) { names.get(clamp) } else { rigid }
  identical(@position_m, cable.clamp_positions_m[clamp]) and match @support {
    none => listed_name == rigid
    some(own) => listed_name == own.name and any support in job.supports { identical(support, own) }
  }
}

pub spec fn Placement.is_listed(self, job: Job, cable: Cable) -> Bool {
  any clamp in 0..cable.clamp_positions_m.size { @is_at(job, cable, clamp) }
}

// It's the damper that's on the cable already, at the same position and on the same support.
pub fn Placement.is_fitted(self, job: Job, cable: Cable) -> Bool {
  fitted = cable.fitted else return false
  job.dampers[@damper].name == fitted.damper
    and @position_m == fitted.clamp_position_m
    and @support_name() == fitted.support_name()
}

// `readings[stage][0]` is for mode 1.
pub data Trial { placement: Placement, readings: List<List<Reading>> }

// Converts to the chain's units, runs the experiment, and converts back.
pub fn simulate_mode(
  job: Job,
  cable: Cable,
  placement: Placement,
  tension_kn: Quantity,
  mode: Int,
) -> Reading {
  // The stroke is for this cable's own amplitude.
  claim identical(
    result.stroke_mm,
    decay.measure(setup_for(job, cable, placement, tension_kn), mode).stroke * cable.amplitude_mm,
  )

  // So is the force, which is at this stage's tension.
  claim identical(
    result.force_kn,
    decay.measure(setup_for(job, cable, placement, tension_kn), mode).force * tension_kn
      * cable.amplitude_mm / (1000.0 * cable.length_m / F64(job.segments)),
  )

  found = decay.measure(setup_for(job, cable, placement, tension_kn), mode)
  segment_mm = 1000.0 * cable.length_m / F64(job.segments)
  Reading {
    frequency_hz: found.frequency / cable.crossing_s(tension_kn, job.segments),
    damping_percent: 100.0 * found.damping_ratio,
    stroke_mm: found.stroke * cable.amplitude_mm,
    force_kn: found.force * tension_kn * cable.amplitude_mm / segment_mm,
  }
}

fn setup_for(job: Job, cable: Cable, placement: Placement, tension_kn: Quantity) -> chain.Setup {
  // Only `rigid` is simulated without any give.
  claim (result.support_give == 0.0) == (placement.support is none)

  impedance_kn_s_per_m = (tension_kn * cable.mass_kg_per_m / 1000.0).sqrt()
  segment_kn_per_m = tension_kn * F64(job.segments) / cable.length_m
  chain.Setup {
    segments: job.segments,
    time_step: step_share(job.time_step_s, cable.crossing_s(tension_kn, job.segments)),
    clamp: placement.position_m / cable.length_m,
    viscosity: job.dampers[placement.damper].coefficient_kn_s_per_m / impedance_kn_s_per_m,
    support_give: match placement.support {
      none => 0.0
      some(support) => segment_kn_per_m / support.stiffness_kn_per_m
    },
  }
}

// Returns the time step as a share of the longest stable one.
fn step_share(time_step_s: Quantity?, crossing_s: F64) -> F64 {
  // A job's step can be over the limit by a rounding error, but by no more.
  require if time_step_s is some(given_s) { given_s / crossing_s <= 1.0 + 1e-12 }

  step_s = time_step_s else return default_step_share
  min(step_s / crossing_s, 1.0)
}

// The trial holds the simulation's reading for each mode at each stage.
pub spec fn Trial.is_complete(self, job: Job, cable: Cable) -> Bool {
  @readings.size == cable.tensions_kn.size and every stage, readings in @readings {
    readings.size == job.modes and every index, reading in readings {
      identical(reading, simulate_mode(job, cable, @placement, cable.tensions_kn[stage], index + 1))
    }
  }
}

fn run(job: Job, cable: Cable, placement: Placement) -> Trial {
  claim identical(result.placement, placement) and result.is_complete(job, cable)

  readings = cable.tensions_kn.map(tension => {
    List.filled_by(job.modes, index => simulate_mode(job, cable, placement, tension, index + 1))
  })

  Trial { placement, readings }
}

pub spec fn try_everything(trials: [Trial], job: Job, cable: Cable) -> Bool {
  every kind in 0..job.dampers.size {
    every clamp in 0..cable.clamp_positions_m.size {
      any trial in trials {
        trial.placement.damper == kind and trial.placement.is_at(job, cable, clamp)
      }
    }
  }
}

// Returns a trial of each damper at each pair of position and support, in the order that they're
// listed, even of a damper that's out of stock.
pub fn run_all(job: Job, cable: Cable) -> List<Trial> {
  claim every trial in result { trial.is_complete(job, cable) }
  claim every trial in result { trial.placement.is_listed(job, cable) }
  claim try_everything(result, job, cable)

  parallel.map(placements(job, cable), placement => run(job, cable, placement))
}

fn placements(job: Job, cable: Cable) -> List<Placement> {
  claim every placement in result { placement.is_listed(job, cable) }
  claim every kind in 0..job.dampers.size { has_each(result, kind, job, cable) }

  var found = List<Placement>()
  for damper in 0..job.dampers.size {
    for clamp, position_m in cable.clamp_positions_m {
      invariant every kind in 0..damper { has_each(found, kind, job, cable) }

      found.push(Placement { damper, position_m, support: job.support_at(cable, clamp) })
    }
  }

  found
}

spec fn has_each(placements: [Placement], kind: Int, job: Job, cable: Cable) -> Bool {
  every clamp in 0..cable.clamp_positions_m.size {
    any placement in placements {
      placement.damper == kind and placement.is_at(job, cable, clamp)
    }
  }
}

// What every reading has to meet, in the order that the report names the faults.
pub table Limit | fault: Str {
  damping       | "too little damping"
  stroke        | "over stroke"
  damper_force  | "over damper force"
  support_force | "over support force"
}

// A limit is met if no more is needed than is available.
pub data Demand { needed: F64, available: F64 }

// Returns none for a force that has no rating.
pub fn Limit.demand(
  self,
  job: Job,
  cable: Cable,
  placement: Placement,
  reading: Reading,
) -> Demand? {
  damper = job.dampers[placement.damper]
  match self {
    :damping => Demand {
      needed: cable.required_damping_percent,
      available: reading.damping_percent,
    }
    :stroke => Demand { needed: reading.stroke_mm, available: damper.stroke_mm }

    // The damper and its support are in series, so they carry the same force.
    :damper_force => Demand { needed: reading.force_kn, available: try damper.max_force_kn }
    :support_force => Demand {
      needed: reading.force_kn,
      available: try placement.support?.max_force_kn,
    }
  }
}

pub fn Limit.is_met(
  self,
  job: Job,
  cable: Cable,
  placement: Placement,
  readings: [Reading],
) -> Bool {
  readings.all(reading => {
    demand = @demand(job, cable, placement, reading) else return true
    demand.needed <= demand.available
  })
}

pub spec fn Trial.meets_limits(self, job: Job, cable: Cable) -> Bool {
  @placement.damper < job.dampers.size and every stage in @readings {
    every reading in stage {
      reading.damping_percent >= cable.required_damping_percent
        and reading.stroke_mm <= job.dampers[@placement.damper].stroke_mm
        and (if job.dampers[@placement.damper].max_force_kn is some(rating) {
          reading.force_kn <= rating
        })
        and (if @placement.support?.max_force_kn is some(rating) { reading.force_kn <= rating })
    }
  }
}

pub fn Trial.passes(self, job: Job, cable: Cable) -> Bool {
  require @placement.damper < job.dampers.size

  claim result == @meets_limits(job, cable)

  Limit.all.all(limit => @readings.all(stage => limit.is_met(job, cable, @placement, stage)))
}

pub fn Trial.least_damping_percent(self) -> F64 { -@largest(reading => -reading.damping_percent) }
pub fn Trial.longest_stroke_mm(self) -> F64 { @largest(reading => reading.stroke_mm) }
pub fn Trial.greatest_force_kn(self) -> F64 { @largest(reading => reading.force_kn) }

fn Trial.largest(self, value: fn(Reading) -> F64) -> F64 {
  @readings.flat_map(stage => stage.map(value)).max() else panic("a job has stages and modes")
}
