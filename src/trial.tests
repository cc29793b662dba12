import math
import ./exact
import ./job as jobs { JobFile }
import ./samples { job_of, listed_support, sample, tripod, varied_job, with_ratings, with_supports }

const example: Str = embed "../examples/bridge.json"

fn trial_at_3_m(job: Job) -> Trial {
  run(job, job.cables[0], Placement { damper: 0, position_m: 3.0 })
}

// These are the design formulas for a damper near its anchor, worked in meters, newtons and
// seconds.
test "readings agree with the handbook, in each mode at each tension" {
  trial = trial_at_3_m(job_of(sample))
  (stage, tension) = each((0, 2.0e6), (1, 3.125e6))
  mode = each(1, 2)
  reading = trial.readings[stage][mode - 1]

  frequency = F64(mode) * (tension / 50.0).sqrt() / 200.0
  stiffness_ratio = 100.0e3 * math.tau * frequency / (tension / 3.0)
  damping = 0.03 * stiffness_ratio / (1.0 + stiffness_ratio.powi(2))
  clamp_amplitude = 0.1 * math.pi * F64(mode) * 0.03 / 1.0.hypot(stiffness_ratio)
  force = 100.0e3 * math.tau * frequency * clamp_amplitude

  // The formulas leave out terms of the order of the clamp's 3% of the length.
  expect (reading.frequency_hz / frequency).is_near(1.0, 0.03)
  expect (reading.damping_percent / (100.0 * damping)).is_near(1.0, 0.05)
  expect (reading.stroke_mm / (2000.0 * clamp_amplitude)).is_near(1.0, 0.05)
  expect (reading.force_kn / (force / 1000.0)).is_near(1.0, 0.05)
}

test "each reading is the exact string's, for its own cable, damper, support, stage and mode" (
  seed: u64,
) {
  job = varied_job(seed)
  cable = job.cables[job.cables.size - 1]
  for trial in run_all(job, cable) {
    Placement { damper: kind, position_m, support } = trial.placement
    for stage, tension in cable.tensions_kn {
      for mode in 1..=job.modes {
        reading = trial.readings[stage][mode - 1]
        real = exact.reading(cable, job.dampers[kind], position_m, support, tension, mode)
        expect (reading.frequency_hz / real.frequency_hz).is_near(1.0, 0.02)
        expect (reading.damping_percent / real.damping_percent).is_near(1.0, 0.02)
        expect (reading.stroke_mm / real.stroke_mm).is_near(1.0, 0.02)
        expect (reading.force_kn / real.force_kn).is_near(1.0, 0.02)
      }
    }
  }
}

test "every damper is tried at every listed pair, in order, and at no other" (seed: u64) {
  job = varied_job(seed)
  for cable in job.cables {
    pairs = cable.clamp_positions_m.size
    expect placements(job, cable) == List.filled_by(job.dampers.size * pairs, index => Placement {
      damper: index / pairs,
      position_m: cable.clamp_positions_m[index % pairs],
      support: listed_support(job, cable, index % pairs),
    })
  }
}

test "the softest and the stiffest supports read as the exact string does, at the longest step" {
  support = Support { ..tripod, stiffness_kn_per_m: each(1e-3, 1.0, 1e3, 1e6, 1e9) }
  job = job_of(JobFile { ..with_supports([support], ["rigid", "tripod"]), time_step_s: 0.01 })
  reading = run_all(job, job.cables[0])[1].readings[1][1]
  real = exact.reading(job.cables[0], job.dampers[0], 3.0, support, 3125.0, 2)
  expect (reading.frequency_hz / real.frequency_hz).is_near(1.0, 0.02)
  expect (reading.damping_percent / real.damping_percent).is_near(1.0, 0.02)
  expect (reading.stroke_mm / real.stroke_mm).is_near(1.0, 0.02)
  expect (reading.force_kn / real.force_kn).is_near(1.0, 0.02)
}

test "the example's S8 has only 0.71% damping if its VD-90 is on a support of 2,000 kN/m" {
  job = jobs.read(example)
  trial = run(job, job.cables[1], Placement { damper: 1, position_m: 4.1, support: tripod })
  expect trial.least_damping_percent().is_near(0.71, 0.01)
  expect not trial.passes(job, job.cables[1])
}

test "the time step and the number of segments hardly change a reading" {
  usual = trial_at_3_m(job_of(sample))
  other = trial_at_3_m(
    job_of(
      each(
        JobFile { ..sample, time_step_s: 0.01 },
        JobFile { ..sample, time_step_s: 0.001 },
        JobFile { ..sample, segments: 133 },
      )
    )
  )

  expect other != usual
  expect (other.least_damping_percent() / usual.least_damping_percent()).is_near(1.0, 0.01)
  expect (other.longest_stroke_mm() / usual.longest_stroke_mm()).is_near(1.0, 0.01)
  expect (other.greatest_force_kn() / usual.greatest_force_kn()).is_near(1.0, 0.01)
}

// Waves cross a segment in 0.0125 s at 2,000 kN, and in 0.01 s at 3,125 kN.
test "the job's time step is the one that's simulated, at every stage" {
  job = job_of(JobFile { ..sample, time_step_s: 0.005 })
  (tension, share) = each((2000.0, 0.4), (3125.0, 0.5))
  setup = setup_for(job, job.cables[0], Placement { damper: 0, position_m: 3.0 }, tension)
  expect setup.time_step.is_near(share, 1e-12)
}

type Thousandths = Int where 1 <= it <= 1000

// A finer chain or a shorter step changes a reading so little that no other test would miss it.
test "the chain has the job's segments, time step and clamp, whatever they are" (
  more_segments: u16,
  step: Thousandths,
  reach: Thousandths,
) {
  segments = 40 + Int(more_segments)
  share = F64(step) / 1000.0
  time_step_s = share * 100.0 / F64(segments) / 250.0
  job = job_of(JobFile { ..sample, segments, time_step_s })
  position_m = 13.0 * F64(reach) / 1000.0
  setup = setup_for(job, job.cables[0], Placement { damper: 0, position_m }, 3125.0)
  expect setup.segments == segments and setup.time_step.is_near(share, 1e-12)
  expect setup.clamp.is_near(position_m / 100.0, 1e-12)
}

test "one bad reading fails a trial, wherever it is, and one right at the limits doesn't" {
  job = job_of(sample)
  limit = Reading { frequency_hz: 1.0, damping_percent: 1.0, stroke_mm: 50.0, force_kn: 1.0 }
  var trial = Trial {
    placement: Placement { damper: 0, position_m: 3.0 },
    readings: List.filled(2, List.filled(2, limit)),
  }

  expect trial.passes(job, job.cables[0])
  trial.readings[each(0, 1)][each(0, 1)] = each(
    Reading { ..limit, damping_percent: 0.9999 },
    Reading { ..limit, damping_percent: F64.nan() },
    Reading { ..limit, stroke_mm: 50.001 },
    Reading { ..limit, stroke_mm: F64.nan() },
  )

  expect not trial.passes(job, job.cables[0])
}

test "one force over either rating fails a trial, wherever it is, and one right at it doesn't" {
  ratings: (F64?, F64?) = each((7.0, none), (none, 7.0), (7.0, 9.0), (9.0, 7.0))
  job = job_of(with_ratings(ratings.0, ratings.1))
  limit = Reading { frequency_hz: 1.0, damping_percent: 1.0, stroke_mm: 50.0, force_kn: 7.0 }
  var trial = Trial {
    placement: placements(job, job.cables[0])[1],
    readings: List.filled(2, List.filled(2, limit)),
  }

  expect trial.passes(job, job.cables[0])
  trial.readings[each(0, 1)][each(0, 1)].force_kn = each(7.000001, F64.nan())
  expect not trial.passes(job, job.cables[0])
}

test "the ends of each quantity's range still give numbers" {
  var file = sample
  file.dampers[0].coefficient_kn_s_per_m = each(1e-9, 1e9)
  job = job_of(file)
  (length_m, position_m) = each((1e-8, 1e-9), (1e9, 1e-9), (1e9, 1e8))
  cable = Cable { ..job.cables[0], length_m, mass_kg_per_m: each(1e-9, 1e9) }
  stiffness: F64? = each(none, 1e-9, 1e9)
  support = stiffness.map(stiffness_kn_per_m => Support { ..tripod, stiffness_kn_per_m })
  reading =
    simulate_mode(job, cable, Placement { damper: 0, position_m, support }, each(1e-9, 1e9), 2)
  expect 0.0 <= reading.damping_percent < 100.0 and 0.0 <= reading.stroke_mm < 200.0
  expect reading.frequency_hz.is_finite() and reading.force_kn.is_finite()
}
