// The experiment on one mode: shake it up as a gust would, let go, and watch it die away.
import math
import ./chain { Chain, Setup }
import ./rounding

// Both parts last a whole number of the cable's slowest swings. Modes are one such swing's
// frequency apart, so the neighboring modes then fall on the zeros of `fade`'s spectrum. Plucking
// the cable would be quicker, but it rings those modes too, and their decay spoils the reading.
const shaking_swings = 3.0
const watching_swings = 3.0

// With fewer segments in each loop of a mode, the chain no longer behaves like a cable.
pub const segments_per_mode = 20

// Returns the farthest that a clamp may be from its anchor, as a fraction of the cable's length.
// Any nearer to the middle of a mode's loop, a damper pulls two modes to almost one frequency. The
// experiment then can't tell them apart, and may report the faster decay of the two.
pub fn farthest_clamp(highest_mode: Int) -> F64 { 0.4 / F64(highest_mode + 1) * rounding.allowance }

// What the experiment found, in the chain's units.
pub data Decay {
  damping_ratio: F64,  // As a fraction of critical damping.
  frequency: F64,      // In cycles for each unit of time.
  stroke: F64,         // From end to end, when the cable's largest displacement is 1.
  force: F64,          // The largest, when the cable's largest displacement is 1.
}

// Rises smoothly from 0 to 1 and back, as `progress` goes from 0 to 1. It's the Hann window.
fn fade(progress: F64) -> F64 { (math.pi * progress).sin().powi(2) }

// Steps through that many of the slowest mode's swings, and passes `each_step` the time and the
// weight that `fade` gives it.
fn for_swings(setup: Setup, swings: F64, each_step: fn(F64, F64)) {
  duration = swings * 2.0 * F64(setup.segments)
  var step = 0
  while F64(step) * setup.time_step < duration {
    time = F64(step) * setup.time_step
    each_step(time, fade(time / duration))
    step += 1
  }
}

// Weighted sums over the steps of the free vibration. Only their ratios are used. A damper takes
// energy in two gulps a cycle, so no one step would tell how fast the mode decays.
type Sums {
  energy: F64 = 0.0,
  energy_loss: F64 = 0.0,
  squared_speeds: F64 = 0.0,
  squared_displacements: List<F64>,  // One for each point of the chain.
  squared_damper_displacement: F64 = 0.0,
  squared_damper_force: F64 = 0.0,
}

fn Sums.add_half_step(edit self, cable: Chain, weight: F64) {
  @squared_speeds += weight * math.dot(cable.velocities, cable.velocities)
  @squared_damper_displacement += weight * cable.damper_displacement.powi(2)
}

fn shake(edit cable: Chain, setup: Setup, mode: Int) {
  shape = chain.mode_shape(setup.segments, mode)
  resonance = chain.angular_frequency(setup, mode)
  for_swings(setup, shaking_swings, (time, weight) => {
    cable.push(shape, weight * (resonance * time).sin())
    _ = cable.step()
  })
}

fn watch(edit cable: Chain, setup: Setup) -> Sums {
  var sums = Sums { squared_displacements: List.filled(setup.segments + 1, 0.0) }
  var energy = cable.energy()
  for_swings(setup, watching_swings, (_, weight) => {
    // A step finds the force at the time of the displacements that it starts from. Speeds and the
    // damper's displacement are half a step to either side of that, so both sides count half.
    add_squares(edit sums.squared_displacements, cable.displacements, weight)
    sums.add_half_step(cable, weight / 2.0)
    absorbed = cable.step()
    sums.add_half_step(cable, weight / 2.0)
    sums.squared_damper_force += weight * cable.damper_force.powi(2)
    sums.energy += weight * (energy - absorbed / 2.0)
    sums.energy_loss += weight * absorbed / setup.time_step
    energy -= absorbed
  })

  sums
}

simd fn add_squares(edit totals: [F64], values: [F64], weight: F64) {
  require totals.size == values.size

  for i in 0..totals.size { totals[i] += weight * values[i] * values[i] }
}

pub fn measure(setup: Setup, mode: Int) -> Decay {
  require 1 <= mode <= setup.segments / segments_per_mode, setup.clamp <= farthest_clamp(mode)

  var cable = Chain(setup)
  shake(edit cable, setup, mode)
  sums = watch(edit cable, setup)

  // Energy goes with the square of the amplitude, so it falls twice as fast.
  decay_rate = sums.energy_loss / sums.energy / 2.0
  angular_frequency = (sums.squared_speeds / math.sum(sums.squared_displacements)).sqrt()

  // In one mode, all that moves is a sine wave in the same envelope. So amplitudes are in the same
  // ratio as the roots of these sums, wherever the peaks fall between steps.
  widest = sums.squared_displacements.max() else panic("a chain has points")
  Decay {
    damping_ratio: decay_rate / angular_frequency,
    frequency: angular_frequency / math.tau,
    stroke: 2.0 * (sums.squared_damper_displacement / widest).sqrt(),
    force: (sums.squared_damper_force / widest).sqrt(),
  }
}
