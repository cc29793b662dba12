// A taut cable as a chain of equal masses, with a viscous damper clamped to it. The damper stands
// on a support, which is a weightless spring.
//
// The chain has its own units, in which one mass, the gap between two masses and the tension are
// all 1. A wave then crosses one gap in one unit of time.
import math

pub type Segments = Int where 2 <= it <= 1 << 32

// All that makes one chain behave differently from another.
pub data Setup {
  segments: Segments,
  time_step: F64,           // Above 1, a wave would skip a mass and the simulation would blow up.
  clamp: F64,               // Where the damper is, as a fraction of the cable's length.
  viscosity: F64,           // The damper's force for each unit of speed.
  support_give: F64 = 0.0,  // How far the support moves for each unit of force.
} where 0.0 < time_step <= 1.0, 0.0 < clamp <= 1.0, viscosity > 0.0, support_give >= 0.0

// The clamp grips the weightless string between two masses, and pulls a kink into it. Sharing its
// force between those masses isn't enough: without the give of that kink, a clamp between masses
// would seem to damp the cable better than any real one can.
//
// The kink and the support are both springs in series with the damper, so they act as one spring.
type Clamp {
  left: Size,       // The point of the chain that's before the clamp.
  left_share: F64,  // How much of the clamp's force each neighbor feels. An anchor takes none.
  right_share: F64,
  give: F64,  // How far the kink and the support yield, together, for each unit of force.
  spring_force: F64 = 0.0,
}

fn Clamp.new(setup: Setup) -> Clamp {
  distance = setup.clamp * F64(setup.segments)
  whole_gaps = distance.floor().to_int(0, setup.segments) else panic("the clamp is on the cable")
  left = min(whole_gaps, setup.segments - 1)
  along = distance - F64(left)
  Clamp {
    left,
    left_share: if left == 0 { 0.0 } else { 1.0 - along },
    right_share: if left + 1 == setup.segments { 0.0 } else { along },
    give: along * (1.0 - along) + setup.support_give,
  }
}

fn Clamp.interpolate(self, values: [F64]) -> F64 {
  @left_share * values[@left] + @right_share * values[@left + 1]
}

// The lists have an item for each mass, between one for each anchor. This is the leapfrog scheme,
// so velocities are half a step behind displacements.
pub type Chain {
  setup: Setup,
  clamp: Clamp,
  pub readonly displacements: List<F64>,
  pub readonly velocities: List<F64>,
  pub readonly damper_force: F64 = 0.0,
  pub readonly damper_displacement: F64 = 0.0,
}

// Returns a chain that's straight and at rest.
pub fn Chain.new(setup: Setup) -> Chain {
  Chain {
    setup,
    clamp: Clamp(setup),
    displacements: List.filled(setup.segments + 1, 0.0),
    velocities: List.filled(setup.segments + 1, 0.0),
  }
}

// Returns the shape of an undamped mode, with an item for each point of the chain.
pub fn mode_shape(segments: Segments, mode: Int) -> List<F64> {
  List.filled_by(segments + 1, i => (math.pi * F64(mode) * F64(i) / F64(segments)).sin())
}

// Returns how fast an undamped mode swings, in radians for each unit of time. It's a little slower
// than in a string, unless the time step is 1.
pub fn angular_frequency(setup: Setup, mode: Int) -> F64 {
  phase_per_gap = math.pi * F64(mode) / F64(setup.segments)
  2.0 * (setup.time_step * (phase_per_gap / 2.0).sin()).asin() / setup.time_step
}

// Pushes each mass for one step, with `strength` times its item of `shape`.
pub simd fn Chain.push(edit self, shape: [F64], strength: F64) {
  require shape.size == @velocities.size

  impulse = strength * @setup.time_step
  for i in 1..shape.size - 1 { @velocities[i] += impulse * shape[i] }
}

// Moves on by one time step, and returns the energy that the damper absorbed.
pub fn Chain.step(edit self) -> F64 {
  time_step = @setup.time_step
  speed_before = @clamp.interpolate(@velocities)
  pull_toward_neighbors(edit @velocities, @displacements, time_step)

  // The force is solved for together with the motion that it leaves. An explicit force would be
  // simpler, but a stiff damper or support would then need a shorter step than the cable does.
  edit clamp = @clamp
  free_speed = (speed_before + clamp.interpolate(@velocities)) / 2.0
  spring_yield = 2.0 * clamp.give / time_step
  mass_yield = time_step * (clamp.left_share.powi(2) + clamp.right_share.powi(2)) / 2.0
  force = (free_speed + spring_yield * clamp.spring_force)
    / (1.0 / @setup.viscosity + spring_yield + mass_yield)

  clamp.spring_force = 2.0 * force - clamp.spring_force
  @velocities[clamp.left] -= time_step * force * clamp.left_share
  @velocities[clamp.left + 1] -= time_step * force * clamp.right_share
  drift(edit @displacements, @velocities, time_step)

  damper_move = time_step * force / @setup.viscosity
  @damper_force = force
  @damper_displacement += damper_move
  force * damper_move
}

simd fn pull_toward_neighbors(edit velocities: [F64], displacements: [F64], time_step: F64) {
  require velocities.size == displacements.size

  for i in 1..velocities.size - 1 {
    bend = displacements[i - 1] - 2.0 * displacements[i] + displacements[i + 1]
    velocities[i] += time_step * bend
  }
}

simd fn drift(edit displacements: [F64], velocities: [F64], time_step: F64) {
  require velocities.size == displacements.size

  for i in 0..displacements.size { displacements[i] += time_step * velocities[i] }
}

// Returns the energy in the form that leapfrog conserves, which takes each gap's slope both before
// and after the last step. A step lowers it by exactly what the damper absorbs.
pub fn Chain.energy(self) -> F64 {
  var doubled = math.dot(@velocities, @velocities) + @clamp.give * @clamp.spring_force.powi(2)
  for i in 1..@displacements.size {
    slope = @displacements[i] - @displacements[i - 1]
    slope_before = slope - @setup.time_step * (@velocities[i] - @velocities[i - 1])
    doubled += slope * slope_before
  }

  doubled / 2.0
}
