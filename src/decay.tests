import ./exact

fn exact_decay(setup: Setup, mode: Int) -> Decay {
  found =
    exact.vibration(mode, setup.clamp, setup.viscosity, setup.support_give / F64(setup.segments))
  angular_frequency = found.angular_frequency / F64(setup.segments)
  Decay {
    damping_ratio: found.damping_ratio,
    frequency: angular_frequency / math.tau,
    stroke: 2.0 * found.damper_amplitude,
    force: setup.viscosity * angular_frequency * found.damper_amplitude,
  }
}

type Mode = Int where 1 <= it <= 10
type Percent = Int where 1 <= it <= 100
type TenthsOfDecades = Int where -20 <= it <= 40

// The coarsest chain that's allowed, with its clamp some of the way out to the farthest.
fn coarse_setup(mode: Int, reach: F64, viscosity: TenthsOfDecades, time_step: F64) -> Setup {
  Setup {
    segments: segments_per_mode * mode,
    time_step,
    clamp: farthest_clamp(mode) * reach,
    viscosity: F64(10).pow(F64(viscosity) / 10.0),
  }
}

fn is_close(measured: F64, exact: F64, share: F64) -> Bool {
  measured.is_near(exact, share * exact)
}

fn expect_agreement(setup: Setup, mode: Int, share: F64) {
  measured = measure(setup, mode)
  exact = exact_decay(setup, mode)
  expect is_close(measured.damping_ratio, exact.damping_ratio, share)
  expect is_close(measured.frequency, exact.frequency, share)
  expect is_close(measured.stroke, exact.stroke, share)
  expect is_close(measured.force, exact.force, share)
}

test "within three quarters of the allowed reach, all agrees with the exact string to 2%" (
  mode: Mode,
  reach: Percent,
  viscosity: TenthsOfDecades,
  has_short_step: Bool,
) {
  time_step = if has_short_step { 0.4 } else { 1.0 }
  expect_agreement(coarse_setup(mode, 0.75 * F64(reach) / 100.0, viscosity, time_step), mode, 0.02)
}

test "at the farthest clamp, all agrees with the exact string to 3%" {
  mode = each(1, 2, 3, 4, 10)
  for viscosity in -10..=30 {
    expect_agreement(coarse_setup(mode, 1.0, viscosity, 0.9), mode, 0.03)
  }
}

// The error is largest at the farthest clamp, with a viscosity of between 1 and 2.
test "the high modes of a long stay agree with the exact string to 3%" {
  set_time_limit(120s)
  mode = each(11, 16, 25, 40, 100)
  (reach, viscosity, time_step) =
    each((1.0, 1, 0.4), (1.0, 3, 1.0), (1.0, 30, 0.9), (0.5, -10, 0.9), (0.02, 20, 0.9))

  expect_agreement(coarse_setup(mode, reach, viscosity, time_step), mode, 0.03)
}

// A job's highest mode sets the chain and the reach for all of its others.
test "the lower modes agree with the exact string to 3%, on a chain that's made for mode 40" {
  set_time_limit(120s)
  expect_agreement(coarse_setup(40, 1.0, each(3, 15), 0.9), each(1, 2, 13, 39), 0.03)
}

// A softness of 1 gives as much as the cable between the clamp and its anchor does.
fn on_support(setup: Setup, softness: F64) -> Setup {
  Setup { ..setup, support_give: softness * setup.clamp * F64(setup.segments) }
}

type Softness = Int where -60 <= it <= 60  // In tenths of decades.

test "on any support, all agrees with the exact string to 2%" (
  mode: Mode,
  reach: Percent,
  viscosity: TenthsOfDecades,
  softness: Softness,
  has_short_step: Bool,
) {
  time_step = if has_short_step { 0.4 } else { 1.0 }
  rigid = coarse_setup(mode, F64(reach) / 100.0, viscosity, time_step)
  expect_agreement(on_support(rigid, F64(10).pow(F64(softness) / 10.0)), mode, 0.02)
}

test "the high modes agree to 3% on a support too" {
  set_time_limit(120s)
  mode = each(16, 40, 100)
  (reach, viscosity, softness) = each((1.0, 3, 0.01), (1.0, 30, 1.0), (0.1, 15, 1000.0))
  expect_agreement(on_support(coarse_setup(mode, reach, viscosity, 1.0), softness), mode, 0.03)
}

// This is too little damping for the exact solution to resolve. But the cable then swings as if it
// were free, and pulls on the damper and the spring with a known motion.
test "a support that's far too soft takes the movement that the damper would have had" {
  support_give = each(1e9, 1e18, 1e28)
  viscosity = each(1e-9, 1.0, 1e15)
  found = measure(Setup { segments: 40, time_step: 1.0, clamp: 0.06, viscosity, support_give }, 2)
  radians = math.pi * 2.0 / 40.0
  force = (math.pi * 2.0 * 0.06).sin() / support_give.hypot(1.0 / (viscosity * radians))
  expect is_close(found.force, force, 0.01)
  expect is_close(found.stroke, 2.0 * force / (viscosity * radians), 0.01)
  expect is_close(found.damping_ratio, force.powi(2) / (viscosity * 40.0 * radians.powi(3)), 0.01)
}

test "the best damper on a support gives the textbook's half, divided by 1 + its softness" {
  softness = each(0.25, 1.0, 4.0)
  viscosity = 1.0 / (math.pi * 0.015 * (1.0 + softness))
  setup = on_support(Setup { segments: 100, time_step: 0.9, clamp: 0.015, viscosity }, softness)
  expect is_close(measure(setup, 1).damping_ratio, 0.015 / 2.0 / (1.0 + softness), 0.02)
}

test "the best damper gives the textbook's half of the clamp's share of the length" {
  mode = each(1, 2, 3)
  best_viscosity = 1.0 / (math.pi * F64(mode) * 0.015)
  setup = Setup { segments: 100, time_step: 0.9, clamp: 0.015, viscosity: best_viscosity }
  expect is_close(measure(setup, mode).damping_ratio, 0.015 / 2.0, 0.02)
}

test "a damper that's far too stiff only moves the anchor, and damps nothing" {
  seized = measure(Setup { segments: 100, time_step: 0.9, clamp: 0.1, viscosity: 1e9 }, 1)
  expect seized.damping_ratio < 1e-8 and seized.stroke < 1e-8
  expect is_close(seized.frequency, 1.0 / (2.0 * 90.0), 0.001)
}

// A chain's mode is a little slower than the string's. By mode 800 of an allowed chain, that's
// nearly the gap to the next mode. This much coarser chain is even farther off, and quick to run.
test "a mode is shaken at the frequency that it has in the chain" {
  setup = Setup { segments: 240, time_step: each(0.1, 0.4), clamp: 0.001, viscosity: 1e-9 }
  var cable = Chain(setup)
  shake(edit cable, setup, 60)

  // At resonance, the speed grows at half of the force's amplitude, whose mean is a half.
  top_speed = shaking_swings * 2.0 * 240.0 / 4.0
  expect is_close(cable.energy(), 240.0 * top_speed.powi(2) / 4.0, 0.03)
}
