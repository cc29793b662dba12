// The exact solution for a continuous string with a viscous damper (Krenk, "Vibrations of a taut
// cable with an external damper", 2000), on a spring (Krenk and Høgsberg, "Damping of cables by a
// transverse force", 2005). It's the tests' reference, and shares nothing with the chain.
import math
import ./job { Cable, Damper, Support }
import ./trial { Reading }

data Complex { re: F64, im: F64 }

fn Complex.plus(self, other: Complex) -> Complex {
  Complex { re: @re + other.re, im: @im + other.im }
}

fn Complex.scaled(self, factor: F64) -> Complex { Complex { re: @re * factor, im: @im * factor } }

fn Complex.times(self, other: Complex) -> Complex {
  Complex { re: @re * other.re - @im * other.im, im: @re * other.im + @im * other.re }
}

fn Complex.over(self, other: Complex) -> Complex {
  @times(Complex { re: other.re, im: -other.im }).scaled(1.0 / other.abs().powi(2))
}

fn Complex.abs(self) -> F64 { @re.hypot(@im) }

fn Complex.sinh(self) -> Complex {
  Complex { re: @re.sinh() * @im.cos(), im: @re.cosh() * @im.sin() }
}

// Returns the damper's share of the clamp's movement. The rest is the support's, which moves by
// `give` for each unit of the force that they both carry.
fn damper_share(rate: Complex, viscosity: F64, give: F64) -> Complex {
  one = Complex { re: 1.0, im: 0.0 }
  one.over(one.plus(rate.scaled(viscosity * give)))
}

// This is zero if a string of length 1 can vibrate as exp(rate * time).
fn imbalance(rate: Complex, clamp: F64, viscosity: F64, give: F64) -> Complex {
  spans = rate.scaled(clamp).sinh().times(rate.scaled(1.0 - clamp).sinh())
  rate.sinh().plus(spans.scaled(viscosity).times(damper_share(rate, viscosity, give)))
}

// Follows a mode's rate by Newton's method, as the damper grows from nothing.
fn exact_rate(mode: Int, clamp: F64, viscosity: F64, give: F64) -> Complex {
  var rate = Complex { re: 0.0, im: math.pi * F64(mode) }
  for halvings in reverse 0..200 {
    grown = viscosity * F64(2).pow(-F64(halvings) / 8.0)
    for _ in 0..4 {
      here = imbalance(rate, clamp, grown, give)
      beside = imbalance(rate.plus(Complex { re: 1e-7, im: 0.0 }), clamp, grown, give)
      slope = beside.plus(here.scaled(-1.0)).scaled(1e7)
      rate = rate.plus(here.over(slope).scaled(-1.0))
    }
  }

  rate
}

// One mode of a string whose length, tension and mass are all 1.
pub data Vibration {
  damping_ratio: F64,
  angular_frequency: F64,
  damper_amplitude: F64,  // As a share of the string's, at its widest point.
}

pub fn vibration(mode: Int, clamp: F64, viscosity: F64, give: F64) -> Vibration {
  rate = exact_rate(mode, clamp, viscosity, give)
  at_clamp = rate.scaled(1.0 - clamp).sinh().abs()
  var widest = 1.0
  samples = 500 * mode  // As many in each loop, or they'd miss a high mode's peaks.
  for i in 0..=samples {
    along_long_span = (1.0 - clamp) * F64(i) / F64(samples)
    widest = max(widest, rate.scaled(along_long_span).sinh().abs() / at_clamp)
  }

  Vibration {
    damping_ratio: -rate.re / rate.abs(),
    angular_frequency: rate.abs(),
    damper_amplitude: damper_share(rate, viscosity, give).abs() / widest,
  }
}

// Returns what a real cable does. It's worked in meters, newtons and seconds.
pub fn reading(
  cable: Cable,
  damper: Damper,
  position_m: F64,
  support: Support?,
  tension_kn: F64,
  mode: Int,
) -> Reading {
  wave_speed = (1000.0 * tension_kn / cable.mass_kg_per_m).sqrt()
  coefficient = 1000.0 * damper.coefficient_kn_s_per_m
  meters_per_newton = support.map(spring => 0.001 / spring.stiffness_kn_per_m) else 0.0
  found = vibration(
    mode,
    position_m / cable.length_m,
    coefficient / (cable.mass_kg_per_m * wave_speed),
    meters_per_newton * 1000.0 * tension_kn / cable.length_m,
  )

  angular_frequency = found.angular_frequency * wave_speed / cable.length_m
  damper_amplitude = found.damper_amplitude * cable.amplitude_mm / 1000.0
  Reading {
    frequency_hz: angular_frequency / math.tau,
    damping_percent: 100.0 * found.damping_ratio,
    stroke_mm: 2000.0 * damper_amplitude,
    force_kn: coefficient * angular_frequency * damper_amplitude / 1000.0,
  }
}
