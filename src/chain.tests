type FewSegments = Int where 2 <= it <= 30
type Percent = Int where 1 <= it <= 100
type Exponent = Int where -9 <= it <= 9

test "the chain loses just what the damper absorbs, at any step, for any damper and support" (
  segments: FewSegments,
  step: Percent,
  clamp: Percent,
  exponent: Exponent,
  give_exponent: Exponent?,
  kicks: [i8; 31],
) {
  var chain = Chain(Setup {
    segments,
    time_step: F64(step) / 100.0,
    clamp: F64(clamp) / 100.0,
    viscosity: F64(10).powi(exponent),
    support_give: give_exponent.map(power => F64(10).powi(power)) else 0.0,
  })

  chain.push(kicks[..=segments].map(kick => F64(kick)), 1.0)
  _ = chain.step()
  start = chain.energy()
  var absorbed = 0.0
  for _ in 0..200 {
    absorbed += chain.step()
    expect (chain.energy() + absorbed).is_near(start, 1e-9 * start)
  }

  expect absorbed <= start * (1.0 + 1e-9)
  expect chain.displacements[0] == 0.0 and chain.displacements[segments] == 0.0
}

test "a mode swings through its shape and back in the time that a wave takes" {
  var chain = Chain(Setup { segments: 20, time_step: 1.0, clamp: 0.1, viscosity: 1e-12 })
  chain.push(mode_shape(20, 1), 1.0)
  for _ in 0..10 { _ = chain.step() }
  expect chain.displacements[10].is_near(20.0 / math.pi, 0.03)

  for _ in 0..10 { _ = chain.step() }
  expect chain.displacements.all(displacement => displacement.is_near(0.0, 1e-9))
}

test "under a steady load, a seized damper bears what its support would, even between masses" {
  clamp = each(0.01, 0.1, 0.125, 0.99)
  support_give = each(0.0, 0.5, 4.0)
  var chain = Chain(Setup { segments: 20, time_step: 1.0, clamp, viscosity: 1e12, support_give })
  var load = List.filled(21, 0.0)
  load[10] = 1.0

  // The load comes on slowly, so that the chain is left almost still.
  for step in 0..=4000 {
    chain.push(load, (1.0 - (math.pi * F64(step) / 4000.0).cos()) / 2.0)
    _ = chain.step()
  }

  // A prop at a bears the load's deflection there, divided by its own and the string's flexibility.
  near = min(clamp, 1.0 - clamp)
  flexibility = support_give + 20.0 * near * (1.0 - near)
  expect chain.damper_force.is_near(10.0 * near / flexibility, 0.02)
  expect chain.damper_displacement.is_near(0.0, 1e-6)
}
