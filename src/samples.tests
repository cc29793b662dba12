// Jobs for the tests of several modules.

// Waves run at 200 m/s in the first stage and 250 m/s in the second, so the slowest mode is at 1 Hz
// and then 1.25 Hz.
pub const one_cable: Str = embed "../test/one_cable.json"

// Returns `one_cable` with one part of its text replaced.
pub fn changed(from: Str, to: Str) -> Text {
  require one_cable.count(from) == 1

  one_cable.replace(from, to)
}
