// The terms that the claims on a Job use. They're written apart from the checks, so that one slip
// can't change both.
part of job

// At every stage, the tension is at least that many times the cable's weight.
spec fn Cable.is_pulled_by_at_least(self, weights: F64) -> Bool {
  every tension in @tensions_kn {
    tension >= weights * (9.81 * @mass_kg_per_m * @length_m / 1000.0)
  }
}

spec fn Cable.has_measurable_clamps(self, modes: Modes) -> Bool {
  not @clamp_positions_m.is_empty() and every position_m in @clamp_positions_m {
    position_m / @length_m <= decay.farthest_clamp(modes)
  }
}

spec fn Cable.has_known_supports(self, supports: [Support]) -> Bool {
  names = @clamp_supports else return true
  names.size == @clamp_positions_m.size and every name in names {
    name == rigid or any support in supports { support.name == name }
  }
}

spec fn Cable.has_known_fitted(self, dampers: [Damper]) -> Bool {
  fitted = @fitted else return true
  (any damper in dampers { damper.name == fitted.damper })
    and any clamp, position_m in @clamp_positions_m {
      listed_name = if @clamp_supports is some(names) { names.get(clamp) } else { rigid }
      position_m == fitted.clamp_position_m and listed_name == (fitted.support else rigid)
    }
}

spec fn owns_all_fitted(cables: [Cable], dampers: [Damper]) -> Bool {
  every damper in dampers {
    cables.count(cable => cable.fitted?.damper == damper.name) <= damper.stock
  }
}

spec fn are_distinct(names: [Name]) -> Bool {
  every later in 0..names.size {
    every earlier in 0..later { name_key(names[earlier]) != name_key(names[later]) }
  }
}

// In one step, no wave on any cable at any stage crosses more than `limit` segments.
spec fn waves_cross_at_most(
  limit: F64,
  step_s: Quantity,
  cables: [Cable],
  segments: chain.Segments,
) -> Bool {
  every cable in cables {
    every tension in cable.tensions_kn {
      cable.segments_crossed(step_s, tension, segments) <= limit
    }
  }
}

spec fn Cable.segments_crossed(
  self,
  time_s: F64,
  tension_kn: Quantity,
  segments: chain.Segments,
) -> F64 {
  time_s * (1000.0 * tension_kn / @mass_kg_per_m).sqrt() * F64(segments) / @length_m
}
