// What makes one sharing of the stock better than another.

// The drawbacks of what a cable gets, or their total for several cables. Costs are compared a field
// at a time, so the least difference in one outweighs any in those after it.
pub data Cost {
  left_out: Int = 0,       // Cables that are recommended nothing.
  trips: Int = 0,          // Recommended dampers that aren't kept.
  stripped: Int = 0,       // Cables that are left out, and lose the damper that they had.
  needed_share: i128 = 0,  // Required damping over damping given, in units of 2^-96.
  tie_break: Int = 0,      // Recommended dampers that differ from `share_out`'s first draft.
}

pub Cost is Ordered

pub fn Cost.plus(self, other: Cost) -> Cost {
  Cost {
    left_out: @left_out + other.left_out,
    trips: @trips + other.trips,
    stripped: @stripped + other.stripped,
    needed_share: @needed_share + other.needed_share,
    tie_break: @tie_break + other.tie_break,
  }
}

pub fn Cost.minus(self, other: Cost) -> Cost {
  Cost {
    left_out: @left_out - other.left_out,
    trips: @trips - other.trips,
    stripped: @stripped - other.stripped,
    needed_share: @needed_share - other.needed_share,
    tie_break: @tie_break - other.tie_break,
  }
}

// The part of a cost that the claims are about. Counts are compared in the same order as costs.
pub spec data Counts { left_out: Int = 0, trips: Int = 0, stripped: Int = 0 }

pub Counts is Ordered

pub spec fn Cost.counts(self) -> Counts {
  Counts { left_out: @left_out, trips: @trips, stripped: @stripped }
}

pub spec fn added(a: Counts, b: Counts) -> Counts {
  Counts {
    left_out: a.left_out + b.left_out,
    trips: a.trips + b.trips,
    stripped: a.stripped + b.stripped,
  }
}
