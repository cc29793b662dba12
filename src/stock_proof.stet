// Why no sharing serves more cables, once each kind that has a use is out of stock. No sharing can
// hand out more of those kinds. And every cable that another kind suits has one already.
part of stock

proof fn none_serves_more(
  other: [Size?],
  shares: [Size?],
  moves: [Move?],
  offers: [Offers],
  stock: [Size],
) {
  require is_allowed(other, offers, stock), shares.size == offers.size, moves.size == stock.size
  require every cable, given in shares { is_explored(given, offers[cable], moves) }
  require every kind, found in moves {
    found is none or shares.count(given => given == kind) >= stock[kind]
  }

  claim served(other) <= served(shares)

  uses_no_more(other, shares, moves, moves.size)
  serves_no_more_otherwise(other, shares, moves)
}

// Counts the dampers handed out of those kinds, below `limit`, that have a use.
spec fn in_demand(shares: [Size?], moves: [Move?], limit: Int) -> Int {
  shares.count(given => has_use(moves, given) and given is some(kind) and kind < limit)
}

proof fn uses_no_more(other: [Size?], shares: [Size?], moves: [Move?], limit: Int) {
  require 0 <= limit <= moves.size
  require every kind, found in moves {
    found is none or other.count(given => given == kind) <= shares.count(given => given == kind)
  }

  claim in_demand(other, moves, limit) <= in_demand(shares, moves, limit)

  if limit > 0 {
    uses_no_more(other, shares, moves, limit - 1)

    // The last kind adds its own count to each side.
    one_more_kind(other, moves, limit - 1)
    one_more_kind(shares, moves, limit - 1)  // This is the side that's no smaller.
  }
}

proof fn one_more_kind(shares: [Size?], moves: [Move?], kind: Int) {
  require 0 <= kind < moves.size

  claim in_demand(shares, moves, kind + 1)
    == in_demand(shares, moves, kind)
      + if moves[kind] is none { 0 } else { shares.count(given => given == kind) }
}

proof fn serves_no_more_otherwise(other: [Size?], shares: [Size?], moves: [Move?]) {
  require other.size == shares.size
  require every cable, given in shares {
    if given is none or has_use(moves, given) {
      other[cable] is none or has_use(moves, other[cable])
    }
  }

  claim served(other) - in_demand(other, moves, moves.size)
    <= served(shares) - in_demand(shares, moves, moves.size)
}
