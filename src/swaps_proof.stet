// Why no sharing does better, once each kind that has a use is out of stock. Take what one more of
// a kind would save as its price. Each cable has the kind that's cheapest for it, price included.
// And no other sharing pays more in prices, since every damper that has one is handed out already.
part of swaps

// No swap by this cable would find a better use for any kind.
spec fn is_settled(given: Size, offers: Row, moves: [Move?]) -> Bool {
  every kind in 0..offers.size {
    if has_offer(offers, kind) { priced(given, offers, moves) <= priced(kind, offers, moves) }
  }
}

spec fn priced(kind: Int, offers: Row, moves: [Move?]) -> Counts {
  added(counts_of(offers, kind), price(moves, kind))
}

spec fn price(moves: [Move?], kind: Int) -> Counts {
  if 0 <= kind < moves.size and moves[kind] is some(move) {
    Counts { left_out: -move.cost.left_out, trips: -move.cost.trips, stripped: -move.cost.stripped }
  } else {
    Counts {}
  }
}

spec fn times(count: Int, a: Counts) -> Counts {
  Counts { left_out: count * a.left_out, trips: count * a.trips, stripped: count * a.stripped }
}

// Adds up the prices of what the first cables have, leaving out the kinds from `limit` on.
spec fn paid(shares: [Size], moves: [Move?], cables: Int, limit: Int) -> Counts {
  if cables <= 0 or cables > shares.size { return Counts {} }
  before = paid(shares, moves, cables - 1, limit)
  if shares[cables - 1] < limit { added(before, price(moves, shares[cables - 1])) } else { before }
}

proof fn none_does_better(
  other: [Size],
  shares: [Size],
  moves: [Move?],
  offers: [Row],
  stock: [Size],
) {
  require is_allowed(other, offers, stock), shares.size == offers.size, moves.size == stock.size
  require every cable, given in shares { is_settled(given, offers[cable], moves) }
  require every kind in 0..moves.size { price(moves, kind) >= Counts {} }
  require every kind, found in moves {
    found is none or shares.count(given => given == kind) >= stock[kind]
  }

  claim total(shares, offers, shares.size) <= total(other, offers, other.size)

  is_cheapest_with_prices(other, shares, moves, offers, shares.size)
  pays_no_more(other, shares, moves, moves.size)
}

proof fn is_cheapest_with_prices(
  other: [Size],
  shares: [Size],
  moves: [Move?],
  offers: [Row],
  cables: Int,
) {
  require 0 <= cables <= offers.size, shares.size == offers.size, other.size == offers.size
  require every cable, given in shares {
    priced(given, offers[cable], moves) <= priced(other[cable], offers[cable], moves)
  }

  claim added(total(shares, offers, cables), paid(shares, moves, cables, moves.size))
    <= added(total(other, offers, cables), paid(other, moves, cables, moves.size))

  if cables > 0 {
    is_cheapest_with_prices(other, shares, moves, offers, cables - 1)
  }
}

proof fn pays_no_more(other: [Size], shares: [Size], moves: [Move?], limit: Int) {
  require 0 <= limit <= moves.size
  require every kind in 0..moves.size { price(moves, kind) >= Counts {} }
  require every kind, found in moves {
    found is none or other.count(given => given == kind) <= shares.count(given => given == kind)
  }

  claim paid(other, moves, other.size, limit) <= paid(shares, moves, shares.size, limit)

  if limit > 0 {
    kind = limit - 1
    pays_no_more(other, shares, moves, kind)
    one_more_kind(other, moves, other.size, kind)
    one_more_kind(shares, moves, shares.size, kind)
  }
}

proof fn one_more_kind(shares: [Size], moves: [Move?], cables: Int, kind: Int) {
  require 0 <= cables <= shares.size

  claim paid(shares, moves, cables, kind + 1) == added(
    paid(shares, moves, cables, kind),
    times(shares[..cables].count(given => given == kind), price(moves, kind)),
  )

  if cables > 0 { one_more_kind(shares, moves, cables - 1, kind) }
}
