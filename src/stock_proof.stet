// Why the search's answer is the cheapest sharing. Each sharing is one of the search's, at the same
// cost.
part of stock

spec fn is_same_problem(
  rows: [swaps.Row],
  supply: [Size],
  offers: [Offers],
  stock: [Size],
) -> Bool {
  supply == stock + [offers.size] and rows.size == offers.size and every cable, own in offers {
    own.by_kind.size == stock.size and rows[cable] == own.by_kind + [own.going_without]
  }
}

spec fn is_same_sharing(kinds: [Size], shares: [Size?], stock: [Size]) -> Bool {
  kinds.size == shares.size and every cable, kind in kinds {
    kind <= stock.size and shares[cable] == if kind < stock.size { kind } else { none }
  }
}

proof fn search_is_right(
  kinds: [Size],
  shares: [Size?],
  rows: [swaps.Row],
  supply: [Size],
  offers: [Offers],
  stock: [Size],
) {
  require is_same_problem(rows, supply, offers, stock), is_same_sharing(kinds, shares, stock)
  require swaps.is_allowed(kinds, rows, supply)
  require every other: List<Size> {
    if swaps.is_allowed(other, rows, supply) {
      swaps.total(kinds, rows, rows.size) <= swaps.total(other, rows, rows.size)
    }
  }

  claim is_cheapest(shares, offers, stock)

  search_agrees(kinds, shares, rows, supply, offers, stock, offers.size)
  prove every other: List<Size?> {
    if is_allowed(other, offers, stock) {
      total(shares, offers, offers.size) <= total(other, offers, offers.size)
    }
  } by {
    spec other_kinds = other.map(given => given else stock.size)
    search_agrees(other_kinds, other, rows, supply, offers, stock, offers.size)
  }
}

proof fn search_agrees(
  kinds: [Size],
  shares: [Size?],
  rows: [swaps.Row],
  supply: [Size],
  offers: [Offers],
  stock: [Size],
  cables: Int,
) {
  require is_same_problem(rows, supply, offers, stock), is_same_sharing(kinds, shares, stock)
  require 0 <= cables <= offers.size, shares.size == offers.size

  claim swaps.is_allowed(kinds, rows, supply) == is_allowed(shares, offers, stock)
  claim swaps.total(kinds, rows, cables) == total(shares, offers, cables)

  if cables > 0 {
    search_agrees(kinds, shares, rows, supply, offers, stock, cables - 1)
  }
}
