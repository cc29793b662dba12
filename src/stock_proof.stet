// Why `share_out` returns a cheapest sharing, though it searches with other offers than it's given.
part of stock

// A draft that strips nothing can't be beaten by counting what's stripped.
proof fn draft_is_cheapest(draft: [Size?], lenient: [Offers], offers: [Offers], stock: [Size]) {
  require is_lenient(lenient, offers), only_going_without_strips(offers)
  require is_cheapest(draft, lenient, stock)
  require every cable, given in draft { offers[cable].counts(given).stripped == 0 }

  claim is_cheapest(draft, offers, stock)

  prove every other: List<Size?> {
    if is_allowed(other, offers, stock) {
      total(draft, offers, offers.size) <= total(other, offers, offers.size)
    }
  } by {
    stripping_only_adds(other, lenient, offers, offers.size)
  }
}

spec fn is_lenient(lenient: [Offers], offers: [Offers]) -> Bool {
  lenient.size == offers.size and every cable, own in offers {
    every given: Size? {
      lenient[cable].has(given) == own.has(given)
        and lenient[cable].counts(given) == Counts { ..own.counts(given), stripped: 0 }
    }
  }
}

proof fn stripping_only_adds(shares: [Size?], lenient: [Offers], offers: [Offers], cables: Int) {
  require is_lenient(lenient, offers), only_going_without_strips(offers)
  require 0 <= cables <= offers.size, shares.size == offers.size

  claim total(shares, lenient, cables) <= total(shares, offers, cables)

  if cables > 0 { stripping_only_adds(shares, lenient, offers, cables - 1) }
}

proof fn bias_changes_no_count(shares: [Size?], biased: [Offers], offers: [Offers], stock: [Size]) {
  require is_cheapest(shares, biased, stock), biased.size == offers.size
  require every cable, own in offers {
    every given: Size? {
      biased[cable].has(given) == own.has(given)
        and biased[cable].counts(given) == own.counts(given)
    }
  }

  claim is_cheapest(shares, offers, stock)
}

// The rest is about `search`. Each sharing is one of those that `swaps` chooses from, at the same
// cost.

spec fn is_same_problem(
  rows: [swaps.Row],
  supply: [Size],
  offers: [Offers],
  stock: [Size],
) -> Bool {
  supply == stock + [offers.size] and rows.size == offers.size and every cable, own in offers {
    own.by_kind.size == stock.size and rows[cable] == own.by_kind + [own.going_without]
  }
}

spec fn is_same_sharing(kinds: [Size], shares: [Size?], stock: [Size]) -> Bool {
  kinds.size == shares.size and every cable, kind in kinds {
    kind <= stock.size and shares[cable] == if kind < stock.size { kind } else { none }
  }
}

proof fn search_is_right(
  kinds: [Size],
  shares: [Size?],
  rows: [swaps.Row],
  supply: [Size],
  offers: [Offers],
  stock: [Size],
) {
  require is_same_problem(rows, supply, offers, stock), is_same_sharing(kinds, shares, stock)
  require swaps.is_allowed(kinds, rows, supply)
  require every other: List<Size> {
    if swaps.is_allowed(other, rows, supply) {
      swaps.total(kinds, rows, rows.size) <= swaps.total(other, rows, rows.size)
    }
  }

  claim is_cheapest(shares, offers, stock)

  search_agrees(kinds, shares, rows, supply, offers, stock, offers.size)
  prove every other: List<Size?> {
    if is_allowed(other, offers, stock) {
      total(shares, offers, offers.size) <= total(other, offers, offers.size)
    }
  } by {
    spec other_kinds = other.map(given => given else stock.size)
    search_agrees(other_kinds, other, rows, supply, offers, stock, offers.size)
  }
}

proof fn search_agrees(
  kinds: [Size],
  shares: [Size?],
  rows: [swaps.Row],
  supply: [Size],
  offers: [Offers],
  stock: [Size],
  cables: Int,
) {
  require is_same_problem(rows, supply, offers, stock), is_same_sharing(kinds, shares, stock)
  require 0 <= cables <= offers.size, shares.size == offers.size

  claim swaps.is_allowed(kinds, rows, supply) == is_allowed(shares, offers, stock)
  claim swaps.total(kinds, rows, cables) == total(shares, offers, cables)

  if cables > 0 {
    search_agrees(kinds, shares, rows, supply, offers, stock, cables - 1)
  }
}
