// Shares out the dampers in stock among the cables. Each cable gets a kind of damper, or none.
part stock_proof

import ./cost as costs { Cost, Counts, added }
import ./swaps

// What each choice for one cable would cost.
pub data Offers {
  by_kind: List<Cost?>,  // It's none for a kind that the cable can't have.
  going_without: Cost,
}

// Takes the offers for each cable and the stock of each kind, and returns what each cable gets, at
// the least total cost.
pub fn share_out(offers: [Offers], stock: [Size]) -> List<Size?> {
  require offers.all(own => own.by_kind.size == stock.size)

  claim is_cheapest(result, offers, stock)

  // The search only deals in kinds, so it takes going without as one more, which never runs out.
  rows = offers.map(own => own.by_kind + [own.going_without])
  supply = stock + [offers.size]
  kinds = swaps.cheapest_sharing(rows, supply, start: stock.size)
  shares = kinds.map(kind => if kind < stock.size { kind } else { none })
  proof search_is_right(kinds, shares, rows, supply, offers, stock)
  shares
}

pub spec fn is_cheapest(shares: [Size?], offers: [Offers], stock: [Size]) -> Bool {
  is_allowed(shares, offers, stock) and every other: List<Size?> {
    if is_allowed(other, offers, stock) {
      total(shares, offers, offers.size) <= total(other, offers, offers.size)
    }
  }
}

// Each cable has something that it was offered, and no kind's stock is overdrawn.
pub spec fn is_allowed(shares: [Size?], offers: [Offers], stock: [Size]) -> Bool {
  shares.size == offers.size
    and (every cable, given in shares { offers[cable].has(given) })
    and (every kind in 0..stock.size { shares.count(given => given == kind) <= stock[kind] })
}

// Adds up the counts of the first `cables` cables.
pub spec fn total(shares: [Size?], offers: [Offers], cables: Int) -> Counts {
  if cables <= 0 or cables > shares.size or cables > offers.size { return Counts {} }
  added(total(shares, offers, cables - 1), offers[cables - 1].counts(shares[cables - 1]))
}

pub spec fn Offers.has(self, given: Size?) -> Bool {
  kind = given else return true
  kind < @by_kind.size and @by_kind[kind] is not none
}

pub spec fn Offers.counts(self, given: Size?) -> Counts {
  kind = given else return @going_without.counts()
  if kind < @by_kind.size and @by_kind[kind] is some(cost) { cost.counts() } else { Counts {} }
}
