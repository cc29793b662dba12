// The terms that the claims on `share_out` use.
part of stock

pub spec fn only_going_without_strips(offers: [Offers]) -> Bool {
  every own in offers {
    own.going_without.stripped >= 0 and every kind: Size { own.counts(kind).stripped == 0 }
  }
}

pub spec fn is_cheapest(shares: [Size?], offers: [Offers], stock: [Size]) -> Bool {
  is_allowed(shares, offers, stock) and every other: List<Size?> {
    if is_allowed(other, offers, stock) {
      total(shares, offers, offers.size) <= total(other, offers, offers.size)
    }
  }
}

// Each cable has something that it was offered, and no kind's stock is overdrawn.
pub spec fn is_allowed(shares: [Size?], offers: [Offers], stock: [Size]) -> Bool {
  shares.size == offers.size
    and (every cable, given in shares { offers[cable].has(given) })
    and (every kind in 0..stock.size { shares.count(given => given == kind) <= stock[kind] })
}

// Adds up the counts of the first `cables` cables.
pub spec fn total(shares: [Size?], offers: [Offers], cables: Int) -> Counts {
  if cables <= 0 or cables > shares.size or cables > offers.size { return Counts {} }
  added(total(shares, offers, cables - 1), offers[cables - 1].counts(shares[cables - 1]))
}

pub spec fn Offers.has(self, given: Size?) -> Bool {
  kind = given else return true
  kind < @by_kind.size and @by_kind[kind] is not none
}

pub spec fn Offers.counts(self, given: Size?) -> Counts {
  kind = given else return @going_without.counts()
  if kind < @by_kind.size and @by_kind[kind] is some(cost) { cost.counts() } else { Counts {} }
}
