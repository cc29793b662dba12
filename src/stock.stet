// Shares out the dampers in stock among the cables. Each cable gets a kind of damper, or none.
part stock_spec, stock_proof

import ./cost as costs { Cost, Counts, added }
import ./swaps

// What each choice for one cable would cost.
pub data Offers {
  by_kind: List<Cost?>,  // It's none for a kind that the cable can't have.
  going_without: Cost,
}

// Takes the offers for each cable and the stock of each kind, and returns what each cable gets, at
// the least total cost.
//
// Twin cables make sharings tie. The twin that's listed first then gets the last damper, whether or
// not either has a failing one fitted, unless another sharing strips fewer cables. The search alone
// would favor the twin that could be stripped, even when it's in no danger. So the first draft
// ignores stripping. Only if that might strip a cable is the stock shared again, at the full costs,
// with a tie going to the sharing that's most like the draft.
pub fn share_out(offers: [Offers], stock: [Size]) -> List<Size?> {
  require offers.all(own => own.by_kind.size == stock.size)
  proved require only_going_without_strips(offers)

  claim is_cheapest(result, offers, stock)

  lenient = offers.map(own => own.ignoring_stripping())
  draft = search(lenient, stock)
  if not strips_any(draft, offers) {
    proof draft_is_cheapest(draft, lenient, offers, stock)
    return draft
  }

  biased = List.filled_by(offers.size, cable => offers[cable].favoring(draft[cable]))
  shares = search(biased, stock)
  proof bias_changes_no_count(shares, biased, offers, stock)
  shares
}

fn Offers.ignoring_stripping(self) -> Offers {
  Offers { ..self, going_without: Cost { ..@going_without, stripped: 0 } }
}

fn strips_any(shares: [Size?], offers: [Offers]) -> Bool {
  for cable, given in shares {
    if given is none and offers[cable].going_without.stripped > 0 { return true }
  }

  false
}

// Returns these offers, changed so that serving the cable with any kind but `drafted` loses a tie.
fn Offers.favoring(self, drafted: Size?) -> Offers {
  by_kind = List.filled_by(@by_kind.size, kind => {
    @by_kind[kind].map(cost => Cost {
      ..cost,
      tie_break: Int(cost.left_out == 0 and kind != drafted),
    })
  })

  Offers { ..self, by_kind }
}

// Returns a cheapest sharing. Of two cables with the same offers, the first is served first.
fn search(offers: [Offers], stock: [Size]) -> List<Size?> {
  require offers.all(own => own.by_kind.size == stock.size)

  claim is_cheapest(result, offers, stock)

  // The search only deals in kinds, so it takes going without as one more, which never runs out.
  rows = offers.map(own => own.by_kind + [own.going_without])
  supply = stock + [offers.size]
  kinds = swaps.cheapest_sharing(rows, supply, start: stock.size)
  shares = kinds.map(kind => if kind < stock.size { kind } else { none })
  proof search_is_right(kinds, shares, rows, supply, offers, stock)
  shares
}
