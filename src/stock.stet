// Shares out the dampers in stock among the cables. Giving each cable its favorite in turn could
// use up the only kind that suits a later one. So cables are served one at a time, each by the
// cheapest series of swaps that makes room for it. This is the method of successive shortest paths.
part stock_proof

// For each kind of damper, how little a cable likes it, or none if it doesn't suit the cable.
pub type Offers = List<Int?>

// Each cable has nothing or a kind that it was offered, and no kind's stock is overdrawn.
pub spec fn is_allowed(shares: [Size?], offers: [Offers], stock: [Size]) -> Bool {
  shares.size == offers.size
    and (every cable, given in shares {
      if given is some(kind) { has_offer(offers[cable], kind) }
    })
    and (every kind in 0..stock.size { shares.count(given => given == kind) <= stock[kind] })
}

pub spec fn has_offer(offers: Offers, kind: Int) -> Bool {
  0 <= kind < offers.size and offers[kind] is not none
}

pub spec fn served(shares: [Size?]) -> Int { shares.count(given => given is not none) }

// Takes the offers for each cable and the stock of each kind, and returns the kind that each cable
// gets. It serves as many cables as can be served, and does that at the least total cost.
pub fn share_out(offers: [Offers], stock: [Size]) -> List<Size?> {
  require offers.all(row => row.size == stock.size)

  claim is_allowed(result, offers, stock)
  claim every other: List<Size?> {
    if is_allowed(other, offers, stock) { served(other) <= served(result) }
  }

  var shares = List<Size?>()
  shares.grow_to(offers.size, none)
  loop {
    invariant is_allowed(shares, offers, stock)

    moves = cheapest_moves(shares, offers, stock.size)
    kind = cheapest_in_stock(moves, shares, stock) else {
      prove every other: List<Size?> {
        if is_allowed(other, offers, stock) { served(other) <= served(shares) }
      } by {
        none_serves_more(other, shares, moves, offers, stock)
      }

      return shares
    }

    hand_out(edit shares, kind, moves)
  }
}

// The last step of a series that serves one more cable: `cable` takes a damper of some kind, and
// passes on the one that it had, if any. `cost` is what the whole series adds to the total.
data Move { cable: Size, cost: Int }

spec fn are_offered(moves: [Move?], offers: [Offers]) -> Bool {
  every kind, found in moves {
    if found is some(move) {
      move.cable < offers.size and has_offer(offers[move.cable], kind)
    }
  }
}

spec fn has_use(moves: [Move?], share: Size?) -> Bool {
  share is some(kind) and kind < moves.size and moves[kind] is not none
}

// If the cable has no damper, or one that could be used elsewhere, then each kind that suits it has
// a use.
spec fn is_explored(given: Size?, offers: Offers, moves: [Move?]) -> Bool {
  if given is none or has_use(moves, given) {
    every kind, offer in offers {
      offer is none or (kind < moves.size and moves[kind] is not none)
    }
  } else {
    true
  }
}

// Returns the best use for one more damper of each kind, or none if it would serve no more cables.
// This is Bellman and Ford's search.
fn cheapest_moves(shares: [Size?], offers: [Offers], kinds: Size) -> List<Move?> {
  claim result.size == kinds and are_offered(result, offers)
  claim every cable, given in shares { is_explored(given, offers[cable], result) }

  var moves = List<Move?>()
  moves.grow_to(kinds, none)
  loop {
    var has_improved = false
    for cable, given in shares {
      release = cost_to_release(given, offers[cable], moves) else continue
      for kind, offer in offers[cable] {
        cost = release + (offer else continue)
        if moves[kind] is some(known) and known.cost <= cost { continue }
        moves[kind] = Move { cable, cost }
        has_improved = true
      }
    }

    if not has_improved { return moves }
  }
}

// Returns what it costs to pass a cable's damper on, or none if no use for it has been found.
fn cost_to_release(given: Size?, offers: Offers, moves: [Move?]) -> Int? {
  kind = given else return 0
  next_use = try moves[kind]
  next_use.cost - (offers[kind] else panic("a cable only has what it was offered"))
}

// Of the kinds that have a use and are still on the shelf, returns the one whose use costs least.
fn cheapest_in_stock(moves: [Move?], shares: [Size?], stock: [Size]) -> Size? {
  claim if result is some(kind) {
    kind < stock.size and shares.count(given => given == kind) < stock[kind]
  }

  claim if result is none {
    every kind, found in moves {
      found is none or (kind < stock.size and shares.count(given => given == kind) >= stock[kind])
    }
  }

  var best: Size? = none, least_cost = 0
  for kind, found in moves {
    move = found else continue
    is_on_shelf = shares.count(given => given == kind) < stock[kind]
    if is_on_shelf and (best is none or move.cost < least_cost) {
      best = kind
      least_cost = move.cost
    }
  }

  best
}

// Takes one damper from the shelf, and makes the swaps. Each one frees the damper for the next.
fn hand_out(edit shares: [Size?], taken: Size, moves: [Move?]) {
  claim every kind: Size {
    shares.count(given => given == kind)
      == (old shares).count(given => given == kind) + Int(kind == taken)
  }

  claim only_made(moves, old shares, shares)

  var spare = taken
  loop {
    invariant every kind: Size {
      shares.count(given => given == kind) + Int(kind == spare)
        == (old shares).count(given => given == kind) + Int(kind == taken)
    }

    move = moves[spare] else panic("a cable only gives up a damper that has a use")
    spare = replace(edit shares[move.cable], spare) else return
  }
}

// Any cable whose damper has changed got it by one of these moves.
spec fn only_made(moves: [Move?], before: [Size?], after: [Size?]) -> Bool {
  after.size == before.size and every cable, given in after {
    given == before[cable]
      or (given is some(kind) and kind < moves.size and moves[kind]?.cable == cable)
  }
}
