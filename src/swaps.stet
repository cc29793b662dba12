// The search behind stock.stet, which gives every cable one kind at the least total cost. Giving
// each cable its favorite in turn could use up the only kind that suits a later one. So the sharing
// is improved one damper at a time, by the series of swaps that saves the most. This is the method
// of successive shortest paths.
part swaps_proof

import ./cost as costs { Cost, Counts, added }

// What each kind would cost on a cable, or none if the cable can't have it.
pub type Row = List<Cost?>

// Each cable has a kind that it was offered, and no kind's stock is overdrawn.
pub spec fn is_allowed(shares: [Size], offers: [Row], stock: [Size]) -> Bool {
  shares.size == offers.size
    and (every cable, kind in shares { has_offer(offers[cable], kind) })
    and (every kind in 0..stock.size { shares.count(given => given == kind) <= stock[kind] })
}

pub spec fn has_offer(offers: Row, kind: Int) -> Bool {
  0 <= kind < offers.size and offers[kind] is not none
}

pub spec fn counts_of(offers: Row, kind: Int) -> Counts {
  if 0 <= kind < offers.size and offers[kind] is some(cost) { cost.counts() } else { Counts {} }
}

// Adds up the counts of the first `cables` cables.
pub spec fn total(shares: [Size], offers: [Row], cables: Int) -> Counts {
  if cables <= 0 or cables > shares.size or cables > offers.size { return Counts {} }
  added(total(shares, offers, cables - 1), counts_of(offers[cables - 1], shares[cables - 1]))
}

// Takes the offers for each cable and the stock of each kind, and returns the kind that each cable
// gets. They all begin with the kind `start`, so it has to be offered to all, and enough for all.
pub fn cheapest_sharing(offers: [Row], stock: [Size], start: Size) -> List<Size> {
  require start < stock.size, stock[start] >= offers.size
  require offers.all(row => row.size == stock.size and row[start] is not none)

  claim is_allowed(result, offers, stock)
  claim every other: List<Size> {
    if is_allowed(other, offers, stock) {
      total(result, offers, offers.size) <= total(other, offers, offers.size)
    }
  }

  var shares = List.filled(offers.size, start)
  loop {
    invariant is_allowed(shares, offers, stock)

    moves = cheapest_moves(shares, offers, stock.size)
    kind = cheapest_in_stock(moves, shares, stock) else {
      prove every other: List<Size> {
        if is_allowed(other, offers, stock) {
          total(shares, offers, offers.size) <= total(other, offers, offers.size)
        }
      } by {
        none_does_better(other, shares, moves, offers, stock)
      }

      return shares
    }

    hand_out(edit shares, kind, moves)
  }
}

// The first step of a series that lowers the total: `cable` takes a damper of some kind, and passes
// on the one that it had. `cost` is what the whole series adds to the total.
data Move { cable: Size, cost: Cost }

// A damper that has no use stays on the shelf, which changes nothing.
fn cost_of(found: Move?) -> Cost { found?.cost else Cost {} }

spec fn are_offered(moves: [Move?], offers: [Row]) -> Bool {
  every kind, found in moves {
    if found is some(move) {
      move.cable < offers.size and has_offer(offers[move.cable], kind)
    }
  }
}

// Returns the best use for one more damper of each kind, or none if it would save nothing. This is
// Bellman and Ford's search.
fn cheapest_moves(shares: [Size], offers: [Row], kinds: Size) -> List<Move?> {
  require shares.size == offers.size

  claim result.size == kinds and are_offered(result, offers)
  claim every kind in 0..kinds { price(result, kind) >= Counts {} }
  claim every cable, given in shares { is_settled(given, offers[cable], result) }

  var moves = List<Move?>()
  moves.grow_to(kinds, none)

  // A cable only needs another turn once a better use has been found for the kind that it has.
  var improved_in_pass = List.filled(kinds, 0), pass = 0
  loop {
    invariant every last in improved_in_pass { last <= pass }

    pass += 1
    for cable, given in shares {
      invariant every each, own in shares {
        if own >= kinds {
          each >= cable
        } else {
          improved_in_pass[own] >= (if each < cable { pass } else { pass - 1 })
            or is_settled(own, offers[each], moves)
        }
      }

      if improved_in_pass[given] < pass - 1 { continue }
      held = offers[cable][given] else panic("a cable only has what it was offered")
      release = cost_of(moves[given]).minus(held)
      spec moves_before = moves
      spec improved_before = improved_in_pass
      for kind, offer in offers[cable] {
        invariant identical(moves[given], moves_before[given])
        invariant every each in 0..kinds {
          price(moves, each) >= price(moves_before, each)
            and (improved_in_pass[each] == pass
              or (improved_in_pass[each] == improved_before[each]
                and price(moves, each) == price(moves_before, each)))
        }

        invariant every each in 0..kind {
          if has_offer(offers[cable], each) {
            priced(given, offers[cable], moves) <= priced(each, offers[cable], moves)
          }
        }

        cost = release.plus(offer else continue)
        if cost_of(moves[kind]) <= cost { continue }
        moves[kind] = Move { cable, cost }
        improved_in_pass[kind] = pass
      }
    }

    if not improved_in_pass.has(pass) { return moves }
  }
}

// Of the kinds that have a use and are still on the shelf, returns the one whose use costs least.
fn cheapest_in_stock(moves: [Move?], shares: [Size], stock: [Size]) -> Size? {
  claim if result is some(kind) {
    kind < stock.size and shares.count(given => given == kind) < stock[kind]
  }

  claim if result is none {
    every kind, found in moves {
      found is none or (kind < stock.size and shares.count(given => given == kind) >= stock[kind])
    }
  }

  var best: Size? = none, least_cost = Cost {}
  for kind, found in moves {
    move = found else continue
    if best is not none and least_cost <= move.cost { continue }
    if shares.count(given => given == kind) < stock[kind] {
      best = kind
      least_cost = move.cost
    }
  }

  best
}

// Takes one damper from the shelf, and makes the swaps. Each one frees the damper for the next, and
// the last goes back on the shelf.
fn hand_out(edit shares: [Size], taken: Size, moves: [Move?]) {
  claim every kind: Size {
    shares.count(given => given == kind)
      <= (old shares).count(given => given == kind) + Int(kind == taken)
  }

  claim only_made(moves, old shares, shares)

  var spare = taken
  loop {
    invariant every kind: Size {
      shares.count(given => given == kind) + Int(kind == spare)
        == (old shares).count(given => given == kind) + Int(kind == taken)
    }

    move = moves[spare] else return
    spare = replace(edit shares[move.cable], spare)
  }
}

// Any cable whose damper has changed got it by one of these moves.
spec fn only_made(moves: [Move?], before: [Size], after: [Size]) -> Bool {
  after.size == before.size and every cable, kind in after {
    kind == before[cable] or (kind < moves.size and moves[kind]?.cable == cable)
  }
}
