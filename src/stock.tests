test "an easy cable gives up the kind that a hard one needs" {
  easy: List<Offer> = [Offer { kind: 0, cost: 1 }, Offer { kind: 1, cost: 900 }]
  hard: List<Offer> = [Offer { kind: 0, cost: 500 }]
  expect share_out([easy, hard], [1, 1]) == [1, 0]
  expect share_out([easy, hard], [1 << 40, 1]) == [0, 0]
  expect share_out([easy, hard], [1, 0]) == [0, none]
  expect share_out([easy, hard], [0, 0]) == [none, none]
  expect share_out([[], []], []) == [none, none]
}

test "the check refuses an overdrawn stock, a kind that wasn't offered and a missing cable" {
  offered: List<Offer> = [Offer { kind: 0, cost: 0 }]
  expect is_allowed([0, none], [offered, offered], [1, 1])
  expect not is_allowed([0, 0], [offered, offered], [1, 1])
  expect not is_allowed([0, 1], [offered, offered], [1, 1])
  expect not is_allowed([0], [offered, offered], [1, 1])
}

// Tries every way, and returns the fewest cables left out, and the least cost with that many.
fn best_by_search(costs: [[u8?; 3]], stock: [Size; 3]) -> (Int, Int) {
  first = costs.first() else return (0, 0)
  (left_out, cost) = best_by_search(costs[1..], stock)
  var best = (left_out + 1, cost)
  for kind in 0..3 {
    if first[kind] is some(own_cost) and stock[kind] > 0 {
      var remaining = stock
      remaining[kind] -= 1
      rest = best_by_search(costs[1..], remaining)
      if (rest.0, rest.1 + own_cost) < best { best = (rest.0, rest.1 + own_cost) }
    }
  }

  best
}

type Few = Int where 0 <= it <= 3

test "no other sharing serves more cables, or as many for less" (
  costs: [[u8?; 3]; 5],
  few: [Few; 3],
) {
  stock: [Size; 3] = [few[0], few[1], few[2]]
  offers = costs.map(row => {
    var offered = List<Offer>()
    for kind, cost in row {
      if cost is some(known) { offered.push(Offer { kind, cost: known }) }
    }

    offered
  })

  var left_out = 0, total = 0
  for cable, given in share_out(offers, stock) {
    if given is some(kind) {
      total += costs[cable][kind] else panic("it was offered")
    } else {
      left_out += 1
    }
  }

  expect (left_out, total) == best_by_search(costs, stock)
}
