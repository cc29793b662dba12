import graph
import random

// The share of each kind's damping that a cable needs, or none if that kind doesn't pass.
type Shares = List<Int?>

// Shares out the stock among cables that have nothing fitted.
fn serve(needs: [Shares], stock: [Size]) -> List<Size?> {
  offers = needs.map(row => Offers {
    by_kind: row.map(need => need.map(needed_share => Cost { needed_share })),
    going_without: Cost { left_out: 1 },
  })

  share_out(offers, stock)
}

test "an easy cable gives up the kind that a hard one needs" {
  easy: Shares = [1, 900]
  hard: Shares = [500, none]
  expect serve([easy, hard], [1, 1]) == [1, 0]
  expect serve([easy, hard], [1 << 40, 1]) == [0, 0]
  expect serve([easy, hard], [1, 0]) == [0, none]
  expect serve([easy, hard], [0, 0]) == [none, none]
  expect serve([[], []], []) == [none, none]
}

test "the first twin gets the last damper, unless another sharing strips fewer" {
  left_up = Cost { left_out: 1 }
  bare = Offers { by_kind: [Cost {}, none], going_without: Cost { left_out: 1 } }
  failing = Offers { by_kind: [Cost {}, left_up], going_without: Cost { left_out: 1, stripped: 1 } }
  expect share_out([bare, bare], [1, 0]) == [0, none]
  expect share_out([bare, failing], [1, 1]) == [0, 1]
  expect share_out([failing, bare], [1, 1]) == [0, none]

  // The third cable takes the failing damper, so the second is either served or stripped.
  easy = Offers { ..bare, by_kind: [none, Cost {}] }
  expect share_out([bare, failing, easy], [1, 1]) == [none, 0, 1]
}

test "the rule refuses an overdrawn stock, a kind that wasn't offered and a missing cable" {
  offered = Offers { by_kind: [Cost {}, none], going_without: Cost { left_out: 1 } }
  claim is_allowed([0, none], [offered, offered], [1, 1])
  claim not is_allowed([0, 0], [offered, offered], [1, 1])
  claim not is_allowed([0, 1], [offered, offered], [1, 1])
  claim not is_allowed([0], [offered, offered], [1, 1])
}

// Tries every way, and returns the fewest cables left out, and the least cost with that many.
fn best_by_search(costs: [[u8?; 3]], stock: [Size; 3]) -> (Int, Int) {
  first = costs.first() else return (0, 0)
  (left_out, cost) = best_by_search(costs[1..], stock)
  var best = (left_out + 1, cost)
  for kind in 0..3 {
    if first[kind] is some(own_cost) and stock[kind] > 0 {
      var remaining = stock
      remaining[kind] -= 1
      rest = best_by_search(costs[1..], remaining)
      if (rest.0, rest.1 + own_cost) < best { best = (rest.0, rest.1 + own_cost) }
    }
  }

  best
}

type Few = Int where 0 <= it <= 3

test "no other sharing serves more cables, or as many for less" (
  costs: [[u8?; 3]; 5],
  few: [Few; 3],
) {
  stock: [Size; 3] = [few[0], few[1], few[2]]
  offers = costs.map(row => row.map(cost => cost.map(known => Int(known))))
  expect left_out_and_cost(offers, stock) == best_by_search(costs, stock)
}

// Returns how many cables `serve` leaves out, and what the rest cost.
fn left_out_and_cost(offers: [Shares], stock: [Size]) -> (Int, Int) {
  var left_out = 0, total = 0
  for cable, given in serve(offers, stock) {
    if given is some(kind) {
      total += offers[cable][kind] else panic("it was offered")
    } else {
      left_out += 1
    }
  }

  (left_out, total)
}

// Returns the same as `best_by_search`, by the library's cheapest flow. One unit may flow from the
// source to each cable, on to a kind that it's offered, and to the sink while that kind lasts.
fn best_by_flow(offers: [Shares], stock: [Size]) -> (Int, Int) {
  source = offers.size + stock.size
  sink = source + 1
  var edges = List<(Int, Int)>(), capacities = List<u32>(), costs = List<u32>()
  for cable, row in offers {
    edges.push((source, cable))
    costs.push(0)
    for kind, offer in row {
      costs.push(u32(offer else continue))
      edges.push((cable, offers.size + kind))
    }
  }

  capacities.grow_to(edges.size, 1)
  for kind, available in stock {
    edges.push((offers.size + kind, sink))
    capacities.push(u32(available))
    costs.push(0)
  }

  network = graph.Network.from_edges(sink + 1, edges) else panic("every edge joins two nodes")
  flow = network.min_cost_flow(source, sink, capacities, costs, offers.size)
  (offers.size - flow.total, Int(flow.cost(costs)))
}

test "a large job is shared as well as by a flow, even with many ties" (seed: u64, has_ties: Bool) {
  var rng = random.new(seed), offers = List<Shares>()
  stock = List.filled_by(1 + rng.below(10), _ => Size(rng.below(6)))
  for _ in 0..rng.below(40) {
    var row = List<Int?>()
    for _ in stock {
      cost = rng.below(if has_ties { 2 } else { 1_000_001 })
      row.push(if rng.below(3) == 0 { cost } else { none })
    }

    offers.push(row)
  }

  expect left_out_and_cost(offers, stock) == best_by_flow(offers, stock)
}

test "every cable moves along, if that makes room for one more" {
  // Each of 20 cables prefers the kind with its own number. Only kind 0 suits the one after them.
  no_offer: Int? = none
  var offers = List.filled(21, List.filled(21, no_offer))
  for cable in 0..20 {
    offers[cable][cable] = 0
    offers[cable][cable + 1] = 1_000_000
  }

  offers[20][0] = 1_000_000
  shares = serve(offers, List.filled(21, Size(1)))
  for cable, given in shares { expect given == (cable + 1) % 21 }
}
