// Shares out the dampers in stock among the cables. Giving each cable its favorite in turn could
// use up the only kind that suits a later one, so this is solved as a flow problem.
import graph

// A kind of damper that suits a cable, and how little the cable likes it.
pub data Offer { kind: Size, cost: u32 }

// Takes the offers for each cable and the stock of each kind, and returns the kind that each cable
// gets. It serves as many cables as can be served, and does that at the least total cost.
pub fn share_out(offers: [List<Offer>], stock: [Size]) -> List<Size?> {
  claim result.size == offers.size
  claim every cable, given in result {
    if given is some(kind) { offers[cable].any(offer => offer.kind == kind) }
  }

  claim every kind in 0..stock.size { result.count(given => given == kind) <= stock[kind] }

  // The library's flow isn't proved, so its answer is checked.
  shares = cheapest_flow(offers, stock)
  if not is_allowed(shares, offers, stock) {
    panic("the flow stays within the offers and the stock")
  }

  shares
}

fn is_allowed(shares: [Size?], offers: [List<Offer>], stock: [Size]) -> Bool {
  if shares.size != offers.size { return false }
  for cable, given in shares {
    if given is some(kind) and not offers[cable].any(offer => offer.kind == kind) { return false }
  }

  for kind, available in stock {
    if shares.count(given => given == kind) > available { return false }
  }

  true
}

type Edge { from: Int, to: Int, capacity: u32 = 1, cost: u32 = 0 }

// One unit may flow from the source to each cable, on to a kind that it's offered, and from there
// to the sink while that kind's stock lasts. The cables are the first nodes, and then the kinds.
fn cheapest_flow(offers: [List<Offer>], stock: [Size]) -> List<Size?> {
  first_kind = offers.size
  source = first_kind + stock.size
  sink = source + 1
  var edges = List<Edge>()
  for cable, cable_offers in offers {
    edges.push(Edge { from: source, to: cable })
    for offer in cable_offers {
      edges.push(Edge { from: cable, to: first_kind + offer.kind, cost: offer.cost })
    }
  }

  for kind, available in stock {
    edges.push(Edge {
      from: first_kind + kind,
      to: sink,
      capacity: u32(min(available, offers.size)),
    })
  }

  network = graph.Network.from_edges(sink + 1, edges.map(edge => (edge.from, edge.to)))
    else panic("every edge joins two of the nodes")
  capacities = edges.map(edge => edge.capacity)
  flow = network.min_cost_flow(source, sink, capacities, edges.map(edge => edge.cost), offers.size)

  var shares = List<Size?>()
  shares.grow_to(offers.size, none)
  for index, edge in edges {
    if edge.from < first_kind and flow.edge_flows[index] > 0 {
      shares[edge.from] = edge.to - first_kind
    }
  }

  shares
}
