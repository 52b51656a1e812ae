// A slow, plain answer to "how many can be sheltered by this minute?", written from the spec. It
// builds the whole network over time, and asks the library for its maximum flow.
//
// Each direction gets a lane's full capacity here. So no safe plan can beat this answer, and one
// that matches it is the best there is.
import graph
import ./scenario { Scenario }

// A tiny change to one shelter's size, or to one direction of a lane's capacity.
pub type Limit = shelter(Size) | lane(number: Size, from: Size)

// People are counted in parts, so that a limit can change by too little to make another one matter.
const parts = 1_000

pub fn most_sheltered(scenario: Scenario, deadline: Size) -> Int {
  most_parts_sheltered(scenario, deadline, _ => 0) / parts
}

// How many more parts can be sheltered if the limit grows by `change` parts.
pub fn effect_of(scenario: Scenario, deadline: Size, limit: Limit, change: Int) -> Int {
  most_parts_sheltered(scenario, deadline, other => if other == limit { change } else { 0 })
    - most_parts_sheltered(scenario, deadline, _ => 0)
}

fn most_parts_sheltered(scenario: Scenario, deadline: Size, extra: fn(Limit) -> Int) -> Int {
  places = scenario.neighborhood.places
  count = places.size
  source = count * (deadline + 1)
  sink = source + 1
  var edges = List<(Int, Int, Int)>()
  for number, place in places {
    edges.push((source, number, place.people * parts))
    for minute in 0..deadline {
      edges.push((minute * count + number, (minute + 1) * count + number, 1_000_000 * parts))
    }

    edges.push((deadline * count + number, sink, place.room * parts + extra(:shelter(number))))
  }

  for number, lane in scenario.neighborhood.lanes {
    if scenario.closed.has(number) { continue }
    for end in lane.minutes..=deadline {
      start = end - lane.minutes
      for (from, to) in [(lane.from, lane.to), (lane.to, lane.from)] {
        capacity = lane.capacity * parts + extra(:lane(number, from))
        edges.push((start * count + from, end * count + to, capacity))
      }
    }
  }

  network = graph.Network.from_edges(sink + 1, edges.map(edge => (edge.0, edge.1)))
    else panic("an edge leaves the network")
  network.max_flow(source, sink, edges.map(edge => u32(edge.2))).total
}
