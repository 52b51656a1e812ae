// A slow, plain answer to "how many can be sheltered by this minute?", written from the spec. It
// builds the whole network over time, and asks the library for its maximum flow.
//
// Each direction gets a lane's full capacity here. So no safe plan can beat this answer, and one
// that matches it is the best there is.
import graph
import ./scenario { Scenario }

pub fn most_sheltered(scenario: Scenario, deadline: Size) -> Int {
  places = scenario.neighborhood.places
  count = places.size
  source = count * (deadline + 1)
  sink = source + 1
  var edges = List<(Int, Int, Int)>()
  for number, place in places {
    edges.push((source, number, place.people))
    for minute in 0..deadline {
      edges.push((minute * count + number, (minute + 1) * count + number, 1_000_000))
    }

    edges.push((deadline * count + number, sink, place.room))
  }

  for number, lane in scenario.neighborhood.lanes {
    if scenario.closed.has(number) { continue }
    for end in lane.minutes..=deadline {
      start = end - lane.minutes
      edges.push((start * count + lane.from, end * count + lane.to, lane.capacity))
      edges.push((start * count + lane.to, end * count + lane.from, lane.capacity))
    }
  }

  network = graph.Network.from_edges(sink + 1, edges.map(edge => (edge.0, edge.1)))
    else panic("an edge leaves the network")
  network.max_flow(source, sink, edges.map(edge => u32(edge.2))).total
}
