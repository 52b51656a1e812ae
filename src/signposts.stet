// The shortest open walk from every place to the nearest of some shelters.
import graph
import ./scenario { Scenario }

// The way on from one place. `lane` is none at the shelter itself.
pub data Signpost { shelter: Size, minutes: Int, lane: Size? }

// Returns each place's signpost, or none if it has no open walk to any of `shelters`.
pub fn toward(scenario: Scenario, shelters: [Size]) -> List<Signpost?> {
  lanes = scenario.neighborhood.lanes
  exits = open_exits(scenario)
  var signposts = List<Signpost?>.filled(exits.size, none)
  for shelter in shelters {
    signposts[shelter] = Signpost { shelter, minutes: 0, lane: none }
  }

  // The search visits nearer places first, so a place has had its best offer before it makes any.
  var search = graph.Search.new(exits.size)

  // allow(slow-guard): checking the shelters costs far less than the search.
  search.start(shelters.map(shelter => graph.Step { to: shelter, cost: 0 }))
  while search.next() is some((place, _)) {
    here = signposts[place] else panic("the search got ahead of the signposts")
    for (lane, neighbor) in exits[place] {
      offer = Signpost { shelter: here.shelter, minutes: here.minutes + lanes[lane].minutes, lane }
      if signposts[neighbor] is some(best) and best.preference() <= offer.preference() { continue }
      signposts[neighbor] = offer
      _ = search.relax(graph.Step { to: neighbor, cost: u32(lanes[lane].minutes) })
    }
  }

  signposts
}

// The least is best, so ties go to the first shelter, and then to the first lane.
fn Signpost.preference(self) -> (Int, Int, Int) { (@minutes, @shelter, @lane else -1) }

// For each place, its open lanes and where they lead.
fn open_exits(scenario: Scenario) -> List<List<(Size, Size)>> {
  var exits = List.filled(scenario.neighborhood.places.size, List<(Size, Size)>())
  for number, lane in scenario.neighborhood.lanes {
    if scenario.closed.has(number) { continue }
    exits[lane.from].push((number, lane.to))
    exits[lane.to].push((number, lane.from))
  }

  exits
}
