// Moves people up to the soonest arrival that their own route has room for.
//
// The planner only minds when the last person arrives. When it moves people on from a shelter to
// leave it to others, it may send them off at the last moment.
import ./safety { Group, Leg }
import ./traffic { Traffic }

// Returns false if nobody could be moved. Those who move leave room for others, so it may take
// several calls.
pub fn move_some_up(edit traffic: Traffic, edit groups: List<Group>) -> Bool {
  groups.sort_by_int(group => group.arrival())
  var has_moved = false
  for number in 0..groups.size {
    while sooner_walk(traffic, groups[number].legs) is some(legs) {
      has_moved = true
      edit group = groups[number]
      var people = group.people
      for i, leg in legs {
        if leg != group.legs[i] { people = min(people, traffic.spare_room(leg)) }
      }

      traffic.add_along(group.legs, -people)
      traffic.add_along(legs, people)
      if people == group.people {
        group.legs = legs
        break
      }

      group.people -= people
      groups.push(Group { people, legs })
    }
  }

  has_moved
}

// The same lanes, with the soonest arrival, or none if that's no sooner. People can always keep the
// place that they have in a lane.
fn sooner_walk(traffic: Traffic, legs: [Leg]) -> List<Leg>? {
  var now: Size = 0
  for leg in legs {
    start = traffic.first_opening(traffic.way_of(leg), now, leg.start) else leg.start
    now = start + (leg.end - leg.start)
  }

  if now == legs[legs.size - 1].end { return none }

  // They set off as late as that allows, so that they wait at home and not in the street.
  var sooner = copy legs
  for i, leg in reverse legs {
    way = traffic.way_of(leg)
    latest = now - traffic.ways[way].minutes
    from = if leg.start <= latest { leg.start } else { 0 }
    now = traffic.last_opening(way, from, latest) else leg.start
    sooner[i] = traffic.ways[way].leg(now)
  }

  sooner
}
