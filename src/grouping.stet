// Turns the planner's counts for each lane and minute into groups, each with a whole walk.
import bitset { BitSet }
import ./planner { Planner }
import ./safety { Group, Leg }
import ./traffic { Way }

// People who have walked together so far. They have no legs while they're still at home.
data Band {
  people: Size,
  legs: List<Leg> = [],
  // The places that they've ever left, which saves searching a long walk at every step.
  has_left: BitSet = BitSet(),
}

// Plays the planner's minutes through, and follows who ends up where.
pub fn groups_of(planner: Planner) -> List<Group> {
  var bands_at = List<List<Band>>()
  for number, place in planner.scenario.neighborhood.places {
    people = place.people - planner.unrouted[number]
    bands_at.push(if people > 0 { [Band { people }] } else { [] })
  }

  var arrivals = List.filled(planner.minute + 1, List<(Size, Band)>())
  for minute, entering in planner.traffic.entering {
    for (place, band) in replace(edit arrivals[minute], []) { bands_at[place].push(band) }
    for number, way in planner.traffic.ways {
      var places_left = Int(entering[number])
      while places_left > 0 {
        var band = take_newest(edit bands_at[way.from], places_left)
        places_left -= band.people
        band.walk(way, minute)
        arrivals[minute + way.minutes].push((way.to, band))
      }
    }
  }

  var groups = List<Group>()
  for bands in take bands_at {
    for band in take bands { groups.push(band.into_group()) }
  }

  groups
}

fn Band.into_group(take self) -> Group {
  var legs = take @legs
  legs.shrink_to_fit()
  Group { people: @people, legs }
}

// People who have come to make the same walk in the same minutes are one group.
pub fn join_alike(edit groups: List<Group>) {
  groups.sort_with((a, b) => a.legs < b.legs)
  for group in replace(edit groups, []) {
    if edit groups.last() is some(last) and last.legs == group.legs {
      last.people += group.people
    } else {
      groups.push(group)
    }
  }
}

// The newest arrivals leave first, so people do their waiting at home where they can, and whoever
// reaches a shelter first gets to stay.
fn take_newest(edit bands: List<Band>, at_most: Size) -> Band {
  edit newest = bands[bands.size - 1]
  if newest.people <= at_most { return bands.remove(bands.size - 1) }
  newest.people -= at_most
  Band { ..newest, people: at_most }
}

// People who would come back to a place wait there instead, which only frees room in the lanes.
fn Band.walk(edit self, way: Way, start: Size) {
  @has_left.add(way.from)
  if @has_left.has(way.to) and @legs.find_where(leg => leg.from == way.to) is some(first_left) {
    @legs.truncate(first_left)
  } else {
    @legs.push(way.leg(start))
  }
}
