// A neighborhood as the association describes it, and as the planner sees it once it's checked.
import json { Json }

// These are the server's quotas. They limit the size of a neighborhood, but a plan within them can
// still need more memory than `jobs.limits` allows a call. README.md says when.
pub const max_people = 100_000
pub const max_blocks = 1_000
pub const max_shelters = 100
pub const max_lanes = 2_000
pub const max_minutes = 24 * 60

pub type Name = Text where 1 <= it.size <= 100
pub type Headcount = Int where 0 <= it <= 1_000_000

// A length of time, or a minute of a drill, which goes by the time since the drill began.
pub type Minutes = Int where 0 <= it <= max_minutes
pub type WalkingTime = Int where 1 <= it <= max_minutes

// The number of people who may enter a lane in one minute, from both ends together.
pub type Capacity = Int where 1 <= it <= 10_000

pub data BlockEntry is Json { name: Name, people: Headcount }
pub data ShelterEntry is Json { name: Name, size: Headcount }

pub data LaneEntry is Json {
  name: Name,
  from: Name,
  to: Name,
  minutes: WalkingTime,
  capacity: Capacity,
}

pub data Description is Json {
  blocks: List<BlockEntry>,
  shelters: List<ShelterEntry>,
  lanes: List<LaneEntry>,
}

// A block has no room, and nobody lives at a shelter. People can walk through either. A shelter may
// have no room too.
pub data Place { name: Text, is_shelter: Bool, people: Headcount, room: Headcount }
pub data Lane { name: Text, from: Size, to: Size, minutes: WalkingTime, capacity: Capacity }

// Returns none if the lane doesn't touch this place.
pub fn Lane.other_end(self, place: Size) -> Size? {
  if place == @from { @to } else if place == @to { @from } else { none }
}

// Elsewhere, places and lanes go by their positions in these lists.
pub type Neighborhood {
  pub readonly places: List<Place>,
  pub readonly lanes: List<Lane>,
  lane_numbers: Map<Text, Size>,
}
  claim @places.size <= max_blocks + max_shelters and @lanes.size <= max_lanes
  claim every lane in @lanes { lane.from < @places.size and lane.to < @places.size }
  claim every place in @places { place.people == 0 or place.room == 0 }
  claim is_numbering(@lane_numbers, @lanes.map(lane => lane.name))

// Each name leads to its own position, so no two are the same.
spec fn is_numbering(numbers: Map<Text, Size>, names: [Text]) -> Bool {
  (every number, name in names { numbers.get(name) is some(found) and found == number })
    and (every name, number in numbers { number < names.size and names[number] == name })
}

// Something that a client got wrong, in words for that client.
pub data Mistake { message: Text }

pub fn Neighborhood.new(description: Description) -> Neighborhood {
  // Plans are checked against the result, so it has to hold just what was described.
  claim if succeeds {
    has_places_of(result, description) and has_lanes_of(result, description)
  }

  check_quota("people", description.blocks.sum(block => block.people), max_people)
  check_quota("blocks", description.blocks.size, max_blocks)
  check_quota("shelters", description.shelters.size, max_shelters)
  check_quota("lanes", description.lanes.size, max_lanes)

  places = description.blocks.map(block => Place {
    name: block.name,
    is_shelter: false,
    people: block.people,
    room: 0,
  })
    + description.shelters.map(shelter => Place {
      name: shelter.name,
      is_shelter: true,
      people: 0,
      room: shelter.size,
    })

  place_numbers = number_names("places", places.map(place => place.name))
  lanes = description.lanes.map(entry => connect(entry, place_numbers))
  lane_numbers = number_names("lanes", lanes.map(lane => lane.name))
  Neighborhood { places, lanes, lane_numbers }
}

spec fn has_places_of(neighborhood: Neighborhood, description: Description) -> Bool {
  places = neighborhood.places
  first_shelter = description.blocks.size
  places.size == first_shelter + description.shelters.size
    and (every i, place in places { place.is_shelter == (i >= first_shelter) })
    and (every i, block in description.blocks {
      places[i].name == block.name and places[i].people == block.people and places[i].room == 0
    })
    and (every i, shelter in description.shelters {
      place = places[first_shelter + i]
      place.name == shelter.name and place.people == 0 and place.room == shelter.size
    })
}

spec fn has_lanes_of(neighborhood: Neighborhood, description: Description) -> Bool {
  neighborhood.lanes.size == description.lanes.size and every i, entry in description.lanes {
    lane = neighborhood.lanes[i]
    lane.name == entry.name
      and neighborhood.places[lane.from].name == entry.from
      and neighborhood.places[lane.to].name == entry.to
      and lane.minutes == entry.minutes
      and lane.capacity == entry.capacity
  }
}

fn check_quota(things: Str, count: Int, quota: Int) {
  if count > quota {
    fail Mistake { message: "there can be at most {quota} {things}" }
  }
}

fn number_names(things: Str, names: [Text]) -> Map<Text, Size> {
  claim if succeeds { is_numbering(result, names) }

  var numbers = Map<Text, Size>()
  for number, name in names {
    if numbers.has(name) { fail Mistake { message: "two {things} are named '{name}'" } }
    numbers[name] = number
  }

  numbers
}

fn connect(entry: LaneEntry, place_numbers: Map<Text, Size>) -> Lane {
  from = place_numbers.get(entry.from) else fail no_such("block or shelter", entry.from)
  to = place_numbers.get(entry.to) else fail no_such("block or shelter", entry.to)
  if from == to {
    fail Mistake { message: "lane '{entry.name}' ends where it starts" }
  }

  Lane { name: entry.name, from, to, minutes: entry.minutes, capacity: entry.capacity }
}

fn no_such(thing: Str, name: Str) -> Mistake { Mistake { message: "no {thing} is named '{name}'" } }

pub fn Neighborhood.population(self) -> Int { @places.sum(place => place.people) }

pub fn Neighborhood.room(self) -> Int { @places.sum(place => place.room) }

pub fn Neighborhood.find_lane(self, name: Str) -> Size {
  @lane_numbers.get(name) else fail no_such("lane", name)
}

// Returns the numbers of the named lanes, in the same order.
pub fn Neighborhood.find_lanes(self, names: [Name]) -> List<Size> {
  claim if succeeds {
    every number, lane in @lanes { result.has(number) == names.any(name => name == lane.name) }
  }

  var found = Set<Size>()
  for i, name in names {
    invariant every number, lane in @lanes {
      found.has(number) == names[..i].any(earlier => earlier == lane.name)
    }

    lane = @find_lane(name)
    if not found.add(lane) { fail Mistake { message: "lane '{name}' is listed twice" } }
  }

  found.keys()
}
