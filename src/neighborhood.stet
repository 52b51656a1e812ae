// A neighborhood as the association describes it, and as the planner sees it once it's checked.
import json { Json }

// These are the server's quotas. Together they bound the memory that one scenario needs.
pub const max_people = 100_000
pub const max_blocks = 1_000
pub const max_shelters = 100
pub const max_lanes = 2_000
pub const max_minutes = 24 * 60

pub type Name = Text where 1 <= it.size <= 100
pub type Headcount = Int where 0 <= it <= 1_000_000
pub type WalkingTime = Int where 1 <= it <= max_minutes

// The number of people who may enter a lane in one minute, from both ends together.
pub type Capacity = Int where 1 <= it <= 10_000

pub data BlockEntry is Json { name: Name, people: Headcount }
pub data ShelterEntry is Json { name: Name, size: Headcount }

pub data LaneEntry is Json {
  name: Name,
  from: Name,
  to: Name,
  minutes: WalkingTime,
  capacity: Capacity,
}

pub data Description is Json {
  blocks: List<BlockEntry>,
  shelters: List<ShelterEntry>,
  lanes: List<LaneEntry>,
}

// A block has no room, and nobody lives at a shelter. People can walk through either.
pub data Place { name: Text, people: Headcount, room: Headcount }
pub data Lane { name: Text, from: Size, to: Size, minutes: WalkingTime, capacity: Capacity }

// Elsewhere, places and lanes go by their positions in these lists.
pub type Neighborhood {
  pub readonly places: List<Place>,
  pub readonly lanes: List<Lane>,
  lane_numbers: Map<Text, Size>,
}

// Something that a client got wrong, in words for that client.
pub data Mistake { message: Text }

pub fn Neighborhood.new(description: Description) -> Neighborhood {
  check_quota("people", description.blocks.sum(block => block.people), max_people)
  check_quota("blocks", description.blocks.size, max_blocks)
  check_quota("shelters", description.shelters.size, max_shelters)
  check_quota("lanes", description.lanes.size, max_lanes)

  places = description.blocks.map(block => Place {
    name: block.name,
    people: block.people,
    room: 0,
  })
    + description.shelters.map(shelter => Place {
      name: shelter.name,
      people: 0,
      room: shelter.size,
    })

  place_numbers = number_names("places", places.map(place => place.name))
  lanes = description.lanes.map(entry => connect(entry, place_numbers))
  lane_numbers = number_names("lanes", lanes.map(lane => lane.name))
  Neighborhood { places, lanes, lane_numbers }
}

fn check_quota(things: Str, count: Int, quota: Int) {
  if count > quota {
    fail Mistake { message: "there can be at most {quota} {things}" }
  }
}

fn number_names(things: Str, names: [Text]) -> Map<Text, Size> {
  var numbers = Map<Text, Size>()
  for number, name in names {
    if numbers.has(name) { fail Mistake { message: "two {things} are named '{name}'" } }
    numbers[name] = number
  }

  numbers
}

fn connect(entry: LaneEntry, place_numbers: Map<Text, Size>) -> Lane {
  from = place_numbers.get(entry.from) else fail no_such("block or shelter", entry.from)
  to = place_numbers.get(entry.to) else fail no_such("block or shelter", entry.to)
  if from == to {
    fail Mistake { message: "lane '{entry.name}' ends where it starts" }
  }

  Lane { name: entry.name, from, to, minutes: entry.minutes, capacity: entry.capacity }
}

fn no_such(thing: Str, name: Str) -> Mistake { Mistake { message: "no {thing} is named '{name}'" } }

pub fn Neighborhood.population(self) -> Int { @places.sum(place => place.people) }

pub fn Neighborhood.room(self) -> Int { @places.sum(place => place.room) }

// Returns the numbers of the named lanes, in the same order.
pub fn Neighborhood.find_lanes(self, names: [Name]) -> List<Size> {
  var found = Set<Size>()
  for name in names {
    lane = @lane_numbers.get(name) else fail no_such("lane", name)
    if not found.add(lane) { fail Mistake { message: "lane '{name}' is listed twice" } }
  }

  found.keys()
}
