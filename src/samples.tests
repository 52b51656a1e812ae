// Neighborhoods and cards for the other tests.
import random
import ./cards { CardEntry, Cards }
import ./neighborhood { BlockEntry, Description, LaneEntry, Neighborhood, Place, ShelterEntry }
import ./scenario { Scenario }

// Each lane is (from, to, minutes, capacity), and is named "from-to".
pub fn describe(
  blocks: [(Str, Int)],
  shelters: [(Str, Int)],
  lanes: [(Str, Str, Int, Int)],
) -> Description {
  Description {
    blocks: blocks.map(((name, people)) => BlockEntry { name, people }),
    shelters: shelters.map(((name, size)) => ShelterEntry { name, size }),
    lanes: lanes.map(((from, to, minutes, capacity)) => {
      LaneEntry { name: "{from}-{to}", from, to, minutes, capacity }
    }),
  }
}

pub fn build(
  blocks: [(Str, Int)],
  shelters: [(Str, Int)],
  lanes: [(Str, Str, Int, Int)],
) -> Neighborhood {
  checked(describe(blocks, shelters, lanes))
}

// The places are elm 0, oak 1, school 2 and park 3.
pub fn hillside() -> Description {
  describe(
    [("elm", 30), ("oak", 20)],
    [("school", 40), ("park", 100)],
    [("elm", "oak", 1, 10), ("oak", "school", 2, 10), ("elm", "park", 4, 5)],
  )
}

// The hillside, with one more block and a small shelter beyond the school.
pub fn wider_hillside() -> Description {
  more = describe(
    [("ash", 20)],
    [("clinic", 25)],
    [("school", "clinic", 1, 10), ("ash", "clinic", 2, 20)],
  )

  Description {
    blocks: hillside().blocks + more.blocks,
    shelters: hillside().shelters + more.shelters,
    lanes: hillside().lanes + more.lanes,
  }
}

// The places are a 0, lone 1, shut 2, east 3 and west 4. The last two are equally far from a.
pub fn crossroads() -> Description {
  var description = describe(
    [("a", 4), ("lone", 3)],
    [("shut", 0), ("east", 10), ("west", 10)],
    [("a", "shut", 1, 4), ("a", "west", 2, 4), ("a", "east", 2, 2), ("a", "east", 2, 4)],
  )

  description.lanes[2].name = "a-east-1"
  description.lanes[3].name = "a-east-2"
  description
}

// The hall has room for everyone, but a's people can only leave at one a minute.
pub fn narrow_and_wide() -> Description {
  describe([("a", 10), ("b", 10)], [("hall", 20)], [("a", "hall", 1, 1), ("b", "hall", 1, 10)])
}

// Far's people take 31 minutes to reach the hall, so near's have to leave it to them.
pub fn near_and_far(to_park: (Str, Str, Int, Int) = ("near", "park", 2, 10)) -> Description {
  describe(
    [("near", 10), ("far", 10)],
    [("hall", 10), ("park", 100)],
    [("far", "near", 30, 10), ("near", "hall", 1, 10), to_park],
  )
}

pub fn card(
  block: Str,
  shelter: Str,
  take lanes: List<Text>? = none,
  start: Int = 0,
  take backup: Text? = none,
) -> CardEntry {
  CardEntry { block, shelter, lanes, start, backup }
}

pub fn cards_for(scenario: Scenario, entries: [CardEntry] = []) -> Cards {
  cards.fill_in(scenario.neighborhood, entries) catch e { panic("{e.message}") }
}

pub fn closing(take neighborhood: Neighborhood, closed: [Size] = []) -> Scenario {
  Scenario { neighborhood: Frozen.of(neighborhood), closed: Set.of(closed) }
}

pub fn hillside_closing(closed: [Size]) -> Scenario { closing(checked(hillside()), closed) }

// A small, crowded neighborhood. Its shelters are often too small, and some lanes are closed.
pub fn random_scenario(seed: u32) -> Scenario {
  var rng = random.new(seed)
  blocks = List.filled_by(1 + rng.below(7), i => BlockEntry {
    name: "b{i}",
    people: rng.below(3) * rng.below(15),
  })

  shelters =
    List.filled_by(1 + rng.below(4), i => ShelterEntry { name: "s{i}", size: rng.below(30) })
  var names = blocks.map(block => block.name) + shelters.map(shelter => shelter.name)
  var lanes = List<LaneEntry>(), closed = List<Size>()
  for i in 0..rng.below(3 * names.size) {
    rng.shuffle(edit names)
    minutes = 1 + rng.below(if rng.below(3) == 0 { 9 } else { 2 })
    lanes.push(LaneEntry {
      name: "l{i}",
      from: names[0],
      to: names[1],
      minutes,
      capacity: 1 + rng.below(4),
    })

    if rng.below(8) == 0 { closed.push(i) }
  }

  closing(checked(Description { blocks, shelters, lanes }), closed)
}

// In a random scenario. This goes by the name, so that it doesn't trust the code under test.
pub fn is_drawn_as_shelter(place: Place) -> Bool { place.name.starts_with("s") }

pub fn checked(description: Description) -> Neighborhood {
  Neighborhood(description) catch e { panic("{e.message}") }
}
