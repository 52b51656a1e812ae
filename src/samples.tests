// Neighborhoods for the other tests.
import ./neighborhood { BlockEntry, Description, LaneEntry, Neighborhood, ShelterEntry }
import ./scenario { Scenario }

// Each lane is (from, to, minutes, capacity), and is named "from-to".
pub fn describe(
  blocks: [(Str, Int)],
  shelters: [(Str, Int)],
  lanes: [(Str, Str, Int, Int)],
) -> Description {
  Description {
    blocks: blocks.map(((name, people)) => BlockEntry { name, people }),
    shelters: shelters.map(((name, size)) => ShelterEntry { name, size }),
    lanes: lanes.map(((from, to, minutes, capacity)) => {
      LaneEntry { name: "{from}-{to}", from, to, minutes, capacity }
    }),
  }
}

pub fn build(
  blocks: [(Str, Int)],
  shelters: [(Str, Int)],
  lanes: [(Str, Str, Int, Int)],
) -> Neighborhood {
  Neighborhood(describe(blocks, shelters, lanes)) catch e { panic("{e.message}") }
}

// The places are elm 0, oak 1, school 2 and park 3.
pub fn hillside() -> Description {
  describe(
    [("elm", 30), ("oak", 20)],
    [("school", 40), ("park", 100)],
    [("elm", "oak", 1, 10), ("oak", "school", 2, 10), ("elm", "park", 4, 5)],
  )
}

pub fn closing(take neighborhood: Neighborhood, closed: [Size] = []) -> Scenario {
  Scenario { neighborhood: Frozen.of(neighborhood), closed: Set.of(closed) }
}

pub fn hillside_closing(closed: [Size]) -> Scenario {
  closing(Neighborhood(hillside()) catch e { panic("{e.message}") }, closed)
}
