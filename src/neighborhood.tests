import ./samples { describe, hillside }

fn mistake_in(description: Description) -> Text {
  _ = Neighborhood(description) catch e { return e.message }
  "none"
}

test "blocks and then shelters are numbered, and lanes join those numbers" {
  neighborhood = Neighborhood(hillside())
  expect neighborhood.population() == 50
  expect neighborhood.room() == 140
  expect neighborhood.lanes[2] == Lane { name: "elm-park", from: 0, to: 3, minutes: 4, capacity: 5 }
}

test "a description that makes no sense is refused" {
  expect mistake_in(describe([("a", 1)], [("a", 1)], [])) == "two places are named 'a'"
  expect mistake_in(describe([("a", 1)], [], [("a", "b", 1, 1)]))
    == "no block or shelter is named 'b'"
  expect mistake_in(describe([("a", 1)], [], [("a", "a", 1, 1)]))
    == "lane 'a-a' ends where it starts"
  expect mistake_in(describe([("a", 1)], [("b", 1)], [("a", "b", 1, 1), ("a", "b", 2, 2)]))
    == "two lanes are named 'a-b'"
}

test "each quota can be reached, but not passed" {
  blocks = List.filled_by(max_blocks, i => BlockEntry { name: "b{i}", people: 100 })
  shelters = List.filled_by(max_shelters, i => ShelterEntry { name: "s{i}", size: 1 })
  lanes = List.filled_by(max_lanes, i => {
    LaneEntry { name: "l{i}", from: "b0", to: "s0", minutes: 1, capacity: 1 }
  })

  full = Description { blocks, shelters, lanes }
  expect mistake_in(full) == "none"
  expect mistake_in(describe([("a", max_people), ("b", 1)], [], []))
    == "there can be at most 100000 people"
  expect mistake_in(Description { ..full, blocks: blocks + [BlockEntry { name: "b", people: 0 }] })
    == "there can be at most 1000 blocks"
  expect mistake_in(Description { ..full, shelters: shelters + [shelters[0]] })
    == "there can be at most 100 shelters"
  expect mistake_in(Description { ..full, lanes: lanes + [lanes[0]] })
    == "there can be at most 2000 lanes"
}

test "lanes are found by name, each once" {
  neighborhood = Neighborhood(hillside())
  expect neighborhood.find_lanes(["elm-park", "elm-oak"]) == [2, 0]
  expect neighborhood.find_lanes(["elm"]) fails Mistake { message: "no lane is named 'elm'" }
  expect neighborhood.find_lanes(["elm-oak", "elm-oak"]) fails Mistake { .. }
}
