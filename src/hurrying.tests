import ./samples { build, closing }

// Each group is its people, and the minutes in which they enter a-b and b-s.
fn hurried(given: [(Size, Size, Size)]) -> List<(Size, Size, Size)> {
  scenario = closing(build([("a", 9), ("b", 0)], [("s", 9)], [("a", "b", 2, 9), ("b", "s", 1, 3)]))
  ways = Traffic(scenario).ways
  var groups = given.map(((people, first, second)) => Group {
    people,
    legs: [ways[0].leg(first), ways[2].leg(second)],
  })

  var traffic = Traffic.of(scenario, 30, groups)
  while move_some_up(edit traffic, edit groups) {}
  groups.map(group => (group.people, group.departure(), Size(group.legs[1].start)))
}

test "those who move up do their waiting at home" {
  expect hurried([(3, 0, 2), (3, 0, 20)]) == [(3, 0, 2), (3, 1, 3)]
}

test "a group is split if only some of it fits" {
  expect hurried([(2, 0, 2), (3, 9, 11)]) == [(2, 0, 2), (1, 0, 2), (2, 1, 3)]
}
