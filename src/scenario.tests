import ./samples { build, closing, hillside_closing }

test "nobody is stranded while every block can reach enough room" {
  expect hillside_closing([]).areas() == [Area { places: [0, 1, 2, 3], people: 50, room: 140 }]
  expect hillside_closing([each(0, 1)]).stranded() == 0
}

test "people are stranded when the shelters that they can reach are too small" {
  expect hillside_closing([2]).areas()
    == [Area { places: [0, 1, 2], people: 50, room: 40 }, Area { places: [3], room: 100 }]
  expect hillside_closing([2]).stranded() == 10
}

test "a block that's cut off is stranded, however much room there is elsewhere" {
  expect hillside_closing([0, 1]).stranded() == 20
}

test "an empty neighborhood strands nobody" { expect closing(build([], [], [])).stranded() == 0 }

test "those who can reach a shelter aren't cut off, even if it's too small or of size 0" {
  expect hillside_closing([2]).cut_off() == 0
  expect hillside_closing([0, 1]).cut_off() == 20
  expect closing(build([("a", 5), ("b", 7)], [("s", 0)], [("a", "s", 1, 1)])).cut_off() == 7
}
