import ./samples { build, closing, hillside_closing }

fn lanes_of(signposts: [Signpost?]) -> List<Size?> { signposts.map(signpost => signpost?.lane) }

test "each place points down the shortest walk to its nearest shelter" {
  expect toward(hillside_closing([]), [2, 3]) == [
    Signpost { shelter: 2, minutes: 3, lane: 0 },
    Signpost { shelter: 2, minutes: 2, lane: 1 },
    Signpost { shelter: 2, minutes: 0, lane: none },
    Signpost { shelter: 3, minutes: 0, lane: none },
  ]
}

test "a walk may take a lane backward, and may start at another shelter" {
  expect lanes_of(toward(hillside_closing([]), [3])) == [2, 0, 1, none]
}

test "no walk uses a closed lane" {
  signposts = toward(hillside_closing([0]), [3])
  expect signposts.map(signpost => signpost?.minutes) == [4, none, none, 0]
  expect toward(hillside_closing([]), []) == [none, none, none, none]
}

test "a tie goes to the first shelter, even if the other has the first lane" {
  neighborhood = build(
    [("a", 1), ("b", 0)],
    [("east", 1), ("west", 1)],
    [("a", "west", 3, 1), ("a", "b", 1, 1), ("b", "east", 2, 1)],
  )

  expect toward(closing(neighborhood), each([2, 3], [3, 2]))[0]
    == Signpost { shelter: 2, minutes: 3, lane: 1 }
}

test "a tie between walks goes to the first lane out of each place" {
  neighborhood = build(
    [("a", 1), ("b", 0), ("c", 0)],
    [("s", 1)],
    [("c", "s", 1, 1), ("a", "b", 1, 1), ("a", "c", 2, 1), ("s", "b", 2, 1), ("b", "s", 2, 1)],
  )

  expect lanes_of(toward(closing(neighborhood), [3])) == [1, 3, 0, none]
}
