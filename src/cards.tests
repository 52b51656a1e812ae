import ./neighborhood { Description }
import ./samples { card, checked, crossroads, hillside }

fn filled(description: Description, entries: [CardEntry]) -> List<Card?> {
  fill_in(Frozen.of(checked(description)), entries).value
}

fn mistake_in(description: Description, entries: [CardEntry]) -> Text {
  _ = filled(description, entries) catch e { return e.message }
  "none"
}

test "a block with no card gets the shortest walk to the nearest shelter" {
  expect filled(hillside(), []) == [
    Card { shelter: 2, lanes: [0, 1], start: 0 },
    Card { shelter: 2, lanes: [1], start: 0 },
    none,
    none,
  ]
}

test "a block with no card isn't sent to a shelter of size 0, even if it can reach no other" {
  expect filled(crossroads(), [])[..2] == [Card { shelter: 3, lanes: [2], start: 0 }, none]
}

test "a card keeps its shelter, start and lanes, and without lanes takes the shortest walk" {
  expect filled(hillside(), [card("oak", "park", start: 3)])[..2]
    == [Card { shelter: 2, lanes: [0, 1], start: 0 }, Card { shelter: 3, lanes: [0, 2], start: 3 }]

  expect filled(crossroads(), [card("a", "east", ["a-east-2"], 1_440)])[0]
    == Card { shelter: 3, lanes: [3], start: 1_440 }
  expect filled(crossroads(), [card("a", "shut")])[0] == Card { shelter: 2, lanes: [0], start: 0 }
}

test "a card keeps its backup, even one of size 0, and no backup is filled in" {
  given = card("elm", "school", each(none, ["elm-oak", "oak-school"]), backup: "park")
  expect filled(hillside(), [given])[..2] == [
    Card { shelter: 2, lanes: [0, 1], start: 0, backup: 3 },
    Card { shelter: 2, lanes: [1], start: 0, backup: none },
  ]

  expect filled(crossroads(), [card("a", "east", backup: "shut")])[0]?.backup == 2
}

fn hillside_mistake(entries: [CardEntry]) -> Text {
  mistake_in(hillside(), entries).strip_prefix("the card for 'elm' is wrong: ") else "unnamed"
}

test hillside_mistake {
  [card("elm", "park"), card("elm", "park")]                => "the block already has a card"
  [card("elm", "oak")]                                      => "no shelter is named 'oak'"
  [card("elm", "")]                                         => "no shelter is named ''"
  [card("elm", "park", ["elm-ash"])]                        => "no lane is named 'elm-ash'"
  [card("elm", "school", ["elm-park"])]                     => "its lanes don't lead to 'school'"
  [card("elm", "park", [])]                                 => "its lanes don't lead to 'park'"
  [card("elm", "school", ["oak-school"])]                   => "lane 'oak-school' doesn't start at 'elm'"
  [card("elm", "park", ["elm-oak", "elm-oak", "elm-park"])] => "it visits 'elm' twice"
  [card("elm", "school", backup: "school")]                 => "its backup is its own shelter"
  [card("elm", "park", ["elm-park"], backup: "park")]       => "its backup is its own shelter"
  [card("elm", "school", backup: "oak")]                    => "no shelter is named 'oak'"
  [card("elm", "school", backup: "")]                       => "no shelter is named ''"
}

test "a card's block has to be a block, and has to have a way to its shelter" {
  name = each("ash", "park")
  expect mistake_in(hillside(), [card(name, "park")])
    == "the card for '{name}' is wrong: there's no such block"
  expect mistake_in(crossroads(), [card("lone", "east")])
    == "the card for 'lone' is wrong: no walk leads to 'east'"
}

test "a card can't pass its shelter and come back to it" {
  expect mistake_in(crossroads(), [card("a", "east", ["a-east-1", "a-east-2", "a-east-1"])])
    == "the card for 'a' is wrong: it visits 'a' twice"
}
