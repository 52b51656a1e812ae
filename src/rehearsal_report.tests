import ./neighborhood { Minutes, max_minutes }
import ./runs { finished, out_of_time, run_rehearsal }
import ./samples { build, card, checked, closing, crossroads, hillside_closing, wider_hillside }
import ./scenario { Scenario }

fn report_on(
  scenario: Scenario,
  entries: [CardEntry] = [],
  time_limit: Minutes = max_minutes,
) -> RehearsalReport {
  RehearsalReport(run_rehearsal(scenario, entries, time_limit))
}

fn RehearsalReport.losses(self) -> List<Text> {
  @queues.map(queue => "{queue.lane} {queue.minutes_lost}")
}

// Those waiting, walking, sheltered and stranded.
fn RehearsalReport.counts_in(self, minute: Size) -> (Size, Size, Size, Size) {
  census = @timeline[minute]
  expect census.minute == minute
  (census.waiting, census.walking, census.sheltered, census.stranded)
}

fn nearest_cards() -> List<CardEntry> {
  [card("elm", "school", ["elm-oak", "oak-school"]), card("oak", "school", ["oak-school"])]
}

test "with no cards everyone makes for the school, and ten are turned away" {
  answer = report_on(hillside_closing([]))
  expect answer.cards == nearest_cards()
  expect answer.outcome == finished(14, 50, 0)
  expect answer.shelters == [
    ShelterUse { shelter: "school", people: 40, size: 40 },
    ShelterUse { shelter: "park", people: 10, size: 100 },
  ]

  expect answer.blocks == [
    BlockResult { block: "elm", sheltered: 30, diverted: 10, last_arrival: 14 },
    BlockResult { block: "oak", sheltered: 20, last_arrival: 3 },
  ]

  expect answer.losses() == ["oak-school 40", "elm-oak 30", "elm-park 5"]
  expect answer.counts_in(9) == (5, 5, 40, 0)
}

test "better cards divert nobody, and waiting for a start isn't queuing" {
  answer = report_on(hillside_closing([]), [card("elm", "park"), card("oak", "school", start: 3)])
  expect answer.outcome == finished(9, 50, 0)
  expect answer.blocks.all(block => block.diverted == 0) and answer.blocks[1].last_arrival == 6
  expect answer.losses() == ["elm-park 75", "oak-school 10"]
  expect answer.counts_in(0) == (45, 5, 0, 0)
}

test "those who come back from a closed lane share the way with those still leaving" {
  answer = report_on(hillside_closing([1]))
  expect answer.cards == nearest_cards()
  expect answer.blocks.map(block => block.diverted) == [30, 20]
  expect answer.outcome == finished(17, 50, 0) and answer.blocks[1].last_arrival == 11
  expect answer.losses() == ["elm-oak 220", "elm-park 125"]
}

test "those who are turned away from the last room are stranded from that minute" {
  answer = report_on(hillside_closing([2]))
  expect answer.outcome == finished(6, 40, 10)
  expect answer.counts_in(5) == (0, 10, 40, 0) and answer.counts_in(6) == (0, 0, 40, 10)
  expect answer.blocks[0]
    == BlockResult { block: "elm", sheltered: 20, stranded: 10, diverted: 10, last_arrival: 5 }
}

test "a rehearsal that's cut short counts its walkers as waiting, but its timeline doesn't" {
  answer = report_on(hillside_closing([]), time_limit: 10)
  expect answer.outcome == out_of_time(10, sheltered: 40, waiting: 10, stranded: 0)

  expect answer.timeline.size == 11 and answer.counts_in(10) == (0, 10, 40, 0)
}

test "a block that can reach no room has no card, and is stranded without being diverted" {
  answer = report_on(closing(checked(crossroads())))
  expect answer.cards == [card("a", "east", ["a-east-1"])]
  expect answer.counts_in(0) == (2, 2, 0, 3)
  expect answer.outcome == finished(3, 4, 3)
  expect answer.blocks[1] == BlockResult { block: "lone", stranded: 3 }
  expect answer.losses() == ["a-east-1 2"]
}

test "an empty block isn't listed, and its late start holds nothing up" {
  scenario = closing(build([("a", 0), ("b", 1)], [("s", 1)], [("a", "s", 1, 1), ("b", "s", 1, 1)]))
  answer = report_on(scenario, [card("a", "s", start: 99)])
  expect answer.cards == [card("b", "s", ["b-s"])] and answer.blocks.size == 1
  expect answer.outcome == finished(1, 1, 0)
}

// Its lanes are elm-oak 0, oak-school 1, elm-park 2, school-clinic 3 and ash-clinic 4.
fn wider_closing(closed: [Size]) -> Scenario { closing(checked(wider_hillside()), closed) }

fn RehearsalReport.guests(self) -> List<Int> { @shelters.map(shelter => Int(shelter.people)) }

// How many of each block were diverted, and its last arrival.
fn RehearsalReport.detours(self) -> List<(Size, Size?)> {
  @blocks.map(block => (block.diverted, block.last_arrival))
}

test "those who are turned away go to their backup, and leave the nearest room to others" {
  answer = report_on(wider_closing([]), [
    card("elm", "school", backup: "park"),
    card("ash", "clinic", start: 6),
  ])

  expect answer.outcome == finished(14, 70, 0) and answer.guests() == [40, 10, 20]
  expect answer.detours() == [(10, 14), (0, 3), (0, 8)]
  expect answer.cards.map(entry => entry.backup) == ["park", none, none]
}

test "without a backup, those who are turned away take the room that another block counts on" {
  answer = report_on(wider_closing([]), [card("elm", "school"), card("ash", "clinic", start: 6)])
  expect answer.outcome == finished(16, 70, 0)
  expect answer.detours() == [(10, 7), (0, 3), (5, 16)]
}

test "those who are diverted at home walk past a shelter to their backup" {
  answer = report_on(wider_closing([0]), [
    card("elm", "park"),
    card("oak", "park", backup: "clinic"),
    card("ash", "school"),
  ])

  expect answer.outcome == finished(9, 70, 0) and answer.guests() == [20, 30, 20]
  expect answer.detours() == [(0, 9), (20, 6), (0, 5)]
  expect answer.losses() == ["elm-park 75", "school-clinic 50", "oak-school 10"]
}

test "those who are diverted outside a shelter go in only if it's their backup" {
  answer = report_on(wider_closing([3]), [
    card("elm", "park"),
    card("oak", "clinic", backup: "park"),
    card("ash", "school", backup: "clinic"),
  ])

  expect answer.outcome == finished(13, 70, 0) and answer.guests() == [0, 50, 20]
  expect answer.detours() == [(0, 9), (20, 13), (20, 2)]
  expect answer.losses() == ["elm-park 115", "oak-school 10"]
}

test "if nobody is diverted, backups change only the answer's cards" {
  var answer = report_on(wider_closing([]), [
    card("elm", "park", backup: "school"),
    card("oak", "school", backup: "park"),
  ])

  expect answer.outcome == finished(9, 70, 0) and answer.blocks.all(block => block.diverted == 0)
  for edit entry in answer.cards { entry.backup = none }
  expect answer == report_on(wider_closing([]), [card("elm", "park"), card("oak", "school")])
}

// Lane 0 leads to the card's shelter. The backup is past another shelter, down the narrow lane 2.
fn past_a_shelter(backup_size: Int, near_size: Int, closed: [Size]) -> RehearsalReport {
  neighborhood = build(
    [("a", 5)],
    [("own", 9), ("near", near_size), ("backup", backup_size)],
    [("a", "own", 1, 9), ("a", "near", 1, 9), ("near", "backup", 2, 1)],
  )

  report_on(closing(neighborhood, closed), [card("a", "own", backup: "backup")])
}

test "a backup that's cut off, or never had room, gives way to the nearest shelter" {
  answer = each(past_a_shelter(9, 9, [0, 2]), past_a_shelter(0, 9, [0]))
  expect answer.outcome == finished(1, 5, 0) and answer.guests() == [0, 5, 0]
}

test "when a backup fills, those who are queuing for it go into the shelter where they stand" {
  // The first fills it in minute 3. The second is in the lane by then, and has to walk back.
  answer = past_a_shelter(1, 9, [0])
  expect answer.counts_in(2) == (3, 2, 0, 0) and answer.counts_in(3) == (0, 1, 4, 0)
  expect answer.outcome == finished(6, 5, 0) and answer.guests() == [0, 4, 1]
}

test "those whose backup fills are stranded only once there's no other room" {
  answer = past_a_shelter(1, 2, [0])
  expect answer.counts_in(3) == (0, 1, 3, 1)
  expect answer.outcome == finished(4, 3, 2)
}

test "one backup that fills can fill another, and each block's last arrival is when it went in" {
  // Both blocks stand outside a shelter from minute 1, behind a queue. In minute 3, c fills the
  // backup of a, whose people then fill the backup of b.
  neighborhood = build(
    [("queue-x", 9), ("queue-y", 9), ("a", 1), ("b", 1), ("c", 1)],
    [("own", 0), ("x", 1), ("y", 1), ("z", 1), ("far", 99)],
    [
      ("a", "own", 9, 1),
      ("b", "own", 9, 1),
      ("a", "x", 1, 1),
      ("b", "y", 1, 1),
      ("c", "z", 3, 1),
      ("queue-x", "x", 1, 9),
      ("queue-y", "y", 1, 9),
      ("x", "z", 9, 1),
      ("y", "x", 9, 1),
      ("z", "far", 1, 9),
    ],
  )

  answer = report_on(closing(neighborhood, [0, 1]), [
    card("queue-x", "far"),
    card("queue-y", "far"),
    card("a", "own", backup: "z"),
    card("b", "own", backup: "x"),
  ])

  expect answer.timeline[2].sheltered == 0
  expect answer.detours()[2..] == [(1, 3), (1, 3), (0, 3)]
}
