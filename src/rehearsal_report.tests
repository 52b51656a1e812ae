import ./drill { CutShort, Finished, TimeLimit }
import ./neighborhood { max_minutes }
import ./samples { build, card, cards_for, checked, closing, crossroads, hillside_closing }
import ./scenario { Scenario }

fn report_on(
  scenario: Scenario,
  entries: [CardEntry] = [],
  time_limit: TimeLimit = max_minutes,
) -> RehearsalReport {
  cards = cards_for(scenario, entries)
  RehearsalReport(rehearsal.run(scenario, cards, time_limit, _ => {}, () => none))
}

fn finished(minutes: Size, sheltered: Size, stranded: Size) -> Outcome {
  :finished(Finished { minutes, sheltered, stranded })
}

fn RehearsalReport.losses(self) -> List<Text> {
  @queues.map(queue => "{queue.lane} {queue.minutes_lost}")
}

// Those waiting, walking, sheltered and stranded.
fn RehearsalReport.counts_in(self, minute: Size) -> (Size, Size, Size, Size) {
  census = @timeline[minute]
  expect census.minute == minute
  (census.waiting, census.walking, census.sheltered, census.stranded)
}

fn nearest_cards() -> List<CardEntry> {
  [card("elm", "school", ["elm-oak", "oak-school"]), card("oak", "school", ["oak-school"])]
}

test "with no cards everyone makes for the school, and ten are turned away" {
  answer = report_on(hillside_closing([]))
  expect answer.cards == nearest_cards()
  expect answer.outcome == finished(14, 50, 0)
  expect answer.shelters == [
    ShelterUse { shelter: "school", people: 40, size: 40 },
    ShelterUse { shelter: "park", people: 10, size: 100 },
  ]

  expect answer.blocks == [
    BlockResult { block: "elm", sheltered: 30, diverted: 10, last_arrival: 14 },
    BlockResult { block: "oak", sheltered: 20, last_arrival: 3 },
  ]

  expect answer.losses() == ["oak-school 40", "elm-oak 30", "elm-park 5"]
  expect answer.counts_in(9) == (5, 5, 40, 0)
}

test "better cards divert nobody, and waiting for a start isn't queuing" {
  answer = report_on(hillside_closing([]), [card("elm", "park"), card("oak", "school", start: 3)])
  expect answer.outcome == finished(9, 50, 0)
  expect answer.blocks.all(block => block.diverted == 0) and answer.blocks[1].last_arrival == 6
  expect answer.losses() == ["elm-park 75", "oak-school 10"]
  expect answer.counts_in(0) == (45, 5, 0, 0)
}

test "those who come back from a closed lane share the way with those still leaving" {
  answer = report_on(hillside_closing([1]))
  expect answer.cards == nearest_cards()
  expect answer.blocks.map(block => block.diverted) == [30, 20]
  expect answer.outcome == finished(17, 50, 0) and answer.blocks[1].last_arrival == 11
  expect answer.losses() == ["elm-oak 220", "elm-park 125"]
}

test "those who are turned away from the last room are stranded from that minute" {
  answer = report_on(hillside_closing([2]))
  expect answer.outcome == finished(6, 40, 10)
  expect answer.counts_in(5) == (0, 10, 40, 0) and answer.counts_in(6) == (0, 0, 40, 10)
  expect answer.blocks[0]
    == BlockResult { block: "elm", sheltered: 20, stranded: 10, diverted: 10, last_arrival: 5 }
}

test "a rehearsal that's cut short counts its walkers as waiting, but its timeline doesn't" {
  answer = report_on(hillside_closing([]), time_limit: 10)
  expect answer.outcome == :cut_short(CutShort {
    reason: :out_of_time,
    minutes_planned: 10,
    sheltered: 40,
    waiting: 10,
    stranded: 0,
  })

  expect answer.timeline.size == 11 and answer.counts_in(10) == (0, 10, 40, 0)
}

test "a block that can reach no room has no card, and is stranded without being diverted" {
  answer = report_on(closing(checked(crossroads())))
  expect answer.cards == [card("a", "east", ["a-east-1"])]
  expect answer.counts_in(0) == (2, 2, 0, 3)
  expect answer.outcome == finished(3, 4, 3)
  expect answer.blocks[1] == BlockResult { block: "lone", stranded: 3 }
  expect answer.losses() == ["a-east-1 2"]
}

test "an empty block isn't listed, and its late start holds nothing up" {
  scenario = closing(build([("a", 0), ("b", 1)], [("s", 1)], [("a", "s", 1, 1), ("b", "s", 1, 1)]))
  answer = report_on(scenario, [card("a", "s", start: 99)])
  expect answer.cards == [card("b", "s", ["b-s"])] and answer.blocks.size == 1
  expect answer.outcome == finished(1, 1, 0)
}
