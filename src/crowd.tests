import sim
import tasks
import ./cards { CardEntry }
import ./samples { build, card, cards_for, checked, closing, crossroads, hillside_closing }

fn crowd_in(scenario: Scenario, entries: [CardEntry] = []) -> Crowd {
  Crowd(scenario, cards_for(scenario, entries))
}

fn Crowd.counts(self) -> (Size, Size, Size, Size) {
  census = @census()
  (census.waiting, census.walking, census.sheltered, census.stranded)
}

test "everyone begins at home, and those with no card are stranded" {
  expect crowd_in(closing(checked(crossroads()))).counts() == (4, 0, 0, 3)
}

test "a lane takes its capacity in each minute, from both ends together" {
  var crowd = crowd_in(hillside_closing([]), [card("oak", "park")])
  expect crowd.enter(0, 0) == 20
  expect crowd.enter(1, 0) == 20
  expect crowd.counts() == (40, 10, 0, 0)

  crowd.begin_next_minute()
  expect crowd.counts() == (50, 0, 0, 0)
  expect crowd.enter(1, 0) == 10
}

test "a party is diverted by a closed lane only once it gets there" {
  var crowd = crowd_in(hillside_closing([1]))
  crowd.divert_if_blocked(0)
  crowd.divert_if_blocked(1)
  _ = crowd.enter(0, 0)
  crowd.begin_next_minute()
  crowd.divert_if_blocked(2)
  expect crowd.parties.map(party => (party.home, party.people, party.is_diverted))
    == [(0, 20, false), (1, 20, true), (0, 10, true)]
}

test "a shelter takes in those who fit, and only the rest are diverted" {
  var crowd = crowd_in(closing(build([("a", 5)], [("s", 3)], [("a", "s", 1, 9)])))
  crowd.seek_shelter(0)
  expect crowd.enter(0, 0) == 0
  crowd.begin_next_minute()
  crowd.seek_shelter(0)
  expect crowd.parties.map(party => (party.people, party.is_diverted)) == [(2, true), (3, false)]
  expect crowd.room_at(1) == 0

  crowd.strand(0)
  expect crowd.counts() == (0, 0, 3, 2)
}

type Slip = closed_lane | off_the_card | before_the_start | stranded_on_the_card

test "a move that would break a rule isn't made" {
  sim.allow_panics(1)
  slip = each(Slip.all)
  expect tasks.isolated(() => {
    var crowd = crowd_in(hillside_closing([0]), [card("oak", "school", start: 1)])
    match slip {
      :closed_lane => _ = crowd.enter(0, 0)
      :off_the_card => _ = crowd.enter(0, 2)
      :before_the_start => _ = crowd.enter(1, 1)
      :stranded_on_the_card => crowd.strand(0)
    }
  }) fails tasks.StopReport { .. }
}

test "people who aren't diverted can't go in after the minute that their walk ended" {
  sim.allow_panics(1)
  scenario = closing(build([("a", 5)], [("s", 9), ("t", 9)], [("a", "s", 1, 9), ("a", "t", 1, 9)]))
  backup: Text? = each(none, "t")
  expect tasks.isolated(() => {
    var crowd = crowd_in(scenario, [card("a", "s", backup: backup)])
    _ = crowd.enter(0, 0)
    crowd.begin_next_minute()
    crowd.begin_next_minute()
    crowd.seek_shelter(0)
  }) fails tasks.StopReport { .. }
}
