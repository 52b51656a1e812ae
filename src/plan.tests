import sim
import tasks
import ./safety { Leg }
import ./samples { hillside_closing }

fn from_oak(start: u32) -> Group {
  Group { people: 10, legs: [Leg { lane: 1, from: 1, to: 2, start, end: start + 2 }] }
}

// These people leave in minute 0, and may have to wait at oak.
fn from_elm(leaves_oak: u32) -> Group {
  first = Leg { lane: 0, from: 0, to: 1, start: 0, end: 1 }
  Group { people: 4, legs: [first, from_oak(leaves_oak).legs[0]] }
}

fn counts(census: Census) -> List<Int> {
  [census.waiting, census.walking, census.sheltered, census.stranded]
}

test "people are walking while they're in a lane, and waiting before and between lanes" {
  plan = Plan(hillside_closing([2]), [from_oak(1), from_elm(2)])
  expect plan.timeline(4).map(counts)
    == [[36, 4, 0, 10], [30, 10, 0, 10], [26, 14, 0, 10], [26, 4, 10, 10], [26, 0, 14, 10]]
}

test "a plan only finishes if it shelters everyone who isn't stranded" {
  elm_cut_off = hillside_closing([0, 2])
  expect Plan(elm_cut_off, [from_oak(0)]).finishing_minute() is none
  expect Plan(elm_cut_off, [from_oak(3), from_oak(0)]).finishing_minute() == 5
  expect Plan(hillside_closing([1, 2]), []).finishing_minute() == 0
}

test "an unsafe plan can't be made" {
  sim.allow_panics(1)
  expect tasks.isolated(
    () => Plan(hillside_closing([1]), [from_oak(0)]).stranded
  ) fails tasks.StopReport { .. }
}
