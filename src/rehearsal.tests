import ./neighborhood { max_minutes }
import ./runs { finished, out_of_time, run_rehearsal }
import ./samples { build, card, cards_for, closing, hillside_closing }

test "those who are turned away walk back to a shelter that has room" {
  rehearsal = run_rehearsal(hillside_closing([]))
  expect rehearsal.outcome == finished(14, 50, 0)
  expect rehearsal.minutes_lost == [30, 40, 5]
}

test "each minute is announced, and nobody is stranded until they're turned away" {
  scenario = hillside_closing([2])
  var heard = List<(Int, Int, Int, Int)>()
  rehearsal = run(
    scenario,
    cards_for(scenario),
    max_minutes,
    now => heard.push((now.minute, now.sheltered, now.remaining, now.stranded)),
    () => none,
  )

  expect rehearsal.outcome == finished(6, 40, 10)
  expect heard.map(now => now.1) == [0, 0, 10, 20, 30, 40, 40]
  expect heard[5..] == [(5, 40, 10, 0), (6, 40, 0, 10)]
}

test "a time limit cuts a rehearsal short, unless it's just enough" {
  expect run_rehearsal(hillside_closing([]), time_limit: 14).outcome == finished(14, 50, 0)
  expect run_rehearsal(hillside_closing([]), time_limit: 13).outcome
    == out_of_time(13, sheltered: 45, waiting: 5, stranded: 0)
}

test "an interruption stops a rehearsal between minutes, unless it has finished" {
  scenario = hillside_closing([])
  expect run(scenario, cards_for(scenario), max_minutes, _ => {}, () => :canceled).outcome
    is :cut_short(CutShort { reason: :canceled, minutes_planned: 0, waiting: 50, .. })

  hopeless = hillside_closing([0, 1, 2])
  expect run(hopeless, cards_for(hopeless), max_minutes, _ => {}, () => :canceled).outcome
    == finished(0, 0, 50)
}

test "nobody learns of a closure before their start, even if it's the last minute" {
  scenario = closing(build([("a", 1)], [("s", 1)], [("a", "s", 1, 1)]), [0])
  expect run_rehearsal(scenario, [card("a", "s", start: 1_440)]).outcome == finished(1_440, 0, 1)
}

test "people on their card walk past a shelter that has room" {
  scenario = closing(build([("a", 2)], [("s", 9), ("t", 9)], [("a", "s", 1, 9), ("s", "t", 1, 9)]))
  expect run_rehearsal(scenario, [card("a", "t")]).crowd.guests == [0, 0, 2]
}

test "an empty neighborhood is finished in minute 0" {
  expect run_rehearsal(closing(build([], [], []))).outcome == finished(0, 0, 0)
}
