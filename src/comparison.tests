import ./neighborhood { Minutes }
import ./positions { positions_where }
import ./runs { finished, run_plan, run_rehearsal }
import ./samples { cards_for, hillside_closing, is_drawn_as_shelter, random_scenario }

// It stops once `children` of them have run, counting the baseline.
fn compare(
  baseline: Scenario,
  closures: [Size],
  time_limit: Minutes = 999,
  children: Int = 999,
) -> Comparison {
  var checks = 0
  run(
    baseline,
    none,
    closures,
    (scenario, _, _) => run_plan(scenario, time_limit).outcome,
    () => {
      checks += 1
      checks >= children
    },
  )
}

fn ranked_lanes(comparison: Comparison) -> List<Text> {
  comparison.ranking.map(entry => entry.lane)
}

test "each lane is closed by itself, and the worst comes first" {
  comparison = compare(hillside_closing([]), [0, 1, 2])
  expect comparison.status == :finished
  expect comparison.baseline == finished(5, 50, 0)
  expect comparison.ranking == [
    RankedClosure {
      rank: 1,
      lane: "elm-park",
      minutes: 5,
      sheltered: 40,
      stranded: 10,
      cut_off: 0,
    },
    RankedClosure {
      rank: 2,
      lane: "oak-school",
      minutes: 13,
      sheltered: 50,
      stranded: 0,
      cut_off: 0,
    },
    RankedClosure { rank: 3, lane: "elm-oak", minutes: 9, sheltered: 50, stranded: 0, cut_off: 0 },
  ]
}

test "the baseline's closed lanes stay closed in every child" {
  comparison = compare(hillside_closing([2]), [0, 1])
  expect comparison.ranking.map(entry => (entry.lane, entry.stranded, entry.cut_off))
    == [("oak-school", 50, 50), ("elm-oak", 30, 30)]
}

test "a child that runs out of time is listed apart, and the comparison isn't finished" {
  comparison = compare(hillside_closing([]), [0, 1, 2], time_limit: 9)
  expect comparison.status == :cut_short
  expect ranked_lanes(comparison) == ["elm-park", "elm-oak"]
  expect comparison.cut_short.map(entry => entry.lane) == ["oak-school"]
}

test "a comparison that's stopped keeps what it has, and starts no more" {
  comparison = compare(hillside_closing([]), [1, 2, 0], children: 2)
  expect comparison.status == :cut_short
  expect ranked_lanes(comparison) == ["oak-school"]
  expect comparison.not_started == ["elm-park", "elm-oak"]
}

test "a rank is one more than the number of worse closures, and the untried are the last" (
  seed: u32,
  time_limit: u8,
  children: u8,
) {
  baseline = random_scenario(seed)
  lanes = baseline.neighborhood.lanes
  closures = open_lanes(baseline).reversed()
  comparison = compare(baseline, closures, time_limit, 1 + Int(children))
  for entry in comparison.ranking {
    worse = comparison.ranking.count(
      other => (other.stranded, other.cut_off, other.minutes)
        > (entry.stranded, entry.cut_off, entry.minutes)
    )
    expect entry.rank == 1 + worse
    expect entry.cut_off == count_cut_off(baseline, entry.lane)
  }

  untried = closures[min(Int(children), closures.size)..]
  expect comparison.not_started == untried.map(lane => lanes[lane].name)
}

// Spreads out from the shelters along the open lanes, and counts whoever isn't reached.
fn count_cut_off(baseline: Scenario, closure: Str) -> Int {
  neighborhood = baseline.neighborhood
  var is_reached = neighborhood.places.map(is_drawn_as_shelter)
  for _ in neighborhood.places {
    for number, lane in neighborhood.lanes {
      if baseline.closed.has(number) or lane.name == closure { continue }
      if is_reached[lane.from] or is_reached[lane.to] {
        is_reached[lane.from] = true
        is_reached[lane.to] = true
      }
    }
  }

  var cut_off = 0
  for number, place in neighborhood.places {
    if not is_reached[number] { cut_off += place.people }
  }

  cut_off
}

fn open_lanes(scenario: Scenario) -> List<Size> {
  positions_where(scenario.neighborhood.lanes.size, lane => not scenario.closed.has(lane))
}

fn compare_rehearsals(baseline: Scenario) -> Comparison {
  run(
    baseline,
    cards_for(baseline),
    open_lanes(baseline),
    (scenario, _, _) => run_rehearsal(scenario).outcome,
    () => false,
  )
}

test "of two closures that strand as many, the one that cuts more people off ranks ahead" {
  set_time_limit(120s)
  has_cards = each(false, true)
  for seed in 0..500 {
    baseline = random_scenario(u32(seed))
    comparison = if has_cards {
      compare_rehearsals(baseline)
    } else {
      compare(baseline, open_lanes(baseline))
    }

    entries = comparison.ranking.map(entry => (entry, count_cut_off(baseline, entry.lane)))
    for (a, cut_off_by_a) in entries {
      expect a.cut_off == cut_off_by_a
      for (b, cut_off_by_b) in entries {
        if a.stranded == b.stranded and cut_off_by_a > cut_off_by_b { expect a.rank < b.rank }
      }
    }
  }
}
