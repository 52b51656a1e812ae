// Tries each closure in turn, and reports which matters most.
import json { Json }
import ./cards { Cards }
import ./outcome { Finished, Outcome }
import ./planned_drill
import ./ranking { Trial }
import ./rehearsal
import ./scenario { Scenario, cuts_off }

pub type Status = finished | cut_short

// Each closure is in exactly one of the three lists.
pub data Comparison is Json {
  status: Status,
  baseline: Outcome,
  ranking: List<RankedClosure>,
  cut_short: List<UnrankedClosure>,
  not_started: List<Text>,
}

pub data RankedClosure {
  rank: Size,
  lane: Text,
  minutes: Size,
  sheltered: Size,
  stranded: Size,
  cut_off: Size,
}

pub data UnrankedClosure { lane: Text, outcome: Outcome }

// `run_child` is given a scenario, the cards, and the lane that it adds to the closed ones, which
// is none for the baseline. It can't just capture the cards, since the claims have to know that
// they're these.
//
// Children run one at a time, so a comparison needs only one scenario's memory, and one that's
// stopped early has as many whole results as it could.
pub fn run<E>(
  baseline: Scenario,
  cards: Cards?,
  closures: [Size],
  run_child: fn(Scenario, Cards?, Size?) -> Outcome fails E,
  should_stop: fn() -> Bool,
) -> Comparison fails E {
  // A comparison is only finished if all of its children are.
  claim if succeeds {
    (result.status is :finished)
      == (result.baseline is :finished(_) and result.ranking.size == closures.size)
  }

  claim if succeeds {
    result.ranking.size + result.cut_short.size + result.not_started.size == closures.size
  }

  claim if succeeds { is_true_of(result.baseline, baseline, cards) }

  // Each entry has a closure's name, and the figures of the drill with that lane closed too. Only a
  // drill that finished is ranked.
  claim if succeeds {
    every entry in result.ranking {
      closures.any(lane => is_ranked_entry_for(baseline, cards, lane, entry))
    }
  }

  claim if succeeds {
    every entry in result.cut_short {
      closures.any(lane => is_unranked_entry_for(baseline, cards, lane, entry))
    }
  }

  // No closure is left out.
  claim if succeeds {
    every lane in closures { mentions(result, name_of(baseline, lane)) }
  }

  // The worst comes first.
  claim if succeeds { is_in_order_of_harm(result.ranking) }

  baseline_outcome = run_child(baseline, cards, none)
  var trials = List<Trial>()
  for i, lane in closures {
    invariant trials.size == i
    invariant every j, trial in trials {
      trial.lane == closures[j]
        and is_outcome_of_closing(baseline, cards, trial.lane, trial.outcome)
        and is_cut_off_by_closing(baseline, trial.lane, trial.cut_off)
    }

    if should_stop() { break }
    child = baseline.also_closing(lane)
    trials.push(Trial { lane, cut_off: child.cut_off(), outcome: run_child(child, cards, lane) })
  }

  lanes = baseline.neighborhood.lanes
  order = ranking.rank(trials)
  is_whole = baseline_outcome is :finished(_) and order.ranked.size == closures.size
  Comparison {
    status: if is_whole { :finished } else { :cut_short },
    baseline: baseline_outcome,
    ranking: order.ranked.map(entry => RankedClosure {
      rank: entry.rank,
      lane: lanes[entry.lane].name,
      minutes: entry.finished.minutes,
      sheltered: entry.finished.sheltered,
      stranded: entry.finished.stranded,
      cut_off: entry.cut_off,
    }),
    cut_short: order.cut_short.map(trial => UnrankedClosure {
      lane: lanes[trial.lane].name,
      outcome: trial.outcome,
    }),
    not_started: closures[trials.size..].map(lane => lanes[lane].name),
  }
}

// The outcome is that of rehearsing these cards, or of a plan if there are none.
pub spec fn is_true_of(outcome: Outcome, scenario: Scenario, cards: Cards?) -> Bool {
  match cards {
    some(given) => rehearsal.is_true_of(outcome, scenario, given)
    none => planned_drill.is_true_of(outcome, scenario)
  }
}

spec fn name_of(scenario: Scenario, lane: Size) -> Text? {
  scenario.neighborhood.lanes.get(lane)?.name
}

// The child is the baseline with this lane closed too, and nothing else changed.
spec fn also_closes(child: Scenario, baseline: Scenario, lane: Size) -> Bool {
  identical(child.neighborhood, baseline.neighborhood) and every other: Size {
    child.closed.has(other) == (other == lane or baseline.closed.has(other))
  }
}

spec fn is_cut_off_by_closing(baseline: Scenario, lane: Size, count: Size) -> Bool {
  opaque
  any child: Scenario {
    also_closes(child, baseline, lane) and cuts_off(child, count)
  }
}

spec fn is_outcome_of_closing(
  baseline: Scenario,
  cards: Cards?,
  lane: Size,
  outcome: Outcome,
) -> Bool {
  opaque
  any child: Scenario {
    also_closes(child, baseline, lane) and is_true_of(outcome, child, cards)
  }
}

spec fn is_ranked_entry_for(
  baseline: Scenario,
  cards: Cards?,
  lane: Size,
  entry: RankedClosure,
) -> Bool {
  figures = Finished {
    minutes: entry.minutes,
    sheltered: entry.sheltered,
    stranded: entry.stranded,
  }

  name_of(baseline, lane) == entry.lane
    and is_outcome_of_closing(baseline, cards, lane, :finished(figures))
    and is_cut_off_by_closing(baseline, lane, entry.cut_off)
}

spec fn is_unranked_entry_for(
  baseline: Scenario,
  cards: Cards?,
  lane: Size,
  entry: UnrankedClosure,
) -> Bool {
  name_of(baseline, lane) == entry.lane
    and entry.outcome is :cut_short(_)
    and is_outcome_of_closing(baseline, cards, lane, entry.outcome)
}

spec fn mentions(comparison: Comparison, name: Text?) -> Bool {
  comparison.ranking.any(entry => name == entry.lane)
    or comparison.cut_short.any(entry => name == entry.lane)
    or comparison.not_started.any(lane => name == lane)
}

spec fn is_in_order_of_harm(entries: [RankedClosure]) -> Bool {
  (every i in 1..entries.size { entries[i - 1].rank <= entries[i].rank })
    and every a in entries, b in entries {
      (a.rank < b.rank) == ((a.stranded, a.cut_off, a.minutes) > (b.stranded, b.cut_off, b.minutes))
    }
}
