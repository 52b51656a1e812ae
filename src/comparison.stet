// Tries each closure in turn, and reports which matters most.
import json { Json }
import ./drill { Finished, Outcome, is_true_of }
import ./ranking { Trial }
import ./scenario { Scenario }

pub type Status = finished | cut_short

// Each closure is in exactly one of the three lists.
pub data Comparison is Json {
  status: Status,
  baseline: Outcome,
  ranking: List<RankedClosure>,
  cut_short: List<UnrankedClosure>,
  not_started: List<Text>,
}

pub data RankedClosure { rank: Size, lane: Text, minutes: Size, sheltered: Size, stranded: Size }
pub data UnrankedClosure { lane: Text, outcome: Outcome }

// `run_child` is given a scenario and the lane that it adds to the closed ones, which is none for
// the baseline. Children run one at a time, so a comparison needs only one scenario's memory, and
// one that's stopped early has as many whole results as it could.
pub fn run<E>(
  baseline: Scenario,
  closures: [Size],
  run_child: fn(Scenario, Size?) -> Outcome fails E,
  should_stop: fn() -> Bool,
) -> Comparison fails E {
  // A comparison is only finished if all of its children are.
  claim if succeeds {
    (result.status is :finished)
      == (result.baseline is :finished(_) and result.ranking.size == closures.size)
  }

  claim if succeeds {
    result.ranking.size + result.cut_short.size + result.not_started.size == closures.size
  }

  claim if succeeds { is_true_of(result.baseline, baseline) }

  // Each entry has a closure's name, and the figures of the drill with that lane closed too. Only a
  // drill that finished is ranked.
  claim if succeeds {
    every entry in result.ranking {
      closures.any(lane => is_ranked_entry_for(baseline, lane, entry))
    }
  }

  claim if succeeds {
    every entry in result.cut_short {
      closures.any(lane => is_unranked_entry_for(baseline, lane, entry))
    }
  }

  // No closure is left out.
  claim if succeeds {
    every lane in closures { mentions(result, name_of(baseline, lane)) }
  }

  // The worst comes first.
  claim if succeeds { is_in_order_of_harm(result.ranking) }

  baseline_outcome = run_child(baseline, none)
  var trials = List<Trial>()
  for i, lane in closures {
    invariant trials.size == i
    invariant every j, trial in trials {
      trial.lane == closures[j] and is_outcome_of_closing(baseline, trial.lane, trial.outcome)
    }

    if should_stop() { break }
    trials.push(Trial { lane, outcome: run_child(baseline.also_closing(lane), lane) })
  }

  lanes = baseline.neighborhood.lanes
  order = ranking.rank(trials)
  is_whole = baseline_outcome is :finished(_) and order.ranked.size == closures.size
  Comparison {
    status: if is_whole { :finished } else { :cut_short },
    baseline: baseline_outcome,
    ranking: order.ranked.map(entry => RankedClosure {
      rank: entry.rank,
      lane: lanes[entry.lane].name,
      minutes: entry.finished.minutes,
      sheltered: entry.finished.sheltered,
      stranded: entry.finished.stranded,
    }),
    cut_short: order.cut_short.map(trial => UnrankedClosure {
      lane: lanes[trial.lane].name,
      outcome: trial.outcome,
    }),
    not_started: closures[trials.size..].map(lane => lanes[lane].name),
  }
}

spec fn name_of(scenario: Scenario, lane: Size) -> Text? {
  scenario.neighborhood.lanes.get(lane)?.name
}

// The outcome is true of the baseline with this lane closed too, and nothing else changed.
spec fn is_outcome_of_closing(baseline: Scenario, lane: Size, outcome: Outcome) -> Bool {
  opaque
  any child: Scenario {
    identical(child.neighborhood, baseline.neighborhood)
      and (every other: Size {
        child.closed.has(other) == (other == lane or baseline.closed.has(other))
      })
      and is_true_of(outcome, child)
  }
}

spec fn is_ranked_entry_for(baseline: Scenario, lane: Size, entry: RankedClosure) -> Bool {
  figures = Finished {
    minutes: entry.minutes,
    sheltered: entry.sheltered,
    stranded: entry.stranded,
  }

  name_of(baseline, lane) == entry.lane
    and is_outcome_of_closing(baseline, lane, :finished(figures))
}

spec fn is_unranked_entry_for(baseline: Scenario, lane: Size, entry: UnrankedClosure) -> Bool {
  name_of(baseline, lane) == entry.lane
    and entry.outcome is :cut_short(_)
    and is_outcome_of_closing(baseline, lane, entry.outcome)
}

spec fn mentions(comparison: Comparison, name: Text?) -> Bool {
  comparison.ranking.any(entry => name == entry.lane)
    or comparison.cut_short.any(entry => name == entry.lane)
    or comparison.not_started.any(lane => name == lane)
}

spec fn is_in_order_of_harm(entries: [RankedClosure]) -> Bool {
  (every i in 1..entries.size { entries[i - 1].rank <= entries[i].rank })
    and every a in entries, b in entries {
      (a.rank < b.rank)
        == if a.stranded == b.stranded { a.minutes > b.minutes } else { a.stranded > b.stranded }
    }
}
