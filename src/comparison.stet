// Tries each closure in turn, and reports which matters most.
import json { Json }
import ./drill { Outcome }
import ./ranking { Trial }
import ./scenario { Scenario }

pub type Status = finished | cut_short

// Each closure is in exactly one of the three lists.
pub data Comparison is Json {
  status: Status,
  baseline: Outcome,
  ranking: List<RankedClosure>,
  cut_short: List<UnrankedClosure>,
  not_started: List<Text>,
}

pub data RankedClosure { rank: Size, lane: Text, minutes: Size, sheltered: Size, stranded: Size }
pub data UnrankedClosure { lane: Text, outcome: Outcome }

// `run_child` is given a scenario and the lane that it adds to the closed ones, which is none for
// the baseline. Children run one at a time, so a comparison needs only one scenario's memory, and
// one that's stopped early has as many whole results as it could.
pub fn run<E>(
  baseline: Scenario,
  closures: [Size],
  run_child: fn(Scenario, Size?) -> Outcome fails E,
  should_stop: fn() -> Bool,
) -> Comparison fails E {
  // A comparison is only finished if all of its children are.
  claim if succeeds {
    (result.status is :finished)
      == (result.baseline is :finished(_) and result.ranking.size == closures.size)
  }

  claim if succeeds {
    result.ranking.size + result.cut_short.size + result.not_started.size == closures.size
  }

  baseline_outcome = run_child(baseline, none)
  var trials = List<Trial>()
  for lane in closures {
    if should_stop() { break }
    trials.push(Trial { lane, outcome: run_child(baseline.also_closing(lane), lane) })
  }

  lanes = baseline.neighborhood.lanes
  order = ranking.rank(trials)
  is_whole = baseline_outcome is :finished(_) and order.ranked.size == closures.size
  Comparison {
    status: if is_whole { :finished } else { :cut_short },
    baseline: baseline_outcome,
    ranking: order.ranked.map(entry => RankedClosure {
      rank: entry.rank,
      lane: lanes[entry.lane].name,
      minutes: entry.finished.minutes,
      sheltered: entry.finished.sheltered,
      stranded: entry.finished.stranded,
    }),
    cut_short: order.cut_short.map(trial => UnrankedClosure {
      lane: lanes[trial.lane].name,
      outcome: trial.outcome,
    }),
    not_started: closures[trials.size..].map(lane => lanes[lane].name),
  }
}
