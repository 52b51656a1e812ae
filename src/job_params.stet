// The parameters of the calls that take time. Each is checked here, and made into a job.
import format
import json { Json }
import ./cards { CardEntry, Cards }
import ./jobs { Job }
import ./neighborhood { Minutes, Mistake, Name, Neighborhood, max_minutes }
import ./positions { positions_where }
import ./rpc { Id }
import ./scenario { Scenario }

pub data Params is Json {
  closed: List<Name> = [],
  max_minutes: Minutes = max_minutes,
  // The minutes between progress notices. With 0 there are none.
  progress_every: Minutes = 1,
}

pub data RehearseParams is Json { cards: List<CardEntry> = [], common: format.Flat<Params> }

// If `closures` is left out, every lane that's open is tried. If `cards` is, the children are
// planned.
pub data CompareParams is Json {
  closures: List<Name>?,
  cards: List<CardEntry>?,
  common: format.Flat<Params>,
}

pub fn for_scenario(id: Id, neighborhood: Frozen<Neighborhood>, params: Params) -> Job {
  // The closed lanes are the ones that the client named, and no others.
  claim if succeeds {
    identical(result.scenario.neighborhood, neighborhood)
      and every number, lane in neighborhood.lanes {
        result.scenario.closed.has(number) == params.closed.any(name => name == lane.name)
      }
  }

  Job {
    id,
    work: :plan,
    scenario: Scenario { neighborhood, closed: Set.of(neighborhood.find_lanes(params.closed)) },
    time_limit: params.max_minutes,
    progress_every: params.progress_every,
  }
}

pub fn for_rehearsal(id: Id, neighborhood: Frozen<Neighborhood>, params: RehearseParams) -> Job {
  // It rehearses the scenario with the same parameters.
  claim if succeeds {
    identical(result.scenario, for_scenario(id, neighborhood, params.common.value).scenario)
  }

  claim if succeeds {
    result.work is :rehearse(made) and cards.hands_out(neighborhood, params.cards, made)
  }

  job = for_scenario(id, neighborhood, params.common.value)
  Job { ..job, work: :rehearse(cards.fill_in(neighborhood, params.cards)) }
}

pub fn for_comparison(id: Id, neighborhood: Frozen<Neighborhood>, params: CompareParams) -> Job {
  // The baseline is the scenario with the same parameters.
  claim if succeeds {
    identical(result.scenario, for_scenario(id, neighborhood, params.common.value).scenario)
  }

  // It tries the lanes that the client named, or else the open ones.
  claim if succeeds {
    result.work is :compare(closures, _) and every number, lane in neighborhood.lanes {
      closures.has(number)
        == if params.closures is some(names) {
          names.any(name => name == lane.name)
        } else {
          not result.scenario.closed.has(number)
        }
    }
  }

  // Its children are rehearsed if it was given any list of cards, even an empty one.
  claim if succeeds {
    match params.cards {
      some(given) =>
        result.work is :compare(_, some(made)) and cards.hands_out(neighborhood, given, made)
      none => result.work is :compare(_, none)
    }
  }

  baseline = for_scenario(id, neighborhood, params.common.value)
  closed = baseline.scenario.closed
  closures = if params.closures is some(names) {
    neighborhood.find_lanes(names)
  } else {
    positions_where(neighborhood.lanes.size, lane => not closed.has(lane))
  }

  if closures.first_where(lane => closed.has(lane)) is some(lane) {
    fail Mistake { message: "lane '{neighborhood.lanes[lane].name}' is already closed" }
  }

  filled_in: Cards? = if params.cards is some(given) {
    cards.fill_in(neighborhood, given)
  } else {
    none
  }

  Job { ..baseline, work: :compare(closures, filled_in) }
}
