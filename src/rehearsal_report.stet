// A rehearsal as the client sees it, with names in place of numbers.
import json { Json }
import ./cards { CardEntry }
import ./crowd { Crowd }
import ./outcome { Census, Outcome }
import ./rehearsal { Rehearsal }
import ./shelter_use { ShelterUse, shelter_uses }

pub data RehearsalReport is Json {
  outcome: Outcome,
  cards: List<CardEntry>,
  blocks: List<BlockResult>,
  queues: List<LaneQueue>,
  shelters: List<ShelterUse>,
  timeline: List<Census>,
}

pub data BlockResult {
  block: Text,
  sheltered: Size = 0,
  stranded: Size = 0,
  diverted: Size = 0,
  last_arrival: Size? = none,
}

pub data LaneQueue { lane: Text, minutes_lost: Size }

pub fn RehearsalReport.new(rehearsal: Rehearsal) -> RehearsalReport {
  crowd = rehearsal.crowd
  RehearsalReport {
    outcome: rehearsal.outcome,
    cards: cards_in_use(crowd),
    blocks: block_results(crowd),
    queues: queues(rehearsal),
    shelters: shelter_uses(crowd.scenario.neighborhood, crowd.guests),
    timeline: rehearsal.timeline,
  }
}

// They're in the form that a client sends, so it can change some and send them back.
fn cards_in_use(crowd: Crowd) -> List<CardEntry> {
  neighborhood = crowd.scenario.neighborhood
  var entries = List<CardEntry>()
  for number, place in neighborhood.places {
    if place.people > 0 and crowd.cards[number] is some(card) {
      entries.push(CardEntry {
        block: place.name,
        shelter: neighborhood.places[card.shelter].name,
        lanes: card.lanes.map(lane => neighborhood.lanes[lane].name),
        start: card.start,
        backup: card.backup.map(backup => neighborhood.places[backup].name),
      })
    }
  }

  entries
}

fn block_results(crowd: Crowd) -> List<BlockResult> {
  var results = Map<Size, BlockResult>()
  for number, place in crowd.scenario.neighborhood.places {
    if place.people > 0 { results[number] = BlockResult { block: place.name } }
  }

  for party in crowd.parties {
    edit block = results.get(party.home) else panic("a party comes from an empty block")
    if party.is_diverted { block.diverted += party.people }
    match party.stage {
      :sheltered => {
        block.sheltered += party.people
        block.last_arrival = max(block.last_arrival else 0, party.since)
      }
      :stranded => block.stranded += party.people
      :at_home | :under_way => {}
    }
  }

  results.values()
}

fn queues(rehearsal: Rehearsal) -> List<LaneQueue> {
  lanes = rehearsal.crowd.scenario.neighborhood.lanes
  var queues = List<LaneQueue>()
  for lane, minutes_lost in rehearsal.minutes_lost {
    if minutes_lost > 0 {
      queues.push(LaneQueue { lane: lanes[lane].name, minutes_lost })
    }
  }

  queues.sorted_by(queue => -queue.minutes_lost)
}
