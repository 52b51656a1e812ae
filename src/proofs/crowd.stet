// Why a crowd can't beat the best plan: the walks of those whom it has sheltered are a plan too.
part of crowd

spec fn groups_of(parties: [Party]) -> [Group] {
  claim result.size <= parties.size

  last = parties.last() else return []
  earlier = groups_of(parties[..parties.size - 1])
  if last.stage is :sheltered and 0 < last.legs.size <= max_minutes {
    earlier + [Group { people: last.people, legs: last.legs }]
  } else {
    earlier
  }
}

proof fn groups_are_the_sheltered(
  parties: [Party],
  scenario: Scenario,
  cards: [Card?],
  now: Minutes,
) {
  require every party in parties {
    walks_safely(party, scenario, now) and goes_in_on_arrival(party, cards)
  }

  spec groups = groups_of(parties)
  claim every group in groups {
    safety.uses_only_open_lanes(scenario, group) and safety.never_jumps(group)
  }

  claim arrived_by(groups, now) == people_at(parties, :sheltered)
  claim every place: Int {
    safety.arriving(groups, place) == sheltered_at(parties, place)
  }

  claim every place: Int { safety.leaving(groups, place) <= coming_from(parties, place) }
  claim every lane: Size, minute: Size {
    safety.entering(groups, lane, minute) <= entering(parties, lane, minute)
  }

  if parties.size > 0 {
    groups_are_the_sheltered(parties[..parties.size - 1], scenario, cards, now)
  }
}

proof fn the_sheltered_make_a_plan(crowd: Crowd) {
  spec groups = groups_of(crowd.parties)
  claim safety.obeys_every_rule(crowd.scenario, groups)
  claim arrived_by(groups, crowd.minute) == people_at(crowd.parties, :sheltered)

  groups_are_the_sheltered(crowd.parties, crowd.scenario, crowd.cards, crowd.minute)
}
