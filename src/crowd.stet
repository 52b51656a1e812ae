// Where everyone is during a rehearsal, and the only moves that they can make. Each move keeps the
// safety rules, whatever order the moves come in. Who goes first is decided elsewhere.
part proofs/crowd

import ./cards { Card, Cards }
import ./ceiling { arrived_by, is_too_soon }
import ./neighborhood { Lane, Minutes, max_minutes }
import ./outcome { Census }
import ./safety { Group, Leg, entering_by }
import ./scenario { Scenario, population }

pub type Stage = at_home | under_way | sheltered | stranded

// People from one block who have made all the same moves.
pub data Party {
  home: Size,
  people: Size,
  stage: Stage,
  // It's at this place from minute `since`. Before that it's walking there, or has yet to start.
  // Once it's sheltered, that's the minute when it was taken in.
  place: Size,
  since: Size,
  // How many of its card's lanes it has entered.
  lanes_followed: Size = 0,
  is_diverted: Bool = false,
  // Its walk so far, which only the claims need.
  legs: ProofOnly<List<Leg>> = proof_only([]),
}

pub fn Party.is_settled(self) -> Bool { @stage is :sheltered | :stranded }

// A party keeps its number. If only some of it can move, they become a new party. No walks are
// kept, so there's at most a party for each person, however far they go.
pub type Crowd {
  pub readonly scenario: Scenario,
  pub readonly cards: Cards,
  pub readonly minute: Minutes = 0,
  pub readonly parties: List<Party>,
  // For each place, the people who are sheltered there.
  pub readonly guests: List<Size>,
  // For each lane, the people who have entered it in this minute.
  entered: List<Size>,
}
  claim every party in @parties { walks_safely(party, @scenario, @minute) }
  claim every party in @parties {
    keeps_to_its_card(party, @scenario, @cards, @minute, @guests)
  }
  claim every party in @parties { goes_in_on_arrival(party, @cards) }
  claim counts_everyone_once(@scenario, @parties)
  claim no_shelter_is_overfull(@scenario, @parties, @guests)
  claim no_lane_is_overfull(@scenario, @parties, @minute, @entered)

// The party is where an unbroken walk from its home has taken it, along open lanes and at their
// pace. It isn't sheltered or stranded before its `since`.
spec fn walks_safely(party: Party, scenario: Scenario, minute: Int) -> Bool {
  legs = party.legs
  places = scenario.neighborhood.places
  party.home < places.size
    and places[party.home].room == 0
    and (every leg in legs { is_on_open_lane(leg, scenario) and leg.start <= minute })
    and (every i in 1..legs.size {
      legs[i].from == legs[i - 1].to and legs[i].start >= legs[i - 1].end
    })
    and legs.size <= party.since
    and (party.stage is :at_home | :under_way or party.since <= minute)
    and if legs.last() is some(last) {
      legs[0].from == party.home and last.to == party.place and party.stage is not :at_home
    } else {
      party.place == party.home and party.stage is :at_home | :stranded
    }
}

spec fn is_on_open_lane(leg: Leg, scenario: Scenario) -> Bool {
  not scenario.closed.has(leg.lane)
    and scenario.neighborhood.lanes.get(leg.lane) is some(lane)
    and leg.end == leg.start + lane.minutes
    and ((leg.from == lane.from and leg.to == lane.to)
      or (leg.from == lane.to and leg.to == lane.from))
}

// The party doesn't set off before its start, and takes its card's lanes until it's diverted. That
// only happens once it has itself come to a closed lane, or to the end of its card and no room.
spec fn keeps_to_its_card(
  party: Party,
  scenario: Scenario,
  cards: [Card?],
  minute: Int,
  guests: [Size],
) -> Bool {
  if party.home >= cards.size { return false }
  card = cards[party.home] else return party.stage is :stranded and party.legs.is_empty()
  legs = party.legs
  followed = party.lanes_followed
  if followed > legs.size or followed > card.lanes.size { return false }

  // Where and when its last step on the card ended.
  place = if followed == 0 { party.home } else { legs[followed - 1].to }
  reached = if followed == 0 { Size(card.start) } else { legs[followed - 1].end }
  (if legs.is_empty() { party.since == card.start } else { legs[0].start >= card.start })
    and (every i in 0..followed { legs[i].lane == card.lanes[i] })
    and if party.is_diverted {
      reached <= minute
        and if followed < card.lanes.size {
          scenario.closed.has(card.lanes[followed])
        } else {
          place < guests.size and guests.get(place) == scenario.neighborhood.places.get(place)?.room
        }
    } else {
      followed == legs.size
        and party.stage is not :stranded
        and (party.stage is not :sheltered or followed == card.lanes.size)
    }
}

// A party's `since` is the minute that its walk ends, so whoever is sheltered went in just then.
// The only exception is for diverted people whose card has a backup. They may stand outside another
// shelter until the backup fills, and so go in later.
spec fn goes_in_on_arrival(party: Party, cards: [Card?]) -> Bool {
  last = party.legs.last() else return true
  last.end == party.since
    or (last.end < party.since
      and party.stage is :sheltered
      and party.is_diverted
      and cards.get(party.home) is some(some(card))
      and card.backup is not none)
}

spec fn counts_everyone_once(scenario: Scenario, parties: [Party]) -> Bool {
  parties.sum(party => party.people) == population(scenario)
    and every number, place in scenario.neighborhood.places {
      coming_from(parties, number) == place.people
    }
}

spec fn no_shelter_is_overfull(scenario: Scenario, parties: [Party], guests: [Size]) -> Bool {
  guests.size == scenario.neighborhood.places.size
    and every number, place in scenario.neighborhood.places {
      sheltered_at(parties, number) == guests[number] and guests[number] <= place.room
    }
}

spec fn no_lane_is_overfull(
  scenario: Scenario,
  parties: [Party],
  now: Size,
  entered: [Size],
) -> Bool {
  entered.size == scenario.neighborhood.lanes.size
    and every number, lane in scenario.neighborhood.lanes {
      entering(parties, number, now) == entered[number] and every minute: Size {
        entering(parties, number, minute) <= lane.capacity
          and (minute <= now or entering(parties, number, minute) == 0)
      }
    }
}

spec fn coming_from(parties: [Party], place: Int) -> Int {
  parties.sum(party => if party.home == place { party.people } else { 0 })
}

spec fn sheltered_at(parties: [Party], place: Int) -> Int {
  parties.sum(party => if party.stage is :sheltered and party.place == place {
    party.people
  } else {
    0
  })
}

spec fn entering(parties: [Party], lane: Size, minute: Size) -> Int {
  parties.sum(party => entering_by(party.legs, party.people, lane, minute))
}

pub fn Crowd.new(scenario: Scenario, cards: Cards) -> Crowd {
  claim identical(result.scenario, scenario)
    and identical(result.cards, cards)
    and result.minute == 0

  places = scenario.neighborhood.places
  var parties = List<Party>()
  for home, place in places {
    invariant every party in parties { walks_safely(party, scenario, 0) }
    invariant every party in parties {
      keeps_to_its_card(party, scenario, cards, 0, [])
        and not party.is_diverted
        and party.legs.is_empty()
    }

    invariant every number in 0..places.size {
      coming_from(parties, number) == if number < home { places[number].people } else { 0 }
    }

    if place.people == 0 { continue }
    (stage, since): (Stage, Size) = match cards[home] {
      some(card) => (:at_home, card.start)
      none => (:stranded, 0)
    }

    parties.push(Party { home, people: place.people, stage, place: home, since })
  }

  Crowd {
    scenario,
    cards,
    parties,
    guests: List.filled(places.size, 0),
    entered: List.filled(scenario.neighborhood.lanes.size, 0),
  }
}

pub fn Crowd.begin_next_minute(edit self) {
  @minute += 1
  @entered.fill(0)
}

// It has started, isn't in a lane, and is still looking for shelter.
pub fn Crowd.can_act(self, number: Size) -> Bool {
  party = @parties[number]
  not party.is_settled() and party.since <= @minute
}

// The parties that start in this minute, or come out of a lane.
pub fn Crowd.newcomers(self) -> List<Size> {
  var numbers = List<Size>()
  for number, party in @parties {
    if party.since == @minute and not party.is_settled() { numbers.push(number) }
  }

  numbers
}

pub fn Crowd.room_at(self, place: Size) -> Size {
  @scenario.neighborhood.places[place].room - @guests[place]
}

// Returns none if the party has dropped its card, or has come to the end of it.
pub fn Crowd.next_on_card(self, number: Size) -> Size? {
  party = @parties[number]
  if party.is_diverted { return none }
  card = @cards[party.home] else panic("a party with no card wasn't stranded")
  card.lanes.get(party.lanes_followed)
}

// Returns none unless the party is diverted, and its card has a backup.
pub fn Crowd.backup_of(self, number: Size) -> Size? {
  party = @parties[number]
  if party.is_diverted { @cards[party.home]?.backup } else { none }
}

pub fn Crowd.divert_if_blocked(edit self, number: Size) {
  require @can_act(number)

  if @next_on_card(number) is some(lane) and @scenario.closed.has(lane) {
    @parties[number].is_diverted = true
  }
}

// Unless the party's card leads on from here, as many as fit are taken in, and the rest are
// diverted. A block has no room, so nothing changes there.
pub fn Crowd.seek_shelter(edit self, number: Size) {
  require @can_act(number)

  if @next_on_card(number) is not none { return }
  Party { people, place, .. } = @parties[number]
  admitted = min(people, @room_at(place))
  if admitted > 0 {
    // This keeps `goes_in_on_arrival` true, whoever calls. Only a bug in the caller can cause the
    // panic, by not letting a party seek shelter in the minute that it arrived.
    if @parties[number].since < @minute and @backup_of(number) is none {
      panic("a party was kept outside a shelter that had room")
    }

    inside = @split(number, admitted)
    @parties[inside].stage = :sheltered
    @parties[inside].since = @minute
    @guests[place] += admitted
  }

  if admitted < people { @parties[number].is_diverted = true }
}

pub fn Crowd.strand(edit self, number: Size) {
  require @can_act(number), @parties[number].is_diverted

  @parties[number].stage = :stranded
}

// As many enter the lane as it has room for in this minute. Returns how many are left waiting.
pub fn Crowd.enter(edit self, number: Size, lane_number: Size) -> Size {
  require @can_act(number), not @scenario.closed.has(lane_number)
  require @parties[number].is_diverted or @next_on_card(number) == lane_number

  Party { people, place, .. } = @parties[number]
  Lane { capacity, minutes, .. } = @scenario.neighborhood.lanes[lane_number]
  entering = min(people, capacity - @entered[lane_number])
  if entering == 0 { return people }

  far_end = @scenario.neighborhood.lanes[lane_number].other_end(place)
    else panic("a party was sent down a lane that's elsewhere")
  walkers = @split(number, entering)
  edit party = @parties[walkers]
  spec leg = Leg {
    lane: u16(lane_number),
    from: u16(place),
    to: u16(far_end),
    start: u32(@minute),
    end: u32(@minute + minutes),
  }

  party.legs = proof_only(party.legs + [leg])
  party.stage = :under_way
  party.place = far_end
  party.since = @minute + minutes
  if not party.is_diverted { party.lanes_followed += 1 }
  @entered[lane_number] += entering
  people - entering
}

// Returns the number of a party that has just `people` of this one.
fn Crowd.split(edit self, number: Size, people: Size) -> Size {
  require people <= @parties[number].people

  if people == @parties[number].people { return number }
  spec whole = @parties[number]
  spec rest = Size(whole.people - people)
  prove every lane: Size, minute: Size {
    entering_by(whole.legs, whole.people, lane, minute)
      == entering_by(whole.legs, rest, lane, minute) + entering_by(whole.legs, people, lane, minute)
  }

  @parties[number].people -= people
  @parties.push(Party { ..@parties[number], people })
  @parties.size - 1
}

pub fn Crowd.census(self) -> Census {
  // Every person is counted exactly once.
  claim result.waiting + result.walking + result.sheltered + result.stranded
    == population(@scenario)
  claim result.minute == @minute
  claim result.sheltered == people_at(@parties, :sheltered)
  claim result.stranded == people_at(@parties, :stranded)

  // Those who are in a lane are walking, and so anyone else is waiting.
  claim result.walking
    == @parties.sum(party => if is_in_a_lane(party, @minute) { party.people } else { 0 })

  var census = Census { minute: @minute, waiting: 0, walking: 0, sheltered: 0, stranded: 0 }
  for i, party in @parties {
    invariant census.waiting + census.walking + census.sheltered + census.stranded
      == @parties[..i].sum(counted => counted.people)

    prove is_in_a_lane(party, @minute) == (party.stage is :under_way and party.since > @minute)
    match party.stage {
      :under_way if party.since > @minute => census.walking += party.people
      :at_home | :under_way => census.waiting += party.people
      :sheltered => census.sheltered += party.people
      :stranded => census.stranded += party.people
    }
  }

  census
}

pub spec fn people_at(parties: [Party], stage: Stage) -> Int {
  parties.sum(party => if party.stage == stage { party.people } else { 0 })
}

spec fn is_in_a_lane(party: Party, minute: Int) -> Bool {
  party.legs.any(leg => leg.start <= minute < leg.end)
}

// If no plan could shelter `count` people by some minute, then nor has this crowd by then.
pub proof fn never_gets_ahead(crowd: Crowd, minute: Int, count: Int) {
  require is_too_soon(crowd.scenario, minute, count), crowd.minute <= minute
  claim people_at(crowd.parties, :sheltered) < count

  the_sheltered_make_a_plan(crowd)
}
