// Where everyone is during a rehearsal, and the only moves that they can make. Each move keeps the
// safety rules, whatever order the moves come in. Who goes first is decided elsewhere.
import ./cards { Cards }
import ./neighborhood { Lane }
import ./plan { Census }
import ./scenario { Scenario }

pub type Stage = at_home | under_way | sheltered | stranded

// People from one block who have made all the same moves.
pub data Party {
  home: Size,
  people: Size,
  stage: Stage,
  // It's at this place from minute `since`. Before that it's walking there, or has yet to start.
  place: Size,
  since: Size,
  // How many of its card's lanes it has entered.
  lanes_followed: Size = 0,
  is_diverted: Bool = false,
}

pub fn Party.is_settled(self) -> Bool { @stage is :sheltered | :stranded }

// A party keeps its number. If only some of it can move, they become a new party. No walks are
// kept, so there's at most a party for each person, however far they go.
pub type Crowd {
  pub readonly scenario: Scenario,
  pub readonly cards: Cards,
  pub readonly minute: Size = 0,
  pub readonly parties: List<Party>,
  // For each place, the people who are sheltered there.
  pub readonly guests: List<Size>,
  // For each lane, the people who have entered it in this minute.
  entered: List<Size>,
}

pub fn Crowd.new(scenario: Scenario, cards: Cards) -> Crowd {
  places = scenario.neighborhood.places
  var parties = List<Party>()
  for home, place in places {
    if place.people == 0 { continue }
    (stage, since): (Stage, Size) = match cards[home] {
      some(card) => (:at_home, card.start)
      none => (:stranded, 0)
    }

    parties.push(Party { home, people: place.people, stage, place: home, since })
  }

  Crowd {
    scenario,
    cards,
    parties,
    guests: List.filled(places.size, 0),
    entered: List.filled(scenario.neighborhood.lanes.size, 0),
  }
}

pub fn Crowd.begin_next_minute(edit self) {
  @minute += 1
  @entered.fill(0)
}

// It has started, isn't in a lane, and is still looking for shelter.
pub fn Crowd.can_act(self, number: Size) -> Bool {
  party = @parties[number]
  not party.is_settled() and party.since <= @minute
}

// The parties that start in this minute, or come out of a lane.
pub fn Crowd.newcomers(self) -> List<Size> {
  var numbers = List<Size>()
  for number, party in @parties {
    if party.since == @minute and not party.is_settled() { numbers.push(number) }
  }

  numbers
}

pub fn Crowd.room_at(self, place: Size) -> Size {
  @scenario.neighborhood.places[place].room - @guests[place]
}

// Returns none if the party has dropped its card, or has come to the end of it.
pub fn Crowd.next_on_card(self, number: Size) -> Size? {
  party = @parties[number]
  if party.is_diverted { return none }
  card = @cards[party.home] else panic("a party with no card wasn't stranded")
  card.lanes.get(party.lanes_followed)
}

pub fn Crowd.divert_if_blocked(edit self, number: Size) {
  require @can_act(number)

  if @next_on_card(number) is some(lane) and @scenario.closed.has(lane) {
    @parties[number].is_diverted = true
  }
}

// Unless the party's card leads on from here, as many as fit are taken in, and the rest are
// diverted. A block has no room, so nothing changes there.
pub fn Crowd.seek_shelter(edit self, number: Size) {
  require @can_act(number)

  if @next_on_card(number) is not none { return }
  Party { people, place, .. } = @parties[number]
  admitted = min(people, @room_at(place))
  if admitted > 0 {
    inside = @split(number, admitted)
    @parties[inside].stage = :sheltered
    @guests[place] += admitted
  }

  if admitted < people { @parties[number].is_diverted = true }
}

pub fn Crowd.strand(edit self, number: Size) {
  require @can_act(number), @parties[number].is_diverted

  @parties[number].stage = :stranded
}

// As many enter the lane as it has room for in this minute. Returns how many are left waiting.
pub fn Crowd.enter(edit self, number: Size, lane_number: Size) -> Size {
  require @can_act(number), not @scenario.closed.has(lane_number)
  require @parties[number].is_diverted or @next_on_card(number) == lane_number

  Party { people, place, .. } = @parties[number]
  Lane { capacity, minutes, .. } = @scenario.neighborhood.lanes[lane_number]
  entering = min(people, capacity - @entered[lane_number])
  if entering == 0 { return people }

  far_end = @scenario.neighborhood.lanes[lane_number].other_end(place)
    else panic("a party was sent down a lane that's elsewhere")
  walkers = @split(number, entering)
  edit party = @parties[walkers]
  party.stage = :under_way
  party.place = far_end
  party.since = @minute + minutes
  if not party.is_diverted { party.lanes_followed += 1 }
  @entered[lane_number] += entering
  people - entering
}

// Returns the number of a party that has just `people` of this one.
fn Crowd.split(edit self, number: Size, people: Size) -> Size {
  if people == @parties[number].people { return number }
  @parties[number].people -= people
  @parties.push(Party { ..@parties[number], people })
  @parties.size - 1
}

pub fn Crowd.census(self) -> Census {
  var census = Census { minute: @minute, waiting: 0, walking: 0, sheltered: 0, stranded: 0 }
  for party in @parties {
    match party.stage {
      :under_way if party.since > @minute => census.walking += party.people
      :at_home | :under_way => census.waiting += party.people
      :sheltered => census.sheltered += party.people
      :stranded => census.stranded += party.people
    }
  }

  census
}
