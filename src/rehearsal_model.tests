// A slow, plain rehearsal, written from the rules in NOTES.md. It follows each person, takes every
// step for everyone in every minute, and shares no code with the real one.
import random
import ./cards { CardEntry }
import ./neighborhood {
  BlockEntry, Description, LaneEntry, Neighborhood, ShelterEntry, max_minutes,
}
import ./outcome { Census, CutShort, Finished, Outcome }
import ./planned_drill
import ./rehearsal_report { BlockResult, LaneQueue, RehearsalReport }
import ./runs { run_rehearsal }
import ./samples { checked, closing, is_drawn_as_shelter, random_scenario }
import ./scenario { Scenario }
import ./shelter_use { ShelterUse }

const no_way = 1_000_000

// The walking minutes between every two places.
fn distances(town: Neighborhood, closed: Set<Size>) -> List<List<Int>> {
  count = town.places.size
  var minutes =
    List.filled_by(count, a => List.filled_by(count, b => if a == b { 0 } else { no_way }))
  for _ in 0..count {
    for number, lane in town.lanes {
      if closed.has(number) { continue }
      for edit row in minutes {
        row[lane.to] = min(row[lane.to], row[lane.from] + lane.minutes)
        row[lane.from] = min(row[lane.from], row[lane.to] + lane.minutes)
      }
    }
  }

  minutes
}

type Streets { town: Neighborhood, closed: Set<Size>, minutes: List<List<Int>> }

fn Streets.new(town: Neighborhood, closed: Set<Size>) -> Streets {
  Streets { town, closed, minutes: distances(town, closed) }
}

fn Streets.across(self, lane: Size, place: Size) -> Size {
  @town.lanes[lane].from + @town.lanes[lane].to - place
}

fn Streets.exits(self, place: Size) -> List<Size> {
  List.filled_by(@town.lanes.size, lane => Size(lane)).filter(lane => {
    not @closed.has(lane) and (@town.lanes[lane].from == place or @town.lanes[lane].to == place)
  })
}

fn Streets.nearest(self, place: Size, room: [Int]) -> Size? {
  var best: Size? = none, least = no_way
  for shelter, minutes in @minutes[place] {
    if room[shelter] > 0 and minutes < least { (best, least) = (shelter, minutes) }
  }

  best
}

fn Streets.shortest_walk(self, from: Size, shelter: Size) -> List<Size> {
  if from == shelter { return [] }
  first = @exits(from)
    .filter(lane => {
      @town.lanes[lane].minutes + @minutes[@across(lane, from)][shelter] == @minutes[from][shelter]
    })[0]

  [first] + @shortest_walk(@across(first, from), shelter)
}

fn filled_in(town: Neighborhood, given: [CardEntry], block: Size) -> CardEntry? {
  streets = Streets(town, Set())
  name = town.places[block].name
  var card = given.first_where(card => card.block == name) else {
    nearest = try streets.nearest(block, town.places.map(place => Int(place.room)))
    CardEntry { block: name, shelter: town.places[nearest].name, lanes: none, start: 0 }
  }

  shelter = town.places.find_where(place => place.name == card.shelter) else panic("no shelter")
  if card.lanes is none {
    card.lanes = streets.shortest_walk(block, shelter).map(lane => town.lanes[lane].name)
  }

  card
}

type Fate = looking | sheltered(minute: Size) | stranded

data Person {
  home: Size,
  place: Size,
  reached: Size,
  walk: List<Size>,
  backup: Size?,
  fate: Fate = :looking,
  has_left_home: Bool = false,
  is_diverted: Bool = false,
}

fn Person.acts_in(self, minute: Size) -> Bool { @fate is :looking and @reached <= minute }

fn Person.turn(self) -> (Size, Size, Bool) { (@reached, @home, @is_diverted) }

// The backup that they're bound for, if any.
fn Person.bound_for(self, streets: Streets, room: [Int]) -> Size? {
  backup = try @backup
  if @is_diverted and room[backup] > 0 and streets.minutes[@place][backup] < no_way {
    backup
  } else {
    none
  }
}

// Step 2. Returns whether it filled anyone's backup.
fn take_in(
  streets: Streets,
  minute: Size,
  edit people: List<Person>,
  edit room: List<Int>,
) -> Bool {
  room_before = copy room
  people.sort_by(person => person.turn())
  for edit person in people {
    if not person.acts_in(minute) or not (person.is_diverted or person.walk.is_empty()) { continue }
    if person.bound_for(streets, room_before) is some(backup) and backup != person.place {
      continue
    }

    if room[person.place] > 0 {
      room[person.place] -= 1
      person.fate = :sheltered(minute)
    } else {
      person.is_diverted = true
    }
  }

  people.any(
    person => person.backup is some(backup) and room_before[backup] > 0 and room[backup] == 0
  )
}

fn play_minute(
  streets: Streets,
  minute: Size,
  edit people: List<Person>,
  edit room: List<Int>,
  edit lost: List<Size>,
) {
  lanes = streets.town.lanes
  for edit person in people {
    if person.acts_in(minute) and person.walk.first() is some(lane) and streets.closed.has(lane) {
      person.is_diverted = true
    }
  }

  while take_in(streets, minute, edit people, edit room) {}

  for edit person in people {
    if not person.acts_in(minute) or not person.is_diverted { continue }
    match person.bound_for(streets, room) else streets.nearest(person.place, room) {
      some(shelter) => person.walk = streets.shortest_walk(person.place, shelter)
      none => person.fate = :stranded
    }
  }

  people.sort_by(person => {
    (person.turn(), person.walk.first() is some(lane) and lanes[lane].from != person.place)
  })

  var entered = List.filled(lanes.size, 0)
  for edit person in people {
    if not person.acts_in(minute) { continue }
    lane = person.walk[0]
    if entered[lane] == lanes[lane].capacity {
      lost[lane] += 1
      continue
    }

    entered[lane] += 1
    person.walk.remove(0)
    person.place = streets.across(lane, person.place)
    person.reached = minute + lanes[lane].minutes
    person.has_left_home = true
  }
}

fn count(people: [Person], minute: Size) -> Census {
  looking = people.filter(person => person.fate is :looking)
  walking = looking.count(person => person.has_left_home and person.reached > minute)
  Census {
    minute,
    waiting: looking.size - walking,
    walking,
    sheltered: people.count(person => person.fate is :sheltered(_)),
    stranded: people.count(person => person.fate is :stranded),
  }
}

fn model(scenario: Scenario, given: [CardEntry], time_limit: Size) -> RehearsalReport {
  town = scenario.neighborhood.value
  inhabited = List.filled_by(town.places.size, i => Size(i)).filter(i => town.places[i].people > 0)
  var people = List<Person>()
  for home in inhabited {
    card = filled_in(town, given, home)
    walk: List<Size> =
      (card?.lanes else []).filter_map(name => town.lanes.find_where(lane => lane.name == name))
    fate: Fate = if card is none { :stranded } else { :looking }
    backup = town.places.find_where(place => card?.backup == place.name)
    person = Person { home, place: home, reached: card?.start else 0, walk, backup, fate }
    people.grow_by(town.places[home].people, person)
  }

  streets = Streets(town, scenario.closed)
  var room = town.places.map(place => Int(place.room)), timeline = List<Census>()
  var lost = List<Size>.filled(town.lanes.size, 0)
  for minute in 0..=time_limit {
    play_minute(streets, minute, edit people, edit room, edit lost)
    timeline.push(count(people, minute))
    if people.all(person => person.fate is not :looking) { break }
  }

  queues =
    List.filled_by(lost.size, i => LaneQueue { lane: town.lanes[i].name, minutes_lost: lost[i] })
  RehearsalReport {
    outcome: outcome_at(timeline[timeline.size - 1]),
    cards: inhabited.filter_map(block => filled_in(town, given, block)),
    blocks: inhabited.map(home => {
      result_for(town.places[home].name, people.filter(person => person.home == home))
    }),
    queues: queues.filter(queue => queue.minutes_lost > 0).sorted_by(queue => -queue.minutes_lost),
    shelters: List
      .filled_by(room.size, i => i)
      .filter(i => is_drawn_as_shelter(town.places[i]))
      .map(i => {
        size = town.places[i].room
        ShelterUse { shelter: town.places[i].name, people: size - room[i], size }
      }),
    timeline,
  }
}

fn outcome_at(last: Census) -> Outcome {
  Census { minute, sheltered, stranded, .. } = last
  waiting = last.waiting + last.walking
  if waiting == 0 {
    return :finished(Finished { minutes: minute, sheltered, stranded })
  }

  :cut_short(CutShort {
    reason: :out_of_time,
    minutes_planned: minute,
    sheltered,
    waiting,
    stranded,
  })
}

fn result_for(block: Str, people: [Person]) -> BlockResult {
  arrivals =
    people.filter_map(person => if person.fate is :sheltered(minute) { minute } else { none })
  BlockResult {
    block,
    sheltered: arrivals.size,
    stranded: people.count(person => person.fate is :stranded),
    diverted: people.count(person => person.is_diverted),
    last_arrival: arrivals.max(),
  }
}

// Some blocks get a card. Each is for a shelter that a random walk came to, and may list that walk.
fn random_cards(town: Neighborhood, seed: u32) -> List<CardEntry> {
  streets = Streets(town, Set())
  var rng = random.new(seed), entries = List<CardEntry>()
  for home, block in town.places {
    if is_drawn_as_shelter(block) { continue }
    var place = home, visited = Set.of([home]), lanes = List<Text>()
    while rng.choice(
      streets.exits(place).filter(lane => not visited.has(streets.across(lane, place)))
    ) is some(lane) {
      place = streets.across(lane, place)
      visited.add(place)
      lanes.push(town.lanes[lane].name)
      if is_drawn_as_shelter(town.places[place]) and rng.below(2) == 0 {
        entries.push(CardEntry {
          block: block.name,
          shelter: town.places[place].name,
          lanes: if rng.below(3) == 0 { none } else { lanes },
          start: rng.below(2) * rng.below(8),
        })

        break
      }
    }
  }

  rng.shuffle(edit entries)
  entries
}

// Most blocks that can reach a second shelter get a card with a backup.
fn random_cards_with_backups(town: Neighborhood, seed: u32) -> List<CardEntry> {
  streets = Streets(town, Set())
  given = random_cards(town, seed)
  var rng = random.new(seed), entries = List<CardEntry>()
  for home, block in town.places {
    if is_drawn_as_shelter(block) { continue }
    var card = filled_in(town, given, home) else continue
    others = List.filled_by(town.places.size, i => Size(i)).filter(i => {
      is_drawn_as_shelter(town.places[i])
        and town.places[i].name != card.shelter
        and streets.minutes[home][i] < no_way
    })

    if rng.below(4) > 0 {
      card.backup = rng.choice(others).map(other => town.places[other].name)
    }

    entries.push(card)
  }

  entries
}

fn each_kind_of_cards(town: Neighborhood, seed: u32) -> List<List<CardEntry>> {
  [random_cards(town, seed), random_cards_with_backups(town, seed)]
}

fn real(scenario: Scenario, given: [CardEntry], time_limit: Size) -> RehearsalReport {
  RehearsalReport(run_rehearsal(scenario, given, time_limit))
}

test "a rehearsal's whole answer is the model's" (seed: u32, time_limit: u8) {
  scenario = random_scenario(seed)
  for given in each_kind_of_cards(scenario.neighborhood, seed) {
    expect real(scenario, given, time_limit) == model(scenario, given, time_limit)
  }
}

test "a rehearsal that's played to its end is the model's, in a fixed thousand neighborhoods" {
  set_time_limit(120s)
  for seed in 0..1_000 {
    scenario = random_scenario(u32(seed))
    for given in each_kind_of_cards(scenario.neighborhood, u32(seed)) {
      expect real(scenario, given, max_minutes) == model(scenario, given, max_minutes)
    }
  }
}

// Small shelters along one narrow street, which the blocks' wide lanes feed. Every card names the
// first, which has no room, so people queue outside one shelter while their backup fills.
fn street_of_shelters(seed: u32) -> (Scenario, List<CardEntry>) {
  var rng = random.new(seed), lanes = List<LaneEntry>(), given = List<CardEntry>()
  blocks = List.filled_by(6, i => BlockEntry { name: "b{i}", people: rng.below(12) })
  shelters = List.filled_by(6, i => ShelterEntry { name: "s{i}", size: min(i, 1) * rng.below(9) })
  for i, block in blocks {
    (near, backup) = ("s{1 + rng.below(5)}", "s{1 + rng.below(5)}")
    lanes.push(LaneEntry { name: "shut{i}", from: block.name, to: "s0", minutes: 1, capacity: 9 })
    lanes.push(LaneEntry { name: "out{i}", from: block.name, to: near, minutes: 1, capacity: 9 })
    given.push(CardEntry {
      block: block.name,
      shelter: "s0",
      lanes: none,
      start: rng.below(3),
      backup,
    })
  }

  for i in 1..5 {
    minutes = 1 + rng.below(2)
    lanes.push(LaneEntry { name: "l{i}", from: "s{i}", to: "s{i + 1}", minutes, capacity: 1 })
  }

  closed = List.filled_by(blocks.size, i => Size(2 * i))
  (closing(checked(Description { blocks, shelters, lanes }), closed), given)
}

test "a rehearsal is the model's where backups fill while people queue outside other shelters" {
  set_time_limit(120s)
  for seed in 0..500 {
    (scenario, given) = street_of_shelters(u32(seed))
    expect real(scenario, given, max_minutes) == model(scenario, given, max_minutes)
  }
}

test "a rehearsal strands as many as the plan, and never gets ahead of it" (seed: u32) {
  scenario = random_scenario(seed)
  var most = List<Size>()
  routed = planned_drill.route(scenario, max_minutes, now => most.push(now.sheltered), () => none)
  :finished(planned) = routed.whole_drill().outcome else panic("the plan didn't finish")
  for given in each_kind_of_cards(scenario.neighborhood, seed) {
    answer = real(scenario, given, max_minutes)
    :finished(rehearsed) = answer.outcome else panic("the rehearsal didn't finish")
    expect rehearsed.stranded == planned.stranded and rehearsed.minutes >= planned.minutes
    for minute, sheltered in most { expect answer.timeline[minute].sheltered <= sheltered }
  }
}

test "a backup changes nothing until someone from its block is diverted" (seed: u32) {
  scenario = random_scenario(seed)
  given = random_cards_with_backups(scenario.neighborhood, seed)
  for i, card in given {
    if card.backup is none { continue }
    var without = copy given
    without[i].backup = none
    for minute in 0..=max_minutes {
      answer = real(scenario, given, minute)
      before = real(scenario, without, minute)
      is_diverted = answer.blocks.any(block => block.block == card.block and block.diverted > 0)
      expect is_diverted
        == before.blocks.any(block => block.block == card.block and block.diverted > 0)
      if is_diverted { break }
      expect RehearsalReport { ..answer, cards: before.cards } == before
      if answer.outcome is :finished(_) { break }
    }
  }
}
