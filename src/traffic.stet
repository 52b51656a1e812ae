// How many people enter each open lane in each minute, and so where there's room for more.
import ./minute_set { MinuteSet }
import ./neighborhood { Capacity, WalkingTime }
import ./safety { Group, Leg }
import ./scenario { Scenario }

// One direction of an open lane.
pub data Way { lane: Size, from: Size, to: Size, minutes: WalkingTime, capacity: Capacity }

// The same lane in the other direction. A lane's two ways are numbered 2n and 2n + 1.
pub fn opposite(way: Size) -> Size { way ^ 1 }

pub fn Way.leg(self, start: Size) -> Leg {
  end = start + @minutes
  Leg { lane: u16(@lane), from: u16(@from), to: u16(@to), start: u32(start), end: u32(end) }
}

pub type Traffic {
  pub readonly ways: List<Way>,
  pub readonly ways_from: List<List<Size>>,
  // For each open lane, the first of its two ways.
  first_ways: List<Size?>,
  // For each minute and way, the people who enter it then.
  pub readonly entering: List<List<u16>> = [],
  // For each way, the minutes in which anyone enters it, and those in which it has room for more.
  pub readonly in_use: List<MinuteSet>,
  pub readonly with_room: List<MinuteSet>,
}

// It has no minutes yet.
pub fn Traffic.new(scenario: Scenario) -> Traffic {
  lanes = scenario.neighborhood.lanes
  var ways = List<Way>(), ways_from = List.filled(scenario.neighborhood.places.size, List<Size>())
  var first_ways = List<Size?>.filled(lanes.size, none)
  for number, lane in lanes {
    if scenario.closed.has(number) { continue }
    first_ways[number] = ways.size
    for (from, to) in [(lane.from, lane.to), (lane.to, lane.from)] {
      ways_from[from].push(ways.size)
      ways.push(Way { lane: number, from, to, minutes: lane.minutes, capacity: lane.capacity })
    }
  }

  Traffic {
    in_use: List.filled(ways.size, MinuteSet()),
    with_room: List.filled(ways.size, MinuteSet()),
    ways,
    ways_from,
    first_ways,
  }
}

pub fn Traffic.of(scenario: Scenario, last_minute: Size, groups: [Group]) -> Traffic {
  var traffic = Traffic(scenario)
  for _ in 0..=last_minute { traffic.add_minute() }
  for group in groups { traffic.add_along(group.legs, group.people) }
  traffic
}

pub fn Traffic.add_minute(edit self) {
  for edit minutes in @with_room { minutes.set(@entering.size, true) }
  @entering.push(List.filled(@ways.size, u16(0)))
}

pub fn Traffic.add_walkers(edit self, way: Size, start: Size, change: Int) {
  people = Int(@entering[start][way]) + change
  @entering[start][way] = u16(people)
  @in_use[way].set(start, people > 0)
  @with_room[way].set(start, people < @ways[way].capacity)
}

pub fn Traffic.add_along(edit self, legs: [Leg], change: Int) {
  for leg in legs { @add_walkers(@way_of(leg), leg.start, change) }
}

pub fn Traffic.way_of(self, leg: Leg) -> Size {
  first = @first_ways[leg.lane] else panic("a leg isn't on an open lane")
  if @ways[first].from == leg.from { first } else { opposite(first) }
}

// How many more could walk this leg, without meeting anyone head-on.
pub fn Traffic.spare_room(self, leg: Leg) -> Size {
  way = @way_of(leg)
  if @last_oncoming(way, leg.start) is not none { return 0 }
  @ways[way].capacity - Int(@entering[leg.start][way])
}

// The first minute in `from..until` in which the way has room, and nobody would be met head-on.
pub fn Traffic.first_opening(self, way: Size, from: Size, until: Int) -> Size? {
  var earliest = from
  while @with_room[way].first_from(earliest) is some(start) and start < until {
    oncoming = @last_oncoming(way, start) else return start
    earliest = oncoming + @ways[way].minutes
  }

  none
}

// The last such minute in `from..=latest`.
pub fn Traffic.last_opening(self, way: Size, from: Size, latest: Int) -> Size? {
  var until = latest
  while @with_room[way].last_until(until) is some(start) and start >= from {
    oncoming = @last_oncoming(way, start) else return start
    until = oncoming - @ways[way].minutes
  }

  none
}

// Of those whom one would meet by entering the way in `start`, when the last set off.
fn Traffic.last_oncoming(self, way: Size, start: Size) -> Size? {
  minutes = @ways[way].minutes
  last = try @in_use[opposite(way)].last_until(start + minutes - 1)
  if last + minutes > start { last } else { none }
}
