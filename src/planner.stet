// Finds how to shelter the most people by a given minute, and then by the next.
//
// This is a maximum flow over time. A node is a place in one minute, and leads to the same place a
// minute later, or down a lane. Each search goes backward from the shelters that have room, until
// it meets someone who has no route yet. On the way it may undo steps that others had been given,
// so an early choice never costs anyone their place or makes the drill longer.
//
// Whoever can be at a place in one minute can wait there for any later one. So a search only takes
// the last chance to use each lane, and only comes back to a place in a later minute. Otherwise it
// would try every place in every minute.
//
// Any path will do, so a search doesn't look for the shortest. It hurries toward the nearest people
// who have no route, and has them leave as late as they can, so they don't crowd in front of a
// narrow lane.
import graph
import ./minute_set { MinuteSet }
import ./neighborhood { max_minutes }
import ./positions { positions_where }
import ./scenario { Scenario }
import ./traffic { Traffic, Way, opposite }

// The minutes that each miss takes off a place's promise. Without that, each of a minute's searches
// would wander into the same jams as the last. Any value gives a plan that ends as soon, but the
// routes and the speed depend on it, and slow/towns.py shows the speed.
const miss_penalty = 20

data Node { place: Size, minute: Size }

// A search has found that someone at `node` could lead to one more being sheltered. `onward` is
// none at the shelter itself.
data Step { node: Node, onward: Onward? = none }

// The way that's walked or undone, and the number of the step that it leads to.
data Onward { way: Size, step: Size }

// A step that a search has yet to go back from. It's enough to get to its place by `minute`.
data Lead { step: Size, minute: Size, promise: Int }

type Search {
  steps: List<Step> = [],
  leads: Heap<Lead> = Heap(),
  // For each place, the first minute that's still worth trying.
  untried: List<Size>,
}

// Once nobody else could arrive by `minute`, the first minute in which one more person could be at
// each place. It's a minimum cut: every lane that could take them anywhere sooner is full.
pub data Cut { minute: Size, earliest: List<Size> }

pub type Planner {
  pub readonly scenario: Scenario,
  pub readonly traffic: Traffic,
  pub readonly shelters: List<Size>,
  // The time allowed so far.
  pub readonly minute: Size = 0,
  pub readonly sheltered: Size = 0,
  // Everyone who isn't stranded.
  pub readonly goal: Size,
  // For each place, its people who have no route yet.
  pub readonly unrouted: List<Size>,
  // For each place and minute, the people who stay for the next minute. The last are sheltered.
  staying: List<List<u32>>,
  // For each place, the minutes after which nobody stays.
  deserted: List<MinuteSet>,
  // For each place, a minute before which nobody without a route can get there, whatever is undone.
  // Searches skip those nodes, which keeps them to a thin band of the most recent minutes.
  earliest: List<Size>,
  // The cut of the latest minute that was too short for everyone.
  pub readonly cut: Cut? = none,
  // For each place, the walking time from the nearest unrouted person, which steers the search.
  distances: List<u32> = [],
  // For each place, how often this minute's searches have tried it since it was last on a path.
  misses: List<Size>,
}

pub fn Planner.new(scenario: Scenario) -> Planner {
  places = scenario.neighborhood.places
  var planner = Planner {
    scenario,
    traffic: Traffic(scenario),
    shelters: positions_where(places.size, place => places[place].is_shelter),
    goal: scenario.neighborhood.population() - scenario.stranded(),
    unrouted: places.map(place => Size(place.people)),
    staying: List.filled(places.size, List<u32>()),
    deserted: List.filled(places.size, MinuteSet()),
    earliest: List.filled(places.size, Size(0)),
    misses: List.filled(places.size, Size(0)),
  }

  planner.begin_minute()
  planner.measure_distances()
  planner
}

fn Planner.begin_minute(edit self) {
  @traffic.add_minute()
  for place in 0..@staying.size {
    sheltered = @staying[place].last() else 0
    @staying[place].push(sheltered)
    @deserted[place].set(@minute, sheltered == 0)
  }

  @misses.fill(0)
}

fn Planner.measure_distances(edit self) {
  count = @traffic.ways_from.size
  network = graph.Network.from_edges(count, @traffic.ways.map(way => (Int(way.from), Int(way.to))))
    else panic("a lane leads out of the neighborhood")
  homes = positions_where(count, place => @unrouted[place] > 0)
  paths = network.shortest_paths(homes, @traffic.ways.map(way => u32(way.minutes)))

  // In an area with nobody left to route, there's nothing to steer toward.
  @distances = List.filled_by(count, place => u32(paths.cost(place) else 0))
}

pub fn Planner.is_done(self) -> Bool { @sheltered == @goal }

pub fn Planner.allow_another_minute(edit self) {
  require @minute < max_minutes

  @minute += 1
  @begin_minute()
}

// Does one search's worth of work. Returns false once nobody else can arrive in the time allowed.
pub fn Planner.route_more(edit self) -> Bool {
  if @is_done() { return false }
  if @route_some() { return true }

  // A new minute can reopen skipped nodes: someone can now get to a full shelter, and free one of
  // its earlier arrivals to walk on.
  @earliest = @find_earliest()
  if @route_some() { return true }

  @cut = Cut { minute: @minute, earliest: @earliest }
  false
}

fn Planner.route_some(edit self) -> Bool {
  starts = @shelters.filter(shelter => @room_left(shelter) > 0 and @earliest[shelter] <= @minute)
  path = @search_back_from(starts) else return false
  @send_along(path)
  true
}

// For each place, the first minute in which one more person could be there, if need be by taking
// over from others. If that can't be done in the time allowed, it's the minute after.
fn Planner.find_earliest(self) -> List<Size> {
  var earliest = @unrouted.map(people => Size(if people > 0 { 0 } else { @minute + 1 }))
  var to_visit = Heap<Node>()
  for place, people in @unrouted {
    if people > 0 { to_visit.push(Node { place, minute: 0 }, is_sooner) }
  }

  while to_visit.pop(is_sooner) is some(Node { place, minute }) {
    if minute > earliest[place] { continue }

    // Whoever was waiting here is free to leave, from when they began to wait.
    since = @deserted[place].last_until(minute - 1).map(last => last + 1) else 0
    earliest[place] = since

    for outward in @traffic.ways_from[place] {
      to = @traffic.ways[outward].to
      if @first_chance(outward, since) is some(arrival) and arrival < earliest[to] {
        earliest[to] = arrival
        to_visit.push(Node { place: to, minute: arrival }, is_sooner)
      }
    }
  }

  earliest
}

fn is_sooner(a: Node, b: Node) -> Bool { a.minute < b.minute }

// The soonest that someone at the near end of `outward` in `minute` could have someone at its far
// end. They either walk out, or take over from the next people to walk in, who then needn't set
// off.
fn Planner.first_chance(self, outward: Size, minute: Size) -> Size? {
  minutes = @traffic.ways[outward].minutes
  by_walking = @traffic.with_room[outward].first_from(minute).map(start => start + minutes)
  by_taking_over =
    @traffic.in_use[opposite(outward)].first_from(max(minute - minutes, 0)) else return by_walking
  min(by_taking_over, by_walking else by_taking_over)
}

fn Planner.room_left(self, shelter: Size) -> Int {
  @scenario.neighborhood.places[shelter].room - Int(@staying[shelter][@minute])
}

// Returns a path that leads from a block with unrouted people to one of the shelters.
fn Planner.search_back_from(edit self, shelters: [Size]) -> List<Step>? {
  var search = Search { untried: copy @earliest }
  for place in shelters {
    @consider(edit search, Step { node: Node { place, minute: @minute } })
  }

  while search.leads.pop(is_more_promising) is some(lead) {
    place = search.steps[lead.step].node.place
    if lead.minute + 1 < search.untried[place] { continue }
    if @unrouted[place] > 0 { return search.path_from(lead.step) }
    @misses[place] += 1

    // Those who wait here could go instead, so it's enough to get here before their wait ends. That
    // delays people, so it counts as no more promising.
    until = @deserted[place].first_from(lead.minute) else @minute
    if until > lead.minute { search.add_lead(place, Lead { ..lead, minute: until }) }

    for outward in @traffic.ways_from[place] {
      (node, way) = @last_chance(outward, lead.minute) else continue
      @consider(edit search, Step { node, onward: Onward { way, step: lead.step } })
    }
  }

  none
}

inline fn Planner.consider(self, edit search: Search, step: Step) {
  Node { place, minute } = step.node
  if minute < search.untried[place] { return }
  search.add_lead(place, Lead { step: search.steps.size, minute, promise: @promise(step.node) })
  search.steps.push(step)
}

fn Search.add_lead(edit self, place: Size, lead: Lead) {
  @untried[place] = lead.minute + 1
  @leads.push(lead, is_more_promising)
}

// The latest that anyone could leave home to be at the node, less the penalty for its misses.
fn Planner.promise(self, node: Node) -> Int {
  node.minute - Int(@distances[node.place]) - miss_penalty * @misses[node.place]
}

fn is_more_promising(a: Lead, b: Lead) -> Bool { (a.promise, a.step) > (b.promise, b.step) }

fn Search.path_from(self, first: Size) -> List<Step> {
  var path: List<Step> = [@steps[first]]
  while path[path.size - 1].onward is some(onward) { path.push(@steps[onward.step]) }
  path
}

// The latest that someone could be at the far end of `outward`, and so have someone at its near end
// by `minute`. They either walk in, or take over from the last people to walk out, who then stay.
// It also returns the way that's walked or undone.
//
// Nobody walks in until those people are through. So nobody meets others head-on, and each
// direction in turn has the lane's whole capacity.
inline fn Planner.last_chance(self, outward: Size, minute: Size) -> (Node, Size)? {
  Way { to: place, minutes, .. } = @traffic.ways[outward]
  inward = opposite(outward)
  last_out = @traffic.in_use[outward].last_until(minute)
  clear_from = last_out.map(start => start + minutes) else 0
  if @traffic.with_room[inward].last_until(minute - minutes) is some(start)
      and start >= clear_from {
    return (Node { place, minute: start }, inward)
  }

  if last_out is none { none } else { (Node { place, minute: clear_from }, outward) }
}

// What a step of a path changes. An undone step frees people who had been given it.
type Move =
  | wait(place: Size, from: Size, until: Size)
  | undo_wait(place: Size, from: Size, until: Size)
  | walk(way: Size, start: Size)
  | undo_walk(way: Size, start: Size)

fn Planner.moves_along(self, path: [Step]) -> List<Move> {
  var moves = List<Move>(), now = 0
  for step in path {
    Node { place, minute } = step.node
    if now < minute { moves.push(:wait(place, now, minute)) }
    if now > minute { moves.push(:undo_wait(place, minute, now)) }

    Onward { way, .. } = step.onward else break
    if @traffic.ways[way].from == place {
      now = minute + @traffic.ways[way].minutes
      moves.push(:walk(way, minute))
    } else {
      now = minute - @traffic.ways[way].minutes
      moves.push(:undo_walk(way, now))
    }
  }

  moves
}

// Routes as many people as the path has room for.
fn Planner.send_along(edit self, path: [Step]) {
  (home, shelter) = (path[0].node.place, path[path.size - 1].node.place)
  moves = @moves_along(path)

  var people = min(@unrouted[home], @room_left(shelter))
  for move in moves {
    if @limit_of(move) is some(limit) { people = min(people, limit) }
  }

  @unrouted[home] -= people
  for move in moves { @make(move, people) }
  @add_stayers(shelter, @minute, @minute + 1, people)
  @sheltered += people
  for step in path { @misses[step.node.place] = 0 }
  if @unrouted[home] == 0 { @measure_distances() }
}

fn Planner.limit_of(self, move: Move) -> Int? {
  match move {
    :wait(_, _, _) => none
    :undo_wait(place, from, until) => Int(try @staying[place][from..until].min())
    :walk(way, start) => @traffic.ways[way].capacity - Int(@traffic.entering[start][way])
    :undo_walk(way, start) => Int(@traffic.entering[start][way])
  }
}

fn Planner.make(edit self, move: Move, people: Size) {
  match move {
    :wait(place, from, until) => @add_stayers(place, from, until, people)
    :undo_wait(place, from, until) => @add_stayers(place, from, until, -people)
    :walk(way, start) => @traffic.add_walkers(way, start, people)
    :undo_walk(way, start) => @traffic.add_walkers(way, start, -people)
  }
}

fn Planner.add_stayers(edit self, place: Size, from: Size, until: Size, change: Int) {
  for minute in from..until {
    people = Int(@staying[place][minute]) + change
    @staying[place][minute] = u32(people)
    @deserted[place].set(minute, people == 0)
  }
}
