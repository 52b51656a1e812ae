// Finds how to shelter the most people by a given minute, and then by the next.
//
// This is a maximum flow over time. A node is a place in one minute, and leads to the same place a
// minute later, or down a lane. Each search goes backward from the shelters that have room, until
// it meets someone who has no route yet. On the way it may undo steps that others had been given,
// so an early choice never costs anyone their place or makes the drill longer.
//
// The search is A*, and a step costs the minutes that it spans, even if it's an undone one. Waiting
// at home is free, so people don't crowd in front of a narrow lane.
//
// Whoever can be at a place in one minute can wait there for any later one. So a search only takes
// the last chance to use each lane, and only comes back to a place in a later minute. Otherwise it
// would try every place in every minute.
import graph
import ./minutes { Minutes }
import ./neighborhood { Capacity, WalkingTime, max_blocks, max_minutes, max_shelters }
import ./scenario { Scenario }

const max_nodes = (max_blocks + max_shelters) * (max_minutes + 1)

// One direction of an open lane. Ways come in pairs, so the opposite of way n is `n ^ 1`.
pub data Way { lane: Size, from: Size, to: Size, minutes: WalkingTime, capacity: Capacity }

data Node { place: Size, minute: Size }

// A step of a search, back to `node`. `way` is the one that's walked or undone, if there is one.
data Step { node: Node, cost: Size, way: Size = 0 }

// Once nobody else could arrive by `minute`, the first minute in which one more person could be at
// each place. It's a minimum cut: every lane that could take them anywhere sooner is full.
pub data Cut { minute: Size, earliest: List<Size> }

pub type Planner {
  pub readonly scenario: Scenario,
  pub readonly ways: List<Way>,
  pub readonly ways_from: List<List<Size>>,
  pub readonly shelters: List<Size>,
  // The time allowed so far.
  pub readonly minute: Size = 0,
  pub readonly sheltered: Size = 0,
  // Everyone who isn't stranded.
  pub readonly goal: Size,
  // For each place, its people who have no route yet.
  pub readonly unrouted: List<Size>,
  // For each minute and way, the people who enter it then.
  pub readonly entering: List<List<u16>>,
  // For each way, the minutes in which anyone enters it, and those in which it has room for more.
  in_use: List<Minutes>,
  with_room: List<Minutes>,
  // For each minute and place, the people who stay for the next minute. The last row is sheltered.
  staying: List<List<u32>>,
  // For each place, a minute before which nobody without a route can get there, whatever is undone.
  // Searches skip those nodes, which keeps them to a thin band of the most recent minutes.
  earliest: List<Size>,
  // The cut of the latest minute that was too short for everyone.
  pub readonly cut: Cut? = none,
  // For each place, the walking time from the nearest unrouted person, which steers the search.
  distances: List<u32> = [],
  search: graph.Search = graph.Search.new(max_nodes),
}

pub fn Planner.new(scenario: Scenario) -> Planner {
  places = scenario.neighborhood.places
  var ways = List<Way>(), ways_from = List.filled(places.size, List<Size>())
  for number, lane in scenario.neighborhood.lanes {
    if scenario.closed.has(number) { continue }
    for (from, to) in [(lane.from, lane.to), (lane.to, lane.from)] {
      ways_from[from].push(ways.size)
      ways.push(Way { lane: number, from, to, minutes: lane.minutes, capacity: lane.capacity })
    }
  }

  var shelters = List<Size>()
  for number, place in places {
    if place.is_shelter { shelters.push(number) }
  }

  var planner = Planner {
    scenario,
    entering: [],
    in_use: List.filled(ways.size, Minutes()),
    with_room: List.filled(ways.size, Minutes()),
    ways,
    ways_from,
    shelters,
    goal: scenario.neighborhood.population() - scenario.stranded(),
    unrouted: places.map(place => Size(place.people)),
    staying: [List.filled(places.size, u32(0))],
    earliest: List.filled(places.size, Size(0)),
  }

  planner.add_minute_to_ways()
  planner.measure_distances()
  planner
}

fn Planner.add_minute_to_ways(edit self) {
  for edit minutes in @with_room { minutes.set(@entering.size, true) }
  @entering.push(List.filled(@ways.size, u16(0)))
}

fn Planner.measure_distances(edit self) {
  count = @ways_from.size
  network = graph.Network.from_edges(count, @ways.map(way => (Int(way.from), Int(way.to))))
    else panic("a lane leads out of the neighborhood")
  homes = List.filled_by(count, place => place).filter(place => @unrouted[place] > 0)
  paths = network.shortest_paths(homes, @ways.map(way => u32(way.minutes)))

  // In an area with nobody left to route, there's nothing to steer toward.
  @distances = List.filled_by(count, place => u32(paths.cost(place) else 0))
}

pub fn Planner.is_done(self) -> Bool { @sheltered == @goal }

pub fn Planner.allow_another_minute(edit self) {
  require @minute < max_minutes

  @add_minute_to_ways()
  @staying.push(copy @staying[@minute])
  @minute += 1
}

// Does one search's worth of work. Returns false once nobody else can arrive in the time allowed.
pub fn Planner.route_more(edit self) -> Bool {
  if @is_done() { return false }
  if @route_some() { return true }

  // A new minute can reopen skipped nodes: someone can now get to a full shelter, and free one of
  // its earlier arrivals to walk on.
  @earliest = @find_earliest()
  if @route_some() { return true }

  @cut = Cut { minute: @minute, earliest: @earliest }
  false
}

fn Planner.route_some(edit self) -> Bool {
  starts = @shelters.filter(shelter => @room_left(shelter) > 0 and @earliest[shelter] <= @minute)
  path = @search_back_from(starts) else return false
  @send_along(path)
  true
}

// For each place, the first minute in which one more person could be there, if need be by taking
// over from others. If that can't be done in the time allowed, it's the minute after.
fn Planner.find_earliest(self) -> List<Size> {
  var earliest = @unrouted.map(people => Size(if people > 0 { 0 } else { @minute + 1 }))
  var to_visit = Heap<Node>()
  for place, people in @unrouted {
    if people > 0 { to_visit.push(Node { place, minute: 0 }, is_sooner) }
  }

  while to_visit.pop(is_sooner) is some(Node { place, minute }) {
    if minute > earliest[place] { continue }

    // Whoever was waiting here is free to leave, from when they began to wait.
    var since = minute
    while since > 0 and @staying[since - 1][place] > 0 { since -= 1 }
    earliest[place] = since

    for outward in @ways_from[place] {
      to = @ways[outward].to
      if @first_chance(outward, since) is some(arrival) and arrival < earliest[to] {
        earliest[to] = arrival
        to_visit.push(Node { place: to, minute: arrival }, is_sooner)
      }
    }
  }

  earliest
}

fn is_sooner(a: Node, b: Node) -> Bool { a.minute < b.minute }

// The soonest that someone at the near end of `outward` in `minute` could have someone at its far
// end. They either walk out, or take over from the next people to walk in, who then needn't set
// off.
fn Planner.first_chance(self, outward: Size, minute: Size) -> Size? {
  minutes = @ways[outward].minutes
  by_walking = @with_room[outward].first_from(minute).map(start => start + minutes)
  by_taking_over = @in_use[outward ^ 1].first_from(max(minute - minutes, 0)) else return by_walking
  min(by_taking_over, by_walking else by_taking_over)
}

fn Planner.room_left(self, shelter: Size) -> Int {
  @scenario.neighborhood.places[shelter].room - Int(@staying[@minute][shelter])
}

fn Planner.number_of(self, node: Node) -> Size { node.minute * @ways_from.size + node.place }

fn Planner.node_at(self, number: Size) -> Node {
  Node { place: number % @ways_from.size, minute: number / @ways_from.size }
}

// Returns a path that leads back from one of the shelters to a block with unrouted people.
fn Planner.search_back_from(edit self, shelters: [Size]) -> graph.ShortestPath? {
  starts = shelters.map(place => graph.Step {
    to: @number_of(Node { place, minute: @minute }),
    cost: 0,
    heuristic: @distances[place],
  })

  // allow(slow-guard): it visits each start once, as the search itself does.
  @search.start(starts)
  var untried = copy @earliest  // For each place, the first minute that's still worth trying.
  while @search.next() is some((number, _)) {
    node = @node_at(number)
    if node.minute < untried[node.place] { continue }
    if @unrouted[node.place] > 0 { return @search.paths.path(number) }
    untried[node.place] = node.minute + 1
    @step_back_from(node, untried)
  }

  none
}

// Someone can be here by not taking a wait from here, or by way of one of the lanes.
fn Planner.step_back_from(edit self, node: Node, untried: [Size]) {
  Node { place, minute } = node
  if minute < @minute and @staying[minute][place] > 0 {
    @consider(Step { node: Node { place, minute: minute + 1 }, cost: 1 })
  }

  for i in 0..@ways_from[place].size {
    step = @last_chance(@ways_from[place][i], minute) else continue
    if step.node.minute >= untried[step.node.place] { @consider(step) }
  }
}

// The latest that someone could be at the far end of `outward`, and so have someone at its near end
// by `minute`. They either walk in, or take over from the last people to walk out, who then stay.
//
// Nobody walks in until those people are through. So nobody meets others head-on, and each
// direction in turn has the lane's whole capacity.
inline fn Planner.last_chance(self, outward: Size, minute: Size) -> Step? {
  Way { to: place, minutes, .. } = @ways[outward]
  inward = outward ^ 1
  last_out = @in_use[outward].last_until(minute)
  clear_from = last_out.map(start => start + minutes) else 0
  if @with_room[inward].last_until(minute - minutes) is some(start) and start >= clear_from {
    return Step { node: Node { place, minute: start }, cost: minute - start, way: inward }
  }

  stay = minute - try last_out
  Step { node: Node { place, minute: clear_from }, cost: stay + minutes, way: outward }
}

inline fn Planner.consider(edit self, step: Step) {
  _ = @search.relax(graph.Step {
    to: @number_of(step.node),
    cost: u32(step.cost),
    edge: u32(step.way),
    heuristic: @distances[step.node.place],
  })
}

// What a step of a path changes. An undone step frees people who had been given it.
type Move =
  | wait(place: Size, from: Size, until: Size)
  | undo_wait(Node)
  | walk(way: Size, start: Size)
  | undo_walk(way: Size, start: Size)

fn Planner.moves_along(self, nodes: [Node], ways: [u32]) -> List<Move> {
  var moves = List<Move>()
  for i, way in ways {
    (from, to) = (nodes[i + 1], nodes[i])
    if from.place == to.place {
      moves.push(:undo_wait(to))
    } else if @ways[way].from == from.place {
      moves.push(:walk(way, from.minute))
      moves.push(:wait(to.place, from.minute + @ways[way].minutes, to.minute))
    } else {
      start = from.minute - @ways[way].minutes
      moves.push(:undo_walk(way, start))
      moves.push(:wait(to.place, start, to.minute))
    }
  }

  moves
}

// Routes as many people as the path has room for.
fn Planner.send_along(edit self, path: graph.ShortestPath) {
  nodes = path.nodes.map(number => @node_at(number))
  shelter = nodes[0].place
  home = nodes[nodes.size - 1]
  moves = @moves_along(nodes, path.edges)

  var people = min(@unrouted[home.place], @room_left(shelter))
  for move in moves {
    if @limit_of(move) is some(limit) { people = min(people, limit) }
  }

  @unrouted[home.place] -= people
  @make(:wait(home.place, 0, home.minute), people)
  for move in moves { @make(move, people) }
  @staying[@minute][shelter] += u32(people)
  @sheltered += people
  if @unrouted[home.place] == 0 { @measure_distances() }
}

fn Planner.limit_of(self, move: Move) -> Int? {
  match move {
    :wait(_, _, _) => none
    :undo_wait(node) => Int(@staying[node.minute][node.place])
    :walk(way, start) => @ways[way].capacity - Int(@entering[start][way])
    :undo_walk(way, start) => Int(@entering[start][way])
  }
}

fn Planner.make(edit self, move: Move, people: Size) {
  match move {
    :wait(place, from, until) => {
      for minute in from..until { @staying[minute][place] += u32(people) }
    }
    :undo_wait(node) => @staying[node.minute][node.place] -= u32(people)
    :walk(way, start) => @add_walkers(way, start, people)
    :undo_walk(way, start) => @add_walkers(way, start, -people)
  }
}

fn Planner.add_walkers(edit self, way: Size, start: Size, change: Int) {
  people = Int(@entering[start][way]) + change
  @entering[start][way] = u16(people)
  @in_use[way].set(start, people > 0)
  @with_room[way].set(start, people < @ways[way].capacity)
}
