import ./model { effect_of, most_sheltered }
import ./neighborhood { BlockEntry, Description, LaneEntry, Neighborhood, ShelterEntry }
import ./runs { run_planner }
import ./samples { build, closing, is_drawn_as_shelter, random_scenario }
import ./scenario { Scenario }

test "the narrowest lane on the way is the bottleneck" {
  lanes = [("a", "b", 1, 50), ("c", "b", 1, 10), ("c", "s", 1, 20)]
  scenario = closing(build([("a", 45), ("b", 0), ("c", 0)], [("s", 99)], lanes))
  narrow = FullLane { lane: 1, from: 1, to: 2, full_minutes: 4 }
  expect find(run_planner(scenario)) == Bottlenecks { minute: 6, lanes: [narrow], shelters: [] }
}

test "a shelter that sends people farther is a bottleneck" {
  lanes = [("a", "near", 1, 50), ("a", "far", 5, 50)]
  scenario = closing(build([("a", 10)], [("near", 4), ("far", 99)], lanes))
  expect find(run_planner(scenario)) == Bottlenecks { minute: 4, lanes: [], shelters: [1] }
}

test "a long walk down a wide lane has no bottleneck, and nor does an empty drill" {
  scenario = closing(build([("a", 10)], [("s", 99)], [("a", "s", 9, 50)]))
  expect find(run_planner(scenario)) == Bottlenecks { minute: 8, lanes: [], shelters: [] }
  expect find(run_planner(closing(build([], [], [])))) is none
}

test "what's full but keeps nobody waiting isn't a bottleneck" {
  // All of a just fit their shelter, or their lane. Only b's long walk holds the drill up.
  (room, minutes, capacity) = each((10, 1, 50), (99, 8, 10))
  lanes = [("a", "s", minutes, capacity), ("b", "t", 9, 50), ("s", "t", 30, 50)]
  scenario = closing(build([("a", 10), ("b", 10)], [("s", room), ("t", 99)], lanes))
  expect find(run_planner(scenario)) == Bottlenecks { minute: 8, lanes: [], shelters: [] }
}

// Makes every lane and shelter huge, apart from the bottlenecks.
fn enlarge_all_but(bottlenecks: Bottlenecks, scenario: Scenario) -> Scenario {
  places = scenario.neighborhood.places
  var description = Description { blocks: [], shelters: [], lanes: [] }
  for number, place in places {
    if not is_drawn_as_shelter(place) {
      description.blocks.push(BlockEntry { name: place.name, people: place.people })
    } else {
      size = if bottlenecks.shelters.has(number) { place.room } else { 10_000 }
      description.shelters.push(ShelterEntry { name: place.name, size })
    }
  }

  for number, lane in scenario.neighborhood.lanes {
    description.lanes.push(LaneEntry {
      name: lane.name,
      from: places[lane.from].name,
      to: places[lane.to].name,
      minutes: lane.minutes,
      capacity: if bottlenecks.lanes.any(full => full.lane == number) {
        lane.capacity
      } else {
        10_000
      },
    })
  }

  Scenario { ..scenario, neighborhood: Frozen.of(Neighborhood(description)) }
}

test "enlarging everything else would shelter nobody sooner" {
  set_time_limit(120s)
  for seed in 0..1_000 {
    scenario = random_scenario(u32(seed))
    planner = run_planner(scenario, deadline: if seed % 2 == 0 { 5 } else { 999 })
    bottlenecks = find(planner) else continue
    expect bottlenecks.minute == if planner.is_done() { planner.minute - 1 } else { planner.minute }
    expect most_sheltered(enlarge_all_but(bottlenecks, scenario), bottlenecks.minute)
      == most_sheltered(scenario, bottlenecks.minute)
  }
}

// A lane that's full for five minutes costs five people for each place that it loses, and can't
// gain more than five for each place that it's given. Unless another limit ties with it, that
// leaves just one possible value for `full_minutes`.
fn expect_each_one_to_matter(scenario: Scenario, deadline: Size) {
  bottlenecks = find(run_planner(scenario, deadline)) else return
  minute = bottlenecks.minute
  for full in bottlenecks.lanes {
    lane = scenario.neighborhood.lanes[full.lane]
    expect [(lane.from, lane.to), (lane.to, lane.from)].has((full.from, full.to))
    expect full.full_minutes > 0
    expect -effect_of(scenario, minute, :lane(full.lane, full.from), -1) >= full.full_minutes
    expect effect_of(scenario, minute, :lane(full.lane, full.from), 1) <= full.full_minutes
  }

  for shelter in bottlenecks.shelters {
    if scenario.neighborhood.places[shelter].room == 0 { continue }  // It can't be any smaller.
    expect effect_of(scenario, minute, :shelter(shelter), -1) == -1
  }

  expect bottlenecks.lanes.map(full => -full.full_minutes).is_sorted()
  expect Set.of(bottlenecks.lanes.map(full => full.lane)).size == bottlenecks.lanes.size
}

test "narrowing any bottleneck would shelter fewer, by as much as it's full" (
  seed: u32,
  deadline: u8,
) {
  expect_each_one_to_matter(random_scenario(seed), deadline)
}

test "narrowing any bottleneck would shelter fewer, in a fixed thousand neighborhoods" {
  set_time_limit(120s)
  for seed in 0..1_000 {
    expect_each_one_to_matter(random_scenario(u32(seed)), if seed % 2 == 0 { 5 } else { 999 })
  }
}

// If a place had room for more and that would shelter more, someone is waiting who can get there.
fn expect_someone_waiting_for_each(scenario: Scenario, deadline: Size) {
  bottlenecks = find(run_planner(scenario, deadline)) else return
  minute = bottlenecks.minute
  for number, place in scenario.neighborhood.places {
    would_help = is_drawn_as_shelter(place) and effect_of(scenario, minute, :shelter(number), 1) > 0
    expect bottlenecks.shelters.has(number) == would_help
  }

  for full in bottlenecks.lanes {
    expect effect_of(scenario, minute, :shelter(full.from), 1) > 0
  }
}

test "a shelter is listed exactly if more room would help, and a lane only with people behind it" (
  seed: u32,
  deadline: u8,
) {
  expect_someone_waiting_for_each(random_scenario(seed), deadline)
}

test "someone is waiting for each bottleneck, in a fixed thousand neighborhoods" {
  set_time_limit(120s)
  for seed in 0..1_000 {
    expect_someone_waiting_for_each(random_scenario(u32(seed)), if seed % 2 == 0 { 5 } else { 999 })
  }
}
