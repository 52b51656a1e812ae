import ./neighborhood { Minutes }
import ./outcome { Finished }
import ./runs { finished, run_plan }
import ./safety { Group, Leg }
import ./samples {
  build, checked, closing, hillside_closing, is_drawn_as_shelter, near_and_far, random_scenario,
}

fn report_on(scenario: Scenario, time_limit: Minutes = 999) -> PlanReport {
  PlanReport(run_plan(scenario, time_limit))
}

test "a report names the routes, the bottleneck and who is left" {
  expect json.encode(report_on(hillside_closing([0, 2])))
    == [
      `{"outcome":{"status":"finished","minutes":3,"sheltered":20,"stranded":30},`,
      `"routes":[{"block":"oak","shelter":"school","lanes":["oak-school"],"people":20,"groups":[`,
      `{"people":10,"enters":[0],"arrives":2},{"people":10,"enters":[1],"arrives":3}]}],`,
      `"shelters":[{"shelter":"school","people":20,"size":40},`,
      `{"shelter":"park","people":0,"size":100}],`,
      `"left_at_home":[{"block":"elm","people":30}],`,
      `"stranded_areas":[{"blocks":["elm"],"stranded":30,"reason":"no_shelter"}],`,
      `"bottlenecks":{"minute":2,`,
      `"lanes":[{"lane":"oak-school","from":"oak","to":"school","full_minutes":1}],"shelters":[]},`,
      `"timeline":[{"minute":0,"waiting":10,"walking":10,"sheltered":0,"stranded":30},`,
      `{"minute":1,"waiting":0,"walking":20,"sheltered":0,"stranded":30},`,
      `{"minute":2,"waiting":0,"walking":10,"sheltered":10,"stranded":30},`,
      `{"minute":3,"waiting":0,"walking":0,"sheltered":20,"stranded":30}]}`,
    ].join("")
}

test "an area whose shelters are too small is short of room" {
  expect report_on(hillside_closing([2])).stranded_areas
    == [StrandedArea { blocks: ["elm", "oak"], stranded: 10, reason: :no_room }]
}

test "a report's totals agree with one another" (seed: u32, time_limit: u8) {
  scenario = random_scenario(seed)
  report = report_on(scenario, time_limit)
  last = report.timeline[report.timeline.size - 1]
  expect last.walking == 0
  expect report.routes.sum(route => route.people) == last.sheltered
  expect report.routes.all(route => route.people == route.groups.sum(group => group.people))
  expect report.shelters.sum(shelter => shelter.people) == last.sheltered
  expect report.left_at_home.sum(block => block.people) == last.waiting + last.stranded
  expect report.stranded_areas.sum(area => area.stranded) == last.stranded
}

test "every shelter is listed, but bottlenecks aren't if no minute was planned" {
  scenario = closing(build([("a", 5)], [("s", 0), ("t", 9)], [("a", "s", 1, 5), ("s", "t", 1, 5)]))
  expect report_on(scenario).shelters == [
    ShelterUse { shelter: "s", people: 0, size: 0 },
    ShelterUse { shelter: "t", people: 5, size: 9 },
  ]

  canceled = PlanReport(planned_drill.route(scenario, 999, _ => {}, () => :canceled).whole_drill())
  expect not json.encode(canceled).contains("bottlenecks")
  expect canceled.left_at_home == [BlockCount { block: "a", people: 5 }]
}

test "a shelter of size 0 is a bottleneck if people have to walk past it" {
  lanes = [("a", "near", 1, 50), ("a", "far", 9, 50)]
  report = report_on(closing(build([("a", 10)], [("near", 0), ("far", 99)], lanes)))
  expect report.bottlenecks == NamedBottlenecks { minute: 8, lanes: [], shelters: ["near"] }
}

test "those who can only reach a shelter of size 0 are short of room, and not cut off" {
  expect report_on(closing(build([("a", 10)], [("s", 0)], [("a", "s", 1, 50)]))).stranded_areas
    == [StrandedArea { blocks: ["a"], stranded: 10, reason: :no_room }]
}

// Reads a route as a client would, from its names alone.
fn groups_on(route: Route, neighborhood: Neighborhood) -> List<Group> {
  route.groups.map(departure => {
    var at = place_named(route.block, neighborhood), legs = List<Leg>()
    for i, name in route.lanes {
      number =
        neighborhood.lanes.find_where(lane => lane.name == name.value) else panic("no such lane")
      lane = neighborhood.lanes[number]
      to = if at == lane.from { lane.to } else { lane.from }
      start = departure.enters[i]
      legs.push(Leg {
        lane: u16(number),
        from: u16(at),
        to: u16(to),
        start,
        end: start + u32(lane.minutes),
      })

      at = to
    }

    group = Group { people: departure.people, legs }
    expect at == place_named(route.shelter, neighborhood) and group.arrival() == departure.arrives
    group
  })
}

fn place_named(name: Str, neighborhood: Neighborhood) -> Size {
  neighborhood.places.find_where(place => place.name == name) else panic("no such place")
}

test "a report's names lead back to the plan that was checked" (seed: u32, time_limit: u8) {
  scenario = random_scenario(seed)
  neighborhood = scenario.neighborhood
  concluded = run_plan(scenario, time_limit)
  report = PlanReport(concluded)
  groups = report.routes.flat_map(route => groups_on(route, neighborhood))
  expect groups.map(group => "{group}").sorted()
    == concluded.plan.groups.map(group => "{group}").sorted()

  for number, place in neighborhood.places {
    left = groups.filter(group => group.home() == number).sum(group => group.people)
    stayed =
      report.left_at_home.filter(entry => entry.block == place.name).sum(entry => entry.people)
    expect left + stayed == place.people

    arrived = groups.filter(group => group.shelter() == number).sum(group => group.people)
    expect report.shelters
        .filter(entry => entry.shelter == place.name)
        .map(entry => (entry.people, entry.size))
      == if is_drawn_as_shelter(place) { [(arrived, place.room)] } else { [] }
  }
}

test "those whom a finished drill leaves at home are in its stranded areas" (seed: u32) {
  report = report_on(random_scenario(seed))
  for area in report.stranded_areas {
    at_home = report.left_at_home.filter(entry => area.blocks.has(entry.block))
    expect at_home.sum(entry => entry.people) == area.stranded
  }

  for entry in report.left_at_home {
    expect report.stranded_areas.count(area => area.blocks.has(entry.block)) == 1
  }
}

test "an area is short of room exactly if open lanes lead from it to a shelter" {
  for seed in 0..1_000 {
    scenario = random_scenario(u32(seed))
    neighborhood = scenario.neighborhood
    for area in report_on(scenario).stranded_areas {
      var reached = Set.of([place_named(area.blocks[0], neighborhood)])
      for _ in neighborhood.places {
        for number, lane in neighborhood.lanes {
          if not scenario.closed.has(number) and (reached.has(lane.from) or reached.has(lane.to)) {
            reached.extend([lane.from, lane.to])
          }
        }
      }

      expect (area.reason == :no_room)
        == reached.any(place => is_drawn_as_shelter(neighborhood.places[place]))
    }
  }
}

fn departures(report: PlanReport, block: Str, shelter: Str) -> List<Departure> {
  report.routes
    .filter(route => route.block == block and route.shelter == shelter)
    .flat_map(route => route.groups)
}

test "people aren't kept at home while their lane and their shelter stand empty" {
  report = report_on(closing(checked(near_and_far())))
  expect report.outcome == finished(31, 20, 0)
  expect departures(report, "far", "hall")
    == [Departure { people: 10, enters: [0, 30], arrives: 31 }]
  expect departures(report, "near", "park") == [Departure { people: 10, enters: [0], arrives: 2 }]
  expect report.timeline.map(census => Int(census.sheltered)) == [0, 0] + List.filled(29, 10) + [20]
}

test "people only wait at home for as long as their lane is busy" {
  report = report_on(closing(checked(near_and_far(to_park: ("near", "park", 2, 4)))))
  expect departures(report, "near", "park").map(group => (group.people, group.arrives))
    == [(4, 2), (4, 3), (2, 4)]
}

test "people don't stand outside one shelter on their way to another" {
  report = report_on(closing(checked(near_and_far(to_park: ("hall", "park", 1, 10)))))
  expect report.outcome is :finished(Finished { minutes: 31, .. })
  expect departures(report, "near", "park")
    == [Departure { people: 10, enters: [0, 1], arrives: 2 }]
}
