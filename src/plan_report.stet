// A planned drill as the client sees it, with names in place of numbers.
import json { Json }
import ./bottlenecks { Bottlenecks }
import ./neighborhood { Neighborhood }
import ./outcome { Census, Outcome }
import ./plan { Plan }
import ./planned_drill { PlannedDrill }
import ./scenario { Scenario }
import ./shelter_use { ShelterUse, shelter_uses }

pub data PlanReport is Json {
  outcome: Outcome,
  routes: List<Route>,
  shelters: List<ShelterUse>,
  left_at_home: List<BlockCount>,
  stranded_areas: List<StrandedArea>,
  bottlenecks: NamedBottlenecks?,
  timeline: List<Census>,
}

// A large plan's routes have millions of lanes between them, so they share the names.
pub data Route {
  block: Text,
  shelter: Text,
  lanes: List<Frozen<Text>>,
  people: Size,
  groups: List<Departure>,
}

// `enters` has the minute in which the group enters each of its route's lanes.
pub data Departure { people: Size, enters: List<u32>, arrives: Size }

pub data BlockCount { block: Text, people: Size }
pub type Shortage = no_shelter | no_room
pub data StrandedArea { blocks: List<Text>, stranded: Size, reason: Shortage }
pub data NamedLane { lane: Text, from: Text, to: Text, full_minutes: Size }
pub data NamedBottlenecks { minute: Size, lanes: List<NamedLane>, shelters: List<Text> }

pub fn PlanReport.new(drill: PlannedDrill) -> PlanReport {
  claim result.outcome == drill.outcome

  // The timeline has the plan's count for each minute, up to the outcome's last.
  claim every minute, census in result.timeline { drill.plan.is_counted_by(census, minute) }
  claim result.timeline.size - 1 == match drill.outcome {
    :finished(finished) => finished.minutes
    :cut_short(part) => part.minutes_planned
  }

  plan = drill.plan
  last_minute = match drill.outcome {
    :finished(finished) => finished.minutes
    :cut_short(part) => part.minutes_planned
  }

  PlanReport {
    outcome: drill.outcome,
    routes: routes(plan),
    shelters: shelter_uses(plan.scenario.neighborhood, arrivals(plan)),
    left_at_home: left_at_home(plan),
    stranded_areas: stranded_areas(plan.scenario),
    bottlenecks: drill.bottlenecks.map(
      found => name_bottlenecks(found, plan.scenario.neighborhood)
    ),
    timeline: plan.timeline(last_minute),
  }
}

// Routes go by block, and then by their first departure.
fn routes(plan: Plan) -> List<Route> {
  neighborhood = plan.scenario.neighborhood
  names = neighborhood.lanes.map(lane => Frozen.of(lane.name))
  in_order = List.filled_by(plan.groups.size, number => number).sorted_by(number => {
    group = plan.groups[number]
    (group.home(), group.departure(), group.arrival())
  })

  var routes = List<Route>(), route_numbers = Map<(Size, List<u16>), Size>()
  for number in in_order {
    group = plan.groups[number]
    lanes = group.legs.map(leg => leg.lane)
    route_number = route_numbers.get_or_insert((group.home(), lanes), routes.size)
    if route_number == routes.size {
      routes.push(Route {
        block: neighborhood.places[group.home()].name,
        shelter: neighborhood.places[group.shelter()].name,
        lanes: lanes.map(lane => names[lane]),
        people: 0,
        groups: [],
      })
    }

    edit route = routes[route_number]
    route.people += group.people
    enters = group.legs.map(leg => leg.start)
    route.groups.push(Departure { people: group.people, enters, arrives: group.arrival() })
  }

  routes
}

fn arrivals(plan: Plan) -> List<Size> {
  var arrived = List<Size>.filled(plan.scenario.neighborhood.places.size, 0)
  for group in plan.groups { arrived[group.shelter()] += group.people }
  arrived
}

fn left_at_home(plan: Plan) -> List<BlockCount> {
  var blocks = plan.scenario.neighborhood.places.map(place => BlockCount {
    block: place.name,
    people: place.people,
  })

  for group in plan.groups { blocks[group.home()].people -= group.people }
  blocks.filter(block => block.people > 0)
}

fn stranded_areas(scenario: Scenario) -> List<StrandedArea> {
  places = scenario.neighborhood.places
  scenario.areas().filter(area => area.stranded() > 0).map(area => StrandedArea {
    blocks: area.places.filter(place => places[place].people > 0).map(place => places[place].name),
    stranded: area.stranded(),
    reason: if area.places.any(place => places[place].is_shelter) { :no_room } else { :no_shelter },
  })
}

fn name_bottlenecks(found: Bottlenecks, neighborhood: Neighborhood) -> NamedBottlenecks {
  NamedBottlenecks {
    minute: found.minute,
    lanes: found.lanes.map(full => NamedLane {
      lane: neighborhood.lanes[full.lane].name,
      from: neighborhood.places[full.from].name,
      to: neighborhood.places[full.to].name,
      full_minutes: full.full_minutes,
    }),
    shelters: found.shelters.map(shelter => neighborhood.places[shelter].name),
  }
}
