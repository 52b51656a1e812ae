// A neighborhood with some of its lanes closed, and who is stranded as a result.
part proofs/scenario

import graph
import ./neighborhood { Neighborhood, Place }

pub data Scenario { neighborhood: Frozen<Neighborhood>, closed: Set<Size> }

pub fn Scenario.also_closing(self, lane: Size) -> Scenario {
  claim identical(result.neighborhood, @neighborhood)
  claim every other: Size {
    result.closed.has(other) == (other == lane or @closed.has(other))
  }

  var scenario = copy self
  scenario.closed.add(lane)
  scenario
}

pub spec fn population(scenario: Scenario) -> Int {
  scenario.neighborhood.places.sum(place => place.people)
}

// Places that open lanes connect. Given time, anyone in an area can walk to any of its shelters.
pub data Area { places: List<Size> = [], people: Int = 0, room: Int = 0 }

pub fn Area.stranded(self) -> Size { max(@people - @room, 0) }

pub fn Scenario.areas(self) -> List<Area> {
  tally(@neighborhood.places, @area_numbers()).filter(area => not area.places.is_empty())
}

// `inside` marks some of the places, and no open lane leads in or out of them.
pub spec fn is_sealed(scenario: Scenario, inside: [Bool]) -> Bool {
  inside.size == scenario.neighborhood.places.size
    and every number, lane in scenario.neighborhood.lanes {
      scenario.closed.has(number) or inside[lane.from] == inside[lane.to]
    }
}

// How many more people there are in the marked places than there's room for.
pub spec fn shortfall(places: [Place], inside: [Bool]) -> Int {
  range_list(0, places.size).sum(place => {
    if inside.get(place) == true { places[place].people - places[place].room } else { 0 }
  })
}

// The count is the worst shortfall of any places that are sealed off from the rest.
pub spec fn strands(scenario: Scenario, count: Int) -> Bool {
  places = scenario.neighborhood.places
  (any inside: List<Bool> {
    is_sealed(scenario, inside) and shortfall(places, inside) == count
  })
    and every inside: List<Bool> {
      if is_sealed(scenario, inside) { shortfall(places, inside) <= count }
    }
}

// The number of people whom no plan can shelter, however long it takes.
pub fn Scenario.stranded(self) -> Size {
  claim strands(self, result)

  area_numbers = @area_numbers()
  areas = tally(@neighborhood.places, area_numbers)
  proof short_areas_are_the_worst(self, area_numbers, areas)
  areas.sum(area => area.stranded())
}

// No open lane leads out of the marked places, and none of them is a shelter, of any size.
pub spec fn has_no_way_to_shelter(scenario: Scenario, inside: [Bool]) -> Bool {
  is_sealed(scenario, inside) and every number, place in scenario.neighborhood.places {
    not (inside[number] and place.is_shelter)
  }
}

// The count is the people of all the places that have no way to a shelter.
pub spec fn cuts_off(scenario: Scenario, count: Int) -> Bool {
  opaque
  any all: List<Bool> {
    has_no_way_to_shelter(scenario, all)
      and people_inside(scenario.neighborhood.places, all) == count
      and every others: List<Bool> {
        if has_no_way_to_shelter(scenario, others) {
          every place, is_inside in others { not is_inside or all[place] }
        }
      }
  }
}

spec fn people_inside(places: [Place], inside: [Bool]) -> Int {
  range_list(0, places.size)
    .sum(place => if inside.get(place) == true { places[place].people } else { 0 })
}

// The number of people who have no open way to any shelter, full or not.
pub fn Scenario.cut_off(self) -> Size {
  claim cuts_off(self, result)

  places = @neighborhood.places
  area_numbers = @area_numbers()
  var has_shelter = List.filled(places.size, false)
  for number, place in places {
    invariant every area, is_served in has_shelter {
      is_served
        == any earlier in 0..number { places[earlier].is_shelter and area_numbers[earlier] == area }
    }

    if place.is_shelter { has_shelter[area_numbers[number]] = true }
  }

  is_cut_off = area_numbers.map(area => not has_shelter[area])
  prove has_no_way_to_shelter(self, is_cut_off)
  var people = 0
  for number, place in places {
    invariant people == people_inside(places[..number], is_cut_off)

    if is_cut_off[number] { people += place.people }
  }

  people
}

// For each place, the first place in its area.
fn Scenario.area_numbers(self) -> List<Size> {
  claim follows_open_lanes(self, result)

  count = @neighborhood.places.size
  var connected = graph.UnionFind.new()
  for number, lane in @neighborhood.lanes {
    invariant every earlier, joined in @neighborhood.lanes[..number] {
      @closed.has(earlier)
        or connected.smallest_in_set(joined.from) == connected.smallest_in_set(joined.to)
    }

    invariant every inside: List<Bool> {
      if is_sealed(self, inside) {
        every place in 0..count { inside[place] == inside[connected.smallest_in_set(place)] }
      }
    }

    if not @closed.has(number) { _ = connected.union(lane.from, lane.to) }
  }

  connected.labels(count)
}

// Returns the areas by number. A number that no place has gets an empty one.
fn tally(places: [Place], area_numbers: [Size]) -> List<Area> {
  claim adds_up(places, area_numbers, result)

  var areas = List.filled(places.size, Area {})
  for number, place in places {
    invariant every first, area in areas {
      area.people - area.room
        == range_list(0, number).sum(earlier => share(places, area_numbers, earlier, first))
    }

    edit area = areas[area_numbers[number]]
    area.places.push(number)
    area.people += place.people
    area.room += place.room
  }

  areas
}
