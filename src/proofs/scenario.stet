// Why adding up each area's stranded people gives the worst shortfall.
part of scenario

// An open lane never leaves an area, and a seal never splits one.
spec fn follows_open_lanes(scenario: Scenario, area_numbers: [Size]) -> Bool {
  area_numbers.size == scenario.neighborhood.places.size
    and (every first in area_numbers { first < area_numbers.size })
    and (every number, lane in scenario.neighborhood.lanes {
      scenario.closed.has(number) or area_numbers[lane.from] == area_numbers[lane.to]
    })
    and every inside: List<Bool> {
      if is_sealed(scenario, inside) {
        every place, first in area_numbers { inside[place] == inside[first] }
      }
    }
}

// What a place adds to an area's shortfall.
spec fn share(places: [Place], area_numbers: [Size], place: Int, area: Int) -> Int {
  if area_numbers.get(place) == area and places.get(place) is some(own) {
    own.people - own.room
  } else {
    0
  }
}

spec fn adds_up(places: [Place], area_numbers: [Size], areas: [Area]) -> Bool {
  areas.size == places.size and every number, area in areas {
    area.people - area.room
      == range_list(0, places.size).sum(place => share(places, area_numbers, place, number))
  }
}

spec fn shortfall_of_areas(areas: [Area], chosen: [Bool]) -> Int {
  range_list(0, areas.size).sum(area => {
    if chosen.get(area) == true { areas[area].people - areas[area].room } else { 0 }
  })
}

// The shortfall of some whole areas can be added up by place or by area.
proof fn by_place_or_area(
  places: [Place],
  area_numbers: [Size],
  areas: [Area],
  inside: [Bool],
  chosen: [Bool],
) {
  require area_numbers.size == places.size, inside.size == places.size, chosen.size == places.size
  require adds_up(places, area_numbers, areas)
  require every place, area in area_numbers { area < places.size and inside[place] == chosen[area] }
  claim shortfall(places, inside) == shortfall_of_areas(areas, chosen)

  numbers = range_list(0, places.size)
  prove every place in numbers {
    numbers.sum(area => if chosen.get(area) == true {
      share(places, area_numbers, place, area)
    } else {
      0
    }) == if inside[place] { places[place].people - places[place].room } else { 0 }
  } by {
    sum_differs_at(
      numbers,
      area_numbers[place],
      area => if chosen.get(area) == true { share(places, area_numbers, place, area) } else { 0 },
      _ => 0,
    )
  }

  sum_by_rows_or_columns(
    numbers,
    numbers,
    (place, area) => if chosen.get(area) == true {
      share(places, area_numbers, place, area)
    } else {
      0
    },
    place => if inside.get(place) == true and places.get(place) is some(own) {
      own.people - own.room
    } else {
      0
    },
    area => if chosen.get(area) == true and areas.get(area) is some(own) {
      own.people - own.room
    } else {
      0
    },
  )
}

spec fn total_stranded(areas: [Area]) -> Int { areas.sum(area => max(area.people - area.room, 0)) }

// No choice of areas falls shorter than the choice of all those that are short.
proof fn worst_choice(areas: [Area], chosen: [Bool]) {
  claim shortfall_of_areas(areas, chosen) <= total_stranded(areas)
  claim if every number, area in areas { chosen.get(number) == (area.people > area.room) } {
    shortfall_of_areas(areas, chosen) == total_stranded(areas)
  }
}

proof fn short_areas_are_the_worst(scenario: Scenario, area_numbers: [Size], areas: [Area]) {
  require follows_open_lanes(scenario, area_numbers)
  require adds_up(scenario.neighborhood.places, area_numbers, areas)
  claim strands(scenario, total_stranded(areas))

  places = scenario.neighborhood.places
  is_short = areas.map(area => area.people > area.room)
  worst = area_numbers.map(area => is_short[area])
  by_place_or_area(places, area_numbers, areas, worst, is_short)
  worst_choice(areas, is_short)
  prove is_sealed(scenario, worst) and shortfall(places, worst) == total_stranded(areas)

  // Any other sealed places are whole areas too, so they're just another choice of those.
  prove every inside: List<Bool> {
    if is_sealed(scenario, inside) { shortfall(places, inside) <= total_stranded(areas) }
  } by {
    by_place_or_area(places, area_numbers, areas, inside, inside)
    worst_choice(areas, inside)
  }
}
