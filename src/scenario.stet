// A neighborhood with some of its lanes closed, and who is stranded as a result.
import graph
import ./neighborhood { Neighborhood }

pub data Scenario { neighborhood: Frozen<Neighborhood>, closed: Set<Size> }

pub fn Scenario.also_closing(self, lane: Size) -> Scenario {
  claim every other: Size {
    result.closed.has(other) == (other == lane or @closed.has(other))
  }

  var scenario = copy self
  scenario.closed.add(lane)
  scenario
}

// Places that open lanes connect. Given time, anyone in an area can walk to any of its shelters.
pub data Area { places: List<Size> = [], people: Int = 0, room: Int = 0 }

pub fn Area.stranded(self) -> Size { max(@people - @room, 0) }

pub fn Scenario.areas(self) -> List<Area> {
  var connected = graph.UnionFind.new()
  for number, lane in @neighborhood.lanes {
    if not @closed.has(number) { _ = connected.union(lane.from, lane.to) }
  }

  var areas = Map<Size, Area>()
  for number, place in @neighborhood.places {
    edit area = areas.get_or_insert(connected.find(number), Area {})
    area.places.push(number)
    area.people += place.people
    area.room += place.room
  }

  areas.values()
}

// The number of people whom no plan can shelter, however long it takes.
pub fn Scenario.stranded(self) -> Size { @areas().sum(area => area.stranded()) }
