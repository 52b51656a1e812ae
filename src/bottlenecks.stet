// What holds a drill up: the lanes and shelters that limit how many can be sheltered by a minute.
import ./planner { Cut, Planner }

// A lane that has to be full for `full_minutes`, in one direction, with more people behind it.
pub data FullLane { lane: Size, from: Size, to: Size, full_minutes: Size }

// However much the other lanes and shelters grew, no more people could be sheltered by `minute`.
// If both lists are empty, only the walking times stand in the way.
pub data Bottlenecks { minute: Size, lanes: List<FullLane>, shelters: List<Size> }

// A finished drill's bottlenecks are those of the minute before it ends, so they're the reason
// that it can't end sooner. There are none if there was never anyone left to route.
pub fn find(planner: Planner) -> Bottlenecks? {
  cut = try planner.cut
  Bottlenecks {
    minute: cut.minute,
    lanes: full_lanes(planner, cut),
    shelters: full_shelters(planner, cut),
  }
}

// The lane that's full for longest comes first.
fn full_lanes(planner: Planner, cut: Cut) -> List<FullLane> {
  var lanes = List<FullLane>()
  for way in planner.traffic.ways {
    // In these minutes someone could be at the lane's start, but couldn't get through it.
    full_minutes = cut.earliest[way.to] - way.minutes - cut.earliest[way.from]
    if full_minutes > 0 {
      lanes.push(FullLane { lane: way.lane, from: way.from, to: way.to, full_minutes })
    }
  }

  lanes.sorted_by(lane => -lane.full_minutes)
}

// Someone without a route can get to these in time, so they must be full.
fn full_shelters(planner: Planner, cut: Cut) -> List<Size> {
  planner.shelters.filter(shelter => cut.earliest[shelter] <= cut.minute)
}
