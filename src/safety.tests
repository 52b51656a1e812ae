import ./samples { hillside_closing }

const elm_to_oak = Leg { lane: 0, from: 0, to: 1, start: 0, end: 1 }

fn oak_to_school(start: u32) -> Leg { Leg { lane: 1, from: 1, to: 2, start, end: start + 2 } }

fn from_oak(people: Size, start: u32) -> Group { Group { people, legs: [oak_to_school(start)] } }

fn from_elm(people: Size, start: u32) -> Group {
  Group { people, legs: [Leg { ..elm_to_oak, start, end: start + 1 }, oak_to_school(start + 1)] }
}

fn passes(groups: [Group], closed: [Size] = []) -> Bool {
  is_safe(hillside_closing(closed), groups)
}

test "a plan may fill a lane, empty a block and fill a shelter, but not go over" {
  full: List<Group> = [from_oak(10, 0), from_oak(10, 1), from_elm(10, 1), from_elm(10, 2)]
  expect passes(full)
  expect not passes(full + [from_elm(1, 9)])
  expect not passes([from_oak(10, 0), from_oak(10, 1), from_oak(1, 2)])
  expect not passes([from_oak(6, 1), from_elm(5, 0)])
}

test "both directions share a lane's capacity" {
  oak_to_elm = Leg { ..elm_to_oak, from: 1, to: 0 }
  elm_to_park = Leg { lane: 2, from: 0, to: 3, start: 1, end: 5 }
  to_park = Group { people: 5, legs: [oak_to_elm, elm_to_park] }
  expect passes([to_park, from_elm(5, 0)])
  expect not passes([to_park, from_elm(6, 0)])
}

test "a closed lane is refused" {
  expect passes([from_elm(1, 0)], closed: [2])
  expect not passes([from_elm(1, 0)], closed: [each(0, 1)])
}

test "a walk that can't be made, or that ends outside a shelter, is refused" {
  legs: List<Leg> = each(
    [elm_to_oak],
    [elm_to_oak, oak_to_school(0)],
    [elm_to_oak, Leg { lane: 2, from: 0, to: 3, start: 1, end: 5 }],
    [Leg { ..oak_to_school(0), end: 1 }],
    [Leg { ..oak_to_school(0), from: 0 }],
    [Leg { ..oak_to_school(0), lane: 3 }],
  )
  expect not passes([Group { people: 1, legs }])
}
