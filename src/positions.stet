// Places and lanes go by their positions in a list.

// The positions below `count` that pass the test, in order.
pub inline fn positions_where(count: Size, is_wanted: fn(Size) -> Bool) -> List<Size> {
  var positions = List<Size>()
  for position in 0..count {
    if is_wanted(position) { positions.push(position) }
  }

  positions
}

expect positions_where(5, position => position != 2) == [0, 1, 3, 4]
expect positions_where(0, _ => true) == []
