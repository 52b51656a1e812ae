// Places and lanes go by their positions in a list.

// The positions below `count` that pass the test, in order.
pub fn positions_where(count: Size, is_wanted: fn(Size) -> Bool) -> List<Size> {
  List.filled_by(count, position => Size(position)).filter(position => is_wanted(position))
}

expect positions_where(5, position => position != 2) == [0, 1, 3, 4]
expect positions_where(0, _ => true) == []
