import ./neighborhood { Minutes }

test "a search from any minute finds what a plain set would" (added: List<Minutes>, removals: u8) {
  var minutes = MinuteSet(), members = Set<Int>()
  for i, minute in added + [each(0, 63, 64, max_minutes)] {
    minutes.set(minute, true)
    members.add(minute)
    if i < removals % 4 {
      minutes.set(minute, false)
      members.swap_remove(minute)
    }
  }

  var last: Size? = none
  for minute in -1..=max_minutes {
    if members.has(minute) { last = minute }
    expect minutes.last_until(minute) == last
  }

  var first: Size? = none
  for minute in reverse 0..=max_minutes {
    if members.has(minute) { first = minute }
    expect minutes.first_from(minute) == first
  }
}
