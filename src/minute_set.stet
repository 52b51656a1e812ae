// A set of a drill's minutes, with a bit for each. The library's BitSet can't search backward.
import ./neighborhood { max_minutes }

const word_count = max_minutes / 64 + 1
const every_bit = ~u64(0)

pub type MinuteSet { words: [u64; word_count] }

pub fn MinuteSet.new() -> MinuteSet { MinuteSet { words: [0; word_count] } }

pub fn MinuteSet.set(edit self, minute: Size, is_member: Bool) {
  bit = u64(1) << (minute % 64)
  if is_member { @words[minute / 64] |= bit } else { @words[minute / 64] &= ~bit }
}

// The first member that isn't before `minute`.
pub fn MinuteSet.first_from(self, minute: Size) -> Size? {
  var wanted = every_bit <<% u64(minute % 64)
  for i in minute / 64..word_count {
    word = @words[i] & wanted
    if word != 0 { return 64 * i + word.trailing_zeros() }
    wanted = every_bit
  }

  none
}

// The last member that isn't after `minute`.
pub fn MinuteSet.last_until(self, minute: Int) -> Size? {
  if minute < 0 { return none }
  var wanted = every_bit >> (63 - minute % 64)
  for i in reverse 0..=minute / 64 {
    word = @words[i] & wanted
    if word != 0 { return 64 * i + 63 - word.leading_zeros() }
    wanted = every_bit
  }

  none
}
