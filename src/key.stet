// The secret with which a member comes back to their place.
import clock { random_id }

const key_size = 12
const radix = 36

// It's kept as a number, so a comparison takes as long however much of a guess is right.
pub type Key { number: Int }

// Each key comes straight from the system, so it says nothing about other keys or a show's seed.
pub fn Key.new() -> Key { Key { number: random_id(radix.pow(key_size)) } }

pub fn Key.text(self) -> Text { @number.to_radix(radix, key_size) }

pub fn Key.parse(word: Str) -> Key? {
  if word.size != key_size { return none }
  Key { number: try word.parse_digits(radix) }
}
