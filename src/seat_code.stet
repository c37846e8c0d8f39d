// The secret that takes a seat back.
import clock { random_id }
import sha256

const size = 8
const radix = 36  // the digits and the letters

// The field is private, so `reminder` is the only way for a code to get into any text.
pub type SeatCode { text: Text }

// Other players may know the seed, so it plays no part in this.
pub fn draw() -> SeatCode {
  SeatCode { text: random_id(radix.pow(size)).to_radix(radix, size) }
}

// `offered` has to be in lower case.
pub fn SeatCode.matches(self, offered: Str?) -> Bool {
  claim result == (offered == @text)

  offered is some(word) and sha256.constant_time_eq(word, @text)
}

// Whether the code is anywhere in the text, in either case.
pub fn SeatCode.appears_in(self, text: Str) -> Bool {
  claim result == text.bytes.lower_ascii().contains(@text)

  lower = text.bytes.lower_ascii()
  for at in 0..=lower.size - @text.size {
    invariant every earlier in 0..at { not appears_at(lower, @text, earlier) }

    if sha256.constant_time_eq(lower[at..at + @text.size], @text) { return true }
  }

  false
}

pub fn SeatCode.reminder(self, name: Str, room: Str) -> Text {
  "Your seat code is {@text}. If you're cut off, type `join {name} {room} {@text}`."
}
