// Short ways for tests to name places on the board.
import ./board { Spot }
import ./peg { Peg }

pub fn at(name: Str) -> Peg { peg.parse(name) else panic("{name} isn't a peg") }
pub fn low(name: Str) -> Spot { Spot { peg: at(name), level: :low } }
pub fn high(name: Str) -> Spot { Spot { peg: at(name), level: :high } }
