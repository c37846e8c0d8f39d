// The holes of the pegboard, a1 to g7. Each holds one axle.

pub const board_size = 7

pub type Line = Int where 0 <= it < board_size
pub data Peg { column: Line, row: Line }

// The hamster's axle, d4.
pub const hub: Peg = Peg { column: 3, row: 3 }

pub fn parse(word: Str) -> Peg? {
  [letter, digit] = word.bytes else return none
  Peg { column: try Line.of(Int(letter) - 'a'), row: try Line.of(Int(digit) - '1') }
}

pub fn column_name(column: Line) -> Text { "{Char(u8('a' + column))}" }

pub fn Peg.name(self) -> Text { "{column_name(@column)}{@row + 1}" }

// Counts steps along rows and columns, so diagonal neighbors are two apart.
pub fn Peg.distance(self, other: Peg) -> Int {
  (@column - other.column).abs() + (@row - other.row).abs()
}

// The pegs that are one step away.
pub fn Peg.neighbors(self) -> [Peg] { neighbors_by_peg[@row][@column] }

const neighbors_by_peg: List<List<List<Peg>>> = List.filled_by(board_size, row => {
  List.filled_by(
    board_size,
    column => all().filter(other => other.distance(Peg { column, row }) == 1),
  )
})

pub fn all() -> List<Peg> {
  List.filled_by(board_size * board_size, i => Peg { column: i % board_size, row: i / board_size })
}

expect parse("d4") == hub
expect parse(each("", "d", "h1", "a0", "a8", "a11", "é")) is none

test "a peg's name reads back" (peg: Peg) { expect parse(peg.name()) == peg }
