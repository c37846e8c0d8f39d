import ./helpers { at, high, low }

fn board_with(gears: [(Spot, Teeth)]) -> Board {
  var board = Board()
  for (spot, teeth) in gears { board.add_gear(spot, teeth, 0) }
  board
}

fn low_belt(from: Str, to: Str) -> Belt { Belt { from: at(from), to: at(to), level: :low } }

fn Board.speed_at(self, name: Str) -> Text {
  :turning(drive) = @motion() else return "jammed"
  drive.speed(at(name))?.text() else "idle"
}

test "gears mesh with their neighbors at the same level, and not diagonally" {
  board = board_with([
    (low("c4"), 24),
    (high("c4"), 8),
    (high("b4"), 40),
    (low("e5"), 8),
    (high("d3"), 8),
  ])
  expect board.speed_at("c4") == "-2/3"
  expect board.speed_at("b4") == "2/15"
  expect board.speed_at(each("e5", "d3")) == "idle"
}

test "a square of gears at one level agrees, whatever their sizes" (a: Teeth, b: Teeth, c: Teeth) {
  expect board_with([(low("c4"), a), (low("c3"), b), (low("d3"), c)]).motion() is :turning(_)
}

test "a gear needs an empty spot, away from the hamster's peg" {
  var board = board_with([(low("c4"), 24)])
  expect board.add_gear(low("c4"), 8, 1) fails :spot_taken
  expect board.add_gear(high("d4"), 8, 1) fails :hamsters_peg
}

test "a belt joins two gears at one level, two or three steps apart" {
  var board = board_with([(low("c4"), 24), (low("f5"), 8), (low("f6"), 8), (high("d2"), 8)])
  expect board.add_belt(low_belt("d4", each("d4", "c4", "f6"))) fails :belt_length
  expect board.add_belt(low_belt("d4", "d2")) fails :belt_needs_gears

  board.add_belt(low_belt("f5", "d4"))
  expect board.speed_at("f5") == "2"
  expect board.speed_at("f6") == "-2"
  expect board.add_belt(low_belt("d4", "f5")) fails :already_belted
}

test "a jam strips the smallest gear that frees the hamster, and its belts go with it" {
  // The gear at e4 is the smallest, but has nothing to do with the jam.
  var board = board_with([(low("e4"), 8), (low("c4"), 24), (low("b4"), 16), (low("a4"), 12)])
  board.add_belt(low_belt("d4", "a4"))
  expect board.speed_at("a4") == "jammed"
  expect board.clear_jam().spot == low("a4")
  expect board.belts.is_empty()
  expect board.speed_at("b4") == "1"
}

test "of two gears that are as small, the older is stripped, and never the hamster's" {
  var board = board_with([(low("b4"), 24), (low("c4"), 24), (low("a4"), 40)])
  board.add_belt(low_belt("d4", "a4"))
  expect board.clear_jam().spot == low("b4")
  expect board.speed_at("a4") == "2/5"
}
