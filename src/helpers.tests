// Short ways for tests to name places on the board, and to set up a game.
import ./board { Seat, Spot }
import ./game { Game }
import ./peg { Peg }
import ./tray { Part }

pub fn at(name: Str) -> Peg { peg.parse(name) else panic("{name} isn't a peg") }
pub fn low(name: Str) -> Spot { Spot { peg: at(name), level: :low } }
pub fn high(name: Str) -> Spot { Spot { peg: at(name), level: :high } }

// A game for two whose first draft is over. Seat 0 has 12, 24 and a belt, and seat 1 has 8, 24 and
// a belt.
pub fn drafted_game() -> Game {
  picks: List<(Seat, Part)> = [
    (1, :gear(24)),
    (0, :gear(24)),
    (0, :gear(12)),
    (1, :gear(8)),
    (1, :belt),
    (0, :belt),
  ]
  var game = Game(2, 4)
  for (seat, part) in picks { _ = game.play(seat, :draft(part)) }
  game
}
