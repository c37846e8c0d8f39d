// Short ways for tests to name places on the board, to set up a game and to play one at random.
import random
import ./board { Belt, Seat, Spot }
import ./car { Model }
import ./game { Game, Move, Run }
import ./peg { Peg }
import ./schedule { PlayerCount, Turn }
import ./tray { Part }

pub fn at(name: Str) -> Peg { peg.parse(name) else panic("{name} isn't a peg") }
pub fn low(name: Str) -> Spot { Spot { peg: at(name), level: :low } }
pub fn high(name: Str) -> Spot { Spot { peg: at(name), level: :high } }

// A game for two whose first draft is over. Seat 0 has 12, 24 and a belt, and seat 1 has 8, 24 and
// a belt.
pub fn drafted_game() -> Game {
  picks: List<(Seat, Part)> = [
    (1, :gear(24)),
    (0, :gear(24)),
    (0, :gear(12)),
    (1, :gear(8)),
    (1, :belt),
    (0, :belt),
  ]
  var game = Game(2, 4)
  for (seat, part) in picks { _ = game.play(seat, :draft(part)) }
  game
}

// Near the hamster, so that gears meet and loops close.
pub fn random_spot(edit rng: random.Rng) -> Spot {
  peg = Peg { column: 2 + rng.below(4), row: 2 + rng.below(3) }
  Spot { peg, level: if rng.below(3) == 0 { :high } else { :low } }
}

pub fn random_move(edit rng: random.Rng, game: Game) -> Move {
  spot = random_spot(edit rng)
  match rng.below(40) {
    0 => :pass
    1 => :pull_gear(spot)
    2..=9 => :draft(rng.choice(game.tray) else panic("a tray has spare parts"))
    10..=19 =>
      :place_belt(Belt { from: spot.peg, to: random_spot(edit rng).peg, level: spot.level })
    20..=29 => :hang(Model.all[rng.below(3)], spot.peg)
    else => :place_gear([8, 12, 16, 24, 40][rng.below(5)], spot)
  }
}

// A turn that was taken, with the game on either side of it.
pub data Played { before: Game, turn: Turn, move: Move, run: Run?, after: Game }

// Plays until the game ends, or has only this many turns left. If the rules refuse a move,
// `propose` is asked again.
pub fn play_on(
  edit game: Game,
  turns_left: Int,
  propose: fn(Game, Turn) -> Move,
) -> ignorable List<Played> {
  var history = List<Played>()
  while game.turn() is some(turn) and game.turns_left().size > turns_left {
    (before, move) = (copy game, propose(game, turn))
    run = game.play(turn.seat, move) catch _ { continue }
    history.push(Played { before, turn, move, run, after: game })
  }

  history
}

// Every turn of a whole game of random moves.
pub fn random_game(players: PlayerCount, seed: Int) -> List<Played> {
  var rng = random.new(seed), game = Game(players, seed)
  play_on(edit game, turns_left: 0, (now, _) => random_move(edit rng, now))
}
