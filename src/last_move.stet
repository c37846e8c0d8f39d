// Finds the best move for the game's last turn. Nothing is left to guess, so every move is tried,
// by the game's own rules and in exact fractions.
import ./board { Belt, Level, Seat, Spot }
import ./car { Model }
import ./game { Game, Move }
import ./peg
import ./tray { Part }

// Passing wins a tie.
pub fn best(game: Game, seat: Seat) -> Move {
  proved require seat < game.players

  var chosen = Move.pass, most = game.lead_after(seat, :pass) else panic("anyone can pass")
  for move in candidates(game, seat) {
    lead = game.lead_after(seat, move) else continue
    if most.is_less_than(lead) { (chosen, most) = (move, lead) }
  }

  chosen
}

// Every move but a pass that the rules allow, with each belt once, and some that they refuse.
fn candidates(game: Game, seat: Seat) -> List<Move> {
  proved require seat < game.players

  var moves = List<Move>()
  for part in Set.of(game.hands[seat]) {
    :gear(teeth) = part else continue
    for axle in peg.all() {
      for level in Level.all { moves.push(:place_gear(teeth, Spot { peg: axle, level })) }
    }
  }

  for at, gear in game.board.gears {
    Spot { peg: to, level } = gear.spot
    moves.push(:pull_gear(gear.spot))
    for model in Model.all { moves.push(:hang(model, to)) }
    for older in game.board.gears[..at] {
      if older.spot.level == level {
        moves.push(:place_belt(Belt { from: older.spot.peg, to, level }))
      }
    }
  }

  moves
}
