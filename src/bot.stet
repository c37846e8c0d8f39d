// Chooses a bot's moves. The planner only proposes them, and the game's own rules decide.
import ./board { Seat }
import ./game { Game, Move }
import ./plan
import ./tray { Part }

// Chooses for the seat whose turn it is.
pub fn choose(game: Game) -> Move {
  turn = game.turn() else panic("a bot moves only in a game that's on")
  if turn.phase is :draft {
    return :draft(game.tray.max_by(liking) else panic("a tray has spare parts"))
  }

  move = plan.best_move(game, turn.seat)
  if is_safe(game, turn.seat, move) { move } else { :pass }
}

// Middling gears lift most, without asking more than the hamster has.
table liking(part: Part) -> Int {
  :gear(24) => 5
  :gear(16) => 4
  :gear(12) => 3
  :gear(40) => 2
  :gear(_)  => 1
  :belt     => 0
}

fn is_safe(game: Game, seat: Seat, move: Move) -> Bool {
  var trial = copy game
  run = trial.play(seat, move) catch _ { return false }
  run?.breakdown is none
}
