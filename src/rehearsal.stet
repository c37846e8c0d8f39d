// Plays the rest of a game out on a sketch, with every seat making quick plans for its own cars. A
// plan alone would overrate a jam that's soon mended, or a gear that a rival will build on first.
import ./game { Game, Move }
import ./ideas
import ./plan { Style }
import ./sketch { Sketch }
import ./tray { Part }

const quick_style: Style = Style { widths: [3, 1] }

// All that anyone is supposed to get from a tray that's yet to be dealt.
const guessed_part: Part = :gear(24)

// Guesses how far ahead the mover will be when the game ends, if they make this move. `start` is
// their sketch of the game.
pub fn guess_final_lead(first: Move, game: Game, start: Sketch) -> F64 {
  turns = game.turns_left()
  var sketch = copy start, hands = copy game.hands, offered = ideas.picks(game.tray)
  if first is :draft(part) and offered.find(part) is some(at) {
    offered.insert(0, offered.remove(at))
  }

  for at, turn in turns {
    if sketch.is_over() { break }
    edit hand = hands[turn.seat]
    if turn.phase is :build {
      (sketch.seat, sketch.hand) = (turn.seat, hand)
      move = if at == 0 { first } else { plan.best_move(sketch, turns[at..], quick_style) }
      _ = sketch.play(move) catch _ { continue }
      hand = copy sketch.hand
    } else if turn.round == turns[0].round {
      if offered.get(at) is some(part) { hand.push(part) }
    } else if turn.lap == 0 {
      hand.push(guessed_part)
    }
  }

  sketch.lead(start.seat)
}
