// Chooses a bot's moves. Its guesswork only proposes them, and the game's own rules decide.
import ./board { Seat }
import ./exact { Fraction }
import ./game { Game, Move }
import ./ideas
import ./last_move
import ./plan { Style }
import ./rehearsal
import ./sketch { Sketch }
import ./tray { Part }

pub type Skill = easy | hard

// With more than one car at a time, an easy bot would shelve all three in nearly every game.
const easy_style: Style = Style { widths: [8, 2], winches_one_car: true }
const hard_style: Style = Style { widths: [12, 6, 4], is_ruthless: true }

// How many of its best plans a hard bot rehearses.
const shortlist = 6

// A rehearsal supposes sharp rivals, and a plan supposes idle ones. The plan counts for this much,
// or a hard bot would put off building for fear of helping them.
const hope = 0.5

// Chooses for the seat whose turn it is.
pub fn choose(game: Game, skill: Skill) -> Move {
  // A bot always comes up with a move.
  claim never panics except ["deep recursion", Fraction.roughly]
  claim terminates

  // It's one that a person in that seat could make.
  claim if game.turn() is some(turn) { game.allows(turn.seat, result, turn.phase) }

  // An easy bot never jams the machine.
  claim if game.turn() is some(turn) and skill is :easy { game.keeps_turning(turn.seat, result) }

  // When nothing is left to come, no move beats a hard bot's.
  claim if game.turn() is some(turn) and skill is :hard and game.turns_left().size == 1 {
    last_move.is_unbeaten(result, game, turn.seat)
  }

  // No bot passes while there's a part to pick.
  claim if game.turn()?.phase == :draft and not game.tray.is_empty() { result is :draft(_) }

  // It can't look at a tray that's yet to be dealt.
  claim never uses tray.deal

  turn = game.turn() else return :pass
  if turn.phase is :draft {
    return :draft(pick(game, turn.seat, skill) else return :pass)
  }

  move = propose(game, turn.seat, skill)
  if may_play(game, turn.seat, move, skill) { move } else { :pass }
}

fn pick(game: Game, seat: Seat, skill: Skill) -> Part? {
  proved require seat < game.players
  claim if result is some(part) { game.tray.has(part) } else { game.tray.is_empty() }

  var kinds = ideas.picks(game.tray)
  if skill is :easy { return kinds.first() }

  kinds.dedup()
  sketch = Sketch(game, seat)
  kinds.max_by(part => rehearsal.guess_final_lead(:draft(part), game, sketch))
}

fn propose(game: Game, seat: Seat, skill: Skill) -> Move {
  proved require seat < game.players

  (sketch, turns) = (Sketch(game, seat), game.turns_left())
  if skill is :easy { return plan.best_move(sketch, turns, easy_style) }
  if turns.size == 1 { return last_move.best(game, seat) }

  plans = plan.best(sketch, turns, hard_style, shortlist)
  chosen =
    plans.max_by(each => rehearsal.guess_final_lead(each.first, game, sketch) + hope * each.worth)
  chosen?.first else :pass
}

fn may_play(game: Game, seat: Seat, move: Move, skill: Skill) -> Bool {
  proved require seat < game.players

  jams = game.would_jam(seat, move) catch _ { return false }
  skill is :hard or not jams
}
