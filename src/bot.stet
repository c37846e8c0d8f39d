// Chooses a bot's moves. Its guesswork only proposes them, and the game's own rules decide.
import ./board { Seat }
import ./game { Game, Move }
import ./ideas
import ./plan { Style }
import ./rehearsal
import ./sketch { Sketch }
import ./tray { Part }

pub type Skill = easy | hard

// With more than one car at a time, an easy bot would shelve all three in nearly every game.
const easy_style: Style = Style { widths: [8, 2], winches_one_car: true }
const hard_style: Style = Style { widths: [12, 6, 4], is_ruthless: true }

// How many of its best plans a hard bot rehearses.
const shortlist = 6

// A rehearsal supposes sharp rivals, and a plan supposes idle ones. The plan counts for this much,
// or a hard bot would put off building for fear of helping them.
const hope = 0.5

// Chooses for the seat whose turn it is.
pub fn choose(game: Game, skill: Skill) -> Move {
  turn = game.turn() else panic("a bot moves only in a game that's on")
  if turn.phase is :draft {
    return :draft(pick(game, turn.seat, skill) else panic("a tray has spare parts"))
  }

  move = propose(game, turn.seat, skill)
  if may_play(game, turn.seat, move, skill) { move } else { :pass }
}

fn pick(game: Game, seat: Seat, skill: Skill) -> Part? {
  var kinds = ideas.picks(game.tray)
  if skill is :easy { return kinds.first() }

  kinds.dedup()
  sketch = Sketch(game, seat)
  kinds.max_by(part => rehearsal.lead_after(:draft(part), game, sketch))
}

fn propose(game: Game, seat: Seat, skill: Skill) -> Move {
  (sketch, turns) = (Sketch(game, seat), game.turns_left())
  if skill is :easy { return plan.best_move(sketch, turns, easy_style) }

  plans = plan.best(sketch, turns, hard_style, shortlist)
  chosen = plans.max_by(each => rehearsal.lead_after(each.first, game, sketch) + hope * each.worth)
  chosen?.first else :pass
}

fn may_play(game: Game, seat: Seat, move: Move, skill: Skill) -> Bool {
  var trial = copy game
  run = trial.play(seat, move) catch _ { return false }
  skill is :hard or run?.breakdown is none
}
