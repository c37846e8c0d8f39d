// Looks ahead through a bot's own building turns, supposing that everyone else passes. After each
// turn it keeps only the most promising lines of play, which is a beam search.
import ./board { Seat }
import ./car { hamster_work, shelf_height }
import ./game { Game, Move }
import ./ideas
import ./schedule
import ./sketch { Sketch }

// A smaller gain than this is only rounding.
const least_gain = 1e-6

// How many lines to keep after each turn but the last.
const widths: List<Size> = [8, 2]

// `rank` adds a guess at what more the line could gain.
data Line { first: Move, sketch: Sketch, rank: F64 }

// Returns the first move of the best line.
pub fn best_move(game: Game, seat: Seat) -> Move {
  gaps = runs_between_turns(game, seat)
  var lines: List<Line> = [Line { first: :pass, sketch: Sketch(game, seat), rank: 0.0 }]
  var best = Move.pass, best_worth = -F64.infinity()
  for depth, gap in gaps.first_items(widths.size + 1) {
    runs_left = gaps[depth + 1..].sum()
    var kept = List<Line>()
    for line in lines {
      for move in ideas.moves(line.sketch) {
        if hangs_a_second_car(line.sketch, move) { continue }
        var sketch = copy line.sketch
        has_jammed = sketch.play(move) catch _ { continue }
        if has_jammed { continue }
        sketch.run(gap - 1)

        first = if depth == 0 { move } else { line.first }
        worth = outlook(sketch, runs_left)
        if worth > best_worth + least_gain { (best, best_worth) = (first, worth) }
        if widths.get(depth) is some(width) and not sketch.is_over() {
          rank = worth + promise(sketch, runs_left)
          kept.insert(kept.partition_point(other => other.rank >= rank), Line {
            first,
            sketch,
            rank,
          })

          kept.truncate(width)
        }
      }
    }

    lines = kept
  }

  best
}

// An easy bot winches one car at a time. Otherwise it would shelve all three in nearly every game.
fn hangs_a_second_car(sketch: Sketch, move: Move) -> Bool {
  :hang(model, _) = move else return false
  sketch.cars.any(
    toy => toy.owner == sketch.seat and toy.model != model and sketch.is_winching(toy)
  )
}

// For each building turn that the seat has left, the runs from then until its next, or the end.
fn runs_between_turns(game: Game, seat: Seat) -> List<Size> {
  var gaps = List<Size>()
  for taken in game.turns_taken..schedule.turn_count(game.players) {
    turn = schedule.turn_after(taken, game.players) else break
    if turn.phase is :draft { continue }
    if turn.seat == seat { gaps.push(1) } else if edit gaps.last() is some(gap) { gap += 1 }
  }

  gaps
}

// The final score, if nobody moves again.
fn outlook(sketch: Sketch, runs_left: Size) -> F64 {
  var ending = copy sketch
  ending.run(runs_left)
  ending.score(sketch.seat)
}

// A winch scores nothing until a car hangs on it. Without this, a line that had just built one
// would be dropped.
fn promise(sketch: Sketch, runs_left: Size) -> F64 {
  var most = 0.0
  for axle in ideas.free_winches(sketch) {
    for toy in sketch.cars {
      (weight, speed) = (F64(toy.model.weight), sketch.speed(axle))
      if toy.owner != sketch.seat or weight * speed > F64(hamster_work) { continue }
      if sketch.is_winching(toy) { continue }
      rise = (speed * F64(runs_left)).min_ignoring_nan(F64(shelf_height) - toy.height)
      most = most.max_ignoring_nan(weight * rise)
    }
  }

  most / 2.0
}
