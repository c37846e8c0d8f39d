// Looks ahead through one seat's building turns, supposing that everyone else passes. After each
// turn it keeps only the most promising lines of play, which is a beam search. Its effort is set by
// counts and not by the clock, so the same game always gets the same move.
import ./car { hamster_work, shelf_height }
import ./game { Move }
import ./ideas
import ./schedule { Turn }
import ./sketch { Sketch }

// A smaller gain than this is only rounding.
const least_gain = 1e-6

pub data Style {
  widths: List<Size>,             // how many lines to keep after each turn but the last
  winches_one_car: Bool = false,  // at a time
  is_ruthless: Bool = false,      // It counts a rival's loss as a gain, and may jam.
}

// A first move, and the worth of the best line that was found to begin with it.
pub data Plan { first: Move, worth: F64 }

// `rank` adds a guess at what more the line could gain.
data Line { first: Move, sketch: Sketch, rank: F64 }

pub fn best_move(start: Sketch, turns: [Turn], style: Style) -> Move {
  best(start, turns, style, 1).first()?.first else :pass
}

// Returns up to `count` plans for the first of these turns, with the best first. Of two that tie,
// the shorter is better.
pub fn best(start: Sketch, turns: [Turn], style: Style, count: Size) -> List<Plan> {
  builders = turns.filter(turn => turn.phase is :build).map(turn => turn.seat)
  var to_come = builders[..]
  var lines: List<Line> = [Line { first: :pass, sketch: start, rank: 0.0 }], plans = List<Plan>()
  for depth in 0..=style.widths.size {
    if to_come.is_empty() { break }
    others_turns = to_come[1..].find(start.seat) else (to_come.size - 1)
    to_come = to_come[1 + others_turns..]
    runs_left = to_come.size

    // The board will have changed too much by a later turn for a jam to be planned.
    wants_jams = style.is_ruthless and depth == 0
    var kept = List<Line>()
    for line in lines {
      for move in ideas.moves(line.sketch, wants_jams) {
        if style.winches_one_car and hangs_a_second_car(line.sketch, move) { continue }
        var sketch = copy line.sketch
        has_jammed = sketch.play(move) catch _ { continue }
        if has_jammed and not wants_jams { continue }
        sketch.run(others_turns)

        first = if depth == 0 { move } else { line.first }
        worth = outlook(sketch, runs_left, style)
        consider(edit plans, Plan { first, worth }, count)
        if style.widths.get(depth) is some(width) and not sketch.is_over() {
          rank = worth + promise(sketch, runs_left)
          kept.insert(kept.partition_point(other => other.rank >= rank), Line {
            first,
            sketch,
            rank,
          })

          kept.truncate(width)
        }
      }
    }

    lines = kept
  }

  plans
}

// Keeps the `count` best plans, with just one for each first move.
fn consider(edit plans: List<Plan>, plan: Plan, count: Size) {
  at = plans.partition_point(other => other.worth + least_gain >= plan.worth)
  if at >= count or plans[..at].any(other => other.first == plan.first) { return }
  plans.retain(other => other.first != plan.first)
  plans.insert(at, plan)
  plans.truncate(count)
}

fn hangs_a_second_car(sketch: Sketch, move: Move) -> Bool {
  :hang(model, _) = move else return false
  sketch.cars.any(
    toy => toy.owner == sketch.seat and toy.model != model and sketch.is_winching(toy)
  )
}

// How the seat would stand at the end, if nobody moved again.
fn outlook(sketch: Sketch, runs_left: Size, style: Style) -> F64 {
  var ending = copy sketch
  ending.run(runs_left)
  if style.is_ruthless { ending.lead(sketch.seat) } else { ending.score(sketch.seat) }
}

// A winch scores nothing until a car hangs on it. Without this, a line that had just built one
// would be dropped.
fn promise(sketch: Sketch, runs_left: Size) -> F64 {
  var most = 0.0
  for axle in ideas.free_winches(sketch) {
    for toy in sketch.cars {
      (weight, speed) = (F64(toy.model.weight), sketch.speed(axle))
      if toy.owner != sketch.seat or weight * speed > F64(hamster_work) { continue }
      if sketch.is_winching(toy) { continue }
      rise = (speed * F64(runs_left)).min_ignoring_nan(F64(shelf_height) - toy.height)
      most = most.max_ignoring_nan(weight * rise)
    }
  }

  most / 2.0
}
