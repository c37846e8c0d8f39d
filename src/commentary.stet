// Tells the players what a turn did, and what comes next. `names` has a name for each seat.
import ./board { Seat }
import ./car { Report }
import ./exact { Fraction }
import ./game { Breakdown, Game, Move, Run }
import ./peg
import ./schedule { Turn }
import ./train { Route }
import ./view

// Tells of a move and what came of it, given the game before and after.
pub fn turn_text(
  before: Game,
  after: Game,
  seat: Seat,
  move: Move,
  run: Run?,
  names: [Text],
) -> Text {
  proved require seat < names.size
  proved require if run is some(ran) { can_name_all(ran, names) }
  claim never panics except ["deep recursion", Fraction.divided_by_factor]

  results = run.map(each => run_lines(before, after, each, names)) else []
  ([move_text(names[seat], move)] + results).join("\n")
}

spec fn can_name_all(run: Run, names: [Text]) -> Bool {
  (every report in run.reports { report.after.owner < names.size })
    and if run.breakdown?.stripped.owner is some(owner) { owner < names.size }
}

fn move_text(name: Str, move: Move) -> Text {
  match move {
    :draft(:belt) => "{name} picks a belt."
    :draft(:gear(teeth)) => "{name} picks gear {teeth}."
    :place_gear(teeth, spot) => "{name} puts gear {teeth} on {spot.peg.name()} {spot.level.name}."
    :place_belt(belt) => "{name} belts {belt.from.name()} to {belt.to.name()} {belt.level.name}."
    :pull_gear(spot) => "{name} pulls the gear off {spot.peg.name()} {spot.level.name}."
    :hang(model, axle) => "{name} hangs the {model.name} on {axle.name()}."
    :pass => "{name} passes."
  }
}

fn run_lines(before: Game, after: Game, run: Run, names: [Text]) -> List<Text> {
  proved require can_name_all(run, names)

  cars = run.reports.filter_map(report => report_line(report, names))
  axles = changed_axles(before, after)
  if run.breakdown is some(breakdown) {
    return jam_lines(breakdown) + cars + [stripped_line(breakdown, names)] + axles
  }

  if cars.is_empty() { axles } else { axles + [work_line(run.reports)] + cars }
}

fn changed_axles(before: Game, after: Game) -> List<Text> {
  (was, now) = (before.drive(), after.drive())
  peg.all()
    .filter(axle => was.speed(axle) != now.speed(axle))
    .map(axle => "  {axle.name()} is now {view.motion_text(now.speed(axle))}.")
}

fn work_line(reports: [Report]) -> Text {
  var work = exact.whole(0)
  for report in reports {
    gain = report.after.points().plus(report.before.points().times(-1))
    if not gain.is_negative() { work = work.plus(gain) }
  }

  "The hamster runs. The cars get {work.mixed_text()} of its {car.hamster_work} work."
}

fn report_line(report: Report, names: [Text]) -> Text? {
  proved require report.after.owner < names.size

  height = report.after.height.mixed_text()
  news: Text = match report.outcome {
    :not_hung => return none
    :rose => "rose to {height}"
    :reached_shelf => "rose onto the shelf"
    :unwound => "fell to {height}: its axle turns the wrong way"
    :slipped => "fell to {height}: its axle is idle"
    :left_on_floor => "stalled on the floor: its axle doesn't turn clockwise"
    :short_of_work(asked, load) => "stalled at {height}: {shortage_text(asked, load)}"
    :jammed => "stalled at {height}"
  }

  "  {names[report.after.owner]}'s {report.after.model.name} {news}."
}

// A car can stall though there's work left for it alone, as when it ties with another.
fn shortage_text(asked: Fraction, load: Fraction) -> Text {
  if car.is_too_much(asked) {
    return "it asks {asked.mixed_text()} work, more than the hamster has"
  }

  "it asks {asked.mixed_text()} work, or {load.mixed_text()} with the cars that ask no more"
}

fn jam_lines(breakdown: Breakdown) -> List<Text> {
  jam = breakdown.jam
  [
    "JAM! Two routes disagree about {jam.first.end().name()}:",
    route_line(jam.first),
    route_line(jam.second),
  ]
}

// As in "d4-c4=a4(high)", where - is a mesh and = is a belt, and a4 is reached by high gears.
fn route_line(route: Route) -> Text {
  steps = route.steps.map(step => {
    mark = if step.link.coupling is :mesh { "-" } else { "=" }
    level = if step.link.level is :high { "(high)" } else { "" }
    "{mark}{step.link.to.name()}{level}"
  })

  "  d4{steps.join("")} demands {view.motion_text(route.speed())}."
}

fn stripped_line(breakdown: Breakdown, names: [Text]) -> Text {
  proved require if breakdown.stripped.owner is some(seat) { seat < names.size }
  claim never panics

  gear = breakdown.stripped
  spot = "{gear.spot.peg.name()} {gear.spot.level.name}"
  "Crunch! {view.owner_name(gear, names)}'s gear {gear.teeth} on {spot} is stripped."
}

// What one player is told as a turn begins. Whoever has to move is shown what they need.
pub fn prompt(game: Game, turn: Turn, reader: Seat, names: [Text]) -> Text {
  proved require game.players <= names.size, reader < game.players, game.turn() == turn
  claim never panics except ["deep recursion", Fraction.divided_by_factor]

  if reader != turn.seat { return "{stage(turn)}: waiting for {names[turn.seat]}." }

  match turn.phase {
    :draft => {
      hand = view.parts_text(game.hands[reader])
      "Tray: {view.parts_text(game.tray)}. Hand: {hand}.\n{stage(turn)}: your turn. Use pick or pass."
    }
    :build => {
      "{view.picture(game, names)}\n{stage(turn)}: your turn. Use gear, belt, hang, pull, pass or try."
    }
  }
}

pub fn stage(turn: Turn) -> Text {
  laps = if turn.phase is :draft { schedule.draft_laps } else { schedule.build_laps }
  "Round {turn.round + 1}/{schedule.rounds}, {turn.phase.name} {turn.lap + 1}/{laps}"
}

pub fn final_score(game: Game, names: [Text]) -> Text {
  proved require game.players <= names.size
  claim never panics except ["deep recursion", Fraction.divided_by_factor]

  scores = List.filled_by(game.players, seat => "{names[seat]} {view.score_text(game, seat)}")
  leaders = game.leaders().map(seat => names[seat])
  verdict = if leaders.size == 1 { "wins" } else { "tie" }
  "Game over. Scores: {scores.join(", ")}.\n{leaders.join(" and ")} {verdict}!"
}
