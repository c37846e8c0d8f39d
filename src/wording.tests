// Checks what players are told in random games against the cars' heights and the slow model.
import ./board { Belt, Board, Level, Spot }
import ./car { Car }
import ./commentary
import ./exact
import ./helpers { Played, at, random_game }
import ./model { Speed, model_speeds }
import ./peg { Peg }
import ./view

const names: List<Text> = ["ann", "bob", "cy", "di"]

// What the players are told of a turn.
fn text_of(played: Played) -> Text {
  commentary.turn_text(
    played.before, played.after, played.turn.seat, played.move, played.run, names,
  )
}

// How the line about a car has to go on, going by its heights alone. A car that isn't hung has
// none.
fn expected_news(before: Car, after: Car) -> Text? {
  height = after.height.mixed_text()
  if before.height.is_less_than(after.height) {
    return if height == "10" { "rose onto the shelf." } else { "rose to {height}." }
  }

  if after.height.is_less_than(before.height) { return "fell to {height}:" }
  if after.winch is none { none } else { "stalled " }
}

fn model_demand(toy: Car, speeds: Map<Peg, Speed>) -> exact.Fraction {
  speed = speeds.get(toy.winch else return exact.whole(0)) else return exact.whole(0)
  (top, bottom) = speed.ratio()
  exact.whole(max(top, 0) * toy.model.weight).divided_by(bottom)
}

// Why a hung car didn't rise on a machine that turns, or none if it should have.
fn model_reason(toy: Car, cars: [Car], speeds: Map<Peg, Speed>) -> Text? {
  speed = speeds.get(try toy.winch)
  if speed?.sign != 1 {
    if toy.height.text() == "0" { return "its axle doesn't turn clockwise" }
    return if speed is none { "its axle is idle" } else { "its axle turns the wrong way" }
  }

  asked = model_demand(toy, speeds)
  var together = exact.whole(0)
  for other in cars.map(each => model_demand(each, speeds)) {
    if not asked.is_less_than(other) { together = together.plus(other) }
  }

  if not exact.whole(12).is_less_than(together) { return none }
  if exact.whole(12).is_less_than(asked) {
    return "it asks {asked.mixed_text()} work, more than the hamster has"
  }

  "it asks {asked.mixed_text()} work, or {together.mixed_text()} with the cars that ask no more"
}

test "in a random game, each car that doesn't rise is given the model's reason" (seed: Int) {
  for played in random_game(4, seed) {
    run = played.run else continue
    if run.breakdown is not none { continue }

    (told, board) = (text_of(played), played.after.board)
    speeds = model_speeds(board.gears, board.belts) else panic("a jam was missed")
    cars = run.reports.map(report => report.before)
    reasons = cars.filter_map(toy => model_reason(toy, cars, speeds)).map(reason => "{reason}.")
    expect told.lines().filter_map(line => line.cut_text(": ").1) == reasons.map(each => each[..])
  }
}

test "in a random game, players are told just what the cars did, and can be shown the board" (
  seed: Int,
) {
  for played in random_game(1 + seed.floor_mod(4), seed) {
    Played { before, turn, run, after: game, .. } = played
    told = text_of(played)
    expect told.starts_with("{names[turn.seat]} ")

    var work = exact.whole(0)
    for i, after in game.cars {
      subject = "  {names[after.owner]}'s {after.model.name} "
      lines = told.lines().filter_map(line => line.strip_prefix(subject))
      if turn.phase is :build and expected_news(before.cars[i], after) is some(news) {
        expect lines.size == 1 and lines[0].starts_with(news)
      } else {
        expect lines.is_empty()
      }

      gain = after.height.plus(before.cars[i].height.times(-1))
      if not gain.is_negative() { work = work.plus(gain.times(after.model.weight)) }
    }

    if told.contains("The hamster runs.") or work.text() != "0" {
      expect told.contains("The cars get {work.mixed_text()} of its 12 work.")
    }

    if run?.breakdown?.stripped is some(gear) {
      spot = "{gear.spot.peg.name()} {gear.spot.level.name}"
      owner = names[gear.owner else panic("the hamster lost its gear")]
      expect told.contains("{owner}'s gear {gear.teeth} on {spot} is stripped.")
    }

    speeds = model_speeds(game.board.gears, game.board.belts) else panic("a jam was left")
    picture = view.picture(game, names)
    expect picture.count(" on the shelf") == game.cars.count(toy => toy.height.text() == "10")
    for belt in game.board.belts {
      expect picture.contains("\n  belt {belt.from.name()}-{belt.to.name()} {belt.level.name}\n")
    }

    for gear in game.board.gears {
      motion = speeds.get(gear.spot.peg)?.motion()
      expect picture.contains("\n  {gear.spot.peg.name()}  {motion else "idle"} ")
    }
  }
}

// Follows a route such as "d4-c4=a4(high)" on the board, as a player would, and returns its speed.
fn follow(route: Str, board: Board) -> Speed {
  var speed = Speed { sign: 1 }, from = at(route[..2]), rest = route[2..]
  while not rest.is_empty() {
    (mark, to) = (rest[..1], at(rest[1..3]))
    level: Level = if rest[3..].starts_with("(high)") { :high } else { :low }
    rest = rest[3..].trim_prefix("(high)")

    is_belted = board.belts.has(Belt { from, to, level })
      or board.belts.has(Belt { from: to, to: from, level })
    expect if mark == "-" { from.distance(to) == 1 } else { mark == "=" and is_belted }
    driver = board.gear_at(Spot { peg: from, level }) else panic("{route} leaves by a missing gear")
    driven = board.gear_at(Spot { peg: to, level }) else panic("{route} reaches a missing gear")
    speed = speed.through(if mark == "-" { -1 } else { 1 }, driver.teeth, driven.teeth)
    from = to
  }

  speed
}

test "in a random game, following a jam's routes as they're written gives their speeds" (
  seed: Int,
) {
  for played in random_game(4, seed) {
    Played { before, turn, move, run, .. } = played
    if run?.breakdown is none { continue }

    var built = copy before.board
    if move is :place_gear(teeth, spot) { built.add_gear(spot, teeth, turn.seat) }
    if move is :place_belt(belt) { built.add_belt(belt) }

    lines = text_of(played).lines()
    routes = lines[2..4].map(line => line.trim().cut(' ').0)
    expect routes[0] != routes[1]
    for i, route in routes {
      expect lines[2 + i] == "  {route} demands {follow(route, built).motion()}."
    }
  }
}
