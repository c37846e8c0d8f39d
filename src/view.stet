// Draws a game for its players. `names` has a name for each seat.
import ./board { Board, Gear, Level, Seat, Spot }
import ./car { Car }
import ./exact { Fraction }
import ./game { Game }
import ./peg { Peg, board_size, hub }
import ./train { Drive }
import ./tray { Part }

const cell_width = 9
const legend = "Gears are low/high.  > clockwise, which lifts   < counterclockwise   * car"

pub fn motion_text(speed: Fraction?) -> Text {
  turns = speed else return "idle"
  if turns.is_negative() { "{turns.times(-1).text()} ccw" } else { "{turns.text()} cw" }
}

pub fn parts_text(parts: [Part]) -> Text {
  if parts.is_empty() { return "empty" }
  names = parts.map(part => part.name())
  names.sorted_by(name => (name.size, name[..])).join(" ")
}

pub fn picture(game: Game, names: [Text]) -> Text {
  proved require game.players <= names.size
  claim never panics except ["deep recursion", Fraction.divided_by_factor]

  drive = game.drive()
  lines = grid(game, drive)
    + [legend]
    + peg.all().filter_map(axle => axle_line(game.board, drive, axle, names))
    + game.board.belts.map(belt => "  belt {belt.from.name()}-{belt.to.name()} {belt.level.name}")
    + List.filled_by(game.players, seat => player_lines(game, drive, seat, names[seat]))
  lines.join("\n")
}

fn grid(game: Game, drive: Drive) -> List<Text> {
  var lines: List<Text> = [
    grid_line(" ", List.filled_by(board_size, column => peg.column_name(column))),
  ]
  for row in 0..board_size {
    cells = List.filled_by(board_size, column => cell(game, drive, Peg { column, row }))
    lines.push(grid_line("{row + 1}", cells))
  }

  lines
}

fn grid_line(label: Str, cells: [Text]) -> Text {
  centered = cells.map(text => text.pad_start((cell_width + text.size) / 2).pad_end(cell_width))
  "{label} {centered.join("")}".trim_end()
}

fn cell(game: Game, drive: Drive, axle: Peg) -> Text {
  if axle == hub { return "(({board.hamster_teeth}))>" }
  car_mark = if game.cars.any(each => each.winch == axle) { "*" } else { "" }
  if gears_on(game.board, axle).is_empty() { return ".{car_mark}" }

  teeth = Level.all.map(level => {
    game.board.gear_at(Spot { peg: axle, level }).map(gear => "{gear.teeth}") else "-"
  })

  arrow = drive.speed(axle).map(speed => if speed.is_negative() { "<" } else { ">" }) else ""
  "{teeth.join("/")}{arrow}{car_mark}"
}

fn gears_on(pegboard: Board, axle: Peg) -> List<Gear> {
  Level.all.filter_map(level => pegboard.gear_at(Spot { peg: axle, level }))
}

pub fn owner_name(gear: Gear, names: [Text]) -> Text {
  if gear.owner is some(seat) { names[seat] } else { "the hamster" }
}

fn axle_line(pegboard: Board, drive: Drive, axle: Peg, names: [Text]) -> Text? {
  gears = gears_on(pegboard, axle)
  if gears.is_empty() { return none }
  held = gears.map(gear => "{owner_name(gear, names)}'s {gear.teeth} {gear.spot.level.name}")
  "  {axle.name()}  {motion_text(drive.speed(axle)).pad_end(10)} {held.join(", ")}"
}

pub fn score_text(game: Game, seat: Seat) -> Text { game.score(seat).mixed_text() }

fn player_lines(game: Game, drive: Drive, seat: Seat, name: Str) -> Text {
  heading = "{name}: score {score_text(game, seat)}, hand {parts_text(game.hands[seat])}"
  cars = game.cars_of(seat).map(each => car_text(each, drive))
  "{heading}\n  {cars.join("; ")}"
}

fn car_text(toy: Car, drive: Drive) -> Text {
  name = "{toy.model.name}({toy.model.weight})"
  if toy.is_on_shelf() { return "{name} on the shelf" }
  axle = toy.winch else return "{name} not hung"
  "{name} on {axle.name()} at {toy.height.mixed_text()}, asks {toy.demand(drive).mixed_text()}"
}
