// A rough copy of a game, for a bot to think with. It uses floats in place of exact fractions, so
// that thousands of moves can be tried in a turn. It has no tray and no dealer, so it can't show
// what will be dealt.
import ./board { Board, Level, Seat }
import ./car { Model, hamster_work, shelf_height, slip }
import ./game { Game, Move }
import ./peg { Peg, board_size, hub }
import ./tray { Part }

// Floats that are this close stand for the same fraction.
const tolerance = 1e-9

const shelf = F64(shelf_height)
const peg_count = board_size * board_size

// The speed of each peg's axle, which is 0 if it's idle.
type Speeds = [F64; peg_count]

pub data RoughCar { owner: Seat, model: Model, winch: Peg?, height: F64 }

// `seat` is the one that moves, and `hand` is its hand.
pub type Sketch {
  pub seat: Seat,
  pub hand: List<Part>,
  pub readonly board: Board,
  pub readonly cars: List<RoughCar>,
  speeds: Speeds,
}

pub fn Sketch.new(game: Game, seat: Seat) -> Sketch {
  proved require seat < game.players

  cars = game.cars.map(toy => {
    RoughCar { owner: toy.owner, model: toy.model, winch: toy.winch, height: toy.height.roughly() }
  })

  exact_drive = game.drive()
  var speeds = [0.0; peg_count]
  for axle, route in exact_drive.routes { speeds[index_of(axle)] = route.speed().roughly() }
  Sketch { seat, hand: game.hands[seat], board: game.board, cars, speeds }
}

pub fn Sketch.speed(self, axle: Peg) -> F64 { @speeds[index_of(axle)] }

pub fn Sketch.score(self, seat: Seat) -> F64 {
  var total = 0.0
  for toy in @cars {
    if toy.owner == seat { total += F64(toy.model.weight) * toy.height }
  }

  total
}

// The seat's score, less that of its best rival.
pub fn Sketch.lead(self, seat: Seat) -> F64 {
  var best = 0.0
  for toy in @cars {
    if toy.owner != seat { best = best.max_ignoring_nan(@score(toy.owner)) }
  }

  @score(seat) - best
}

pub fn RoughCar.is_on_shelf(self) -> Bool { @height >= shelf }

// Whether the car hangs on an axle that turns clockwise.
pub fn Sketch.is_winching(self, toy: RoughCar) -> Bool { @demand(toy) > 0.0 }

// Whether someone has every car on the shelf.
pub fn Sketch.is_over(self) -> Bool {
  @cars.chunks(Model.all.size).any(own => own.all(toy => toy.is_on_shelf()))
}

// Makes a building move that the rules allow, and runs the hamster once. Returns whether it jammed.
pub fn Sketch.play(edit self, move: Move) -> Bool {
  match move {
    :place_gear(teeth, spot) => {
      @board.add_gear(spot, teeth, @seat)
      @spend(:gear(teeth))
    }
    :place_belt(belt) => {
      @board.add_belt(belt)
      @spend(:belt)
    }
    :pull_gear(spot) => if spot.peg != hub and @board.gear_at(spot) is some(gear) {
      @hand.push(:gear(gear.teeth))
      @board.remove_gear(spot)
    }
    :hang(model, axle) => for edit toy in @cars {
      if toy.owner == @seat and toy.model == model { toy.winch = axle }
    }
    :draft(_) | :pass => {}
  }

  if move is :place_gear(_, _) | :place_belt(_) | :pull_gear(_) {
    @speeds = speeds_of(@board) else {
      @clear_jam()
      return true
    }
  }

  @run(1)
  false
}

fn Sketch.spend(edit self, part: Part) {
  if @hand.find(part) is some(at) { _ = @hand.remove(at) }
}

fn Sketch.clear_jam(edit self) {
  for gear in @board.gears.sorted_by(gear => gear.teeth) {
    if gear.spot.peg == hub { continue }
    var freed = copy @board
    freed.remove_gear(gear.spot)
    @speeds = speeds_of(freed) else continue
    @board = freed
    return
  }
}

// Runs the hamster while nobody moves, and stops early if the game ends.
pub fn Sketch.run(edit self, runs: Size) {
  var left = runs
  while left > 0 and not @is_over() {
    // The cars keep their pace until one reaches the shelf, and leaves more work for the others.
    paces = @cars.map(toy => @pace(toy))
    var span = left
    for i, toy in @cars {
      if paces[i] > 0.0 {
        span = ((shelf - tolerance - toy.height) / paces[i]).ceil().to_int_clamped(1, span)
      }
    }

    for i, edit toy in @cars {
      toy.height = (toy.height + paces[i] * F64(span)).max_ignoring_nan(0.0)
      if toy.height >= shelf - tolerance { toy = RoughCar { ..toy, winch: none, height: shelf } }
    }

    left -= span
  }
}

// How far the car moves in one run.
fn Sketch.pace(self, toy: RoughCar) -> F64 {
  speed = @speed(toy.winch else return 0.0)
  if speed == 0.0 { return -F64(slip) }
  if speed < 0.0 { return speed }

  limit = @demand(toy) + tolerance
  var load = 0.0
  for other in @cars {
    demand = @demand(other)
    if 0.0 < demand <= limit { load += demand }
  }

  if load <= F64(hamster_work) + tolerance { speed } else { 0.0 }
}

fn Sketch.demand(self, toy: RoughCar) -> F64 {
  F64(toy.model.weight) * @speed(toy.winch else return 0.0)
}

fn index_of(axle: Peg) -> Int { axle.row * board_size + axle.column }

// Returns none for a jam.
fn speeds_of(board: Board) -> Speeds? {
  var teeth = [[0.0; peg_count]; 2]
  for gear in board.gears {
    teeth[Int(gear.spot.level)][index_of(gear.spot.peg)] = F64(gear.teeth)
  }

  var speeds = [0.0; peg_count], pending: List<Peg> = [hub]
  speeds[index_of(hub)] = 1.0
  for _ in 0..peg_count {  // No axle is pending twice.
    axle = pending.pop() else break
    for level in Level.all {
      passing = speeds[index_of(axle)] * teeth[Int(level)][index_of(axle)]
      if passing == 0.0 { continue }
      for next in axle.neighbors() {
        if not drive(edit speeds, edit pending, next, teeth[Int(level)], -passing) { return none }
      }

      for belt in board.belts {
        if belt.level != level or (belt.from != axle and belt.to != axle) { continue }
        next = if belt.from == axle { belt.to } else { belt.from }
        if not drive(edit speeds, edit pending, next, teeth[Int(level)], passing) { return none }
      }
    }
  }

  speeds
}

// Has the axle's gear, if it has one, pass this many teeth in a run. Returns false if that jams.
fn drive(
  edit speeds: Speeds,
  edit pending: List<Peg>,
  axle: Peg,
  teeth: [F64; peg_count],
  passing: F64,
) -> Bool {
  at = index_of(axle)
  if teeth[at] == 0.0 { return true }
  demanded = passing / teeth[at]
  if speeds[at] != 0.0 {
    return (speeds[at] - demanded).abs() <= tolerance * demanded.abs()
  }

  speeds[at] = demanded
  pending.push(axle)
  true
}
