// The moves that a bot considers as it plans. To keep the search small, it leaves out those that
// seldom do any good, and takes just one of several that look alike. That can miss the best move,
// so on the game's last turn a hard bot uses last_move.stet, which tries them all.
import ./board { Belt, Level, Spot, longest_belt }
import ./game { Move }
import ./peg { Peg, hub }
import ./sketch { Sketch }
import ./tray { Part }

const pegs_from_hub: List<Peg> =
  peg.all().filter(axle => axle != hub).sorted_by(axle => axle.distance(hub))

// The tray's parts, with the most useful first.
pub fn picks(tray: [Part]) -> List<Part> { tray.sorted_by(part => -liking(part)) }

// Middling gears lift most, without asking more than the hamster has.
table liking(part: Part) -> Int {
  :gear(24) => 5
  :gear(16) => 4
  :gear(12) => 3
  :gear(40) => 2
  :gear(_)  => 1
  :belt     => 0
}

// The building moves. Passing comes first, so that it wins a tie.
pub fn moves(sketch: Sketch, wants_jams: Bool) -> List<Move> {
  var found: List<Move> = [:pass]
  add_hangs(edit found, sketch)
  add_gears(edit found, sketch, wants_jams)
  if sketch.hand.has(:belt) { add_belts(edit found, sketch, wants_jams) }
  for gear in sketch.board.gears {
    if gear.owner == sketch.seat { found.push(:pull_gear(gear.spot)) }
  }

  found
}

// The seat's own axles that turn clockwise and have no car.
pub fn free_winches(sketch: Sketch) -> List<Peg> {
  var found = List<Peg>()
  for gear in sketch.board.gears {
    axle = gear.spot.peg
    if gear.owner == sketch.seat and sketch.speed(axle) > 0.0 and not has_car(sketch, axle) {
      found.push_unique(axle)
    }
  }

  found
}

fn has_car(sketch: Sketch, axle: Peg) -> Bool { sketch.cars.any(toy => toy.winch == axle) }

fn add_hangs(edit found: List<Move>, sketch: Sketch) {
  for axle in free_winches(sketch) {
    for toy in sketch.cars {
      if toy.owner == sketch.seat and not toy.is_on_shelf() { found.push(:hang(toy.model, axle)) }
    }
  }
}

// What a gear would meet in an empty spot. `passing` is the teeth that a driven neighbor passes in
// a run, or 0 if there's none.
data Setting { level: Level, axle_speed: F64, passing: F64, touches_idle: Bool, has_car: Bool }

fn setting_of(sketch: Sketch, spot: Spot) -> Setting {
  var passing = 0.0, touches_idle = false
  for gear in sketch.board.gears {
    steps = gear.spot.peg.distance(spot.peg)
    if steps > Int(gear.spot.level == spot.level) { continue }
    speed = sketch.speed(gear.spot.peg)
    if speed == 0.0 { touches_idle = true } else if steps == 1 { passing = speed * F64(gear.teeth) }
  }

  axle_speed = sketch.speed(spot.peg)
  Setting {
    level: spot.level,
    axle_speed,
    passing,
    touches_idle,
    has_car: has_car(sketch, spot.peg),
  }
}

fn add_gears(edit found: List<Move>, sketch: Sketch, wants_jams: Bool) {
  if sketch.hand.all(part => part is :belt) { return }
  var seen = List<Setting>()
  for axle in pegs_from_hub {
    for level in Level.all {
      spot = Spot { peg: axle, level }
      if sketch.board.gear_at(spot) is not none { continue }
      setting = setting_of(sketch, spot)
      is_idle = setting.axle_speed == 0.0 and setting.passing == 0.0
      if is_idle and not sketch.hand.has(:belt) { continue }
      if setting.axle_speed != 0.0 and setting.passing != 0.0 {
        // Each loop has its own gear to strip, so no two of these are alike.
        if not wants_jams { continue }
      } else {
        if seen.has(setting) { continue }
        seen.push(setting)
      }

      for at, part in sketch.hand {
        if part is :gear(teeth) and not sketch.hand[..at].has(part) {
          found.push(:place_gear(teeth, spot))
        }
      }
    }
  }
}

// A belt from a driven gear either starts an idle one, or closes a loop.
fn add_belts(edit found: List<Move>, sketch: Sketch, wants_jams: Bool) {
  for i, a in sketch.board.gears {
    for b in sketch.board.gears[i + 1..] {
      (from, to) = (a.spot.peg, b.spot.peg)
      if a.spot.level != b.spot.level or not (2 <= from.distance(to) <= longest_belt) { continue }
      driven_ends = Int(sketch.speed(from) != 0.0) + Int(sketch.speed(to) != 0.0)
      if driven_ends == 1 or (driven_ends == 2 and wants_jams) {
        found.push(:place_belt(Belt { from, to, level: a.spot.level }))
      }
    }
  }
}
