// The building moves that a bot considers. It leaves out those that can do no good, and takes just
// one of several that come to the same thing.
import ./board { Belt, Level, Spot, longest_belt }
import ./game { Move }
import ./peg { Peg, hub }
import ./sketch { Sketch }

const pegs_from_hub: List<Peg> =
  peg.all().filter(axle => axle != hub).sorted_by(axle => axle.distance(hub))

// Passing comes first, so that it wins a tie.
pub fn moves(sketch: Sketch) -> List<Move> {
  var found: List<Move> = [:pass]
  add_hangs(edit found, sketch)
  add_gears(edit found, sketch)
  if sketch.hand.has(:belt) { add_belts(edit found, sketch) }
  for gear in sketch.board.gears {
    if gear.owner == sketch.seat { found.push(:pull_gear(gear.spot)) }
  }

  found
}

// The seat's own axles that turn clockwise and have no car.
pub fn free_winches(sketch: Sketch) -> List<Peg> {
  var found = List<Peg>()
  for gear in sketch.board.gears {
    axle = gear.spot.peg
    if gear.owner == sketch.seat and sketch.speed(axle) > 0.0 and not has_car(sketch, axle) {
      found.push_unique(axle)
    }
  }

  found
}

fn has_car(sketch: Sketch, axle: Peg) -> Bool { sketch.cars.any(toy => toy.winch == axle) }

fn add_hangs(edit found: List<Move>, sketch: Sketch) {
  for axle in free_winches(sketch) {
    for toy in sketch.cars {
      if toy.owner == sketch.seat and not toy.is_on_shelf() { found.push(:hang(toy.model, axle)) }
    }
  }
}

// What a gear would meet in an empty spot. `passing` is the teeth that a driven neighbor passes in
// a run, or 0 if there's none.
data Setting { level: Level, axle_speed: F64, passing: F64, touches_idle: Bool, has_car: Bool }

fn setting_of(sketch: Sketch, spot: Spot) -> Setting {
  var passing = 0.0, touches_idle = false
  for gear in sketch.board.gears {
    steps = gear.spot.peg.distance(spot.peg)
    if steps > Int(gear.spot.level == spot.level) { continue }
    speed = sketch.speed(gear.spot.peg)
    if speed == 0.0 { touches_idle = true } else if steps == 1 { passing = speed * F64(gear.teeth) }
  }

  axle_speed = sketch.speed(spot.peg)
  Setting {
    level: spot.level,
    axle_speed,
    passing,
    touches_idle,
    has_car: has_car(sketch, spot.peg),
  }
}

fn add_gears(edit found: List<Move>, sketch: Sketch) {
  if sketch.hand.all(part => part is :belt) { return }
  var seen = List<Setting>()
  for axle in pegs_from_hub {
    for level in Level.all {
      spot = Spot { peg: axle, level }
      if sketch.board.gear_at(spot) is not none { continue }
      setting = setting_of(sketch, spot)
      is_idle = setting.axle_speed == 0.0 and setting.passing == 0.0
      if (is_idle and not sketch.hand.has(:belt)) or seen.has(setting) { continue }

      seen.push(setting)
      for at, part in sketch.hand {
        if part is :gear(teeth) and not sketch.hand[..at].has(part) {
          found.push(:place_gear(teeth, spot))
        }
      }
    }
  }
}

// Belts from a driven gear to an idle one.
fn add_belts(edit found: List<Move>, sketch: Sketch) {
  for a in sketch.board.gears {
    for b in sketch.board.gears {
      (from, to) = (a.spot.peg, b.spot.peg)
      if a.spot.level != b.spot.level or not (2 <= from.distance(to) <= longest_belt) { continue }
      if sketch.speed(from) != 0.0 and sketch.speed(to) == 0.0 {
        found.push(:place_belt(Belt { from, to, level: a.spot.level }))
      }
    }
  }
}
