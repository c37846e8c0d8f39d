// A slow model of the board that shares none of its code, and a test of random boards against it.
import random
import ./board { Belt, Board, Gear }
import ./helpers { random_spot }
import ./peg { Peg }

// A speed is sign * 2^twos * 3^threes * 5^fives, since no tooth count has another factor.
pub data Speed { sign: Int, twos: Int = 0, threes: Int = 0, fives: Int = 0 }

fn factors(n: Int, prime: Int) -> Int {
  if n % prime == 0 { 1 + factors(n / prime, prime) } else { 0 }
}

pub fn Speed.through(self, sign: Int, driver: Int, driven: Int) -> Speed {
  Speed {
    sign: @sign * sign,
    twos: @twos + factors(driver, 2) - factors(driven, 2),
    threes: @threes + factors(driver, 3) - factors(driven, 3),
    fives: @fives + factors(driver, 5) - factors(driven, 5),
  }
}

pub fn Speed.ratio(self) -> (Int, Int) {
  top = @sign * Int(2).pow(max(@twos, 0)) * Int(3).pow(max(@threes, 0)) * Int(5).pow(max(@fives, 0))
  bottom = Int(2).pow(max(-@twos, 0)) * Int(3).pow(max(-@threes, 0)) * Int(5).pow(max(-@fives, 0))
  (top, bottom)
}

fn Speed.text(self) -> Text {
  (top, bottom) = @ratio()
  if bottom == 1 { "{top}" } else { "{top}/{bottom}" }
}

pub fn Speed.motion(self) -> Text {
  "{Speed { ..self, sign: 1 }.text()} {if @sign > 0 { "cw" } else { "ccw" }}"
}

// Each driven axle's speed, or none for a jam.
pub fn model_speeds(gears: [Gear], belts: [Belt]) -> Map<Peg, Speed>? {
  var speeds = Map.of_pairs([(Peg { column: 3, row: 3 }, Speed { sign: 1 })])
  for _ in gears {
    for a in gears {
      for b in gears {
        (from, to) = (a.spot.peg, b.spot.peg)
        if a.spot.level != b.spot.level { continue }
        is_meshed = (from.column - to.column).pow(2) + (from.row - to.row).pow(2) == 1
        is_belted = belts.has(Belt { from, to, level: a.spot.level })
          or belts.has(Belt { from: to, to: from, level: a.spot.level })
        if not is_meshed and not is_belted { continue }

        driver = speeds.get(from) else continue
        demand = driver.through(if is_meshed { -1 } else { 1 }, a.teeth, b.teeth)
        if speeds.get_or_insert(to, demand) != demand { return none }
      }
    }
  }

  speeds
}

fn expect_agreement(board: Board) {
  expected = model_speeds(board.gears, board.belts)
  :turning(drive) = board.motion() else {
    expect expected is none
    return
  }

  speeds = expected else panic("a jam was missed")
  expect drive.routes.size == speeds.size
  for axle, speed in speeds { expect drive.speed(axle)?.text() == speed.text() }
}

test "speeds, jams and stripped gears match the model" (seed: Int) {
  var rng = random.new(seed), board = Board()
  for _ in 0..24 {
    spot = random_spot(edit rng)
    board.add_gear(spot, [8, 12, 16, 24, 40][rng.below(5)], 0) catch _ {
      other = random_spot(edit rng).peg
      board.add_belt(Belt { from: spot.peg, to: other, level: spot.level }) catch _ { continue }
    }

    expect_agreement(board)
    if board.motion() is :turning(_) { continue }

    freeing = board.gears[1..].filter(gear => {
      model_speeds(board.gears.filter(other => other != gear), board.belts) is not none
    })

    expected = copy freeing.min_by(gear => gear.teeth)
    expect board.clear_jam() == expected
    expect board.motion() is :turning(_)
    expect_agreement(board)
  }
}
