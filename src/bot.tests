import random
import ./board { Belt, Level, Spot }
import ./car { Model }
import ./helpers { at, drafted_game, low, play_on, random_move }
import ./peg

test "a bot gears up, and hangs a car that rises in the first round" {
  skill = each(Skill.all)
  var game = drafted_game()
  for _ in 0..4 {
    _ = game.play(0, choose(game, skill))
    _ = game.play(1, :pass)
  }

  expect game.score(0).roughly() > 0.0
}

test "among players who move at random, a bot plans only what's allowed, and an easy one never jams" (
  seed: Int,
  skill: Skill,
) {
  set_time_limit(120s)
  var rng = random.new(seed), game = Game(1 + seed.floor_mod(4), seed)
  bots_seat = rng.below(game.players)
  play_on(edit game, turns_left: 0, (now, turn) => {
    if turn.seat != bots_seat { return random_move(edit rng, now) }

    // This leaves out `choose`'s check, since the rules should never have to overrule a plan.
    move = if turn.phase is :draft { choose(now, skill) } else { propose(now, turn.seat, skill) }
    expect (move is :draft(_)) == (turn.phase is :draft)
    var trial = copy now
    expect trial.play(turn.seat, move)?.breakdown is none or skill is :hard
    move
  })
}

// Seat 1 has the game's last turn, and a belt. It leads by 10 2/3 to 8, but one more run would put
// seat 0 ahead.
fn last_turn() -> Game {
  var game = Game(2, 4)
  picks: List<Part> = [:gear(24), :gear(24), :gear(8), :gear(12), :belt]
  for part in picks {
    _ = game.play(game.turn()?.seat else panic("it's over"), :draft(part))
  }

  while game.turn() is some(turn) and game.turns_left().size > 8 { _ = game.play(turn.seat, :pass) }

  moves: List<Move> = [
    :place_gear(24, low("c4")),
    :place_gear(24, low("c3")),
    :place_gear(8, low("b4")),
    :hang(:van, at("c3")),
    :pass,
    :place_gear(12, low("e4")),
    :hang(:van, at("b4")),
  ]
  for i, move in moves { _ = game.play(i % 2, move) }
  game
}

test "a hard bot jams the machine when that wins the game, and an easy one loses" {
  skill = each(Skill.all)
  var game = last_turn()
  has_jammed = game.play(1, choose(game, skill))?.breakdown is not none
  expect has_jammed == (skill is :hard)
  expect game.leaders() == [if skill is :hard { 1 } else { 0 }]
}

test "the rules would overrule a move that's refused, or an easy bot's that jams" {
  game = last_turn()
  jam = Move.place_belt(Belt { from: at("b4"), to: at("e4"), level: :low })
  expect may_play(game, 1, jam, :hard) and not may_play(game, 1, jam, :easy)
  expect not may_play(game, 1, :pull_gear(low("b4")), each(Skill.all))
}

// Everything that a player could type on a building turn, whether or not it's allowed.
fn typeable_moves() -> List<Move> {
  var moves: List<Move> = [:pass]
  for axle in peg.all() {
    for model in Model.all { moves.push(:hang(model, axle)) }
    for level in Level.all {
      spot = Spot { peg: axle, level }
      moves.push(:pull_gear(spot))
      for teeth in [8, 12, 16, 24, 40] { moves.push(:place_gear(teeth, spot)) }
      for to in peg.all() { moves.push(:place_belt(Belt { from: axle, to, level })) }
    }
  }

  moves
}

// The seat's score less that of its best rival, if it has one.
fn margin(game: Game, seat: Seat) -> Fraction {
  var least = game.score(seat)
  for rival in 0..game.players {
    gap = game.score(seat).plus(game.score(rival).times(-1))
    if rival != seat and gap.is_less_than(least) { least = gap }
  }

  least
}

test "on the last turn of a random game, no move ends further ahead than a hard bot's" (seed: Int) {
  set_time_limit(120s)
  var rng = random.new(seed), game = Game(1 + seed.floor_mod(4), seed)

  // An easy bot's moves get cars rising, and random ones leave idle gears and loops to be closed.
  play_on(edit game, turns_left: 1, (now, turn) => {
    is_planned = turn.phase is :draft or rng.below(20) == 0
    if is_planned { choose(now, :easy) } else { random_move(edit rng, now) }
  })

  seat = game.turn()?.seat else return
  var chosen = copy game, trial = copy game
  _ = chosen.play(seat, choose(game, :hard))
  for move in typeable_moves() {
    _ = trial.play(seat, move) catch _ { continue }
    expect not margin(chosen, seat).is_less_than(margin(trial, seat))
    trial = copy game
  }
}
