import random
import ./helpers { play_on, random_game, random_move }

fn expect_likeness(sketch: Sketch, game: Game) {
  expect sketch.board.gears == game.board.gears and sketch.board.belts == game.board.belts
  expect sketch.hand == game.hands[sketch.seat]
  for i, toy in game.cars {
    expect sketch.cars[i].winch == toy.winch
    expect sketch.cars[i].height.is_near(toy.height.roughly(), 1e-9)
  }

  drive = game.drive()
  for axle in peg.all() {
    expect sketch.speed(axle).is_near(drive.speed(axle)?.roughly() else 0.0, 1e-9)
  }
}

test "in a random game, a sketch does what the rules do with each move" (seed: Int) {
  for played in random_game(1 + seed.floor_mod(4), seed) {
    run = played.run else continue
    var sketch = Sketch(played.before, played.turn.seat)
    expect sketch.play(played.move) == (run.breakdown is not none)
    expect_likeness(sketch, played.after)
  }
}

test "a sketch foresees how a game ends if everyone passes from now on" (seed: Int) {
  var rng = random.new(seed), game = Game(1 + seed.floor_mod(4), seed)
  turns_left = rng.below(21 * game.players)
  play_on(edit game, turns_left, (now, _) => random_move(edit rng, now))

  var sketch = Sketch(game, 0), runs = 0
  while game.turn() is some(turn) { runs += Int(game.play(turn.seat, :pass) is not none) }
  sketch.run(runs)
  expect_likeness(sketch, game)
  expect sketch.score(0).is_near(game.score(0).roughly(), 1e-9)
}
