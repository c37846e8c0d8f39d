import random
import ./helpers { drafted_game, random_move }

test "an easy bot gears up, and hangs a car that rises in the first round" {
  var game = drafted_game()
  for _ in 0..4 {
    _ = game.play(0, choose(game))
    _ = game.play(1, :pass)
  }

  expect game.score(0).roughly() > 0.0
}

test "among players who move at random, a bot plans only what's allowed, and never jams" (
  seed: Int,
) {
  var rng = random.new(seed), game = Game(1 + seed.floor_mod(4), seed)
  bots_seat = rng.below(game.players)
  while game.turn() is some(turn) {
    if turn.seat != bots_seat {
      _ = game.play(turn.seat, random_move(edit rng, game)) catch _ { none }
      continue
    }

    move = choose(game)
    expect (move is :draft(_)) == (turn.phase is :draft)

    // The rules never have to overrule the planner.
    if turn.phase is :build { expect move == plan.best_move(game, turn.seat) }
    expect game.play(turn.seat, move)?.breakdown is none
  }
}
