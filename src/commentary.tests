import ./board { Belt }
import ./helpers { at, drafted_game, high, low }

const names: List<Text> = ["ann", "bob"]

fn narrate(edit game: Game, seat: Seat, move: Move) -> Text {
  before = game
  run = game.play(seat, move)
  turn_text(before, game, seat, move, run, names)
}

test "a turn's new speeds, its jam, and the cars that rose, fell or stalled are all told" {
  var game = drafted_game()
  expect narrate(edit game, 0, :place_gear(24, low("c4")))
    == "ann puts gear 24 on c4 low.\n  c4 is now 2/3 ccw."
  _ = game.play(1, :place_gear(8, low("c5")))
  _ = game.play(0, :place_gear(12, low("b4")))
  _ = game.play(1, :hang(:truck, at("c5")))

  expect narrate(edit game, 0, :hang(:van, at("b4"))) == """
    ann hangs the van on b4.
    The hamster runs. The cars get 5 1/3 of its 12 work.
      ann's van rose to 1 1/3.
      bob's truck stalled at 0: it asks 16 work, more than the hamster has.
    """

  expect narrate(edit game, 1, :place_gear(24, low("a4"))).contains("a4 is now 2/3 ccw.")
  _ = game.play(0, :pass)
  expect narrate(edit game, 1, :place_belt(Belt { from: at("d4"), to: at("a4"), level: :low }))
    == """
      bob belts d4 to a4 low.
      JAM! Two routes disagree about b4:
        d4-c4-b4 demands 4/3 cw.
        d4=a4-b4 demands 4/3 ccw.
        ann's van stalled at 4.
        bob's truck stalled at 0.
      Crunch! ann's gear 12 on b4 low is stripped.
        a4 is now 2/3 cw.
        b4 is now idle.
      """

  for seat in [0, 1, 1, 0, 0, 1] { _ = game.play(seat, :pass) }
  expect narrate(edit game, 1, :pull_gear(low("c5"))) == """
    bob pulls the gear off c5 low.
      c5 is now idle.
    The hamster runs. The cars get 0 of its 12 work.
      ann's van fell to 3: its axle is idle.
      bob's truck stalled on the floor: its axle doesn't turn clockwise.
    """
  expect final_score(game, names) == "Game over. Scores: ann 12, bob 0.\nann wins!"
}

expect final_score(drafted_game(), names) == "Game over. Scores: ann 0, bob 0.\nann and bob tie!"

test "a move at the high level is told as one" {
  belt = Belt { from: at("a4"), to: at("c4"), level: :high }
  expect move_text("ann", :place_gear(8, high("c4"))) == "ann puts gear 8 on c4 high."
  expect move_text("ann", :place_belt(belt)) == "ann belts a4 to c4 high."
  expect move_text("ann", :pull_gear(high("c4"))) == "ann pulls the gear off c4 high."
}

test "a car on a backward axle is told to have fallen, and the second seat can win" {
  var game = drafted_game()
  _ = game.play(0, :place_gear(24, low("c4")))
  _ = game.play(1, :place_gear(8, low("b4")))
  _ = game.play(0, :pass)
  _ = game.play(1, :hang(:kart, at("b4")))
  _ = game.play(0, :pass)
  _ = game.play(1, :place_gear(24, high("c4")))
  _ = game.play(0, :pass)

  // The kart rose by 2 in each of four runs, and c4 lets it down by 2/3.
  expect narrate(edit game, 1, :hang(:kart, at("c4")))
    .ends_with("\n  bob's kart fell to 7 1/3: its axle turns the wrong way.")
  expect final_score(game, names) == "Game over. Scores: ann 0, bob 14 2/3.\nbob wins!"
}

test "cars that stall in a tie are told what they ask together, since either alone would fit" {
  var game = drafted_game()
  _ = game.play(0, :place_gear(12, low("c4")))
  _ = game.play(1, :place_gear(24, low("c5")))
  _ = game.play(0, :place_gear(24, low("b4")))
  _ = game.play(1, :place_gear(8, low("c3")))
  _ = game.play(0, :pass)
  _ = game.play(1, :hang(:kart, at("c3")))
  _ = game.play(0, :hang(:truck, at("b4")))

  expect narrate(edit game, 1, :hang(:truck, at("c5"))) == """
    bob hangs the truck on c5.
    The hamster runs. The cars get 4 of its 12 work.
      ann's truck stalled at 2/3: it asks 5 1/3 work, or 14 2/3 with the cars that ask no more.
      bob's kart rose to 6.
      bob's truck stalled at 0: it asks 5 1/3 work, or 14 2/3 with the cars that ask no more.
    """
}
