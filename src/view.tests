import ./board { Belt }
import ./helpers { at, drafted_game, high, low }

test "the picture has every gear, belt, speed, hand and car" {
  var game = drafted_game()
  _ = game.play(0, :place_gear(24, low("c4")))
  _ = game.play(1, :place_gear(8, high("c4")))
  _ = game.play(0, :place_gear(12, low("e5")))
  _ = game.play(1, :place_gear(24, high("g1")))
  _ = game.play(0, :place_belt(Belt { from: at("d4"), to: at("e5"), level: :low }))
  _ = game.play(1, :hang(:truck, at("g1")))
  _ = game.play(0, :hang(:van, at("e5")))

  expect picture(game, ["ann", "bob"]) == """
          a        b        c        d        e        f        g
    1     .        .        .        .        .        .      -/24*
    2     .        .        .        .        .        .        .
    3     .        .        .        .        .        .        .
    4     .        .      24/8<   ((16))>     .        .        .
    5     .        .        .        .     12/->*      .        .
    6     .        .        .        .        .        .        .
    7     .        .        .        .        .        .        .
    Gears are low/high.  > clockwise, which lifts   < counterclockwise   * car
      g1  idle       bob's 24 high
      c4  2/3 ccw    ann's 24 low, bob's 8 high
      d4  1 cw       the hamster's 16 low
      e5  4/3 cw     ann's 12 low
      belt d4-e5 low
    ann: score 5 1/3, hand empty
      kart(2) not hung; van(4) on e5 at 1 1/3, asks 5 1/3; truck(8) not hung
    bob: score 0, hand belt
      kart(2) not hung; van(4) not hung; truck(8) on g1 at 0, asks 0
    """
}
