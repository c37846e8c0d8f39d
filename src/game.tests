import ./bot { Skill }
import ./helpers { Played, at, high, low, random_game }

// A game whose first draft is over, and left the players with these parts.
fn building(take hands: List<List<Part>>) -> Game {
  Game { ..Game(hands.size, 1), turns_taken: 3 * hands.size, hands }
}

fn Game.pass(edit self) {
  _ = @play(@turn()?.seat else panic("the game is over"), :pass)
}

test "a drafted part goes from the tray to the hand" {
  var game = Game { ..Game(2, 1), tray: [:gear(8), :belt, :gear(8)] }
  expect game.play(0, :draft(:belt)) fails :not_your_turn
  expect game.play(1, :draft(:gear(40))) fails :not_in_tray
  expect game.play(1, :hang(:van, at("c4"))) fails :still_drafting
  expect game.play(1, :draft(:gear(8))) is none
  expect game.tray == [:belt, :gear(8)] and game.hands == [[], [:gear(8)]]
}

test "players build only with their own parts, and hang only on their own gears" {
  var game = building([[:gear(8), :gear(12)], [:gear(24)]])
  expect game.play(0, :draft(:belt)) fails :draft_over
  expect game.play(0, :place_gear(24, low("c4"))) fails :not_in_hand
  _ = game.play(0, :place_gear(8, low("c4")))

  expect game.play(1, :hang(:van, at("c4"))) fails :not_your_gear
  expect game.play(1, :pull_gear(low(each("c4", "d4", "a1")))) fails :not_your_gear
  _ = game.play(1, :place_gear(24, high("c4")))
  _ = game.play(0, :hang(:van, at("c4")))
  expect game.play(1, :hang(:van, at("c4"))) fails :winch_taken
  _ = game.play(1, :pull_gear(high("c4")))
  expect game.hands == [[:gear(12)], [:gear(24)]]
}

test "a jam stalls the cars for one run, and the car on the stripped gear then falls" {
  var game = building([[:gear(24), :gear(12)], [:gear(40), :belt]])
  _ = game.play(0, :place_gear(24, low("c4")))
  _ = game.play(1, :place_gear(40, low("c5")))
  _ = game.play(0, :place_gear(12, low("b4")))
  game.pass()
  _ = game.play(0, :hang(:van, at("b4")))
  expect game.score(0).text() == "16/3"

  // Both of these turn clockwise, but c5 at 2/5 and b4 at 4/3, just as a belt would have them.
  var agreeing = copy game
  _ = agreeing.play(1, :place_belt(Belt { from: at("c5"), to: at("b4"), level: :low }))
  expect agreeing.score(0).text() == "32/3"

  game.hands[1] = [:gear(40), :belt]
  _ = game.play(1, :place_gear(40, low("c6")))
  game.pass()
  expect game.score(0).text() == "16"
  run = game.play(1, :place_belt(Belt { from: at("c6"), to: at("b4"), level: :low }))
  expect run?.breakdown?.stripped.spot == low("b4")
  expect game.score(0).text() == "16"

  for _ in 0..7 { game.pass() }
  expect game.score(0).text() == "12"
}

test "a game of passes has three drafts and ends in a tie" {
  var game = Game(3, 1), trays = List<List<Part>>()
  for _ in 0..63 {
    trays.push_unique(game.tray)
    game.pass()
  }

  expect trays.size == 3
  expect game.play(0, :pass) fails :no_game
  expect game.leaders() == [0, 1, 2]
}

test "the game ends as soon as someone has all three cars on the shelf" {
  var game = building([[:gear(16), :gear(16)], []])
  game.board.add_gear(low("c4"), 16, 0)
  game.board.add_gear(low("b4"), 16, 0)
  for i in 0..3 {
    game.cars[i].hang(at("b4"))
    for _ in 0..(if i < 2 { 10 } else { 9 }) { _ = run_hamster(edit game.board, edit game.cars) }
    if i == 0 {
      expect game.play(0, :hang(:kart, at("b4"))) fails :already_on_shelf
    }
  }

  game.pass()
  expect game.turn() is none
  expect game.score(0).text() == "140" and game.leaders() == [0]
}

test "pulling a gear leaves the other gear on its peg, and that gear's belt" {
  (pulled, kept) = each((high("c4"), low("c4")), (low("c4"), high("c4")))
  far_end = Spot { ..kept, peg: at("a4") }
  belt = Belt { from: far_end.peg, to: kept.peg, level: kept.level }
  var game = building([[:gear(8)], [:gear(24), :gear(12), :belt]])
  _ = game.play(0, :place_gear(8, pulled))
  for move in [Move.place_gear(24, kept), :place_gear(12, far_end), :place_belt(belt)] {
    _ = game.play(1, move)
    if move is not :place_belt(_) { game.pass() }
  }

  expect game.play(0, :pull_gear(kept)) fails :not_your_gear
  _ = game.play(0, :pull_gear(pulled))
  expect game.board.gears.map(gear => gear.spot) == [low("d4"), kept, far_end]
  expect game.board.belts == [belt]
  expect game.hands == [[:gear(8)], []]
}

test "a car that's moved keeps its height" {
  var game = building([[:gear(24), :gear(12)]])
  _ = game.play(0, :place_gear(24, low("c4")))
  _ = game.play(0, :place_gear(12, low("b4")))
  _ = game.play(0, :hang(:van, at("b4")))
  _ = game.play(0, :hang(:van, at("c4")))

  // It rose by 4/3 on b4, and c4 then let it down by 2/3.
  expect game.cars[1].winch == at("c4") and game.cars[1].height.text() == "2/3"
}

test "hands carry over from round to round" {
  hands: List<List<Part>> = [[:gear(8), :belt], [:gear(24)], [:gear(40), :gear(40)]]
  var game = building(hands)
  while game.turn() is not none {
    game.pass()
    expect game.hands == hands
  }
}

fn total_score(game: Game) -> Fraction {
  var total = exact.whole(0)
  for seat in 0..game.players { total = total.plus(game.score(seat)) }
  total
}

fn parts_owned(game: Game, seat: Int) -> Int {
  game.hands[seat].size + game.board.gears.count(gear => gear.owner == seat)
}

test "a random game ends, and makes up neither parts nor points" (seed: Int) {
  players = 1 + seed.floor_mod(4)
  history = random_game(players, seed)
  expect history.size <= 21 * players and history[history.size - 1].after.turn() is none

  var drafted = List.filled(players, 0), belts_drafted = 0
  for Played { before, turn, move, after, .. } in history {
    if move is :draft(_) { drafted[turn.seat] += 1 }
    if move is :draft(:belt) { belts_drafted += 1 }
    expect parts_owned(after, turn.seat) <= drafted[turn.seat]
    expect after.hands.sum(hand => hand.count(part => part is :belt)) + after.board.belts.size
      <= belts_drafted
    expect not total_score(before).plus(exact.whole(12)).is_less_than(total_score(after))
  }
}

test "a bot's choice doesn't depend on the trays that are yet to be dealt" (seed: Int, other: Int) {
  set_time_limit(120s)
  var game = Game(2, seed)
  while game.turn() is some(turn) and turn.round < 2 {
    skill = Skill.all[(seed.floor_mod(2) + turn.seat) % 2]
    move = bot.choose(game, skill)
    expect bot.choose(Game { ..game, rng: random.new(other) }, skill) == move
    _ = game.play(turn.seat, move)
  }
}
