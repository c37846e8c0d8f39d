// One game, from the first draft to the final score.
part game_laws

import random
import ./board { Belt, Board, Gear, Layout, Seat, Spot }
import ./car { Car, Model, Report }
import ./exact { Fraction }
import ./peg { Peg }
import ./refusal { Refusal }
import ./schedule { Phase, PlayerCount, Turn }
import ./train { Drive, Jam, Teeth }
import ./tray { Part }

pub type Move =
  | draft(Part)
  | place_gear(Teeth, Spot)
  | place_belt(Belt)
  | pull_gear(Spot)
  | hang(Model, Peg)
  | pass

pub data Breakdown { jam: Jam, stripped: Gear }

// What the hamster's run after a building turn did.
pub data Run { reports: List<Report>, breakdown: Breakdown? }

pub type Game {
  pub readonly players: PlayerCount,
  pub readonly hands: List<List<Part>>,
  pub readonly tray: List<Part>,
  pub readonly board: Board,
  pub readonly cars: List<Car>,
  turns_taken: Size,
  rng: random.Rng,
}
  claim @hands.size == @players

  // The hamster can run again after every move.
  claim @board.layout().turns()

  // Every gear but the hamster's belongs to one of this game's players.
  claim every gear in @board.gears {
    if gear.owner is some(seat) { seat < @players }
  }

  // Each player has one car of each model, and a peg holds one car.
  claim @cars.size == 3 * @players
    and every i, car in @cars { car.owner == i / 3 and Int(car.model) == i % 3 }
  claim every i, a in @cars {
    every j, b in @cars { i == j or a.winch is none or a.winch != b.winch }
  }

pub fn Game.new(players: PlayerCount, seed: Int) -> Game {
  claim result.turns_taken == 0

  // Nobody starts with a part, or with a car off the floor.
  claim result.players == players and every hand in result.hands { hand.is_empty() }
  claim result.board.belts.is_empty() and every gear in result.board.gears { gear.owner is none }
  claim every car in result.cars { car.winch is none and car.height.value() == 0 }

  var rng = random.new(seed), cars = List<Car>()
  for seat in 0..players { cars.append(Model.all.map(model => Car(seat, model))) }
  first_tray = tray.deal(edit rng, players)
  hands = List.filled(players, List<Part>())
  Game { players, hands, tray: first_tray, board: Board(), cars, turns_taken: 0, rng }
}

// Returns none once the game is over, which is early if anyone has every car on the shelf.
pub fn Game.turn(self) -> Turn? {
  claim result
    == if @someone_has_shelved_all() { none } else { schedule.turn_after(@turns_taken, @players) }

  prove every seat in 0..@players { @cars[3 * seat].owner == seat }
  if @cars.any(car => @cars_of(car.owner).all(each => each.is_on_shelf())) { return none }
  schedule.turn_after(@turns_taken, @players)
}

// This turn and all that follow it, unless the game ends early.
pub fn Game.turns_left(self) -> List<Turn> {
  claim every turn in result { turn.seat < @players }
  claim result.size == max(21 * @players - @turns_taken, 0)

  var turns = List<Turn>()
  for taken in @turns_taken..schedule.turn_count(@players) {
    turns.push(schedule.turn_after(taken, @players) else break)
  }

  turns
}

// How each axle turns.
pub fn Game.drive(self) -> Drive {
  claim never panics except ["deep recursion"]

  :turning(drive) = @board.motion() else panic("a jam is cleared in the turn that makes it")
  drive
}

pub fn Game.cars_of(self, seat: Seat) -> List<Car> { @cars.filter(car => car.owner == seat) }

pub fn Game.score(self, seat: Seat) -> Fraction {
  claim result.value() == @score_of(seat)

  var total = exact.whole(0)
  for each in @cars_of(seat) { total = total.plus(each.points()) }

  total
}

// The seat's score less that of its best rival, or just its score if it plays alone.
fn Game.lead(self, seat: Seat) -> Fraction {
  claim @is_lead_of(seat, result.value())

  var best = exact.whole(0)
  for rival in 0..@players {
    if rival != seat and best.is_less_than(@score(rival)) { best = @score(rival) }
  }

  @score(seat).plus(best.times(-1))
}

// The seats that nobody outscores.
pub fn Game.leaders(self) -> List<Seat> {
  claim every seat: Seat {
    result.has(seat)
      == (seat < @players and every other in 0..@players { @score_of(other) <= @score_of(seat) })
  }

  seats = List.filled_by(@players, seat => Seat(seat))
  seats.filter(seat => not seats.any(other => @score(seat).is_less_than(@score(other))))
}

// Takes a turn. The hamster runs after each building turn, even a pass.
pub fn Game.play(edit self, seat: Seat, move: Move) -> Run? {
  // Every move is either played or refused. The recursion is in the library for big numbers.
  claim never panics except ["deep recursion"]
  claim terminates

  // Nobody moves out of turn, and a refused move costs nothing.
  claim if succeeds { (old self).turn() is some(turn) and turn.seat == seat }
  claim if fails { identical(self, old self) }

  // Nobody plays a part that isn't in their hand, or changes another's hand.
  claim if succeeds and move is :place_gear(teeth, _) { (old @hands)[seat].has(:gear(teeth)) }
  claim if succeeds and move is :place_belt(_) { (old @hands)[seat].has(:belt) }
  claim @hands.size == (old @hands).size
    and every other in 0..@hands.size { other == seat or @hands[other] == (old @hands)[other] }

  // A part that's played leaves the hand, and only a draft adds to the parts that anyone has.
  claim if succeeds { @has_the_hand_after(old self, seat, move) }
  claim if succeeds { @makes_up_no_part(old self, seat, move) }

  // A part that's drafted leaves the tray.
  claim if succeeds and move is :draft(part) and (old @tray).find(part) is some(at) {
    @tray == (old @tray).without(at)
  }

  // Nothing else changes the tray, until it's dealt afresh for the next round.
  claim if succeeds and move is not :draft(_) and @turn()?.round == (old self).turn()?.round {
    @tray == old @tray
  }

  // On their own turn, a player can make just the moves that the rules allow.
  claim if (old self).turn() is some(turn) and turn.seat == seat {
    succeeds == (old self).allows(seat, move, turn.phase)
  }

  // The player whose turn it is can always pass, and each move brings the end one turn nearer.
  claim if move is :pass and (old self).turn() is some(turn) and turn.seat == seat { succeeds }
  claim if succeeds {
    @turns_taken == old @turns_taken + 1 and @players == old @players
  }

  // The hamster runs in each building turn, and a draft moves no car and nothing on the board.
  claim if succeeds and (old self).turn() is some(turn) {
    (result is not none) == (turn.phase is :build)
  }

  claim if succeeds and result is none {
    identical(@board, old @board) and identical(@cars, old @cars)
  }

  // The board changes by the move, and by the gear that a real jam strips, and in no other way.
  claim if succeeds and result is some(run) {
    run.leaves(@board.layout(), after_move((old @board).layout(), seat, move))
  }

  // So a move jams the machine if, and only if, it leaves a board that can't turn.
  claim if succeeds {
    (result?.breakdown is none) == (old self).keeps_turning(seat, move)
  }

  // A stripped gear was one of this game's players'.
  claim if succeeds and result?.breakdown?.stripped.owner is some(owner) { owner < @players }

  // The reports lead from the cars as the move left them to the cars as they are now.
  claim if succeeds and result is some(run) { run.moves(old @cars, seat, move, @cars) }

  // A jam stalls the cars. Otherwise they move by the speeds of this game's own board.
  claim if succeeds and result is some(run) {
    if run.breakdown is none {
      @board.motion() is :turning(drive) and run.is_right_for(drive)
    } else {
      every report in run.reports { report.is_right_in_a_jam() }
    }
  }

  // Trying a building move foretells the lead that playing it gives.
  claim if succeeds and result is not none {
    (old self).lead_after(seat, move) is some(lead) and @is_lead_of(seat, lead.value())
  }

  // Whatever the move, the cars together gain no more than the hamster's 12 work.
  claim @cars.size == (old @cars).size and work_gained(old @cars, @cars) <= 12 * exact.unit()

  turn = @turn() else fail Refusal.no_game
  if turn.seat != seat { fail Refusal.not_your_turn }

  var run: Run? = none
  match turn.phase {
    :draft => @draft(seat, move)
    :build => run = @build(seat, move)
  }

  proof if run is some(ran) { gain_is_reported(ran, old @cars, seat, move, @cars) }
  proof parts_are_accounted_for(self, old self, seat, move, run)
  proof schedule.a_draft_never_ends_a_round(@turns_taken, @players)
  @turns_taken += 1
  if @turn() is some(next) and next.round != turn.round { @tray = tray.deal(edit @rng, @players) }
  run
}

// Tries a building move on a copy, without going on to the next turn or the next tray.
pub fn Game.would_jam(self, seat: Seat, move: Move) -> Bool {
  proved require seat < @players
  claim never panics except ["deep recursion"]
  claim terminates
  claim succeeds == @allows(seat, move, :build)
  claim if succeeds { result == not @keeps_turning(seat, move) }

  var trial = copy self
  trial.build(seat, move).breakdown is not none
}

// Tries a building move in the same way, and returns the seat's exact lead just after it, or none
// if it's refused.
pub fn Game.lead_after(self, seat: Seat, move: Move) -> Fraction? {
  proved require seat < @players
  claim never panics except ["deep recursion"]
  claim terminates
  claim (result is not none) == @allows(seat, move, :build)

  var trial = copy self
  _ = trial.build(seat, move) catch _ { return none }
  trial.lead(seat)
}

fn Game.draft(edit self, seat: Seat, move: Move) {
  proved require seat < @players

  if move is :pass { return }
  :draft(part) = move else fail Refusal.still_drafting
  at = @tray.find(part) else fail Refusal.not_in_tray
  @hands[seat].push(@tray.remove(at))
}

fn Game.build(edit self, seat: Seat, move: Move) -> Run {
  proved require seat < @players
  claim succeeds == (old self).allows(seat, move, :build)
  claim if succeeds { @has_the_hand_after(old self, seat, move) }
  claim if succeeds {
    result.leaves(@board.layout(), after_move((old @board).layout(), seat, move))
  }

  claim if succeeds { result.moves(old @cars, seat, move, @cars) }

  match move {
    :draft(_) => fail Refusal.draft_over
    :place_gear(teeth, spot) => {
      at = @hands[seat].find(:gear(teeth)) else fail Refusal.not_in_hand
      @board.add_gear(spot, teeth, seat)
      _ = @hands[seat].remove(at)
    }
    :place_belt(belt) => {
      at = @hands[seat].find(:belt) else fail Refusal.not_in_hand
      @board.add_belt(belt)
      _ = @hands[seat].remove(at)
    }
    :pull_gear(spot) => {
      gear = @board.gear_at(spot) else fail Refusal.not_your_gear
      if gear.owner != seat { fail Refusal.not_your_gear }
      @board.remove_gear(spot)
      @hands[seat].push(:gear(gear.teeth))
    }
    :hang(model, axle) => @hang(seat, model, axle)
    :pass => {}
  }

  run_hamster(edit @board, edit @cars)
}

fn Game.hang(edit self, seat: Seat, model: Model, axle: Peg) {
  proved require seat < @players
  claim succeeds == (old self).allows(seat, :hang(model, axle), :build)
  claim if succeeds { are_after_move(@cars, old @cars, seat, :hang(model, axle)) }

  if not @board.gears.any(gear => gear.spot.peg == axle and gear.owner == seat) {
    fail Refusal.not_your_gear
  }

  if @cars.any(car => car.winch == axle) { fail Refusal.winch_taken }
  prove @cars[3 * seat + Int(model)].model == model
  edit chosen = @cars.first_where(car => car.owner == seat and car.model == model)
    else panic("a player has one car of each model")
  if chosen.is_on_shelf() { fail Refusal.already_on_shelf }
  chosen.hang(axle)
}

// This can't take the whole game, since a Game's board is never jammed.
fn run_hamster(edit board: Board, edit cars: List<Car>) -> Run {
  proved require board.layout().turns() or board.layout().can_be_freed()
  claim board.layout().turns()

  // The reports are about the game's own cars, and they gain no more than the hamster supplies.
  claim result.reports.map(report => report.before) == old cars
  claim result.reports.map(report => report.after) == cars
  claim result.reports.sum(report => report.work_received()) <= car.hamster_work * exact.unit()

  motion = board.motion()
  reports = car.run_all(cars, motion)
  cars = reports.map(report => report.after)

  :jammed(jam) = motion else return Run { reports, breakdown: none }
  Run { reports, breakdown: Breakdown { jam, stripped: board.clear_jam() } }
}
