// Finds the best move for the game's last turn. Nothing is left to guess, so every move is tried,
// by the game's own rules and in exact fractions.
import ./board { Belt, Board, Level, Seat, Spot }
import ./car { Model }
import ./game { Game, Move }
import ./peg { Peg }
import ./train { Teeth }
import ./tray { Part }

// Whether no move that the rules allow ends further ahead. A belt can be named from either end, and
// one of the two names is enough.
pub spec fn is_unbeaten(chosen: Move, game: Game, seat: Seat) -> Bool {
  every move: Move {
    if game.allows(seat, move, :build) {
      is_as_good(chosen, move, game, seat) or is_as_good(chosen, from_other_end(move), game, seat)
    }
  }
}

spec fn is_as_good(chosen: Move, other: Move, game: Game, seat: Seat) -> Bool {
  seat < game.players
    and game.lead_after(seat, chosen) is some(most)
    and game.lead_after(seat, other) is some(lead)
    and lead.value() <= most.value()
}

spec fn from_other_end(move: Move) -> Move {
  :place_belt(belt) = move else return move
  :place_belt(Belt { ..belt, from: belt.to, to: belt.from })
}

// Passing wins a tie.
pub fn best(game: Game, seat: Seat) -> Move {
  proved require seat < game.players
  claim game.allows(seat, result, :build) and is_unbeaten(result, game, seat)

  var chosen = Move.pass, most = game.lead_after(seat, :pass) else panic("anyone can pass")
  moves = candidates(game, seat)
  for at, move in moves {
    invariant game.lead_after(seat, chosen) is some(known) and known.value() == most.value()
    invariant is_as_good(chosen, :pass, game, seat)
    invariant every tried in moves[..at] {
      if game.allows(seat, tried, :build) { is_as_good(chosen, tried, game, seat) }
    }

    lead = game.lead_after(seat, move) else continue
    if most.is_less_than(lead) { (chosen, most) = (move, lead) }
  }

  chosen
}

// Every move but a pass that the rules allow, with each belt once, and some that they refuse.
fn candidates(game: Game, seat: Seat) -> List<Move> {
  proved require seat < game.players
  claim every move: Move {
    if move is not :pass and game.allows(seat, move, :build) {
      result.has(move) or result.has(from_other_end(move))
    }
  }

  gear_moves(game.hands[seat]) + belt_moves(game.board) + pulls_and_hangs(game.board)
}

fn gear_moves(hand: [Part]) -> List<Move> {
  claim every teeth: Teeth {
    every spot: Spot {
      if hand.has(:gear(teeth)) { result.has(:place_gear(teeth, spot)) }
    }
  }

  sizes: List<Teeth> = [8, 12, 16, 24, 40]
  sizes
    .filter(teeth => hand.has(:gear(teeth)))
    .flat_map(teeth => spots().map(spot => Move.place_gear(teeth, spot)))
}

fn spots() -> List<Spot> {
  claim every spot: Spot { result.has(spot) }

  peg.all().flat_map(axle => Level.all.map(level => Spot { peg: axle, level }))
}

fn belt_moves(board: Board) -> List<Move> {
  claim every belt: Belt {
    if board.layout().can_carry(belt) {
      result.has(:place_belt(belt)) or result.has(from_other_end(:place_belt(belt)))
    }
  }

  board.gears.flat_map(a => belts_from(a.spot, board))
}

// Only the belts to later pegs, so that none is named twice.
fn belts_from(start: Spot, board: Board) -> List<Move> {
  claim every to: Peg {
    if comes_before(start.peg, to) and board.layout().has_gear_at(Spot { ..start, peg: to }) {
      result.has(:place_belt(Belt { from: start.peg, to, level: start.level }))
    }
  }

  board.gears
    .filter(gear => gear.spot.level == start.level and comes_before(start.peg, gear.spot.peg))
    .map(gear => Move.place_belt(Belt { from: start.peg, to: gear.spot.peg, level: start.level }))
}

fn comes_before(a: Peg, b: Peg) -> Bool { (a.column, a.row) < (b.column, b.row) }

fn pulls_and_hangs(board: Board) -> List<Move> {
  claim every gear in board.gears {
    result.has(:pull_gear(gear.spot))
      and every model: Model { result.has(:hang(model, gear.spot.peg)) }
  }

  board.gears.map(gear => Move.pull_gear(gear.spot))
    + board.gears.flat_map(gear => Model.all.map(model => Move.hang(model, gear.spot.peg)))
}
