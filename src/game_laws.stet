// What a move has to do to a game, said without the code that does it.
part of game

spec fn Game.score_of(self, seat: Seat) -> Int {
  @cars.filter(toy => toy.owner == seat).sum(toy => toy.model.weight * toy.height.value())
}

spec fn Game.is_lead_of(self, seat: Seat, lead: Int) -> Bool {
  to_beat = @score_of(seat) - lead
  (every rival in 0..@players { rival == seat or @score_of(rival) <= to_beat })
    and (to_beat == 0 or any rival in 0..@players { rival != seat and @score_of(rival) == to_beat })
}

spec fn Game.someone_has_shelved_all(self) -> Bool {
  any seat in 0..@players {
    every toy in @cars {
      toy.owner != seat or toy.height.value() == car.shelf_height * exact.unit()
    }
  }
}

pub spec fn Game.allows(self, seat: Seat, move: Move, phase: Phase) -> Bool {
  if move is :pass { return true }
  if (move is :draft(_)) != (phase is :draft) { return false }

  hand = @hands.get(seat) else return false
  layout = @board.layout()
  match move {
    :draft(part) => @tray.has(part)
    :place_gear(teeth, spot) =>
      hand.has(:gear(teeth)) and spot.peg != peg.hub and not layout.has_gear_at(spot)
    :place_belt(belt) =>
      hand.has(:belt) and layout.can_carry(belt) and not layout.has_belt_like(belt)
    :pull_gear(spot) => any gear in layout.gears { gear.spot == spot and gear.owner == seat }
    :hang(model, axle) => (any gear in layout.gears {
      gear.spot.peg == axle and gear.owner == seat
    })
      and (every each in @cars { each.winch != axle })
      and (every each in @cars {
        if each.owner == seat and each.model == model {
          each.height.value() < car.shelf_height * exact.unit()
        }
      })
    :pass => true
  }
}

// How many of this part the move adds to the mover's hand.
spec fn hand_change(part: Part, move: Move, layout: Layout) -> Int {
  match move {
    :draft(drafted) => Int(part == drafted)
    :place_gear(teeth, _) => -Int(part == :gear(teeth))
    :place_belt(_) => -Int(part == :belt)
    :pull_gear(spot) =>
      Int(any gear in layout.gears { gear.spot == spot and part == :gear(gear.teeth) })
    :hang(_, _) | :pass => 0
  }
}

spec fn Game.has_the_hand_after(self, before: Game, seat: Seat, move: Move) -> Bool {
  every part: Part {
    @in_hand(seat, part)
      == before.in_hand(seat, part) + hand_change(part, move, before.board.layout())
  }
}

spec fn Game.in_hand(self, seat: Seat, part: Part) -> Int {
  if seat < @hands.size { @hands[seat].count_of(part) } else { 0 }
}

// Whether nobody has more of any part than before, in their hand or on the board, but by drafting
// it.
spec fn Game.makes_up_no_part(self, before: Game, seat: Seat, move: Move) -> Bool {
  @belts_in_play() <= before.belts_in_play() + Int(move == :draft(:belt)) and every owner: Seat {
    every teeth: Teeth {
      @gears_owned(owner, teeth)
        <= before.gears_owned(owner, teeth) + Int(owner == seat and move == :draft(:gear(teeth)))
    }
  }
}

spec fn Game.gears_owned(self, owner: Seat, teeth: Teeth) -> Int {
  @in_hand(owner, :gear(teeth)) + gears_placed(@board.layout(), owner, teeth)
}

spec fn gears_placed(layout: Layout, owner: Seat, teeth: Teeth) -> Int {
  layout.gears.count(gear => gear.owner == owner and gear.teeth == teeth)
}

// A belt on the board belongs to nobody, so belts are counted for the whole game.
spec fn Game.belts_in_play(self) -> Int {
  @hands.sum(hand => hand.count_of(:belt)) + @board.belts.size
}

// The board as a move leaves it, before the hamster runs.
spec fn after_move(layout: Layout, seat: Seat, move: Move) -> Layout {
  match move {
    :place_gear(teeth, spot) => layout.with_gear(Gear { spot, teeth, owner: seat })
    :place_belt(belt) => layout.with_belt(belt)
    :pull_gear(spot) => layout.without(spot)
    :draft(_) | :hang(_, _) | :pass => layout
  }
}

// Whether the hamster can still run once the move is made.
pub spec fn Game.keeps_turning(self, seat: Seat, move: Move) -> Bool {
  after_move(@board.layout(), seat, move).turns()
}

// Whether this is what the run leaves of the board that was built.
spec fn Run.leaves(self, left: Layout, built: Layout) -> Bool {
  breakdown = @breakdown else return left == built
  built.is_jammed_by(breakdown.jam)
    and built.is_freed_by(breakdown.stripped)
    and (every gear in built.gears {
      if built.is_freed_by(gear) { breakdown.stripped.teeth <= gear.teeth }
    })
    and left == built.without(breakdown.stripped.spot)
}

// A move can change which axle one of the mover's cars hangs on, and nothing else about any car.
spec fn is_after_move(after: Car, before: Car, seat: Seat, move: Move) -> Bool {
  after.owner == before.owner
    and after.model == before.model
    and after.height.value() == before.height.value()
    and if move is :hang(model, axle) and before.owner == seat and before.model == model {
      after.winch == axle
    } else {
      after.winch == before.winch
    }
}

spec fn are_after_move(after: [Car], before: [Car], seat: Seat, move: Move) -> Bool {
  after.size == before.size
    and every i in 0..after.size { is_after_move(after[i], before[i], seat, move) }
}

spec fn Run.moves(self, before: [Car], seat: Seat, move: Move, after: [Car]) -> Bool {
  @reports.size == before.size and @reports.size == after.size and every i, report in @reports {
    is_after_move(report.before, before[i], seat, move) and identical(report.after, after[i])
  }
}

spec fn Run.is_right_for(self, drive: Drive) -> Bool {
  every report in @reports { report.is_right(@reports.map(each => each.before), drive) }
}

// The cars' weights times the heights that they gained. A car that fell gives nothing back.
spec fn work_gained(before: [Car], after: [Car]) -> Int {
  range_list(0, min(before.size, after.size)).sum(i => {
    before[i].model.weight * max(after[i].height.value() - before[i].height.value(), 0)
  })
}

proof fn gain_is_reported(run: Run, before: [Car], seat: Seat, move: Move, after: [Car]) {
  require run.moves(before, seat, move, after)
  claim work_gained(before, after) == run.reports.sum(report => report.work_received())
}

proof fn parts_are_accounted_for(after: Game, before: Game, seat: Seat, move: Move, run: Run?) {
  require seat < before.hands.size, after.hands.size == before.hands.size
  require every other in 0..after.hands.size {
    other == seat or after.hands[other] == before.hands[other]
  }

  require before.allows(seat, move, if run is none { :draft } else { :build })
  require after.has_the_hand_after(before, seat, move)

  spec built = after_move(before.board.layout(), seat, move)

  require if run is some(ran) {
    ran.leaves(after.board.layout(), built)
  } else {
    after.board.layout() == built
  }

  claim after.makes_up_no_part(before, seat, move)

  prove every owner: Seat {
    every teeth: Teeth {
      after.gears_owned(owner, teeth)
        <= before.gears_owned(owner, teeth) + Int(owner == seat and move == :draft(:gear(teeth)))
    }
  } by {
    if move is :pull_gear(spot) {
      a_lost_gear_is_not_counted(before.board.layout(), spot, owner, teeth)
    }

    if run?.breakdown is some(breakdown) {
      a_lost_gear_is_not_counted(built, breakdown.stripped.spot, owner, teeth)
    }
  }
}

proof fn a_lost_gear_is_not_counted(layout: Layout, spot: Spot, owner: Seat, teeth: Teeth) {
  claim gears_placed(layout.without(spot), owner, teeth)
      + Int(layout.gears.has(Gear { spot, teeth, owner }))
    <= gears_placed(layout, owner, teeth)
}
