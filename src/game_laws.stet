// What a move has to do to a game, said without the code that does it.
part of game

// The board as a move leaves it, before the hamster runs.
spec fn after_move(layout: Layout, seat: Seat, move: Move) -> Layout {
  match move {
    :place_gear(teeth, spot) => layout.with_gear(Gear { spot, teeth, owner: seat })
    :place_belt(belt) => layout.with_belt(belt)
    :pull_gear(spot) => layout.without(spot)
    :draft(_) | :hang(_, _) | :pass => layout
  }
}

// Whether this is what the run leaves of the board that was built.
spec fn Run.leaves(self, left: Layout, built: Layout) -> Bool {
  breakdown = @breakdown else return left == built
  built.is_jammed_by(breakdown.jam)
    and built.is_freed_by(breakdown.stripped)
    and left == built.without(breakdown.stripped.spot)
}

// A move can change which axle one of the mover's cars hangs on, and nothing else about any car.
spec fn is_after_move(after: Car, before: Car, seat: Seat, move: Move) -> Bool {
  after.owner == before.owner
    and after.model == before.model
    and after.height.value() == before.height.value()
    and if move is :hang(model, axle) and before.owner == seat and before.model == model {
      after.winch == axle
    } else {
      after.winch == before.winch
    }
}

spec fn are_after_move(after: [Car], before: [Car], seat: Seat, move: Move) -> Bool {
  after.size == before.size
    and every i in 0..after.size { is_after_move(after[i], before[i], seat, move) }
}

spec fn Run.moves(self, before: [Car], seat: Seat, move: Move, after: [Car]) -> Bool {
  @reports.size == before.size and @reports.size == after.size and every i, report in @reports {
    is_after_move(report.before, before[i], seat, move) and identical(report.after, after[i])
  }
}

spec fn Run.is_right_for(self, drive: Drive) -> Bool {
  every report in @reports { report.is_right(@reports.map(each => each.before), drive) }
}

// The cars' weights times the heights that they gained. A car that fell gives nothing back.
spec fn work_gained(before: [Car], after: [Car]) -> Int {
  range_list(0, min(before.size, after.size)).sum(i => {
    before[i].model.weight * max(after[i].height.value() - before[i].height.value(), 0)
  })
}

proof fn gain_is_reported(run: Run, before: [Car], seat: Seat, move: Move, after: [Car]) {
  require run.moves(before, seat, move, after)
  claim work_gained(before, after) == run.reports.sum(report => report.work_received())
}
