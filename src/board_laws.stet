// What the gears have to do, said without the code that works it out.
part of board

spec fn are_neighbors(a: Peg, b: Peg) -> Bool {
  (a.row == b.row and (a.column - b.column) is -1 | 1)
    or (a.column == b.column and (a.row - b.row) is -1 | 1)
}

spec fn Belt.runs(self, from: Spot, to: Spot) -> Bool {
  @from == from.peg and @to == to.peg and @level == from.level
}

spec fn Board.are_coupled(self, a: Gear, b: Gear, coupling: Coupling) -> Bool {
  a.spot.level == b.spot.level and a.spot.peg != b.spot.peg and match coupling {
    :mesh => are_neighbors(a.spot.peg, b.spot.peg)
    :belt => any belt in @belts { belt.runs(a.spot, b.spot) or belt.runs(b.spot, a.spot) }
  }
}

// Meshed gears turn opposite ways and belted gears the same way, in the ratio of their teeth.
pub proof fn coupled_gears_agree(board: Board, drive: Drive, a: Gear, b: Gear, coupling: Coupling) {
  require drive.is_right_for(board.links())
  require board.gears.has(a), board.gears.has(b), board.are_coupled(a, b, coupling)

  spec teeth_passing_a = drive.speed_or_zero(a.spot.peg) * a.teeth
  spec teeth_passing_b = drive.speed_or_zero(b.spot.peg) * b.teeth
  claim if coupling is :mesh { teeth_passing_a == -teeth_passing_b }
  claim if coupling is :belt { teeth_passing_a == teeth_passing_b }

  prove board.links().has(link_between(a, b, coupling))
  prove board.links().has(link_between(b, a, coupling))
}
