// What the gears have to do, said without the code that works it out.
part of board

// What's on a board. Claims use it to describe a board as it would be after a change.
pub spec data Layout { gears: List<Gear>, belts: List<Belt> }

pub spec fn Board.layout(self) -> Layout { Layout { gears: @gears, belts: @belts } }

pub spec fn Layout.with_gear(self, gear: Gear) -> Layout {
  Layout { ..self, gears: @gears + [gear] }
}

pub spec fn Layout.with_belt(self, belt: Belt) -> Layout {
  Layout { ..self, belts: @belts + [belt] }
}

// Only that spot's gear goes, and only the belts that end there.
pub spec fn Layout.without(self, spot: Spot) -> Layout {
  Layout {
    gears: @gears.filter(gear => gear.spot != spot),
    belts: @belts.filter(belt => belt.start() != spot and belt.end() != spot),
  }
}

pub spec fn Layout.has_gear_at(self, spot: Spot) -> Bool {
  any gear in @gears { gear.spot == spot }
}

spec fn Belt.start(self) -> Spot { Spot { peg: @from, level: @level } }
spec fn Belt.end(self) -> Spot { Spot { peg: @to, level: @level } }

pub spec fn Layout.can_carry(self, belt: Belt) -> Bool {
  steps = (belt.from.column - belt.to.column).abs() + (belt.from.row - belt.to.row).abs()
  steps is 2 | 3 and @has_gear_at(belt.start()) and @has_gear_at(belt.end())
}

pub spec fn Layout.has_belt_like(self, belt: Belt) -> Bool {
  @belts.has(belt) or @belts.has(Belt { ..belt, from: belt.to, to: belt.from })
}

spec fn are_neighbors(a: Peg, b: Peg) -> Bool {
  (a.row == b.row and (a.column - b.column) is -1 | 1)
    or (a.column == b.column and (a.row - b.row) is -1 | 1)
}

spec fn Belt.runs(self, from: Spot, to: Spot) -> Bool {
  @from == from.peg and @to == to.peg and @level == from.level
}

spec fn Layout.are_coupled(self, a: Gear, b: Gear, coupling: Coupling) -> Bool {
  a.spot.level == b.spot.level and a.spot.peg != b.spot.peg and match coupling {
    :mesh => are_neighbors(a.spot.peg, b.spot.peg)
    :belt => any belt in @belts { belt.runs(a.spot, b.spot) or belt.runs(b.spot, a.spot) }
  }
}

spec fn Layout.has_link(self, link: Link) -> Bool {
  any a in @gears {
    any b in @gears {
      @are_coupled(a, b, link.coupling)
        and link.from == a.spot.peg
        and link.from_teeth == a.teeth
        and link.to == b.spot.peg
        and link.to_teeth == b.teeth
        and link.level == a.spot.level
    }
  }
}

// Whether the steps lead from the hamster through these gears, each at the speed that they set.
spec fn Layout.has_route(self, steps: [Step]) -> Bool {
  last = steps.last() else return true
  before = steps[..steps.size - 1]
  @has_route(before)
    and @has_link(last.link)
    and last.link.from == end_of(before)
    and last.link.allows(speed_of(before), last.speed.value())
}

pub spec fn Layout.is_jammed_by(self, jam: Jam) -> Bool {
  @has_route(jam.first.steps)
    and @has_route(jam.second.steps)
    and end_of(jam.first.steps) == end_of(jam.second.steps)
    and speed_of(jam.first.steps) != speed_of(jam.second.steps)
}

// Whether the hamster can run, because no two routes disagree.
pub spec fn Layout.turns(self) -> Bool {
  every jam: Jam { not @is_jammed_by(jam) }
}

// Whether this is a player's gear, and the hamster could run without it.
pub spec fn Layout.is_freed_by(self, gear: Gear) -> Bool {
  @gears.has(gear) and gear.owner is not none and @without(gear.spot).turns()
}

pub spec fn Layout.can_be_freed(self) -> Bool {
  any gear in @gears { @is_freed_by(gear) }
}

// Meshed gears turn opposite ways and belted gears the same way, in the ratio of their teeth.
pub proof fn coupled_gears_agree(board: Board, drive: Drive, a: Gear, b: Gear, coupling: Coupling) {
  require drive.is_right_for(board.links())
  require board.gears.has(a), board.gears.has(b), board.layout().are_coupled(a, b, coupling)

  spec teeth_passing_a = drive.speed_or_zero(a.spot.peg) * a.teeth
  spec teeth_passing_b = drive.speed_or_zero(b.spot.peg) * b.teeth
  claim if coupling is :mesh { teeth_passing_a == -teeth_passing_b }
  claim if coupling is :belt { teeth_passing_a == teeth_passing_b }

  prove board.links().has(link_between(a, b, coupling))
  prove board.links().has(link_between(b, a, coupling))
}

proof fn routes_match(steps: [Step], links: [Link], layout: Layout) {
  require every link: Link { links.has(link) == layout.has_link(link) }
  claim follows(steps, links) == layout.has_route(steps)

  if steps.size > 0 { routes_match(steps[..steps.size - 1], links, layout) }
}

proof fn motion_matches_layout(motion: Motion, links: [Link], layout: Layout) {
  require every link: Link { links.has(link) == layout.has_link(link) }
  require if motion is :turning(drive) { drive.is_right_for(links) }
  require if motion is :jammed(jam) { jam.is_real_for(links) }
  claim if motion is :turning(_) { layout.turns() }
  claim if motion is :jammed(jam) { layout.is_jammed_by(jam) }

  // The links and the layout have the same routes, and so the same jams.
  prove every jam: Jam { jam.is_real_for(links) == layout.is_jammed_by(jam) } by {
    routes_match(jam.first.steps, links, layout)
    routes_match(jam.second.steps, links, layout)  // and likewise
  }

  // Both routes of a jam would demand the one speed that their axle has.
  if motion is :turning(drive) {
    prove every jam: Jam {
      if jam.is_real_for(links) { false }
    } by {
      train.every_route_agrees(drive, links, jam.first.steps)
      train.every_route_agrees(drive, links, jam.second.steps)
    }
  }
}

// Taking parts away makes no new route. So losing a new gear, or a gear that a new belt goes
// around, undoes any jam that it made.
proof fn less_never_jams(less: Layout, more: Layout) {
  require every gear in less.gears { more.gears.has(gear) }
  require every belt in less.belts { more.belts.has(belt) }
  claim if more.turns() { less.turns() }

  // Both routes of a jam would still be there.
  prove every jam: Jam {
    if less.is_jammed_by(jam) { more.is_jammed_by(jam) }
  } by {
    route_remains(jam.first.steps, less, more)
    route_remains(jam.second.steps, less, more)  // and likewise
  }
}

proof fn route_remains(steps: [Step], less: Layout, more: Layout) {
  require every link: Link {
    if less.has_link(link) { more.has_link(link) }
  }

  claim if less.has_route(steps) { more.has_route(steps) }

  if steps.size > 0 { route_remains(steps[..steps.size - 1], less, more) }
}
