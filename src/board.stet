// The gears and belts on the pegboard: where they may go, and which of them drive each other.
part board_laws

import ./peg { Peg, hub }
import ./refusal { Refusal }
import ./train { Coupling, Drive, Jam, Link, Motion, Step, Teeth, end_of, follows, speed_of }

pub const max_players = 4
pub const hamster_teeth = 16
pub const longest_belt = 3

// A player's place in the order of joining.
pub type Seat = Int where 0 <= it < max_players

// An axle has room for two gears, which turn together.
pub type Level = low | high
pub data Spot { peg: Peg, level: Level }

// Only the hamster's gear has no owner.
pub data Gear { spot: Spot, teeth: Teeth, owner: Seat? }
pub data Belt { from: Peg, to: Peg, level: Level }

pub type Board {
  pub readonly gears: List<Gear>,  // oldest first
  pub readonly belts: List<Belt>,
}
  // A spot holds one gear at most, and the hamster has its peg to itself.
  claim every i, a in @gears {
    every j, b in @gears { i == j or a.spot != b.spot }
  }
  claim every gear in @gears { (gear.owner is none) == (gear.spot.peg == hub) }

  // The hamster never loses its gear.
  claim @gears.has(Gear { spot: Spot { peg: hub, level: :low }, teeth: 16, owner: none })

  // A belt goes around two gears.
  claim every belt in @belts { @layout().can_carry(belt) }

pub fn Board.new() -> Board {
  claim result.layout().turns()

  hamster = Gear { spot: Spot { peg: hub, level: :low }, teeth: hamster_teeth, owner: none }
  board = Board { gears: [hamster], belts: [] }
  board
}

pub fn Board.gear_at(self, spot: Spot) -> Gear? { @gears.first_where(gear => gear.spot == spot) }

pub fn Board.add_gear(edit self, spot: Spot, teeth: Teeth, owner: Seat) {
  claim succeeds == (spot.peg != hub and not (old self).layout().has_gear_at(spot))
  claim if succeeds {
    @layout() == (old self).layout().with_gear(Gear { spot, teeth, owner })
  }

  claim if succeeds and (old self).layout().turns() { @layout().can_be_freed() }

  if spot.peg == hub { fail Refusal.hamsters_peg }
  if @gear_at(spot) is not none { fail Refusal.spot_taken }
  @gears.push(Gear { spot, teeth, owner })
  proof less_never_jams(@layout().without(spot), (old self).layout())
}

pub fn Board.add_belt(edit self, belt: Belt) {
  claim succeeds
    == ((old self).layout().can_carry(belt) and not (old self).layout().has_belt_like(belt))
  claim if succeeds { @layout() == (old self).layout().with_belt(belt) }
  claim if succeeds and (old self).layout().turns() { @layout().can_be_freed() }

  if not (2 <= belt.from.distance(belt.to) <= longest_belt) { fail Refusal.belt_length }

  from = Spot { peg: belt.from, level: belt.level }
  to = Spot { peg: belt.to, level: belt.level }
  if @gear_at(from) is none or @gear_at(to) is none { fail Refusal.belt_needs_gears }
  if @belts.any(other => other.joins(from, to)) { fail Refusal.already_belted }
  @belts.push(belt)
  proof less_never_jams(@layout().without(from), (old self).layout())
  proof less_never_jams(@layout().without(to), (old self).layout())
}

// The belts around a gear are lost with it.
pub fn Board.remove_gear(edit self, spot: Spot) {
  proved require spot.peg != hub
  claim @layout() == (old self).layout().without(spot)
  claim if (old self).layout().turns() { @layout().turns() }

  @gears.retain(gear => gear.spot != spot)
  @belts.retain(belt => not belt.goes_around(spot))
  proof less_never_jams(@layout(), (old self).layout())
}

fn Belt.goes_around(self, spot: Spot) -> Bool {
  spot.level == @level and (spot.peg == @from or spot.peg == @to)
}

fn Belt.joins(self, a: Spot, b: Spot) -> Bool { a != b and @goes_around(a) and @goes_around(b) }

fn Board.couples(self, a: Spot, b: Spot, coupling: Coupling) -> Bool {
  match coupling {
    :mesh => a.level == b.level and a.peg.distance(b.peg) == 1
    :belt => @belts.any(belt => belt.joins(a, b))
  }
}

fn link_between(a: Gear, b: Gear, coupling: Coupling) -> Link {
  Link {
    from: a.spot.peg,
    from_teeth: a.teeth,
    to: b.spot.peg,
    to_teeth: b.teeth,
    level: a.spot.level,
    coupling,
  }
}

fn Board.links_from(self, a: Gear, coupling: Coupling) -> List<Link> {
  claim every b in @gears {
    if @layout().are_coupled(a, b, coupling) { result.has(link_between(a, b, coupling)) }
  }

  claim if @gears.has(a) {
    every link in result { @layout().has_link(link) }
  }

  @gears.filter(b => @couples(a.spot, b.spot, coupling)).map(b => link_between(a, b, coupling))
}

fn Board.links_by(self, coupling: Coupling) -> List<Link> {
  @gears.flat_map(a => @links_from(a, coupling))
}

fn Board.links(self) -> List<Link> {
  // No link is left out, and none is made up.
  claim every a in @gears {
    every b in @gears {
      every coupling: Coupling {
        if @layout().are_coupled(a, b, coupling) { result.has(link_between(a, b, coupling)) }
      }
    }
  }

  claim every link in result { @layout().has_link(link) }

  @links_by(:mesh) + @links_by(:belt)
}

pub fn Board.motion(self) -> Motion {
  claim if result is :turning(drive) { drive.is_right_for(@links()) }
  claim if result is :jammed(jam) { jam.is_real_for(@links()) and @layout().is_jammed_by(jam) }
  claim (result is :turning(_)) == @layout().turns()

  links = @links()
  motion = train.solve(links)
  proof motion_matches_layout(motion, links, @layout())
  motion
}

// Strips the smallest gear whose loss frees a jammed hamster, or the oldest of several, and returns
// it.
pub fn Board.clear_jam(edit self) -> Gear {
  proved require @layout().can_be_freed()
  claim never panics except ["deep recursion"]
  claim (old self).layout().is_freed_by(result)
  claim @layout() == (old self).layout().without(result.spot)
  claim every gear in old @gears {
    if (old self).layout().is_freed_by(gear) { result.teeth <= gear.teeth }
  }

  candidates = @gears.filter(gear => gear.owner is not none).sorted_by(gear => gear.teeth)
  for at, gear in candidates {
    invariant every tried in candidates[..at] { not @layout().is_freed_by(tried) }

    var freed = copy self
    freed.remove_gear(gear.spot)
    if freed.motion() is :turning(_) {
      self = freed
      return gear
    }
  }

  panic("losing one gear undoes the move that jammed the board")
}
