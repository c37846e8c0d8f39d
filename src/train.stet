// Works out how each axle turns, from the links between axles, or finds a loop that disagrees.
// A speed is in turns for each run of the hamster. Clockwise is positive.
part train_proofs

import ./board { Level }
import ./exact { Fraction }
import ./peg { Peg, hub }

pub type Teeth = Int where it is 8 | 12 | 16 | 24 | 40
pub type Coupling = mesh | belt

// One gear can drive another. A pair of gears has a link in each direction.
pub data Link {
  from: Peg,
  from_teeth: Teeth,
  to: Peg,
  to_teeth: Teeth,
  level: Level,
  coupling: Coupling,
}

// Two coupled gears pass the same number of teeth: in opposite directions if they mesh, and in the
// same direction if they share a belt.
pub spec fn Link.allows(self, from_speed: Int, to_speed: Int) -> Bool {
  match @coupling {
    :mesh => to_speed * @to_teeth == -from_speed * @from_teeth
    :belt => to_speed * @to_teeth == from_speed * @from_teeth
  }
}

fn Link.pass_on(self, speed: Fraction) -> Fraction {
  proved require speed.value() % 240 == 0
  claim @allows(speed.value(), result.value())

  direction = if @coupling is :mesh { -1 } else { 1 }
  speed.times(direction * @from_teeth).divided_by(@to_teeth)
}

// A link, and the speed that it demands of the axle that it leads to.
pub data Step { link: Link, speed: Fraction }

// A way from the hamster to an axle. The hamster's own has no steps.
pub data Route { steps: List<Step> }

pub fn Route.end(self) -> Peg {
  claim result == end_of(@steps)

  @steps.last()?.link.to else hub
}

pub fn Route.speed(self) -> Fraction {
  claim result.value() == speed_of(@steps)

  @steps.last()?.speed else exact.whole(1)
}

pub spec fn end_of(steps: [Step]) -> Peg {
  if steps.size == 0 { hub } else { steps[steps.size - 1].link.to }
}

pub spec fn speed_of(steps: [Step]) -> Int {
  if steps.size == 0 { exact.unit() } else { steps[steps.size - 1].speed.value() }
}

// Whether the steps lead from the hamster along these links, each at the speed that its link sets.
pub spec fn follows(steps: [Step], links: [Link]) -> Bool {
  claim if result { speed_of(steps) != 0 }

  last = steps.last() else return true
  before = steps[..steps.size - 1]
  follows(before, links)
    and links.has(last.link)
    and last.link.from == end_of(before)
    and last.link.allows(speed_of(before), last.speed.value())
}

fn Route.extended(self, link: Link) -> Route {
  proved require speed_of(@steps) % 240 == 0

  Route { steps: @steps + [Step { link, speed: link.pass_on(@speed()) }] }
}

// The axles that the hamster drives, and a shortest route to each. The others are idle.
pub data Drive { routes: Map<Peg, Route> }

pub fn Drive.speed(self, axle: Peg) -> Fraction? {
  claim (result is not none) == @routes.has(axle)
  claim if result is some(speed) { speed.value() == @speed_or_zero(axle) }

  @routes.get(axle).map(route => route.speed())
}

pub spec fn Drive.speed_or_zero(self, axle: Peg) -> Int {
  if @routes.get(axle) is some(route) { speed_of(route.steps) } else { 0 }
}

// Whether every axle that the hamster drives really moves.
pub spec fn Drive.has_no_still_axle(self) -> Bool {
  every _, route in @routes { speed_of(route.steps) != 0 }
}

// Two routes that demand different motions of one axle.
pub data Jam { first: Route, second: Route }

pub type Motion = turning(Drive) | jammed(Jam)

// Whether the link, if its first axle is driven, drives its second at the right speed.
pub spec fn is_obeyed(link: Link, routes: Map<Peg, Route>) -> Bool {
  from = routes.get(link.from) else return true
  routes.get(link.to) is some(to) and link.allows(speed_of(from.steps), speed_of(to.steps))
}

pub spec fn Drive.is_right_for(self, links: [Link]) -> Bool {
  @routes.get(hub) is some(start)
    and start.steps.size == 0
    and (every axle, route in @routes {
      end_of(route.steps) == axle and follows(route.steps, links)
    })
    and (every link in links { is_obeyed(link, @routes) })
}

pub spec fn Jam.is_real_for(self, links: [Link]) -> Bool {
  follows(@first.steps, links)
    and follows(@second.steps, links)
    and end_of(@first.steps) == end_of(@second.steps)
    and speed_of(@first.steps) != speed_of(@second.steps)
}

pub fn solve(links: [Link]) -> Motion {
  // No division leaves a remainder, whatever the links.
  claim never panics except ["deep recursion"]
  claim terminates

  // The hamster turns once, every link is obeyed, and only what the hamster reaches turns.
  claim if result is :turning(drive) { drive.is_right_for(links) }

  // A loop jams only when it demands two different motions of one axle.
  claim if result is :jammed(jam) { jam.is_real_for(links) }

  var routes = Map<Peg, Route>(), pending: List<Peg> = [hub]
  routes[hub] = Route { steps: [] }
  while not pending.is_empty() {
    decreases peg_count - routes.size + pending.size
    invariant routes.get(hub) is some(start) and start.steps.size == 0
    invariant every axle, route in routes {
      end_of(route.steps) == axle and follows(route.steps, links)
    }

    invariant every _, route in routes { route.steps.size < routes.size }
    invariant every axle in pending { routes.has(axle) }
    invariant routes.size <= peg_count
    invariant every link in links { pending.has(link.from) or is_obeyed(link, routes) }

    driver = pending.remove(0)
    spec finished = routes.size - pending.size
    so_far = copy (routes.get(driver) else panic("a pending axle has a route"))
    for at, link in links {
      invariant routes.get(hub) is some(start) and start.steps.size == 0
      invariant routes.get(driver) == so_far
      invariant routes.size <= peg_count and routes.size - pending.size == finished
      invariant every _, route in routes { route.steps.size < routes.size }
      invariant every axle in pending { routes.has(axle) }
      invariant every axle, route in routes {
        end_of(route.steps) == axle and follows(route.steps, links)
      }

      invariant every i, each in links {
        pending.has(each.from) or is_obeyed(each, routes) or (each.from == driver and i >= at)
      }

      if link.from != driver { continue }
      proof route_can_go_on(so_far.steps, links, routes)
      demand = so_far.extended(link)
      if routes.get(link.to) is some(known) {
        if not known.speed().equals(demand.speed()) {
          return :jammed(Jam { first: known, second: demand })
        }
      } else {
        routes[link.to] = demand
        pending.push(link.to)
        proof routes_are_few(routes)
      }
    }
  }

  :turning(Drive { routes })
}

// No jam is missed: if the machine turns, every route to an axle demands the speed that it has.
pub proof fn every_route_agrees(drive: Drive, links: [Link], steps: [Step]) {
  require drive.is_right_for(links), follows(steps, links)
  claim drive.routes.get(end_of(steps)) is some(route) and speed_of(route.steps) == speed_of(steps)

  if steps.size > 0 { every_route_agrees(drive, links, steps[..steps.size - 1]) }
}
