// Why no speed is ever rounded. Each step of a route divides by a factor of 240, a route has no
// more steps than the board has pegs, and the hamster's speed has a factor of 240 for each peg.
part of train

const peg_count = peg.board_size * peg.board_size

proof fn routes_are_few(routes: Map<Peg, Route>) {
  claim routes.size <= peg_count

  pigeonhole_in_range(routes.keys(), axle => axle.row * peg.board_size + axle.column, 0, peg_count)
}

proof fn route_can_go_on(steps: [Step], links: [Link], routes: Map<Peg, Route>) {
  require follows(steps, links), steps.size < routes.size
  claim speed_of(steps) % 240 == 0

  routes_are_few(routes)
  prove speed_of(steps) == coarse_speed(steps) * Int(240).power(peg_count - steps.size) by {
    speed_is_coarse(steps, links)
  }

  prove speed_of(steps) == 240 * (coarse_speed(steps) * Int(240).power(peg_count - 1 - steps.size))
}

// A route's speed, times 240 for each of its steps.
spec fn coarse_speed(steps: [Step]) -> Int {
  last = steps.last() else return 1
  sign = if last.link.coupling is :mesh { -1 } else { 1 }
  coarse_speed(steps[..steps.size - 1]) * sign * last.link.from_teeth * (240 / last.link.to_teeth)
}

proof fn speed_is_coarse(steps: [Step], links: [Link]) {
  require follows(steps, links), steps.size <= peg_count
  claim speed_of(steps) == coarse_speed(steps) * Int(240).power(peg_count - steps.size)

  if steps.last() is some(last) {
    speed_is_coarse(steps[..steps.size - 1], links)
    prove Int(240).power(peg_count + 1 - steps.size) == 240 * Int(240).power(peg_count - steps.size)
    prove (240 / last.link.to_teeth) * last.link.to_teeth == 240
  }
}
