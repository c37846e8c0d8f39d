// What a run has to do to the cars, said without the code that does it.
part of car

spec fn winch_speed(car: Car, drive: Drive) -> Int {
  if car.winch is some(axle) { drive.speed_or_zero(axle) } else { 0 }
}

pub spec fn demand_of(car: Car, drive: Drive) -> Int {
  claim result >= 0

  car.model.weight * max(winch_speed(car, drive), 0)
}

// The work asked for by all the cars that ask for no more than `limit`.
spec fn load_up_to(limit: Int, cars: [Car], drive: Drive) -> Int {
  cars.sum(car => if demand_of(car, drive) <= limit { demand_of(car, drive) } else { 0 })
}

spec fn fits(demand: Int, cars: [Car], drive: Drive) -> Bool {
  load_up_to(demand, cars, drive) <= hamster_work * unit()
}

// How far a car would move if there were no floor and no shelf.
spec fn free_travel(car: Car, cars: [Car], drive: Drive) -> Int {
  axle = car.winch else return 0
  if not drive.routes.has(axle) { return -slip * unit() }
  speed = drive.speed_or_zero(axle)
  if speed < 0 or fits(demand_of(car, drive), cars, drive) { speed } else { 0 }
}

pub spec fn Report.is_right(self, cars: [Car], drive: Drive) -> Bool {
  target = @before.height.value() + free_travel(@before, cars, drive)
  @after.height.value() == max(0, min(target, shelf_height * unit()))
    and @after.model == @before.model
    and @after.owner == @before.owner
    and @after.winch == (if @outcome is :reached_shelf { none } else { @before.winch })
    and @tells_the_truth()
    and @gives_the_reason(cars, drive)
}

pub spec fn Report.is_right_in_a_jam(self) -> Bool {
  identical(@after, @before)
    and if @before.winch is none { @outcome is :not_hung } else { @outcome is :jammed }
}

// A car is reported as rising if and only if it went up, and as falling if and only if it went
// down.
pub spec fn Report.tells_the_truth(self) -> Bool {
  change = @after.height.value() - @before.height.value()
  match @outcome {
    :rose => change > 0 and @after.height.value() < shelf_height * unit()
    :reached_shelf => change > 0 and @after.height.value() == shelf_height * unit()
    :unwound | :slipped => change < 0
    :left_on_floor => change == 0 and @after.height.value() == 0
    :not_hung | :short_of_work(_, _) | :jammed => change == 0
  }
}

// The outcome says why the car did what it did, on a machine that turns.
spec fn Report.gives_the_reason(self, cars: [Car], drive: Drive) -> Bool {
  axle = @before.winch else return @outcome is :not_hung
  (speed, demand) = (drive.speed_or_zero(axle), demand_of(@before, drive))
  match @outcome {
    :rose | :reached_shelf => speed > 0 and fits(demand, cars, drive)
    :short_of_work(asked, load) => speed > 0
      and not fits(demand, cars, drive)
      and asked.value() == demand
      and load.value() == load_up_to(demand, cars, drive)
    :unwound => speed < 0
    :slipped => not drive.routes.has(axle)
    :left_on_floor => speed <= 0
    :not_hung | :jammed => false
  }
}

// This goes by how far the car really rose, and not by what it asked for.
pub spec fn Report.work_received(self) -> Int {
  @before.model.weight * max(@after.height.value() - @before.height.value(), 0)
}

// No car stalls for want of work while one that asks for as much or more rises.
pub proof fn no_car_is_passed_over(stalled: Report, other: Report, cars: [Car], drive: Drive) {
  require stalled.is_right(cars, drive), other.is_right(cars, drive)
  require stalled.outcome is :short_of_work(_, _), other.work_received() > 0
  claim demand_of(other.before, drive) < demand_of(stalled.before, drive)

  load_grows(demand_of(stalled.before, drive), demand_of(other.before, drive), cars, drive)
}

proof fn load_grows(low: Int, high: Int, cars: [Car], drive: Drive) {
  claim if low <= high {
    load_up_to(low, cars, drive) <= load_up_to(high, cars, drive)
  }
}

// The largest demand that's served among `some_cars`, or -1 if none is.
spec fn largest_served(some_cars: [Car], cars: [Car], drive: Drive) -> Int {
  claim result == -1 or fits(result, cars, drive)
  claim every car in some_cars {
    if fits(demand_of(car, drive), cars, drive) { demand_of(car, drive) <= result }
  }

  last = some_cars.last() else return -1
  rest = largest_served(some_cars[..some_cars.size - 1], cars, drive)
  if fits(demand_of(last, drive), cars, drive) { max(rest, demand_of(last, drive)) } else { rest }
}

// Every car that rises is part of the load of the most demanding one that does, and that load fits.
proof fn work_is_within_supply(reports: [Report], cars: [Car], drive: Drive) {
  require reports.size == cars.size
  require every i in 0..cars.size {
    reports[i].before == cars[i] and reports[i].is_right(cars, drive)
  }

  claim reports.sum(report => report.work_received()) <= hamster_work * unit()

  spec limit = largest_served(cars, cars, drive)
  prove every i in 0..cars.size {
    reports[i].work_received()
      <= if demand_of(cars[i], drive) <= limit { demand_of(cars[i], drive) } else { 0 }
  }

  prove every n in 0..=cars.size {
    reports[..n].sum(report => report.work_received()) <= load_up_to(limit, cars[..n], drive)
  }

  prove load_up_to(-1, cars, drive) == 0
}
