// The toy cars, and how one run of the hamster moves them. Heights are in notches. A winch takes in
// one notch for each clockwise turn of its axle, and work is weight times notches.
part car_laws

import ./board { Seat }
import ./exact { Fraction, unit, whole }
import ./peg { Peg }
import ./train { Drive, Motion }

pub const hamster_work = 12  // in each run
pub const shelf_height = 10
pub const slip = 1  // how far a car falls in each run if nothing drives its axle

pub table Model | weight: Int {
  kart          | 2
  van           | 4
  truck         | 8
}

// A car has no winch before it's first hung, or once it's on the shelf.
pub type Car {
  pub readonly owner: Seat,
  pub readonly model: Model,
  pub readonly winch: Peg?,
  pub readonly height: Fraction,
}
  claim 0 <= @height.value() <= shelf_height * unit()
  claim @winch is none or @height.value() < shelf_height * unit()

pub fn Car.new(owner: Seat, model: Model) -> Car {
  Car { owner, model, winch: none, height: whole(0) }
}

pub fn Car.is_on_shelf(self) -> Bool { @height.equals(whole(shelf_height)) }

pub fn Car.points(self) -> Fraction { @height.times(@model.weight) }

pub fn Car.hang(edit self, axle: Peg) {
  proved require not @is_on_shelf()

  @winch = axle
}

// A stalled car's `load` is the work asked by it and by all the cars that ask no more.
pub type Outcome =
  | not_hung
  | rose
  | reached_shelf
  | unwound        // It fell, because its axle turns the wrong way.
  | slipped        // It fell, because its axle is idle.
  | left_on_floor  // It would have fallen, but had nowhere to go.
  | short_of_work(asked: Fraction, load: Fraction)
  | jammed

pub data Report { before: Car, after: Car, outcome: Outcome }

fn Car.speed(self, drive: Drive) -> Fraction? { drive.speed(try @winch) }

// The work that the car asks of the hamster in one run. A falling car gives none back.
pub fn Car.demand(self, drive: Drive) -> Fraction {
  claim result.value() == demand_of(self, drive)

  speed = @speed(drive) else return whole(0)
  if speed.is_negative() { whole(0) } else { speed.times(@model.weight) }
}

// The work that it takes to serve a car with this demand. The hamster serves the least demanding
// cars first, and cars that tie all together or not at all.
fn load_to_serve(demand: Fraction, cars: [Car], drive: Drive) -> Fraction {
  claim result.value() == load_up_to(demand.value(), cars, drive)

  var load = whole(0)
  for car in cars {
    other = car.demand(drive)
    if not demand.is_less_than(other) { load = load.plus(other) }
  }

  load
}

pub fn is_too_much(work: Fraction) -> Bool { whole(hamster_work).is_less_than(work) }

fn Car.stay(self, take outcome: Outcome) -> Report { Report { before: self, after: self, outcome } }

fn Car.rise(self, notches: Fraction) -> Report {
  proved require notches.value() >= 0

  height = @height.plus(notches)
  if height.is_less_than(whole(shelf_height)) {
    return Report { before: self, after: Car { ..self, height }, outcome: :rose }
  }

  parked = Car { ..self, winch: none, height: whole(shelf_height) }
  Report { before: self, after: parked, outcome: :reached_shelf }
}

fn Car.fall(self, change: Fraction, take outcome: Outcome) -> Report {
  proved require change.value() <= 0

  if @height.equals(whole(0)) { return @stay(:left_on_floor) }
  lowered = @height.plus(change)
  height = if lowered.is_negative() { whole(0) } else { lowered }
  Report { before: self, after: Car { ..self, height }, outcome }
}

fn Car.run(self, cars: [Car], drive: Drive) -> Report {
  proved require drive.has_no_still_axle()
  claim result.before == self and result.is_right(cars, drive)

  if @winch is none { return @stay(:not_hung) }
  speed = @speed(drive) else return @fall(whole(-slip), :slipped)
  if speed.is_negative() { return @fall(speed, :unwound) }

  demand = @demand(drive)
  load = load_to_serve(demand, cars, drive)
  if is_too_much(load) { @stay(:short_of_work(demand, load)) } else { @rise(speed) }
}

// Runs the hamster once, and returns a report for each car.
pub fn run_all(cars: [Car], motion: Motion) -> List<Report> {
  proved require if motion is :turning(drive) { drive.has_no_still_axle() }
  claim result.size == cars.size and every i in 0..cars.size { result[i].before == cars[i] }
  claim if motion is :turning(drive) {
    every report in result { report.is_right(cars, drive) }
  }

  claim if motion is :jammed(_) {
    every report in result { report.is_right_in_a_jam() }
  }

  claim every report in result { report.tells_the_truth() }

  // The cars together never receive more work than the hamster supplies.
  claim result.sum(report => report.work_received()) <= hamster_work * unit()

  match motion {
    :jammed(_) => cars.map(car => car.stay(if car.winch is none { :not_hung } else { :jammed }))
    :turning(drive) => {
      reports = cars.map(car => car.run(cars, drive))
      proof work_is_within_supply(reports, cars, drive)
      reports
    }
  }
}
