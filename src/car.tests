import ./helpers { at }
import ./train { Link, Teeth }

// Each of these axles is belted straight to the hamster, apart from c4, which meshes with it.
fn machine() -> Motion {
  belted: List<(Text, Teeth)> = [("a1", 8), ("a2", 16), ("a3", 16), ("a4", 24), ("a5", 40)]
  links = belted.map(((axle, to_teeth)) => {
    Link { from: at("d4"), from_teeth: 16, to: at(axle), to_teeth, level: :low, coupling: :belt }
  })

  train.solve(
    links + [
      Link {
        from: at("d4"),
        from_teeth: 16,
        to: at("c4"),
        to_teeth: 8,
        level: :low,
        coupling: :mesh,
      },
    ]
  )
}

fn hung(model: Model, axle: Str, height: Int = 0) -> Car {
  Car { owner: 0, model, winch: at(axle), height: whole(height) }
}

fn heights(cars: [Car]) -> Text {
  run_all(cars, machine()).map(report => report.after.height.text()).join(" ")
}

test "a slower axle lifts more weight" {
  expect heights([hung(:van, "a1")]) == "2"
  expect heights([hung(:truck, "a1")]) == "0"
  expect heights([hung(:truck, "a4")]) == "2/3"
}

test "the hamster gives all 12 of its work, and no more" {
  expect heights([hung(:truck, "a2"), hung(:van, "a3")]) == "1 1"
  expect heights([hung(:truck, "a2"), hung(:van, "a3"), hung(:kart, "a5")]) == "0 1 2/5"
}

test "cars that ask for the same work stall together" {
  expect heights([hung(:truck, "a2"), hung(:van, "a1"), hung(:kart, "a3")]) == "0 0 1"
}

test "a falling car lends the others nothing" {
  expect heights([hung(:truck, "c4", 5), hung(:truck, "a1")]) == "3 0"
}

test "a car falls on a backward or idle axle, as far as the floor" {
  cars = [hung(:van, "c4", 1), hung(:van, "g7", 3), hung(:van, "g6"), Car(0, :van)]
  expect heights(cars) == "0 2 0 0"
  expect run_all(cars, machine()).map(report => report.outcome)
    == [:unwound, :slipped, :left_on_floor, :not_hung]
}

test "a car stops at the shelf, and leaves its winch" {
  report = run_all([hung(:kart, "a1", each(8, 9))], machine())[0]
  expect report.outcome == :reached_shelf
  expect report.after.is_on_shelf() and report.after.winch is none
  expect report.after.points().text() == "20"
}
