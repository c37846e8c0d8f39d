import ./helpers { at }

fn pair(a: Str, a_teeth: Teeth, coupling: Coupling, b: Str, b_teeth: Teeth) -> List<Link> {
  [
    Link { from: at(a), from_teeth: a_teeth, to: at(b), to_teeth: b_teeth, level: :low, coupling },
    Link { from: at(b), from_teeth: b_teeth, to: at(a), to_teeth: a_teeth, level: :low, coupling },
  ]
}

fn outcome(links: [Link], axle: Str) -> Text {
  match solve(links) {
    :turning(drive) => drive.speed(at(axle))?.text() else "idle"
    :jammed(jam) =>
      "{jam.first.end().name()}: {jam.first.speed().text()} or {jam.second.speed().text()}"
  }
}

test "a mesh reverses, a belt doesn't, and two gears on one axle multiply their ratios" {
  links = pair("d4", 16, :mesh, "c4", 24)
    + pair("c4", 8, :mesh, "b4", 40)
    + pair("b4", 40, :belt, "b2", 12)
  expect outcome(links, "d4") == "1"
  expect outcome(links, "c4") == "-2/3"
  expect outcome(links, "b4") == "2/15"
  expect outcome(links, "b2") == "4/9"
  expect outcome(links, "a1") == "idle"
}

test "a loop jams if it disagrees on direction or on speed, and otherwise turns" {
  chain = pair("d4", 16, :mesh, "c4", 24) + pair("c4", 24, :mesh, "b4", 8)
  expect outcome(chain + pair("d4", 16, :belt, "b4", 8), "b4") == "2"
  expect outcome(chain + pair("d4", 16, :mesh, "b4", 8), "b4") == "b4: -2 or 2"
  expect outcome(chain + pair("d4", 16, :belt, "b4", 12), "b4") == "b4: 4/3 or 2"
}

test "a loop that disagrees doesn't jam until the hamster drives it" {
  locked = pair("b4", 8, :mesh, "c4", 8) + pair("b4", 8, :belt, "c4", 8)
  expect outcome(locked, "b4") == "idle"
  expect outcome(locked + pair("d4", 16, :mesh, "c4", 8), "b4") == "b4: 2 or -2"
}

// Returns links that visit all 49 pegs in one line, and the last peg's name.
fn longest_train(from_teeth: Teeth, to_teeth: Teeth) -> (List<Link>, Text) {
  var links = List<Link>(), last = "d4"
  for column in "abcdefg".chars {
    for row in 1..=7 {
      next = "{column}{row}"
      if next == "d4" { continue }
      links.append(pair(last, from_teeth, :mesh, next, to_teeth))
      last = next
    }
  }

  (links, last)
}

test "a train across the whole board is still exact" {
  (slow, end) = longest_train(8, 40)
  expect outcome(slow, end) == "1/3552713678800500929355621337890625"

  (fast, _) = longest_train(24, 8)
  expect outcome(fast, end) == "79766443076872509863361"
}
