// The parts that players draft, and the tray that they draft them from.
import random
import ./schedule { PlayerCount }
import ./train { Teeth }

pub type Part = gear(Teeth) | belt

// Each round's tray is drawn from a fresh bag of these.
const bag: List<(Part, Size)> = [
  (:gear(8), 3),
  (:gear(12), 3),
  (:gear(16), 2),
  (:gear(24), 3),
  (:gear(40), 2),
  (:belt, 4),
]

// So that even the last pick is a choice.
const spare_parts = 2

pub fn Part.name(self) -> Text {
  match self {
    :gear(teeth) => "{teeth}"
    :belt => "belt"
  }
}

pub fn deal(edit rng: random.Rng, players: PlayerCount) -> List<Part> {
  var parts = bag.flat_map(((part, count)) => List.filled(count, part))
  rng.shuffle(edit parts)
  copy parts[..players * schedule.draft_laps + spare_parts]
}

test "a tray has three parts for each player, and two over" (seed: Int, players: PlayerCount) {
  var rng = random.new(seed)
  expect deal(edit rng, players).size == 3 * players + 2
}
