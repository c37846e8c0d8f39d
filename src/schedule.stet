// Whose turn it is. Each round is a draft and then some building, in laps of one turn for each
// player.
import ./board { Seat, max_players }

pub const rounds = 3
pub const draft_laps = 3
pub const build_laps = 4
const laps_per_round = draft_laps + build_laps

pub type PlayerCount = Int where 1 <= it <= max_players
pub type Phase = draft | build

// Rounds count from 0, and so do the laps of each phase.
pub data Turn { round: Int, phase: Phase, lap: Int, seat: Seat }

pub fn turn_count(players: PlayerCount) -> Int { rounds * laps_per_round * players }

// The turn that comes after `taken` others, or none if they've all been taken.
pub fn turn_after(taken: Size, players: PlayerCount) -> Turn? {
  // A game has 21 laps. The number is written out, so that a slip in the constants can't change it.
  claim (result is none) == (taken >= 21 * players)
  claim if result is some(turn) { turn.seat < players }

  if taken >= turn_count(players) { return none }
  (laps_done, place) = (taken / players, taken % players)
  (round, lap) = (laps_done / laps_per_round, laps_done % laps_per_round)

  // The first builder changes each round. The draft snakes, starting from the last builder.
  if lap >= draft_laps {
    return Turn { round, phase: :build, lap: lap - draft_laps, seat: (round + place) % players }
  }

  snaked = if lap % 2 == 0 { players - 1 - place } else { place }
  Turn { round, phase: :draft, lap, seat: (round + snaked) % players }
}

// So the tray is never dealt afresh in the middle of a draft.
pub proof fn a_draft_never_ends_a_round(taken: Size, players: PlayerCount) {
  claim if turn_after(taken, players) is some(turn) and turn.phase is :draft {
    turn_after(taken + 1, players)?.round == turn.round
  }
}

// Nobody has two turns in one lap, so everyone has one.
pub proof fn laps_are_fair(first: Size, second: Size, players: PlayerCount) {
  require first < second, first / players == second / players
  claim if turn_after(first, players) is some(a) and turn_after(second, players) is some(b) {
    a.seat != b.seat and a.phase == b.phase
  }
}
