fn seats(from: Size, to: Size, players: PlayerCount) -> List<Int> {
  List.filled_by(to - from, i => turn_after(from + i, players)?.seat else -1)
}

expect seats(0, 12, 3) == [2, 1, 0, 0, 1, 2, 2, 1, 0, 0, 1, 2]
expect seats(30, 33, 3) == [1, 2, 0]

test "everyone has one turn in each lap" {
  players = each(1..=4)
  for lap in 0..21 {
    expect seats(lap * players, (lap + 1) * players, players).sorted()
      == List.filled_by(players, seat => seat)
  }
}
