expect rounds(each(0, 1), true).is_empty()

test "each team plays every other once, and is at home for half its games" {
  count = each(2..=16)
  games = rounds(count, false).flatten()
  for a in 0..count {
    (away, home) = (games.count(game => game.away == a), games.count(game => game.home == a))
    expect away + home == count - 1 and (away - home).abs() <= 1
    for b in 0..a {
      expect games.count(
        game => (game.away, game.home) == (a, b) or (game.away, game.home) == (b, a)
      ) == 1
    }
  }
}

test "home and away, each team hosts every other once" {
  count = each(2..=9)
  games = rounds(count, true).flatten()
  expect games.size == count * (count - 1) and Set.of(games).size == games.size
  expect games.all(game => game.away != game.home)
}

test "nobody plays twice in a round" {
  for games in rounds(each(2..=16), true) {
    expect Set.of(games.map(game => game.away) + games.map(game => game.home)).size
      == 2 * games.size
  }
}
