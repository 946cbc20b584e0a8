test "a game stops being upcoming at the moment that it starts, when its books can be handed in" {
  starts = Moment.epoch() + 1h
  expect stage(State {}, "game", starts, starts - 1ms) == :upcoming
  expect stage(State {}, "game", starts, starts) == :no_books
}

test "a game has started from that same moment" {
  starts = Moment.epoch() + 1h
  playing = Both {
    away: NamedTeam { id: "o", name: "Otters" },
    home: NamedTeam { id: "h", name: "Herons" },
  }

  shown = Fixture { id: "game", teams: playing, starts, field: "" }
  expect not summary_of(State {}, shown, starts - 1ms).has_started
  expect summary_of(State {}, shown, starts).has_started
}

test "a book is late from just 24 hours after its game starts" {
  starts = Moment.epoch() + 1h
  expect not is_late(starts, starts + 24h - 1ms) and is_late(starts, starts + 24h)
}
