test "a game stops being upcoming at the moment that it starts, when its books can be handed in" {
  starts = Moment.epoch() + 1h
  expect stage(State {}, "game", starts, starts - 1ms) == :upcoming
  expect stage(State {}, "game", starts, starts) == :no_books
}
