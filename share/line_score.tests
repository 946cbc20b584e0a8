expect [0, 1, 2, 5, 7, 20, 22, 25, 40].map(half_name) == [
  "top of the 1st",
  "bottom of the 1st",
  "top of the 2nd",
  "bottom of the 3rd",
  "bottom of the 4th",
  "top of the 11th",
  "top of the 12th",
  "bottom of the 13th",
  "top of the 21st",
]

expect half_number(1, :away) == 0 and half_number(7, :home) == 13
expect total([1, 20, 3, 40, 5], :away) == 9 and total([1, 20, 3, 40, 5], :home) == 60

test "the last half-inning is the bottom of the 30th" {
  expect HalfNumber.of(59) is not none and HalfNumber.of(60) is none
}
