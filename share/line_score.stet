// A line score: the runs in each half-inning of a game, as one paper book has them.
import ./sides { Side }

pub const max_innings = 30
pub const max_runs = 99

pub type Runs = Int where 0 <= it <= max_runs, "Enter a number from 0 to 99."

// Half-innings are numbered in the order that they're played, so 0 is the top of the 1st.
pub type HalfNumber = Int where 0 <= it < 2 * max_innings

// The runs by half-inning. If its size is odd, the home team didn't bat in the last inning.
pub type Line = List<Runs> where 2 <= it.size <= 2 * max_innings, "Enter from 1 to 30 innings."

pub fn batting(half: Int) -> Side {
  claim (result is :away) == (half % 2 == 0)

  if half % 2 == 0 { :away } else { :home }
}

// Innings count from 1.
pub fn half_number(inning: Int, side: Side) -> Int {
  2 * (inning - 1) + (if side is :away { 0 } else { 1 })
}

// Gives a name such as "top of the 3rd".
pub fn half_name(half: Int) -> Text {
  part = if batting(half) is :away { "top" } else { "bottom" }
  "{part} of the {ordinal(half / 2 + 1)}"
}

fn ordinal(number: Int) -> Text {
  match (number % 10, number / 10 == 1) {
    (1, false) => "{number}st"
    (2, false) => "{number}nd"
    (3, false) => "{number}rd"
    else => "{number}th"
  }
}

pub fn total(line: [Runs], side: Side) -> Int {
  var runs = 0
  for half, scored in line {
    if batting(half) == side { runs += scored }
  }

  runs
}
