// Pairs teams off so that each plays every other. A team is its position in a list.
import ../../share/sides { Both }

pub type Round = List<Both<Int>>

// With `is_home_and_away`, the rounds are then repeated with the sides swapped.
pub fn rounds(team_count: Size, is_home_and_away: Bool) -> List<Round> {
  if team_count < 2 { return [] }
  circle = if team_count % 2 == 0 { team_count - 1 } else { team_count }
  first_half = List.filled_by(circle, number => round(team_count, circle, number))
  if not is_home_and_away { return first_half }
  first_half + first_half.map(games => games.map(game => swapped(game)))
}

// An odd number of teams stand in a circle, and each round pairs them off across it. That leaves
// one out, who plays the team that's outside the circle, or has a bye if there's none.
fn round(team_count: Int, circle: Int, number: Int) -> Round {
  var games = List<Both<Int>>()
  if team_count > circle { games.push(alternated(number, number, circle)) }
  for step in 1..=circle / 2 {
    games.push(alternated(step, (number + step) % circle, (number - step).floor_mod(circle)))
  }

  games
}

// Taking turns at being the home team keeps each one's home games even with its away games.
fn alternated(turn: Int, first: Int, second: Int) -> Both<Int> {
  game = Both { away: first, home: second }
  if turn % 2 == 0 { game } else { swapped(game) }
}

fn swapped(game: Both<Int>) -> Both<Int> { Both { away: game.home, home: game.away } }
