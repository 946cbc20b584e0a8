// What a concession or a ruling would do to a game's result.
import ../../share/line_score { HalfNumber, Runs }
import ../../share/scoring { Half }
import ../../share/sides { Both }
import ../../src/teams { NamedTeam }
import ./wording

// The person reads `sentence`, and the server holds the settlement to `stays_close`.
pub data Forecast { sentence: Text, stays_close: Bool = false }

pub fn of_settling(
  halves: [Half],
  number: HalfNumber,
  runs: Runs,
  playing: Both<NamedTeam>,
) -> Forecast {
  after = scoring.score_if_settled(halves, number, runs)
  if after.is_final() {
    return Forecast { sentence: "That makes it final: {wording.headline(after, playing)}." }
  }

  side = after.winner() else return Forecast {
    sentence: "The game will still be too close to call.",
    stays_close: true,
  }

  winner = playing.of(side).name
  if scoring.score(halves).winner() == side {
    Forecast { sentence: "{winner} win either way." }
  } else {
    Forecast { sentence: "That gives {winner} the win, though the runs still wait." }
  }
}
