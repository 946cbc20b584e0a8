// What's known of a game's result, in words and as a bar for each team.
import ../../share/scoring { Score }
import ../../share/sides { Both, Side }
import ../../src/teams { NamedTeam }
import ./wording

pub view Verdict(score: Score, playing: Both<NamedTeam>) {
  <div class="card verdict">
    <div role="status">
      <h2>{wording.headline(score, playing)}</h2>
      <p class="muted">{wording.explanation(score, playing)}</p>
    </div>
    <RunBars score={score} playing={playing}/>
  </div>
}

// A bar is solid for the runs that are certain, and striped for those in dispute. So a team has won
// once its solid part is longer than the other's whole bar.
view RunBars(score: Score, playing: Both<NamedTeam>) {
  live longest = max(1, max(score.runs.away.highest, score.runs.home.highest))

  <div class="bars">
    for side in Side.all {
      runs = score.runs.of(side)
      <span class="team">{playing.of(side).name}</span>
      <div class="bar" aria-hidden="true">
        <span
          class="certain"
          class.winning={score.winner() == side}
          style.width="{percent(runs.lowest, @longest)}%"
        ></span>
        if runs.highest > runs.lowest {
          <span
            class="disputed"
            style.width="{percent(runs.highest - runs.lowest, @longest)}%"
          ></span>
        }
      </div>
      <strong class="runs">{wording.range_text(runs)}</strong>
    }
    if not score.is_final() {
      <small class="key muted" aria-hidden="true">
        <span class="certain"></span>"Certain"<span class="disputed"></span>"In dispute"
      </small>
    }
  </div>
}

fn percent(part: Int, whole: Int) -> F64 { 100.0 * F64(part) / F64(whole) }
