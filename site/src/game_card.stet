// A game in a list.
import avatar { Avatar }
import locale
import ../../share/sides { Side }
import ../../src/games { Stage, Summary }
import ./wording

pub view GameCards(listed: [Summary], with_dates: Bool = false) {
  <ul class="game-cards">
    for game in listed key game.fixture.id {
      <li><GameCard game={game} with_date={with_dates}/></li>
    }
  </ul>
}

view GameCard(game: Summary, with_date: Bool) {
  live starts = game.fixture.starts

  <a class="card game-card" href="/games/{game.fixture.id}">
    for side in Side.all {
      name = game.fixture.teams.of(side).name
      <div class="team" class.winner={winner(game.stage) == side}>
        <Avatar name={name} aria-hidden="true"/>
        <span class="team-name">{name}</span>
        if runs_text(game.stage, side) is some(runs) { <span class="runs">{runs}</span> }
      </div>
    }
    <div class="particulars">
      <small class="muted">
        if with_date { "{locale.moment_date(@starts, :month_and_day)} · " }
        {locale.moment_time(@starts)}
        if not game.fixture.field.is_blank() { " · {game.fixture.field}" }
      </small>
      <StageBadge game={game}/>
    </div>
  </a>
}

fn winner(stage: Stage) -> Side? {
  match stage {
    :compared(score) => score.winner()
    :forfeited(against) => against.winner()
    else => none
  }
}

fn runs_text(stage: Stage, side: Side) -> Text? {
  match stage {
    :compared(score) => wording.range_text(score.runs.of(side))
    :forfeited(against) if against is not :both => "{against.runs(side)}"
    else => none
  }
}

pub view StageBadge(game: Summary) {
  match game.stage {
    :upcoming => <span class="badge">"Upcoming"</span>
    :struck => <span class="badge danger">"Struck"</span>
    :forfeited(:both) => <span class="badge hue-4">"Double forfeit"</span>
    :forfeited(_) => <span class="badge hue-4">"Forfeit"</span>
    :no_books => <span class="badge">"No books in"</span>
    :one_book(_) => <span class="badge">"One book in"</span>
    :compared(score) if score.is_final() => <span class="badge success">"Final"</span>
    :compared(score) if score.winner() is none => <span class="badge warning">"In dispute"</span>
    :compared(_) => <span class="badge hue-1">"Won, runs waiting"</span>
  }
}
