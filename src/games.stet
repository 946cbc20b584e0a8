// The games, as every member sees them.
import server/backend { Now, User }
import ../share/sides { Both }
import ./access
import ./state { Game, State }
import ./teams { NamedTeam }

// Who plays, when and where.
pub data Fixture { key id: Text, teams: Both<NamedTeam>, starts: Moment, field: state.FieldName }

// How far a game has got.
pub type Stage = upcoming | no_books

pub data Summary { fixture: Fixture, stage: Stage }

pub fn fixture(db: State, id: Str, game: Game) -> Fixture {
  playing = Both {
    away: teams.named(db, game.team_ids.away),
    home: teams.named(db, game.team_ids.home),
  }

  Fixture { id, teams: playing, starts: game.starts, field: game.field }
}

fn stage(game: Game, now: Moment) -> Stage {
  if now < game.starts { :upcoming } else { :no_books }
}

pub fn summary(db: State, id: Str, game: Game, now: Moment) -> Summary {
  Summary { fixture: fixture(db, id, game), stage: stage(game, now) }
}

// Gives every game, from the earliest to the latest.
export query list(_: User, db: State, now: Now) -> List<Summary> {
  var summaries = List<Summary>()
  for row in db.games.all() { summaries.push(summary(db, row.key(), row.value(), now)) }
  summaries.sorted_by(game => game.fixture.starts)
}

// All that one person sees of a game, and what they may do with it.
pub data Details { summary: Summary, may_reschedule: Bool }

export query details(user: User, db: State, now: Now, id: Text) -> Details {
  game = access.game(db, id)
  Details { summary: summary(db, id, game, now), may_reschedule: access.may_reschedule(user) }
}
