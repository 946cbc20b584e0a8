// The games, as every member sees them.
import server/backend { Now, User }
import ../share/scoring { Half, Score }
import ../share/sides { Both, Side }
import ./state { Game, State }
import ./teams { NamedTeam }

// Who plays, when and where.
pub data Fixture { key id: Text, teams: Both<NamedTeam>, starts: Moment, field: state.FieldName }

// How far a game has got.
pub type Stage =
  | upcoming
  | no_books
  | one_book(Side)  // This side's is in.
  | compared(Score)
  | struck

pub data Summary { fixture: Fixture, stage: Stage }

pub fn fixture(db: State, id: Str, game: Game) -> Fixture {
  playing = Both {
    away: teams.named(db, game.team_ids.away),
    home: teams.named(db, game.team_ids.home),
  }

  Fixture { id, teams: playing, starts: game.starts, field: game.field }
}

// Returns a game's half-innings, or none until both books are in.
pub fn halves(db: State, id: Str) -> List<Half>? {
  books = try db.opened.get(id)
  scoring.lay_together(books.lines(), number => db.settlements.get((id, number))?.runs)
}

fn stage(db: State, id: Str, starts: Moment, now: Moment) -> Stage {
  if db.strikes.has(id) { return :struck }
  if halves(db, id) is some(compared) { return :compared(scoring.score(compared)) }
  if db.sealed.get(id) is some(sealed) { return :one_book(sealed.side) }
  if now < starts { :upcoming } else { :no_books }
}

pub fn summary(db: State, id: Str, game: Game, now: Moment) -> Summary {
  Summary { fixture: fixture(db, id, game), stage: stage(db, id, game.starts, now) }
}

// Returns every game, from the earliest to the latest. The stages are added by a `map` that can't
// fail, since the proofs in secrecy.stet can't follow a sealed book through any other loop.
pub fn in_order(db: State, now: Moment) -> List<Summary> {
  fixtures_in_order(db)
    .map(fixture => Summary { fixture, stage: stage(db, fixture.id, fixture.starts, now) })
}

fn fixtures_in_order(db: State) -> List<Fixture> {
  var fixtures = List<Fixture>()
  for row in db.games.all() { fixtures.push(fixture(db, row.key(), row.value())) }
  fixtures.sorted_by(game => game.starts)
}

export query list(_: User, db: State, now: Now) -> List<Summary> { in_order(db, now) }
