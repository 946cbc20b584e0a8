// The games, as every member sees them.
import server/backend { Now, User }
import ../share/forfeit { Against }
import ../share/scoring { Half, Score }
import ../share/sides { Both, Side }
import ./state { Game, State }
import ./teams { NamedTeam }

// How long after a game starts before a missing book is overdue.
const time_to_hand_in = 24h

// Who plays, when and where.
pub data Fixture { key id: Text, teams: Both<NamedTeam>, starts: Moment, field: state.FieldName }

// How far a game has got.
pub type Stage =
  | upcoming
  | no_books
  | one_book(Side)  // This side's is in.
  | compared(Score)
  | forfeited(Against)
  | struck

// A game may be forfeited before it starts, so its stage doesn't always say whether it has.
pub data Summary { fixture: Fixture, stage: Stage, has_started: Bool }

pub fn fixture(db: State, id: Str, game: Game) -> Fixture {
  playing = Both {
    away: teams.named(db, game.team_ids.away),
    home: teams.named(db, game.team_ids.home),
  }

  Fixture { id, teams: playing, starts: game.starts, field: game.field }
}

// Returns a game's half-innings, or none until both books are in.
pub fn halves(db: State, id: Str) -> List<Half>? {
  claim (result is none) == (db.opened.row(id) is none)
  claim if result is some(found) and db.opened.row(id) is some(saved) {
    found.size == max(saved.away.line.size, saved.home.line.size) and every i in 0..found.size {
      found[i].number == i
        and found[i].books.away == saved.away.line.get(i)
        and found[i].books.home == saved.home.line.get(i)
        and found[i].settled == db.settlements.row((id, i))?.runs
    }
  }

  books = try db.opened.get(id)
  scoring.lay_together(books.lines(), number => db.settlements.get((id, number))?.runs)
}

// Returns what's known of a game's result, or none until both books are in.
pub fn score(db: State, id: Str) -> Score? {
  claim result == halves(db, id).map(found => scoring.score(found))

  scoring.score(try halves(db, id))
}

fn stage(db: State, id: Str, starts: Moment, now: Moment) -> Stage {
  claim (result is :struck) == (db.strikes.row(id) is not none)
  claim if db.strikes.row(id) is none and score(db, id) is some(known) {
    result == :compared(known)
  }

  claim if result is :compared(shown) { score(db, id) == shown }

  if db.strikes.has(id) { return :struck }
  if score(db, id) is some(known) { return :compared(known) }
  if db.forfeits.get(id) is some(recorded) { return :forfeited(recorded.against) }
  if db.sealed.get(id) is some(sealed) { return :one_book(sealed.side) }
  if now < starts { :upcoming } else { :no_books }
}

pub fn is_late(starts: Moment, now: Moment) -> Bool { now >= starts + time_to_hand_in }

// Whether each side's book is overdue.
pub fn overdue(db: State, id: Str, game: Game, now: Moment) -> Both<Bool> {
  is_due = is_late(game.starts, now) and not db.strikes.has(id) and not db.forfeits.has(id)
  Both {
    away: is_due and not db.has_book_from(id, :away),
    home: is_due and not db.has_book_from(id, :home),
  }
}

pub fn summary(db: State, id: Str, game: Game, now: Moment) -> Summary {
  summary_of(db, fixture(db, id, game), now)
}

fn summary_of(db: State, shown: Fixture, now: Moment) -> Summary {
  Summary {
    fixture: shown,
    stage: stage(db, shown.id, shown.starts, now),
    has_started: now >= shown.starts,
  }
}

// Returns every game, from the earliest to the latest. The stages are added by a `map` that can't
// fail, since the proofs in secrecy.stet can't follow a sealed book through any other loop.
pub fn in_order(db: State, now: Moment) -> List<Summary> {
  fixtures_in_order(db).map(fixture => summary_of(db, fixture, now))
}

fn fixtures_in_order(db: State) -> List<Fixture> {
  var fixtures = List<Fixture>()
  for row in db.games.all() { fixtures.push(fixture(db, row.key(), row.value())) }
  fixtures.sorted_by(game => game.starts)
}

export query list(_: User, db: State, now: Now) -> List<Summary> { in_order(db, now) }
