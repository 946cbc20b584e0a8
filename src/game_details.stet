// All that one person sees of a game, and what they may do with it.
import server/backend { Now, User }
import ../share/forfeit { Against }
import ../share/line_score { Line, Runs }
import ../share/scoring { Half }
import ../share/sides { Both, Side }
import ./access
import ./account
import ./books { Turn }
import ./forfeits { Situation }
import ./games { Summary }
import ./notes { ShownNote }
import ./state { Book, Resolution, State }

// The first book. Only the scorer who entered it gets its line.
pub data Sealed { side: Side, scorer: Text, handed_in: Moment, line: Line? }

pub data OpenBook { scorer: Text, handed_in: Moment, line: Line }

// How a half-inning was settled, and by whom.
pub data Settled { number: Int, runs: Runs, how: Resolution, name: Text, at: Moment }

pub data Opened {
  books: Both<OpenBook>,
  halves: List<Half>,
  settled: List<Settled>,
  notes: List<ShownNote>,
  my_side: Side?,  // The side that this person may concede for.
  may_rule: Bool,
}

pub data Struck { reason: Text, name: Text, at: Moment }

pub data Forfeited { id: Text, against: Against, reason: Text, name: Text, at: Moment }

pub data Details {
  summary: Summary,
  sealed: Sealed?,
  opened: Opened?,
  struck: Struck?,
  forfeited: Forfeited?,
  situation: Situation,
  overdue: Both<Bool>,
  turn: Turn?,  // The book that this person may enter or correct.
  is_neutral_commissioner: Bool,
  may_reschedule: Bool,
  may_strike: Bool,
  may_restore: Bool,
  forfeit_choices: List<Against>,  // It's empty if this person may not forfeit the game.
  may_lift: Bool,
}

export query get(user: User, db: State, now: Now, id: Text) -> Details {
  game = access.game(db, id)
  Details {
    summary: games.summary(db, id, game, now),
    sealed: sealed(db, user, id),
    opened: opened(db, user, id),
    struck: struck(db, id),
    forfeited: forfeited(db, id),
    situation: forfeits.situation(db, id, game),
    overdue: games.overdue(db, id, game, now),
    turn: turn(db, user, id, now),
    is_neutral_commissioner: access.is_neutral_commissioner(db, user, id),
    may_reschedule: access.may_reschedule(db, user, id),
    may_strike: access.may_strike(db, user, id),
    may_restore: access.may_restore(db, user, id),
    forfeit_choices: access.forfeit_choices(db, user, id),
    may_lift: access.may_lift(db, user, id),
  }
}

fn sealed(db: State, user: User, id: Str) -> Sealed? {
  book = try db.sealed.get(id)
  Sealed {
    side: book.side,
    scorer: account.name_of(db, book.line.owner),
    handed_in: book.handed_in,
    line: access.own_line(user, book),
  }
}

fn opened(db: State, user: User, id: Str) -> Opened? {
  both = try db.opened.get(id)
  Opened {
    books: Both { away: open_book(db, both.away), home: open_book(db, both.home) },
    halves: try games.halves(db, id),
    settled: settled(db, id),
    notes: notes.of_game(db, id),
    my_side: access.my_side(db, user, id),
    may_rule: access.may_rule(db, user, id),
  }
}

fn settled(db: State, id: Str) -> List<Settled> {
  db.settlements.all().under(id).map(row => {
    state.Settlement { runs, how, user_id, at } = row.value()
    Settled { number: row.key().1, runs, how, name: account.name_of(db, user_id), at }
  })
}

fn struck(db: State, id: Str) -> Struck? {
  strike = try db.strikes.get(id)
  Struck { reason: strike.reason, name: account.name_of(db, strike.user_id), at: strike.at }
}

fn forfeited(db: State, game_id: Str) -> Forfeited? {
  state.Forfeit { id, against, reason, user_id, at } = try db.forfeits.get(game_id)
  Forfeited { id, against, reason, name: account.name_of(db, user_id), at }
}

fn open_book(db: State, book: Book) -> OpenBook {
  OpenBook {
    scorer: account.name_of(db, book.scorer_id),
    handed_in: book.handed_in,
    line: book.line,
  }
}

// The page offers just what the mutation would allow, since they ask the same function.
fn turn(db: State, user: User, id: Str, now: Moment) -> Turn? {
  side = access.book_to_enter(db, user, id, now) catch _ { return none }
  books.turn(db, id, side)
}
