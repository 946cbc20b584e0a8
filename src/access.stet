// Who may see and do what. Queries and mutations get their rows from these functions, and don't
// test the user themselves.
import calls
import server/backend { Staff, User }
import server/private_rows { Private }
import ../share/forfeit { Against }
import ../share/line_score { Line }
import ../share/sides { Side }
import ./roles
import ./state { Book, Game, OpenedBooks, SealedBook, State, Team }

// Every member may see every team.
pub fn team(db: State, id: Str) -> Team {
  db.teams.get(id) else fail calls.not_found("That team isn't in the league.")
}

// Every member may see every game's place on the schedule.
pub fn game(db: State, id: Str) -> Game {
  db.games.get(id) else fail calls.not_found("That game isn't on the schedule.")
}

pub fn check_is_not_struck(db: State, game_id: Str) {
  if db.strikes.has(game_id) {
    fail calls.invalid("This game has been struck from the standings.")
  }
}

pub fn check_is_not_forfeited(db: State, game_id: Str) {
  if db.forfeits.has(game_id) { fail calls.invalid("This game has been forfeited.") }
}

pub fn may_reschedule(db: State, user: User, game_id: Str) -> Bool {
  roles.is_commissioner(user.role) and not db.has_book(game_id) and not db.forfeits.has(game_id)
}

pub fn game_to_reschedule(db: State, _: Staff, id: Str) -> Game {
  check_is_not_forfeited(db, id)
  if db.has_book(id) {
    fail calls.invalid("A book has been handed in, so this game can't be moved or removed.")
  }

  game(db, id)
}

// ## Scorers

// The side that the user keeps the book for today.
fn team_side(db: State, user_id: Str, played: Game) -> Side? {
  team_id = try db.scorers.get(user_id)
  if team_id == played.team_ids.away { return :away }
  if team_id == played.team_ids.home { :home } else { none }
}

// They may have changed teams since.
fn has_entered(db: State, user_id: Str, game_id: Str, side: Side) -> Bool {
  if db.opened.get(game_id) is some(books) and books.of(side).scorer_id == user_id { return true }
  db.sealed.get(game_id) is some(sealed) and sealed.side == side and sealed.line.owner == user_id
}

// Returns the side that the user speaks for in a game.
pub fn scorer_side(db: State, user_id: Str, game_id: Str) -> Side {
  side = team_side(db, user_id, game(db, game_id))
    else fail calls.forbidden("Only a scorer for one of this game's teams can do that.")
  if has_entered(db, user_id, game_id, side.other()) {
    fail calls.forbidden("You entered the other team's book, so you can't speak for this one.")
  }

  check_is_not_struck(db, game_id)
  side
}

// The same for a screen, which offers just what the mutations would allow.
pub fn my_side(db: State, user: User, game_id: Str) -> Side? {
  scorer_side(db, user.id, game_id) catch _ { return none }
}

// Returns the side whose book the user may now enter or correct.
pub fn book_to_enter(db: State, user: User, game_id: Str, now: Moment) -> Side {
  side = scorer_side(db, user.id, game_id)
  check_is_not_forfeited(db, game_id)
  if now < game(db, game_id).starts { fail calls.invalid("This game hasn't started yet.") }
  if db.opened.has(game_id) {
    fail calls.invalid("Both books are in, so neither can change. You can still concede an inning.")
  }

  if db.sealed.get(game_id)?.side == side and not has_entered(db, user.id, game_id, side) {
    fail calls.forbidden(
      "Another scorer has handed in your team's book, and only they can correct it."
    )
  }

  side
}

// ## Commissioners

fn is_neutral(db: State, user_id: Str, game_id: Str) -> Bool {
  db.games.get(game_id) is some(played)
    and team_side(db, user_id, played) is none
    and not has_entered(db, user_id, game_id, :away)
    and not has_entered(db, user_id, game_id, :home)
}

pub fn is_neutral_commissioner(db: State, user: User, game_id: Str) -> Bool {
  roles.is_commissioner(user.role) and is_neutral(db, user.id, game_id)
}

pub fn oversees_books(user: User) -> Bool { roles.is_commissioner(user.role) }

pub fn may_rule(db: State, user: User, game_id: Str) -> Bool {
  is_neutral_commissioner(db, user, game_id) and not db.strikes.has(game_id)
}

pub fn may_strike(db: State, user: User, game_id: Str) -> Bool {
  is_neutral_commissioner(db, user, game_id)
    and db.has_book(game_id)
    and not db.strikes.has(game_id)
    and not db.forfeits.has(game_id)
}

pub fn may_restore(db: State, user: User, game_id: Str) -> Bool {
  is_neutral_commissioner(db, user, game_id) and db.strikes.has(game_id)
}

pub fn check_is_neutral(db: State, user_id: Str, game_id: Str) {
  _ = game(db, game_id)
  if not is_neutral(db, user_id, game_id) {
    fail calls.forbidden(
      "You keep score for a team in this game, so it takes another commissioner."
    )
  }
}

// A commissioner who could step off their own team could then rule on its games.
pub fn may_take_off_team(db: State, user_id: Str, scorer_id: Str) -> Bool {
  team_id = db.scorers.get(scorer_id) else return true
  scorer_id != user_id or db.games.count_by(it => it.team, team_id) == 0
}

// Returns the side that the user leaves a note for, or none if it's as a commissioner.
pub fn note_writer(db: State, user: User, game_id: Str) -> Side? {
  check_is_not_struck(db, game_id)
  if is_neutral_commissioner(db, user, game_id) { none } else { scorer_side(db, user.id, game_id) }
}

// ## Forfeits

// This alone decides who may forfeit a game, whether it's by itself or among a team's remaining
// games. A commissioner who isn't neutral may do only what a scorer could. It takes no User, since
// the proofs can't tell that one made from a Staff is the caller.
pub fn check_may_forfeit(db: State, user_id: Str, role: Int, game_id: Str, against: Against) {
  if not (roles.is_commissioner(role) and is_neutral(db, user_id, game_id)) {
    if against != forfeit.against(scorer_side(db, user_id, game_id)) {
      fail calls.forbidden("You can only forfeit for your own team.")
    }
  }

  check_is_not_struck(db, game_id)
  check_is_not_forfeited(db, game_id)
  if db.opened.has(game_id) {
    fail calls.invalid("Both books are in, so this game can't be forfeited.")
  }
}

// The same as a yes or no.
pub fn may_forfeit(db: State, user_id: Str, role: Int, game_id: Str, against: Against) -> Bool {
  check_may_forfeit(db, user_id, role, game_id, against) catch _ { return false }
  true
}

// Each forfeit that a screen can offer. Whoever may declare a double forfeit may declare any.
pub fn forfeit_choices(db: State, user: User, game_id: Str) -> List<Against> {
  if may_forfeit(db, user.id, user.role, game_id, :both) { return [:away, :home, :both] }
  if may_forfeit(db, user.id, user.role, game_id, :away) { return [:away] }
  if may_forfeit(db, user.id, user.role, game_id, :home) { [:home] } else { [] }
}

pub fn may_lift(db: State, user: User, game_id: Str) -> Bool {
  is_neutral_commissioner(db, user, game_id) and db.forfeits.has(game_id)
}

// ## Sealed books
// main.stet claims that only these functions can seal one or look inside it, and says who may open
// it.

// A line is only ever sealed in the caller's own name, so it can't be equal to someone else's.
pub fn seal(user: User, line: Line) -> Private<Line> {
  claim result.owner == user.id

  Private(user.id, line)
}

// Returns none unless the user entered this book.
pub fn own_line(user: User, sealed: SealedBook) -> Line? {
  claim (result is not none) == (sealed.line.owner == user.id)

  sealed.line.read(private_rows.read_as(user.id))
}

// Saves the sealed book beside the second, where everyone can read them. The rules say who may save
// this.
pub fn open_books(edit db: State, game_id: Str, second: Book) {
  sealed = db.sealed.get(game_id) else panic("there's no first book")
  scorer_id = sealed.line.owner
  line = sealed.line.read(private_rows.read_as(scorer_id)) else panic("its owner can read it")
  first = Book { scorer_id, handed_in: sealed.handed_in, line }
  books = match sealed.side {
    :away => OpenedBooks { away: first, home: second }
    :home => OpenedBooks { away: second, home: first }
  }

  db.opened.insert(game_id, books)
  db.sealed.remove(game_id)
}
