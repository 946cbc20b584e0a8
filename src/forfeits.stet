// Forfeiting a game that lacks a book, and lifting a forfeit. A sealed book stays as it is.
import calls { Seen }
import server/backend { Staff, Tx, User }
import ../share/forfeit { Against }
import ../share/sides { Both, Side }
import ./access
import ./state { Forfeit, Game, State }

pub type ForfeitReason = state.ForfeitReason

// What a decision to forfeit rests on. It leaves out what can change harmlessly while the question
// is open, such as whether the game has started.
pub data Situation { game_id: Text, starts: Moment, field: Text, books_in: Both<Bool> }

pub fn situation(db: State, id: Str, game: Game) -> Situation {
  books_in = Both { away: db.has_book_from(id, :away), home: db.has_book_from(id, :home) }
  Situation { game_id: id, starts: game.starts, field: game.field, books_in }
}

export mutation declare(
  user: User,
  edit db: State,
  edit tx: Tx,
  seen: Seen<Situation>,
  against: Against,
  reason: ForfeitReason,
) {
  id = seen.value.game_id
  seen.check_unchanged(
    situation(db, id, access.game(db, id)),
    message: "This game has gained a book or been moved. Look at it again before you confirm.",
  )

  access.check_may_forfeit(db, user, id, against)
  db.forfeits.insert(id, Forfeit { id: tx.new_id(), against, reason, user_id: user.id, at: tx.now })
}

export mutation lift(_: Staff, edit db: State, edit tx: Tx, id: Text, forfeit_id: Seen<Text>) {
  access.check_is_neutral(db, tx.user_id, id)
  current = db.forfeits.get(id) else return
  forfeit_id.check_unchanged(
    current.id,
    message: "That forfeit was lifted, and there's now another. Look at it before you lift it.",
  )

  db.forfeits.remove(id)
}
