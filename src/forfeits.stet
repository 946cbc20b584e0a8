// Forfeiting a game that lacks a book, and lifting a forfeit. A sealed book stays as it is.
import calls { Seen }
import server/backend { Staff, Tx, User }
import ../share/forfeit { Against }
import ../share/sides { Both, Side }
import ./access
import ./state { Forfeit, Game, State }

pub type ForfeitReason = state.ForfeitReason

// What a decision to forfeit rests on. It leaves out what can change harmlessly while the question
// is open, such as whether the game has started.
pub data Situation { game_id: Text, starts: Moment, field: Text, books_in: Both<Bool> }

pub fn situation(db: State, id: Str, game: Game) -> Situation {
  books_in = Both { away: db.has_book_from(id, :away), home: db.has_book_from(id, :home) }
  Situation { game_id: id, starts: game.starts, field: game.field, books_in }
}

export mutation declare(
  user: User,
  edit db: State,
  edit tx: Tx,
  seen: Seen<Situation>,
  against: Against,
  reason: ForfeitReason,
) {
  spec sent = seen.value
  spec is_current =
    (old db).games.row(sent.game_id) is some(game) and sent == situation(old db, sent.game_id, game)
  claim succeeds
    == (is_current and (old db).allows_forfeit(user.id, user.role, sent.game_id, against))
  claim if succeeds {
    db.forfeits.row(sent.game_id) is some(saved)
      and saved.against == against
      and saved.reason == reason
  }

  claim changes_only_forfeit(old db, db, sent.game_id)

  id = seen.value.game_id
  seen.check_unchanged(
    situation(db, id, access.game(db, id)),
    message: "This game has gained a book or been moved. Look at it again before you confirm.",
  )

  access.check_may_forfeit(db, user.id, user.role, id, against)
  db.forfeits.insert(id, Forfeit { id: tx.new_id(), against, reason, user_id: user.id, at: tx.now })
}

export mutation lift(_: Staff, edit db: State, edit tx: Tx, id: Text, forfeit_id: Seen<Text>) {
  spec is_shown = (old db).forfeits.row(id)?.id == forfeit_id.value
  claim if is_shown and (old db).is_judged_by(tx.user_id, id) {
    succeeds and db.forfeits.row(id) is none
  }

  claim is_shown or identical(db, old db)
  claim changes_only_forfeit(old db, db, id)

  access.check_is_neutral(db, tx.user_id, id)
  current = db.forfeits.get(id) else return
  forfeit_id.check_unchanged(
    current.id,
    message: "That forfeit was lifted, and there's now another. Look at it before you lift it.",
  )

  db.forfeits.remove(id)
}

// So a game whose forfeit is lifted is just as it was.
spec fn changes_only_forfeit(before: State, after: State, game_id: Str) -> Bool {
  after.forfeits.differs_only_at(before.forfeits, game_id)
    and identical(after, State { ..before, forfeits: after.forfeits })
}
