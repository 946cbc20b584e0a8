// Striking a game that has gone wrong from the standings, and putting it back. Its books and
// settlements stay as they are.
import calls { Seen }
import server/backend { Staff, Tx }
import ./access
import ./games { Summary }
import ./schedule
import ./state { State, Strike }

pub type StrikeReason = state.StrikeReason

export mutation strike(
  _: Staff,
  edit db: State,
  edit tx: Tx,
  seen: Seen<Summary>,
  reason: StrikeReason,
) {
  id = seen.value.fixture.id
  access.check_is_neutral(db, tx.user_id, id)
  seen.check_unchanged(games.summary(db, id, access.game(db, id), tx.now))
  access.check_is_not_struck(db, id)
  access.check_is_not_forfeited(db, id)
  if not db.has_book(id) {
    fail calls.invalid("This game has no books, so remove it instead.")
  }

  db.strikes.insert(id, Strike { reason, user_id: tx.user_id, at: tx.now })
}

// `struck_at` tells one strike from a later one, which a screen that's behind mustn't undo.
export mutation restore(_: Staff, edit db: State, edit tx: Tx, id: Text, struck_at: Seen<Moment>) {
  access.check_is_neutral(db, tx.user_id, id)
  current = db.strikes.get(id) else return
  struck_at.check_unchanged(current.at)

  // This only catches a game that has been scheduled again for the same time.
  schedule.check_teams_are_free(db, id, access.game(db, id))
  db.strikes.remove(id)
}
