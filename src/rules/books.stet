// The rules about handing in a book.
part of state

// A sealed book is only ever removed by being opened.
fn sealing_is_fair(before: State, after: State, tx: saved_state.Tx) -> Bool {
  after.sealed.all_changes(before.sealed, (id, _, now) => {
    book = now else return after.opened.has(id)
    may_seal(before, tx.user_id, tx.now, id, book)
  })
}

fn opening_is_fair(before: State, after: State, tx: saved_state.Tx) -> Bool {
  after.opened.all_changes(before.opened, (id, _, now) => {
    books = now else return true
    may_open(before, tx.user_id, tx.now, id, books) and not after.sealed.has(id)
  })
}

fn may_seal(db: State, user_id: Str, now: Moment, game_id: Str, book: SealedBook) -> Bool {
  if db.sealed.get(game_id) is some(earlier) {
    if earlier.side != book.side or earlier.line.owner != user_id { return false }
  }

  book.line.owner == user_id
    and scores_for(db, user_id, game_id, book.side)
    and has_started(db, game_id, now)
    and not db.opened.has(game_id)
}

fn may_open(db: State, user_id: Str, now: Moment, game_id: Str, books: OpenedBooks) -> Bool {
  sealed = db.sealed.get(game_id) else return false
  (first, second) = (books.of(sealed.side), books.of(sealed.side.other()))
  Private(first.scorer_id, first.line) == sealed.line
    and second.scorer_id == user_id
    and first.scorer_id != user_id
    and scores_for(db, user_id, game_id, sealed.side.other())
    and has_started(db, game_id, now)
}

fn has_started(db: State, game_id: Str, now: Moment) -> Bool {
  db.games.get(game_id) is some(game) and game.starts <= now
}
