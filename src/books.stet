// Handing in a book. The first of a game's two is sealed, and the second opens them both.
import calls { Seen }
import server/backend { Tx, User }
import ../share/line_score { Line }
import ../share/sides { Side }
import ./access
import ./state { Book, SealedBook, State }

// The book that a scorer is about to enter. If they're correcting it, `replaces` is when they last
// handed it in, so that an older screen of theirs can't undo a correction.
pub data Turn { game_id: Text, side: Side, replaces: Moment? }

pub fn turn(db: State, game_id: Str, side: Side) -> Turn {
  sealed = db.sealed.get(game_id)
  Turn { game_id, side, replaces: if sealed?.side == side { sealed?.handed_in } else { none } }
}

// No refusal may depend on what's in the other book, and secrecy.stet proves that none does.
export mutation hand_in(user: User, edit db: State, edit tx: Tx, seen: Seen<Turn>, line: Line) {
  spec sent = seen.value
  spec is_current = sent == turn(old db, sent.game_id, sent.side)
  claim if is_current and (old db).allows_book(user.id, tx.now, sent.game_id, sent.side) {
    succeeds
  }

  claim if succeeds { saves_only(old db, db, user, sent, line) }

  id = seen.value.game_id
  side = access.book_to_enter(db, user, id, tx.now)
  seen.check_unchanged(
    turn(db, id, side),
    message: "Your book has changed since you saw it. Check it, and try again.",
  )

  if db.sealed.get(id)?.side == side.other() {
    access.open_books(edit db, id, Book { scorer_id: user.id, handed_in: tx.now, line })
  } else {
    db.sealed.put(id, SealedBook { side, handed_in: tx.now, line: access.seal(user, line) })
  }
}

// The line is saved as it was sent, for that side of that game, and no other game is touched.
spec fn saves_only(before: State, after: State, user: User, sent: Turn, line: Line) -> Bool {
  id = sent.game_id
  is_saved = match after.sealed.row(id) {
    some(book) => book.side == sent.side and access.own_line(user, book) == line
    none => after.opened.row(id)?.of(sent.side).line == line
  }

  is_saved
    and after.sealed.differs_only_at(before.sealed, id)
    and after.opened.differs_only_at(before.opened, id)
    and identical(after, State { ..before, sealed: after.sealed, opened: after.opened })
}
