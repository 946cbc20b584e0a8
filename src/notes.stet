// What the scorers remember of a disputed half-inning, and what a commissioner asks them.
import calls
import server/backend { Tx, User }
import ../share/line_score { HalfNumber }
import ../share/sides { Side }
import ./access
import ./account
import ./disputes
import ./state { Note, State }

// For one person on one game.
const max_notes = 30

pub type NoteText = state.NoteText

// `side` is none for a commissioner's.
pub data ShownNote { key id: Text, number: Int, text: Text, name: Text, side: Side?, at: Moment }

// Returns a game's notes, from the oldest to the newest.
pub fn of_game(db: State, game_id: Str) -> List<ShownNote> {
  db.notes.all().under(game_id).map(row => {
    Note { number, text, side, user_id, at } = row.value()
    ShownNote { id: row.key().1, number, text, name: account.name_of(db, user_id), side, at }
  })
}

export mutation add(
  user: User,
  edit db: State,
  edit tx: Tx,
  game_id: Text,
  number: HalfNumber,
  text: NoteText,
) {
  side = access.note_writer(db, user, game_id)
  _ = disputes.open_half(db, game_id, number)
  if db.notes.count_by(it => it.writer, (game_id, user.id)) >= max_notes {
    fail calls.invalid("You've reached the limit of {max_notes} notes on this game.")
  }

  db.notes.insert((game_id, tx.new_id()), Note { number, text, side, user_id: user.id, at: tx.now })
}
