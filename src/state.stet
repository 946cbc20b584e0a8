// What the server saves. Rows are held in memory, and each change is synced to a log on disk before
// the reply is sent. rules.stet has the rules that every change has to follow.
part rules, rules/league, rules/books, rules/disputes, rules/forfeits, rules/wins, rules/allowed

import server/members
import server/private_rows { Private }
import server/saved_state
import server/store
import ../share/forfeit { Against }
import ../share/line_score { HalfNumber, Line, Runs }
import ../share/scoring
import ../share/sides { Both, Side }
import ./games
import ./roles { Role }

// A form shows the message that follows each `where`.
pub type UserName = Text
  where not it.is_blank() and it.char_count() <= 100, "Enter a name of up to 100 characters."

pub type TeamName = Text
  where not it.is_blank() and it.char_count() <= 40, "Enter a name of up to 40 characters."

pub type FieldName = Text where it.char_count() <= 60, "Keep the field's name to 60 characters."

pub type Reason = Text where it.char_count() <= 500, "Keep it to 500 characters."

pub type StrikeReason = Text
  where not it.is_blank() and it.char_count() <= 500, "Give a reason, in up to 500 characters."

pub type ForfeitReason = Text
  where not it.is_blank() and it.char_count() <= 500, "Give a reason, in up to 500 characters."

pub type NoteText = Text
  where not it.is_blank() and it.char_count() <= 500, "Write a note of up to 500 characters."

pub data Team { name: TeamName }

pub data ScorerIndexes { team: store.Index<Text> }

pub ScorerIndexes is store.Indexes<Text, Text> {
  fn add_keys(edit self, _user_id: Text, team_id: Text) { @team.add(team_id) }
}

pub data Game { team_ids: Both<Text>, starts: Moment, field: FieldName }
  where team_ids.away != team_ids.home

pub data GameIndexes { team: store.Index<Text> }

pub GameIndexes is store.Indexes<Text, Game> {
  fn add_keys(edit self, _id: Text, game: Game) {
    @team.add(game.team_ids.away)
    @team.add(game.team_ids.home)
  }
}

// The first of a game's two books. Its line belongs to the scorer who entered it.
pub data SealedBook { side: Side, handed_in: Moment, line: Private<Line> }

// One of a game's books, once both are in.
pub data Book { scorer_id: Text, handed_in: Moment, line: Line }

pub data OpenedBooks { away: Book, home: Book }

pub fn OpenedBooks.of(self, side: Side) -> read Book {
  claim if side is :away { result == @away } else { result == @home }

  if side is :away { @away } else { @home }
}

pub fn OpenedBooks.lines(self) -> Both<Line> { Both { away: @away.line, home: @home.line } }

// `conceded` has the side that gave way.
pub type Resolution = conceded(Side) | ruled(Reason)

pub data Settlement { runs: Runs, how: Resolution, user_id: Text, at: Moment }

// A remark on a disputed half-inning. `side` is none for a commissioner's.
pub data Note { number: HalfNumber, text: NoteText, side: Side?, user_id: Text, at: Moment }

// `writer` is a game's id and a user's.
pub data NoteIndexes { writer: store.Index<(Text, Text)> }

pub NoteIndexes is store.Indexes<(Text, Text), Note> {
  fn add_keys(edit self, key: (Text, Text), note: Note) { @writer.add((key.0, note.user_id)) }
}

pub data Strike { reason: StrikeReason, user_id: Text, at: Moment }

// `id` tells a forfeit from a later one of the same game.
pub data Forfeit { id: Text, against: Against, reason: ForfeitReason, user_id: Text, at: Moment }

pub type State {
  // By user id. Show these to others, and not email addresses.
  pub names: store.Table<Text, UserName> = store.Table(),
  pub teams: store.Table<Text, Team> = store.Table(),  // by id

  // The id of the team that each scorer keeps the book for, by user id.
  pub scorers: store.Table<Text, Text, store.InMemory, ScorerIndexes> = store.Table(),
  pub games: store.Table<Text, Game, store.InMemory, GameIndexes> = store.Table(),  // by id

  // Both by game id. A game is in `sealed` while it has one book, and in `opened` once it has two.
  pub sealed: store.Table<Text, SealedBook> = store.Table(),
  pub opened: store.Table<Text, OpenedBooks> = store.Table(),

  // By game id and half-inning.
  pub settlements: store.Table<(Text, Int), Settlement> = store.Table(),

  // By game id and id.
  pub notes: store.Table<(Text, Text), Note, store.InMemory, NoteIndexes> = store.Table(),

  // The games that don't count, by id.
  pub strikes: store.Table<Text, Strike> = store.Table(),
  pub forfeits: store.Table<Text, Forfeit> = store.Table(),  // by game id
}

pub State is store.Tables

pub fn State.has_book(self, game_id: Str) -> Bool { @sealed.has(game_id) or @opened.has(game_id) }

pub fn State.has_book_from(self, game_id: Str, side: Side) -> Bool {
  @sealed.get(game_id)?.side == side or @opened.has(game_id)
}

pub const database = saved_state.Database<State>.new()

// Users sign in with an email address that they've shown is theirs. Their session is in a cookie.
pub const store_options: saved_state.Options = saved_state.Options {
  members: members.Options {
    token_transport: :cookie,
    names: :confirmed_emails,
    top_role: Role.commissioner.rank(),  // so that one who leaves can be removed by another
  },
}
