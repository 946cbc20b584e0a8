// What the server saves. Rows are held in memory, and each change is synced to a log on disk before
// the reply is sent. rules.stet has the rules that every change has to follow.
part rules

import server/members
import server/saved_state
import server/store
import ../share/sides { Both }
import ./roles { Role }

// A form shows the message that follows each `where`.
pub type UserName = Text
  where not it.is_blank() and it.char_count() <= 100, "Enter a name of up to 100 characters."

pub type TeamName = Text
  where not it.is_blank() and it.char_count() <= 40, "Enter a name of up to 40 characters."

pub type FieldName = Text where it.char_count() <= 60, "Keep the field's name to 60 characters."

pub data Team { name: TeamName }

pub data ScorerIndexes { team: store.Index<Text> }

pub ScorerIndexes is store.Indexes<Text, Text> {
  fn add_keys(edit self, _user_id: Text, team_id: Text) { @team.add(team_id) }
}

pub data Game { team_ids: Both<Text>, starts: Moment, field: FieldName }
  where team_ids.away != team_ids.home

pub data GameIndexes { team: store.Index<Text> }

pub GameIndexes is store.Indexes<Text, Game> {
  fn add_keys(edit self, _id: Text, game: Game) {
    @team.add(game.team_ids.away)
    @team.add(game.team_ids.home)
  }
}

pub type State {
  // By user id. Show these to others, and not email addresses.
  pub names: store.Table<Text, UserName> = store.Table(),
  pub teams: store.Table<Text, Team> = store.Table(),  // by id

  // The id of the team that each scorer keeps the book for, by user id.
  pub scorers: store.Table<Text, Text, store.InMemory, ScorerIndexes> = store.Table(),
  pub games: store.Table<Text, Game, store.InMemory, GameIndexes> = store.Table(),  // by id
}

pub State is store.Tables

pub const database = saved_state.Database<State>.new()

// Users sign in with an email address that they've shown is theirs. Their session is in a cookie.
pub const store_options: saved_state.Options = saved_state.Options {
  members: members.Options {
    token_transport: :cookie,
    names: :confirmed_emails,
    top_role: Role.commissioner.rank(),  // so that one who leaves can be removed by another
  },
}
