// The league's teams, which a commissioner manages.
import calls { Edit, Seen }
import unicode
import server/backend { Staff, Tx, User }
import ./access
import ./state { State, Team }

pub type TeamName = state.TeamName

pub data NamedTeam { key id: Text, name: TeamName }

pub fn named(db: State, id: Str) -> NamedTeam { NamedTeam { id, name: access.team(db, id).name } }

pub fn scored_by(db: State, user_id: Str) -> NamedTeam? {
  id = try db.scorers.get(user_id)
  NamedTeam { id, name: (try db.teams.get(id)).name }
}

pub fn by_name(db: State) -> List<NamedTeam> {
  claim result.size == db.teams.size()
  claim every (id, team) in db.teams.entries() { result.has(NamedTeam { id, name: team.name }) }

  teams = db.teams.all().to_list().map(((id, team)) => NamedTeam { id, name: team.name })
  teams.sorted_by(team => unicode.name_key(team.name))
}

export query list(_: User, db: State) -> List<NamedTeam> { by_name(db) }

export mutation add(_: Staff, edit db: State, edit tx: Tx, name: TeamName) -> Text {
  id = tx.new_id()
  check_name_is_free(db, id, name)
  db.teams.insert(id, Team { name })
  id
}

export mutation rename(_: Staff, edit db: State, id: Text, change: Edit<TeamName>) -> TeamName {
  name = change.over(access.team(db, id).name)
  check_name_is_free(db, id, name)
  db.teams.put(id, Team { name })
  name
}

export mutation remove(_: Staff, edit db: State, seen: Seen<NamedTeam>) {
  id = seen.value.id
  seen.check_unchanged(named(db, id))
  if db.games.count_by(it => it.team, id) > 0 {
    fail calls.invalid("A team can't be removed while it has games.")
  }

  for scorer_id in db.scorers.all_with_key(it => it.team, id).keys() {
    db.scorers.remove(scorer_id)
  }

  db.teams.remove(id)
}

fn check_name_is_free(db: State, id: Str, name: Str) {
  wanted = as_read(name)
  if by_name(db).any(team => team.id != id and as_read(team.name) == wanted) {
    fail calls.invalid("Another team has that name.", field: "name")
  }
}

// Two names have the same key if they differ only in case, spacing or invisible characters.
fn as_read(name: Str) -> Text {
  var visible = ""
  for letter in name.chars {
    if looks_like_space(letter) {
      visible.push(' ')
    } else if not is_invisible(letter) {
      visible.push_char(letter)
    }
  }

  unicode.name_key(unicode.words(visible).join(" "))
}

// Unicode doesn't call the blank Braille cell or the Hangul fillers spaces, but they leave a gap.
fn looks_like_space(letter: Char) -> Bool {
  letter.is_space() or letter is '\u{2800}' | '\u{3164}' | '\u{ffa0}'
}

fn is_invisible(letter: Char) -> Bool {
  unicode.is_default_ignorable(letter) or unicode.category(letter) is :control | :format
}
