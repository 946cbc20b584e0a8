// The schedule, which a commissioner manages.
import calls { Edit, Seen }
import server/backend { Staff, Tx }
import ../share/sides { Both }
import ./access
import ./games { Fixture }
import ./state { Game, State }

pub type FieldName = state.FieldName

// When and where a game is played.
pub data Slot { starts: Moment, field: FieldName }

pub data NewGame { away_id: Text, home_id: Text, starts: Moment, field: FieldName }

export mutation add(_: Staff, edit db: State, edit tx: Tx, game: NewGame) -> Text {
  id = tx.new_id()
  insert(edit db, id, game)
  id
}

// If any of them is refused, none is added.
export mutation add_all(_: Staff, edit db: State, edit tx: Tx, season: List<NewGame>) {
  spec earlier = db.games
  for game in season {
    // The games that were already scheduled are left alone.
    invariant every id: Text {
      earlier.row(id) is none or db.games.row(id) == earlier.row(id)
    }

    insert(edit db, tx.new_id(), game)
  }
}

fn insert(edit db: State, id: Str, game: NewGame) {
  NewGame { away_id, home_id, starts, field } = game
  if away_id == home_id {
    fail calls.invalid("A team can't play itself.", field: "home_id")
  }

  scheduled = Game { team_ids: Both { away: away_id, home: home_id }, starts, field }
  check_teams_are_free(db, id, scheduled)
  db.games.insert(id, scheduled)
}

export mutation move(staff: Staff, edit db: State, id: Text, change: Edit<Slot>) -> Slot {
  game = access.game_to_reschedule(db, staff, id)
  slot = change.over(Slot { starts: game.starts, field: game.field })
  moved = Game { ..game, starts: slot.starts, field: slot.field }
  check_teams_are_free(db, id, moved)
  db.games.put(id, moved)
  slot
}

export mutation remove(staff: Staff, edit db: State, seen: Seen<Fixture>) {
  id = seen.value.id
  seen.check_unchanged(games.fixture(db, id, access.game_to_reschedule(db, staff, id)))
  db.games.remove(id)
}

// This mostly catches a game that's being entered twice. A doubleheader's games start at different
// times.
pub fn check_teams_are_free(db: State, id: Str, game: Game) {
  for team_id in [copy game.team_ids.away, copy game.team_ids.home] {
    team = access.team(db, team_id)
    for other in db.games.all_with_key(it => it.team, team_id) {
      if other.key() == id or db.strikes.has(other.key()) { continue }
      if other.value().starts == game.starts {
        fail calls.invalid("There's already a game for {team.name} at that time.", field: "starts")
      }
    }
  }
}
