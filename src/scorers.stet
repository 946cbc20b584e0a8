// Who keeps each team's book, which a commissioner decides.
import calls
import server/backend { Staff, Tx }
import ./access
import ./account
import ./state { State }
import ./teams { NamedTeam }

pub data Scorer { key id: Text, name: Text, may_release: Bool }
pub data Roster { team: NamedTeam, scorers: List<Scorer>, has_games: Bool }

pub fn of_team(db: State, staff: Staff, team_id: Str) -> List<Scorer> {
  ids = db.scorers.all_with_key(it => it.team, team_id).keys()
  ids
    .map(id => Scorer {
      id,
      name: account.name_of(db, id),
      may_release: access.may_take_off_team(db, staff.id, id),
    })
    .sorted_by(scorer => scorer.name)
}

export query rosters(staff: Staff, db: State) -> List<Roster> {
  teams.by_name(db).map(team => Roster {
    team,
    scorers: of_team(db, staff, team.id),
    has_games: db.games.count_by(it => it.team, team.id) > 0,
  })
}

export mutation assign(_: Staff, edit db: State, edit tx: Tx, team_id: Text, person_id: Text) {
  member = tx.members.get(person_id) else fail calls.not_found("That account doesn't exist.")
  if member.disabled { fail calls.invalid("That account is disabled.") }
  add(edit db, team_id, person_id)
}

// Nobody is moved from another team without the commissioner's knowing, as that could leave it with
// no scorer.
pub fn add(edit db: State, team_id: Str, person_id: Str) {
  _ = access.team(db, team_id)
  if db.scorers.get(person_id) is some(current_id) and current_id != team_id {
    current = access.team(db, current_id)
    fail calls.invalid("{account.name_of(db, person_id)} already scores for {current.name}.")
  }

  db.scorers.put(person_id, team_id)
}

// This names the team, so that a screen that's behind can't take someone off their new one.
export mutation release(_: Staff, edit db: State, edit tx: Tx, team_id: Text, person_id: Text) {
  if db.scorers.get(person_id) == team_id { take_off(edit db, tx, person_id) }
}

pub fn take_off(edit db: State, tx: Tx, person_id: Str) {
  if not access.may_take_off_team(db, tx.user_id, person_id) {
    fail calls.forbidden("Your team has games, so another commissioner has to take you off it.")
  }

  db.scorers.remove(person_id)
}
