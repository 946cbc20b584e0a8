// Who may see and do what. Queries and mutations get their rows from these functions, and don't
// test the user themselves.
import calls
import server/backend { User }
import ./roles
import ./state { Game, State, Team }

// Every member may see every team.
pub fn team(db: State, id: Str) -> Team {
  db.teams.get(id) else fail calls.not_found("That team isn't in the league.")
}

// Every member may see every game's place on the schedule.
pub fn game(db: State, id: Str) -> Game {
  db.games.get(id) else fail calls.not_found("That game isn't on the schedule.")
}

pub fn may_reschedule(user: User) -> Bool { roles.is_commissioner(user.role) }
