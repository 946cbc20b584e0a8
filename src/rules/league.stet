// The rules about people, teams and the schedule.
part of state

fn names_are_kept(before: State, after: State, tx: saved_state.Tx) -> Bool {
  roles.is_commissioner(tx.role)
    or after.names.all_changes(before.names, (id, _, _) => id == tx.user_id)
}

fn league_is_kept(before: State, after: State, tx: saved_state.Tx) -> Bool {
  is_unchanged = after.teams.all_changes(before.teams, (_, _, _) => false)
    and after.scorers.all_changes(before.scorers, (_, _, _) => false)
    and after.games.all_changes(before.games, (_, _, _) => false)
  is_unchanged or roles.is_commissioner(tx.role)
}

fn own_team_is_kept(before: State, after: State, tx: saved_state.Tx) -> Bool {
  team_id = before.scorers.get(tx.user_id) else return true
  after.scorers.get(tx.user_id) == team_id or before.games.count_by(it => it.team, team_id) == 0
}

fn games_stay_put(before: State, after: State) -> Bool {
  after.games.all_changes(before.games, (id, was, now) => game_may_change(after, id, was, now))
}

fn game_may_change(db: State, id: Str, was: Game?, now: Game?) -> Bool {
  old_game = was else return true
  has_book = db.sealed.has(id) or db.opened.has(id)
  game = now else return not has_book
  is_moved = game.starts != old_game.starts or game.field != old_game.field
  game.team_ids == old_game.team_ids and not (has_book and is_moved)
}
