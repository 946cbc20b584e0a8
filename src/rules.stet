// The rules about saved data. They run after every change, whichever mutation made it, and if one
// is broken then nothing is saved. `stet prove` shows that no mutation can break one that's
// required.
part of state

pub State is saved_state.Stored {
  keeps_members = true
  keeps_jobs = true
  staff_role = Role.commissioner.rank()

  fn rules(before: State, after: State, edit tx: saved_state.Tx) {
    // A new table won't compile until it's listed here.
    State { names, teams, scorers, games } = after
    is_commissioner = roles.is_commissioner(tx.role)

    only_own_name = names.all_changes(before.names, (id, _, _) => id == tx.user_id)
    tx.guard_rule("only a commissioner sets someone else's name", only_own_name or is_commissioner)

    is_same_league = teams.all_changes(before.teams, (_, _, _) => false)
      and scorers.all_changes(before.scorers, (_, _, _) => false)
      and games.all_changes(before.games, (_, _, _) => false)
    kept_league =
      tx.keeps_rule("only a commissioner changes the league", is_same_league or is_commissioner)
    proved require kept_league
  }

  fn invariants(before: State, after: State, edit checks: saved_state.Checks) {
    State { teams, games, .. } = after
    teams_exist = games.all_new_values(
      before.games,
      game => game.team_ids,
      ids => teams.has(ids.away) and teams.has(ids.home),
    )
    checks.guard_rule("a game's teams are in the league", teams_exist)

    no_games_left = teams.all_changes(
      before.teams,
      (id, _, _) => teams.has(id) or games.count_by(it => it.team, id) == 0,
    )
    checks.guard_rule("a team that has games isn't removed", no_games_left)
  }
}
