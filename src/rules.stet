// The rules about saved data. They run after every change, whichever mutation made it, and if one
// is broken then nothing is saved. `stet prove` shows that no mutation can break one that's
// required.
part of state

pub State is saved_state.Stored {
  keeps_members = true
  keeps_jobs = true
  staff_role = Role.commissioner.rank()

  fn rules(before: State, after: State, edit tx: saved_state.Tx) {
    // A new table won't compile until it's listed here.
    State { names, teams, scorers } = after
    is_commissioner = roles.is_commissioner(tx.role)

    only_own_name = names.all_changes(before.names, (id, _, _) => id == tx.user_id)
    tx.guard_rule("only a commissioner sets someone else's name", only_own_name or is_commissioner)

    is_same_league = teams.all_changes(before.teams, (_, _, _) => false)
      and scorers.all_changes(before.scorers, (_, _, _) => false)
    kept_league =
      tx.keeps_rule("only a commissioner changes the league", is_same_league or is_commissioner)
    proved require kept_league
  }
}
