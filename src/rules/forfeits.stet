// The rules about forfeits.
part of state

fn forfeiting_is_fair(before: State, after: State, tx: saved_state.Tx) -> Bool {
  after.forfeits.all_changes(before.forfeits, (id, _, now) => {
    if roles.is_commissioner(tx.role) and is_neutral(before, tx.user_id, id) { return true }
    now is some(added) and forfeits_own_team(before, tx.user_id, id, added.against)
  })
}

fn forfeits_are_kept(before: State, after: State, tx: saved_state.Tx) -> Bool {
  after.forfeits.all_changes(before.forfeits, (id, was, now) => {
    added = now else return true
    was is none and added.user_id == tx.user_id and before.games.has(id)
  })
}

// This also covers the change that makes a forfeit, and the one that lifts it.
fn forfeited_games_are_left_alone(before: State, after: State) -> Bool {
  after.sealed.all_changes(before.sealed, (id, _, _) => is_free(before, after, id))
    and after.opened.all_changes(before.opened, (id, _, _) => is_free(before, after, id))
    and after.games.all_changes(
      before.games,
      (id, was, _) => was is none or is_free(before, after, id),
    )
}

fn is_free(before: State, after: State, game_id: Str) -> Bool {
  not before.forfeits.has(game_id) and not after.forfeits.has(game_id)
}

fn forfeits_own_team(db: State, user_id: Str, game_id: Str, against: Against) -> Bool {
  if against is :both { return false }
  side = if against is :away { Side.away } else { Side.home }
  if db.sealed.get(game_id) is some(book) and book.side != side and book.line.owner == user_id {
    return false
  }

  scores_for(db, user_id, game_id, side)
}
