// The rules about concessions, rulings, notes and strikes.
part of state

fn settlements_are_in_bounds(before: State, after: State) -> Bool {
  after.settlements.all_changes(before.settlements, (key, _, now) => {
    settlement = now else return true
    is_within_books(before, key, settlement.runs)
  })
}

fn settling_is_fair(before: State, after: State, tx: saved_state.Tx) -> Bool {
  after.settlements.all_changes(before.settlements, (key, _, now) => {
    settlement = now else return true
    settlement.user_id == tx.user_id and match settlement.how {
      :conceded(side) => may_concede(before, tx.user_id, key, side, settlement.runs)
      :ruled(_) => roles.is_commissioner(tx.role) and is_neutral(before, tx.user_id, key.0)
    }
  })
}

fn conceding_gains_nothing(before: State, after: State) -> Bool {
  after.settlements.all_changes(before.settlements, (key, _, now) => {
    some(:conceded(side)) = now?.how else return true
    earlier = games.score(before, key.0) else return false
    later = games.score(after, key.0) else return false
    later.runs.of(side).lowest <= earlier.runs.of(side).lowest
      and later.runs.of(side.other()).highest >= earlier.runs.of(side.other()).highest
  })
}

fn notes_are_kept(before: State, after: State, tx: saved_state.Tx) -> Bool {
  after.notes.all_changes(before.notes, (_, was, now) => was is none and now?.user_id == tx.user_id)
}

fn noting_is_fair(before: State, after: State, tx: saved_state.Tx) -> Bool {
  after.notes.all_changes(before.notes, (key, _, now) => {
    note = now else return true
    is_open(before, (key.0, note.number)) and match note.side {
      some(side) => speaks_for(before, tx.user_id, key.0, side)
      none => roles.is_commissioner(tx.role) and is_neutral(before, tx.user_id, key.0)
    }
  })
}

fn notes_are_within_limit(before: State, after: State) -> Bool {
  after.notes.all_changes(before.notes, (key, _, now) => {
    note = now else return true
    after.notes.count_by(it => it.writer, (key.0, note.user_id)) <= 30
  })
}

fn striking_is_fair(before: State, after: State, tx: saved_state.Tx) -> Bool {
  after.strikes.all_changes(before.strikes, (id, _, _) => {
    roles.is_commissioner(tx.role) and is_neutral(before, tx.user_id, id)
  })
}

fn strikes_are_kept(before: State, after: State, tx: saved_state.Tx) -> Bool {
  after.strikes.all_changes(before.strikes, (id, was, now) => {
    strike = now else return true
    was is none
      and strike.user_id == tx.user_id
      and (before.sealed.has(id) or before.opened.has(id))
  })
}

fn struck_games_are_left_alone(before: State, after: State) -> Bool {
  after.sealed.all_changes(before.sealed, (id, _, _) => not before.strikes.has(id))
    and after.opened.all_changes(before.opened, (id, _, _) => not before.strikes.has(id))
    and after.settlements.all_changes(
      before.settlements,
      (key, _, _) => not before.strikes.has(key.0),
    )
    and after.notes.all_changes(before.notes, (key, _, _) => not before.strikes.has(key.0))
}

fn is_open(db: State, key: (Text, Int)) -> Bool {
  books = db.opened.get(key.0) else return false
  (books.away.line.get(key.1) else 0) != (books.home.line.get(key.1) else 0)
    and not db.settlements.has(key)
}

fn is_within_books(db: State, key: (Text, Int), runs: Runs) -> Bool {
  books = db.opened.get(key.0) else return false
  (a, b) = (books.away.line.get(key.1) else 0, books.home.line.get(key.1) else 0)
  a != b and min(a, b) <= runs <= max(a, b)
}

fn may_concede(db: State, user_id: Str, key: (Text, Int), side: Side, runs: Runs) -> Bool {
  books = db.opened.get(key.0) else return false
  (a, b) = (books.away.line.get(key.1) else 0, books.home.line.get(key.1) else 0)
  is_batting = (key.1 % 2 == 0) == (side is :away)
  speaks_for(db, user_id, key.0, side) and runs == (if is_batting { min(a, b) } else { max(a, b) })
}

// Someone who entered the other team's book can't speak for this one, even after changing teams.
fn speaks_for(db: State, user_id: Str, game_id: Str, side: Side) -> Bool {
  books = db.opened.get(game_id) else return false
  scores_for(db, user_id, game_id, side) and books.of(side.other()).scorer_id != user_id
}

fn is_neutral(db: State, user_id: Str, game_id: Str) -> Bool {
  if db.sealed.get(game_id)?.line.owner == user_id { return false }
  if db.opened.get(game_id) is some(books) {
    if books.away.scorer_id == user_id or books.home.scorer_id == user_id { return false }
  }

  not scores_for(db, user_id, game_id, :away) and not scores_for(db, user_id, game_id, :home)
}
