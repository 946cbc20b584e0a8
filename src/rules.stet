// The rules about saved data. They run after every change, whichever mutation made it, and if one
// is broken then nothing is saved. `stet prove` shows that no mutation can break one that's
// required.
part of state

pub State is saved_state.Stored {
  keeps_members = true
  keeps_jobs = true
  staff_role = Role.commissioner.rank()

  fn rules(before: State, after: State, edit tx: saved_state.Tx) {
    // A new table won't compile until it's listed here.
    State { names, teams, scorers, games, sealed, opened, settlements, notes, strikes } = after
    is_commissioner = roles.is_commissioner(tx.role)

    only_own_name = names.all_changes(before.names, (id, _, _) => id == tx.user_id)
    tx.guard_rule("only a commissioner sets someone else's name", only_own_name or is_commissioner)

    is_same_league = teams.all_changes(before.teams, (_, _, _) => false)
      and scorers.all_changes(before.scorers, (_, _, _) => false)
      and games.all_changes(before.games, (_, _, _) => false)
    kept_league =
      tx.keeps_rule("only a commissioner changes the league", is_same_league or is_commissioner)
    proved require kept_league

    kept_games = tx.keeps_rule(
      "a game keeps its teams, and stays put once it has a book",
      games.all_changes(before.games, (id, was, now) => game_may_change(after, id, was, now)),
    )
    proved require kept_games

    kept_first_books = tx.keeps_rule(
      "a team's scorer enters its book after the game starts, and only they correct it",
      sealed.all_changes(before.sealed, (id, _, now) => {
        book = now else return true
        may_seal(before, tx.user_id, tx.now, id, book)
      }),
    )
    proved require kept_first_books

    kept_sealed = tx.keeps_rule(
      "a sealed book is only ever removed by being opened",
      sealed.all_changes(before.sealed, (id, _, now) => now is not none or opened.has(id)),
    )
    proved require kept_sealed

    kept_second_books = tx.keeps_rule(
      "the other team's scorer opens the books, and the first is as it was handed in",
      opened.all_changes(before.opened, (id, _, now) => {
        books = now else return true
        may_open(before, tx.user_id, id, books) and not sealed.has(id)
      }),
    )
    proved require kept_second_books

    kept_books = tx.keeps_rule(
      "once both books are in, neither changes",
      opened.all_old_rows(before.opened, _ => false),
    )
    proved require kept_books

    kept_bounds = tx.keeps_rule(
      "a half-inning is only settled if the books differ, and within their two numbers",
      settlements.all_changes(before.settlements, (key, _, now) => {
        settlement = now else return true
        is_within_books(before, key, settlement.runs)
      }),
    )
    proved require kept_bounds

    kept_settlers = tx.keeps_rule(
      "a scorer concedes to the other book, or a neutral commissioner rules",
      settlements.all_changes(before.settlements, (key, _, now) => {
        settlement = now else return true
        settlement.user_id == tx.user_id and match settlement.how {
          :conceded(side) => may_concede(before, tx.user_id, key, side, settlement.runs)
          :ruled(_) => is_commissioner and is_neutral(before, tx.user_id, key.0)
        }
      }),
    )
    proved require kept_settlers

    kept_settlements = tx.keeps_rule(
      "a half-inning is settled once",
      settlements.all_old_rows(before.settlements, _ => false),
    )
    proved require kept_settlements

    kept_notes = tx.keeps_rule(
      "a note is in its writer's name, and never changes",
      notes.all_changes(before.notes, (_, was, now) => was is none and now?.user_id == tx.user_id),
    )
    proved require kept_notes

    kept_strikes = tx.keeps_rule(
      "only a neutral commissioner strikes or restores a game",
      strikes.all_changes(
        before.strikes,
        (id, _, _) => is_commissioner and is_neutral(before, tx.user_id, id),
      ),
    )
    proved require kept_strikes
  }

  fn invariants(before: State, after: State, edit checks: saved_state.Checks) {
    State { teams, games, .. } = after
    teams_exist = games.all_new_values(
      before.games,
      game => game.team_ids,
      ids => teams.has(ids.away) and teams.has(ids.home),
    )
    checks.guard_rule("a game's teams are in the league", teams_exist)

    no_games_left = teams.all_changes(
      before.teams,
      (id, _, _) => teams.has(id) or games.count_by(it => it.team, id) == 0,
    )
    checks.guard_rule("a team that has games isn't removed", no_games_left)
  }
}

// These say again what access.stet says, on purpose. If they shared its code, one slip would change
// both a rule and the check on it.

fn scores_for(db: State, user_id: Str, game_id: Str, side: Side) -> Bool {
  db.games.get(game_id) is some(game) and db.scorers.get(user_id) == game.team_ids.of(side)
}

fn game_may_change(db: State, id: Str, was: Game?, now: Game?) -> Bool {
  old_game = was else return true
  has_book = db.sealed.has(id) or db.opened.has(id)
  game = now else return not has_book
  is_moved = game.starts != old_game.starts or game.field != old_game.field
  game.team_ids == old_game.team_ids and not (has_book and is_moved)
}

fn may_seal(db: State, user_id: Str, now: Moment, game_id: Str, book: SealedBook) -> Bool {
  if db.sealed.get(game_id) is some(earlier) {
    if earlier.side != book.side or earlier.line.owner != user_id { return false }
  }

  book.line.owner == user_id
    and scores_for(db, user_id, game_id, book.side)
    and db.games.get(game_id) is some(game)
    and game.starts <= now
    and not db.opened.has(game_id)
}

fn may_open(db: State, user_id: Str, game_id: Str, books: OpenedBooks) -> Bool {
  sealed = db.sealed.get(game_id) else return false
  (first, second) = (books.of(sealed.side), books.of(sealed.side.other()))
  Private(first.scorer_id, first.line) == sealed.line
    and second.scorer_id == user_id
    and first.scorer_id != user_id
    and scores_for(db, user_id, game_id, sealed.side.other())
}

fn is_within_books(db: State, key: (Text, Int), runs: Runs) -> Bool {
  books = db.opened.get(key.0) else return false
  (a, b) = (books.away.line.get(key.1) else 0, books.home.line.get(key.1) else 0)
  a != b and min(a, b) <= runs <= max(a, b)
}

fn may_concede(db: State, user_id: Str, key: (Text, Int), side: Side, runs: Runs) -> Bool {
  books = db.opened.get(key.0) else return false
  other_book = books.of(side.other())
  scores_for(db, user_id, key.0, side)
    and other_book.scorer_id != user_id
    and runs == (other_book.line.get(key.1) else 0)
}

fn is_neutral(db: State, user_id: Str, game_id: Str) -> Bool {
  if db.sealed.get(game_id)?.line.owner == user_id { return false }
  if db.opened.get(game_id) is some(books) {
    if books.away.scorer_id == user_id or books.home.scorer_id == user_id { return false }
  }

  not scores_for(db, user_id, game_id, :away) and not scores_for(db, user_id, game_id, :home)
}
