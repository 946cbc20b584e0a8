// The rules about saved data. They run after every change, whichever mutation made it, and if one
// is broken then nothing is saved. Where a rule says `proved require`, no mutation can break it.
//
// They say again what access.stet says, on purpose. If they shared its code, one slip would change
// both a rule and the check on it.
part of state

pub State is saved_state.Stored {
  keeps_members = true
  keeps_jobs = true
  staff_role = Role.commissioner.rank()

  fn rules(before: State, after: State, edit tx: saved_state.Tx) {
    // A new table won't compile until it's listed here, which is the time to give it a rule.
    State {
      names: _,
      teams: _,
      scorers: _,
      games: _,
      sealed: _,
      opened,
      settlements,
      notes: _,
      strikes: _,
      forfeits: _,
    } = after

    kept_names = tx.keeps_rule(
      "only a commissioner sets someone else's name",
      names_are_kept(before, after, tx),
    )
    proved require kept_names

    kept_league =
      tx.keeps_rule("only a commissioner changes the league", league_is_kept(before, after, tx))
    proved require kept_league

    kept_own_team = tx.keeps_rule(
      "nobody takes themselves off a team that has games",
      own_team_is_kept(before, after, tx),
    )
    proved require kept_own_team

    kept_games = tx.keeps_rule(
      "a game keeps its teams, and stays put once it has a book",
      games_stay_put(before, after),
    )
    proved require kept_games

    kept_first_books = tx.keeps_rule(
      "a team's scorer enters its book after the game starts, and only they correct it",
      sealing_is_fair(before, after, tx),
    )
    proved require kept_first_books

    kept_second_books = tx.keeps_rule(
      "the other team's scorer opens the books after the start, with the first as it was handed in",
      opening_is_fair(before, after, tx),
    )
    proved require kept_second_books

    kept_books = tx.keeps_rule(
      "once both books are in, neither changes",
      opened.all_old_rows(before.opened, _ => false),
    )
    proved require kept_books

    kept_bounds = tx.keeps_rule(
      "a half-inning is only settled if the books differ, and within their two numbers",
      settlements_are_in_bounds(before, after),
    )
    proved require kept_bounds

    kept_settlers = tx.keeps_rule(
      "a scorer concedes at the number that's worse for their team, or a neutral commissioner rules",
      settling_is_fair(before, after, tx),
    )
    proved require kept_settlers

    kept_concessions = tx.keeps_rule(
      "a concession doesn't raise its team's lowest total, or lower the rival's highest",
      conceding_gains_nothing(before, after),
    )
    proved require kept_concessions

    kept_settlements = tx.keeps_rule(
      "a half-inning is settled once",
      settlements.all_old_rows(before.settlements, _ => false),
    )
    proved require kept_settlements

    kept_notes = tx.keeps_rule(
      "a note is in its writer's name, and never changes",
      notes_are_kept(before, after, tx),
    )
    proved require kept_notes

    kept_writers = tx.keeps_rule(
      "a game's scorer or a neutral commissioner leaves a note, on a half-inning that's open",
      noting_is_fair(before, after, tx),
    )
    proved require kept_writers

    // This isn't an invariant, since an earlier build may have saved more.
    kept_note_limit = tx.keeps_rule(
      "no note is added for someone who has 30 on that game",
      notes_are_within_limit(before, after),
    )
    proved require kept_note_limit

    kept_strikes = tx.keeps_rule(
      "only a neutral commissioner strikes or restores a game",
      striking_is_fair(before, after, tx),
    )
    proved require kept_strikes

    kept_strikers = tx.keeps_rule(
      "a strike is in its maker's name, is of a game that has a book, and isn't edited",
      strikes_are_kept(before, after, tx),
    )
    proved require kept_strikers

    kept_struck_games = tx.keeps_rule(
      "a struck game takes no book, concession, ruling or note",
      struck_games_are_left_alone(before, after),
    )
    proved require kept_struck_games

    kept_forfeiters = tx.keeps_rule(
      "only its own scorer or a neutral commissioner makes a team forfeit, and only the latter lifts it",
      forfeiting_is_fair(before, after, tx),
    )
    proved require kept_forfeiters

    kept_forfeits = tx.keeps_rule(
      "a forfeit is in its recorder's name, is of a game on the schedule, and isn't replaced",
      forfeits_are_kept(before, after, tx),
    )
    proved require kept_forfeits

    kept_forfeited_games = tx.keeps_rule(
      "a forfeited game keeps its books as they are, and isn't moved or removed",
      forfeited_games_are_left_alone(before, after),
    )
    proved require kept_forfeited_games

    // No change takes a win away. This follows from the rules above, so it needn't run.
    if not tx.skips_proof {
      proved require keeps_wins(before, after)
    }
  }

  fn invariants(before: State, after: State, edit checks: saved_state.Checks) {
    State { teams, scorers, games, opened, strikes, forfeits, .. } = after
    teams_exist = games.all_new_values(
      before.games,
      game => game.team_ids,
      ids => teams.has(ids.away) and teams.has(ids.home),
    )
    kept_teams_exist = checks.keeps_rule("a game's teams are in the league", teams_exist)
    proved require kept_teams_exist

    no_games_left = teams.all_changes(
      before.teams,
      (id, _, _) => teams.has(id) or games.count_by(it => it.team, id) == 0,
    )
    kept_no_games_left = checks.keeps_rule("a team that has games isn't removed", no_games_left)
    proved require kept_no_games_left

    scorers_have_teams = scorers.all_new_values(before.scorers, id => id, id => teams.has(id))
    kept_scorers = checks.keeps_rule("a scorer's team is in the league", scorers_have_teams)
    proved require kept_scorers

    no_scorers_left = teams.all_changes(
      before.teams,
      (id, _, _) => teams.has(id) or scorers.count_by(it => it.team, id) == 0,
    )
    checks.guard_rule("a team that's removed leaves no scorers", no_scorers_left)

    counts_once = forfeits.all_changes(
      before.forfeits,
      (id, _, now) => now is none or not opened.has(id),
    ) and opened.all_changes(before.opened, (id, _, now) => now is none or not forfeits.has(id))
    kept_count = checks.keeps_rule("no game has both two books and a forfeit", counts_once)
    proved require kept_count

    forfeits_count = forfeits.all_changes(
      before.forfeits,
      (id, _, now) => now is none or not strikes.has(id),
    ) and strikes.all_changes(before.strikes, (id, _, now) => now is none or not forfeits.has(id))
    kept_unstruck = checks.keeps_rule("no game is both struck and forfeited", forfeits_count)
    proved require kept_unstruck
  }
}

fn scores_for(db: State, user_id: Str, game_id: Str, side: Side) -> Bool {
  db.games.get(game_id) is some(game) and db.scorers.get(user_id) == game.team_ids.of(side)
}
