// These tests break each rule in rules.stet on purpose. The mutations never do, so nothing else
// would notice if a rule were weakened or removed.

// Ann scores for the Otters, and Bo for the Herons.
fn sample_league() -> State {
  var league = State {}
  for id in ["otters", "herons", "voles"] { league.teams.insert(id, Team { name: "A team" }) }
  league.scorers.insert("ann", "otters")
  league.scorers.insert("bo", "herons")
  league.games.insert("game", game_between("otters", "herons"))
  league
}

fn game_between(away: Str, home: Str) -> Game {
  Game { team_ids: Both<Text> { away, home }, starts: Moment.epoch(), field: "" }
}

// Returns whether the rules let `user_id` make this edit. Only "office" is a commissioner.
fn is_allowed(user_id: Str, before: State, make_edit: fn(edit State)) -> Bool {
  role = if user_id == "office" { Role.commissioner } else { Role.member }
  var after = copy before, tx = saved_state.fake_tx(user_id, Moment.epoch(), role.rank())
  make_edit(edit after)
  saved_state.run_rules(before, after, edit tx)
  tx.broken_rule is none
}

test "only a commissioner sets someone else's name" {
  who = each("ann", "bo", "office")
  expect is_allowed(who, sample_league(), db => db.names.put("ann", "Ann")) == (who != "bo")
}

test "only a commissioner changes the league" {
  (who, league) = (each("ann", "office"), sample_league())
  may = who == "office"
  expect is_allowed(who, league, db => db.teams.put("new", Team { name: "New" })) == may
  expect is_allowed(who, league, db => db.teams.remove("voles")) == may
  expect is_allowed(who, league, db => db.games.remove("game")) == may
  expect is_allowed(who, league, db => db.scorers.put("ann", "herons")) == may
}

test "a game's teams are in the league, and stay there" {
  league = sample_league()
  expect is_allowed("office", league, db => db.games.put("new", game_between("voles", "herons")))
  expect not is_allowed("office", league, db => db.games.put("new", game_between("voles", "rats")))
  expect not is_allowed("office", league, db => db.teams.remove(each("otters", "herons")))
}
