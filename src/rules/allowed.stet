// What the rules allow, for the mutations to claim that they accept it. A server that refused every
// call would keep all of its rules too.
part of state

pub spec fn State.allows_book(self, user_id: Str, now: Moment, game_id: Str, side: Side) -> Bool {
  if @strikes.has(game_id) or @forfeits.has(game_id) or @opened.has(game_id) { return false }
  if @sealed.row(game_id) is some(first) {
    // It's a correction by the same person, or else the other side's book from someone else.
    if (first.side == side) != (first.line.owner == user_id) { return false }
  }

  scores_for(self, user_id, game_id, side) and has_started(self, game_id, now)
}

pub spec fn State.allows_concession(
  self,
  user_id: Str,
  key: (Text, Int),
  side: Side,
  runs: Runs,
) -> Bool {
  takes_settlement(self, key) and may_concede(self, user_id, key, side, runs)
}

pub spec fn State.allows_ruling(self, user_id: Str, key: (Text, Int), runs: Runs) -> Bool {
  takes_settlement(self, key)
    and is_within_books(self, key, runs)
    and is_neutral(self, user_id, key.0)
}

pub spec fn State.allows_forfeit(
  self,
  user_id: Str,
  role: Int,
  game_id: Str,
  against: Against,
) -> Bool {
  if @opened.has(game_id) or @strikes.has(game_id) or @forfeits.has(game_id) { return false }
  forfeits_own_team(self, user_id, game_id, against)
    or (roles.is_commissioner(role) and @is_judged_by(user_id, game_id))
}

pub spec fn State.is_judged_by(self, commissioner_id: Str, game_id: Str) -> Bool {
  @games.has(game_id) and is_neutral(self, commissioner_id, game_id)
}

spec fn takes_settlement(db: State, key: (Text, Int)) -> Bool {
  db.games.has(key.0)
    and not db.sealed.has(key.0)
    and not db.strikes.has(key.0)
    and is_open(db, key)
}
