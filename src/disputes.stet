// Settling a half-inning on which the books differ. The books never change and a settlement is
// never replaced, so a screen can only be behind on what has been settled since it was drawn.
//
// `must_stay_close` says that the person was told that the game would still be too close to call.
// That's the one forecast of the result that settling another half-inning can make false.
import calls
import server/backend { Staff, Tx, User }
import ../share/error_codes
import ../share/line_score { HalfNumber, Runs, half_name }
import ../share/scoring { Half, Score }
import ../share/sides { Side }
import ./access
import ./games
import ./state { Settlement, State }

pub type Reason = state.Reason

// `runs` is the number that the scorer agreed to, so one who has been moved to the other team since
// their screen was drawn doesn't concede the opposite.
export mutation concede(
  user: User,
  edit db: State,
  edit tx: Tx,
  game_id: Text,
  number: HalfNumber,
  runs: Runs,
  must_stay_close: Bool = false,
) {
  spec key = (game_id, Int(number))
  spec is_as_told = not must_stay_close or leaves_it_close(old db, key, runs)
  claim every side: Side {
    if is_as_told and (old db).allows_concession(user.id, key, side, runs) { succeeds }
  }

  claim if succeeds { saves_only(old db, db, key, runs) }
  claim if succeeds and must_stay_close { has_no_result(games.score(db, game_id)) }

  side = access.scorer_side(db, user.id, game_id)
  half = open_half(db, game_id, number)
  worse = half.worse_for(side)
  if runs != worse {
    fail calls.invalid("You can only concede at {worse}, the number that's worse for your team.")
  }

  if must_stay_close { check_stays_close(db, game_id, number, runs) }
  settlement = Settlement { runs, how: :conceded(side), user_id: user.id, at: tx.now }
  spec earlier = games.halves(db, game_id) else []
  db.settlements.insert((game_id, number), settlement)
  proof scoring.giving_way_gains_nothing(earlier, games.halves(db, game_id) else [], side)
}

export mutation rule(
  _: Staff,
  edit db: State,
  edit tx: Tx,
  game_id: Text,
  number: HalfNumber,
  runs: Runs,
  reason: Reason,
  must_stay_close: Bool = false,
) {
  spec key = (game_id, Int(number))
  spec is_as_told = not must_stay_close or leaves_it_close(old db, key, runs)
  claim if is_as_told and (old db).allows_ruling(tx.user_id, key, runs) { succeeds }
  claim if succeeds { saves_only(old db, db, key, runs) }
  claim if succeeds and must_stay_close { has_no_result(games.score(db, game_id)) }

  access.check_is_neutral(db, tx.user_id, game_id)
  access.check_is_not_struck(db, game_id)
  half = open_half(db, game_id, number)
  if not half.can_settle_at(runs) {
    fail calls.invalid(
      "A ruling has to be within the two books, from {half.lowest()} to {half.highest()}.",
      field: "runs",
    )
  }

  if must_stay_close { check_stays_close(db, game_id, number, runs) }
  settlement = Settlement { runs, how: :ruled(reason), user_id: tx.user_id, at: tx.now }
  db.settlements.insert((game_id, number), settlement)
}

fn check_stays_close(db: State, game_id: Str, number: HalfNumber, runs: Runs) {
  halves = games.halves(db, game_id) else panic("both books are in")
  if not scoring.score_if_settled(halves, number, runs).is_too_close() {
    fail calls.invalid(
      "Another half-inning has been settled, so the game would now have a result. Check it, and try again."
    ).with_code(error_codes.no_longer_close)
  }
}

spec fn has_no_result(score: Score?) -> Bool {
  score is some(known) and known.open_count != 0 and known.winner() is none
}

spec fn leaves_it_close(db: State, key: (Text, Int), runs: Runs) -> Bool {
  halves = games.halves(db, key.0) else return false
  half = halves.get(key.1) else return false
  has_no_result(scoring.score(halves.with_item_at(key.1, Half { ..half, settled: runs })))
}

spec fn saves_only(before: State, after: State, key: (Text, Int), runs: Runs) -> Bool {
  after.settlements.row(key)?.runs == runs
    and after.settlements.differs_only_at(before.settlements, key)
    and identical(after, State { ..before, settlements: after.settlements })
}

// Returns a half-inning that's still in dispute, or else says why it isn't.
pub fn open_half(db: State, game_id: Str, number: HalfNumber) -> Half {
  books =
    db.opened.get(game_id) else fail calls.invalid("There's no dispute until both books are in.")
  half = scoring.half_of(books.lines(), number)
  if not half.differs() {
    fail calls.invalid("The books agree on the {half_name(number)}.")
  }

  if db.settlements.get((game_id, number)) is some(settled) {
    runs = Int(settled.runs).with_noun("run", "runs")
    fail calls.invalid("The {half_name(number)} has already been settled at {runs}.")
  }

  half
}
