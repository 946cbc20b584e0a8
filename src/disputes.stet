// Settling a half-inning on which the books differ. The books never change and a settlement is
// never replaced, so the only thing that a screen can be behind on is whether it's still open.
import calls
import server/backend { Staff, Tx, User }
import ../share/line_score { HalfNumber, Runs, half_name }
import ../share/scoring { Half }
import ../share/sides { Side }
import ./access
import ./state { Settlement, State }

pub type Reason = state.Reason

// `runs` is the number that the scorer agreed to, so one who has been moved to the other team since
// their screen was drawn doesn't concede the opposite.
export mutation concede(
  user: User,
  edit db: State,
  edit tx: Tx,
  game_id: Text,
  number: HalfNumber,
  runs: Runs,
) {
  spec key = (game_id, Int(number))
  claim every side: Side {
    if (old db).allows_concession(user.id, key, side, runs) { succeeds }
  }

  claim if succeeds { saves_only(old db, db, key, runs) }

  side = access.scorer_side(db, user, game_id)
  half = open_half(db, game_id, number)
  if runs != half.runs_in(side.other()) {
    fail calls.invalid("You can only concede to the number in the other team's book.")
  }

  settlement = Settlement { runs, how: :conceded(side), user_id: user.id, at: tx.now }
  db.settlements.insert((game_id, number), settlement)
}

export mutation rule(
  _: Staff,
  edit db: State,
  edit tx: Tx,
  game_id: Text,
  number: HalfNumber,
  runs: Runs,
  reason: Reason,
) {
  spec key = (game_id, Int(number))
  claim if (old db).allows_ruling(tx.user_id, key, runs) { succeeds }
  claim if succeeds { saves_only(old db, db, key, runs) }

  access.check_is_neutral(db, tx.user_id, game_id)
  access.check_is_not_struck(db, game_id)
  half = open_half(db, game_id, number)
  if not half.can_settle_at(runs) {
    fail calls.invalid(
      "A ruling has to be within the two books, from {half.lowest()} to {half.highest()}.",
      field: "runs",
    )
  }

  settlement = Settlement { runs, how: :ruled(reason), user_id: tx.user_id, at: tx.now }
  db.settlements.insert((game_id, number), settlement)
}

spec fn saves_only(before: State, after: State, key: (Text, Int), runs: Runs) -> Bool {
  after.settlements.row(key)?.runs == runs
    and after.settlements.differs_only_at(before.settlements, key)
    and identical(after, State { ..before, settlements: after.settlements })
}

// Returns a half-inning that's still in dispute, or else says why it isn't.
pub fn open_half(db: State, game_id: Str, number: HalfNumber) -> Half {
  books =
    db.opened.get(game_id) else fail calls.invalid("There's no dispute until both books are in.")
  half = scoring.half_of(books.lines(), number)
  if not half.differs() {
    fail calls.invalid("The books agree on the {half_name(number)}.")
  }

  if db.settlements.get((game_id, number)) is some(settled) {
    runs = Int(settled.runs).with_noun("run", "runs")
    fail calls.invalid("The {half_name(number)} has already been settled at {runs}.")
  }

  half
}
