// Settling a half-inning on which the books differ. The books never change and a settlement is
// never replaced, so the only thing that a screen can be behind on is whether it's still open.
import calls
import server/backend { Staff, Tx, User }
import ../share/line_score { HalfNumber, Runs, half_name }
import ../share/scoring { Half }
import ./access
import ./state { Settlement, State }

pub type Reason = state.Reason

// `runs` is the number that the scorer agreed to, so one who has been moved to the other team since
// their screen was drawn doesn't concede the opposite.
export mutation concede(
  user: User,
  edit db: State,
  edit tx: Tx,
  game_id: Text,
  number: HalfNumber,
  runs: Runs,
) {
  side = access.scorer_side(db, user, game_id)
  half = open_half(db, game_id, number)
  if runs != half.runs_in(side.other()) {
    fail calls.invalid("You can only concede to the number in the other team's book.")
  }

  settlement = Settlement { runs, how: :conceded(side), user_id: user.id, at: tx.now }
  db.settlements.insert((game_id, number), settlement)
}

export mutation rule(
  _: Staff,
  edit db: State,
  edit tx: Tx,
  game_id: Text,
  number: HalfNumber,
  runs: Runs,
  reason: Reason,
) {
  access.check_is_neutral(db, tx.user_id, game_id)
  access.check_is_not_struck(db, game_id)
  half = open_half(db, game_id, number)
  if not half.can_settle_at(runs) {
    fail calls.invalid(
      "A ruling has to be within the two books, from {half.lowest()} to {half.highest()}.",
      field: "runs",
    )
  }

  settlement = Settlement { runs, how: :ruled(reason), user_id: tx.user_id, at: tx.now }
  db.settlements.insert((game_id, number), settlement)
}

// Returns a half-inning that's still in dispute, or else says why it isn't.
pub fn open_half(db: State, game_id: Str, number: HalfNumber) -> Half {
  books =
    db.opened.get(game_id) else fail calls.invalid("There's no dispute until both books are in.")
  half = scoring.half_of(books.lines(), number)
  if not half.differs() {
    fail calls.invalid("The books agree on the {half_name(number)}.")
  }

  if db.settlements.get((game_id, number)) is some(settled) {
    runs = Int(settled.runs).with_noun("run", "runs")
    fail calls.invalid("The {half_name(number)} has already been settled at {runs}.")
  }

  half
}
