// Proves that a sealed book's numbers make no difference to any reply, but for the one that shows
// the book to its own scorer. Each proof makes a call twice, on data that differs only in those
// numbers. Nothing calls this code. Add a proof here for each new export that reads `State.sealed`.
import calls { Edit, Seen }
import server/backend { Now, Staff, Tx, User }
import server/private_rows { Private }
import ../share/forfeit { Against }
import ../share/line_score { HalfNumber, Line, Runs }
import ./access
import ./books { Turn }
import ./disputes
import ./forfeits { ForfeitReason, Situation }
import ./game_details
import ./games { Fixture, Summary }
import ./notes
import ./remaining_games
import ./schedule { Slot }
import ./standings
import ./state { NoteText, Reason, SealedBook, State, StrikeReason }
import ./strikes
import ./to_do

// Something else that a game's sealed book might have said.
pub data Swap { game_id: Text, line: Private<Line> }

// Returns none unless that game has a sealed book, from the same scorer.
fn swapped(db: State, swap: Swap) -> State? {
  book = try db.sealed.get(swap.game_id)
  if swap.line.owner != book.line.owner { return none }
  var other = copy db
  other.sealed.put(swap.game_id, SealedBook { ..book, line: swap.line })
  other
}

// A refusal can give a secret away too, so it's caught and compared.
type Outcome<T, E> = replied(T) | refused(E)

fn outcome<T, E>(call: fn() -> T fails E) -> Outcome<T, E> {
  :replied(call() catch refusal { return :refused(refusal) })
}

// ## Queries

fn reads_alike<T, E>(db: State, swap: Swap, read: fn(State) -> T fails E) -> ProofOnly<Bool> {
  other = swapped(db, swap) else return proof_only(true)
  first = outcome(() => read(db))
  second = outcome(() => read(other))
  proof_only(identical(first, second))
}

pub fn a_game_tells_only_the_scorer(
  db: State,
  swap: Swap,
  user: User,
  now: Now,
  id: Text,
) -> ProofOnly<Bool> fails nothing {
  claim result

  if swap.line.owner == user.id { return proof_only(true) }
  reads_alike(db, swap, world => game_details.get(user, world, now, id))
}

pub fn the_schedule_tells_nothing(db: State, swap: Swap, user: User, now: Now) -> ProofOnly<Bool>
    fails nothing {
  claim result

  reads_alike(db, swap, world => games.list(user, world, now))
}

pub fn the_standings_tell_nothing(db: State, swap: Swap, user: User, now: Now) -> ProofOnly<Bool>
    fails nothing {
  claim result

  reads_alike(db, swap, world => standings.list(user, world, now))
}

pub fn the_to_do_list_tells_nothing(db: State, swap: Swap, user: User, now: Now) -> ProofOnly<Bool>
    fails nothing {
  claim result

  reads_alike(db, swap, world => to_do.list(user, world, now))
}

pub fn the_remaining_games_tell_nothing(
  db: State,
  swap: Swap,
  staff: Staff,
  team_id: Text,
) -> ProofOnly<Bool> fails nothing {
  claim result

  reads_alike(db, swap, world => remaining_games.list(staff, world, team_id))
}

// ## Mutations

// Both calls get the same reply, and unless they open the book, neither copies it to another table.
fn writes_alike<T, E>(
  db: State,
  tx: Tx,
  swap: Swap,
  write: fn(edit State, edit Tx) -> T fails E,
) -> ProofOnly<Bool> {
  other_db = swapped(db, swap) else return proof_only(true)
  (first, one) = dry_run(db, tx, write)
  (second, other) = dry_run(other_db, tx, write)
  are_opened = one.opened.has(swap.game_id) and other.opened.has(swap.game_id)
  spec saves_the_same = identical(one, State { ..other, sealed: one.sealed })
  proof_only(identical(first, second) and (are_opened or saves_the_same))
}

fn dry_run<T, E>(
  db: State,
  tx: Tx,
  write: fn(edit State, edit Tx) -> T fails E,
) -> (Outcome<T, E>, State) {
  var draft = copy db, draft_tx = copy tx

  // allow(lost-edit): each of the two calls starts from the same Tx, so that it draws the same ids.
  reply = outcome(() => write(edit draft, edit draft_tx))
  (reply, draft)
}

pub fn handing_in_tells_nothing(
  db: State,
  tx: Tx,
  swap: Swap,
  user: User,
  seen: Seen<Turn>,
  line: Line,
) -> ProofOnly<Bool> fails nothing {
  claim result

  writes_alike(db, tx, swap, (edit world, edit its_tx) => {
    books.hand_in(user, edit world, edit its_tx, seen, line)
  })
}

pub fn conceding_tells_nothing(
  db: State,
  tx: Tx,
  swap: Swap,
  user: User,
  id: Text,
  number: HalfNumber,
  runs: Runs,
  must_stay_close: Bool,
) -> ProofOnly<Bool> fails nothing {
  claim result

  writes_alike(db, tx, swap, (edit world, edit its_tx) => {
    disputes.concede(user, edit world, edit its_tx, id, number, runs, must_stay_close)
  })
}

pub fn ruling_tells_nothing(
  db: State,
  tx: Tx,
  swap: Swap,
  staff: Staff,
  id: Text,
  number: HalfNumber,
  runs: Runs,
  reason: Reason,
  must_stay_close: Bool,
) -> ProofOnly<Bool> fails nothing {
  claim result

  writes_alike(db, tx, swap, (edit world, edit its_tx) => {
    disputes.rule(staff, edit world, edit its_tx, id, number, runs, reason, must_stay_close)
  })
}

pub fn noting_tells_nothing(
  db: State,
  tx: Tx,
  swap: Swap,
  user: User,
  id: Text,
  number: HalfNumber,
  text: NoteText,
) -> ProofOnly<Bool> fails nothing {
  claim result

  // Taking the two tests one at a time keeps the proof short.
  same_writer = reads_alike(db, swap, world => access.note_writer(world, user, id))
  prove same_writer
  same_half = reads_alike(db, swap, world => disputes.open_half(world, id, number))
  prove same_half
  writes_alike(db, tx, swap, (edit world, edit its_tx) => {
    notes.add(user, edit world, edit its_tx, id, number, text)
  })
}

pub fn striking_tells_nothing(
  db: State,
  tx: Tx,
  swap: Swap,
  staff: Staff,
  seen: Seen<Summary>,
  reason: StrikeReason,
) -> ProofOnly<Bool> fails nothing {
  claim result

  writes_alike(db, tx, swap, (edit world, edit its_tx) => {
    strikes.strike(staff, edit world, edit its_tx, seen, reason)
  })
}

pub fn restoring_tells_nothing(
  db: State,
  tx: Tx,
  swap: Swap,
  staff: Staff,
  id: Text,
  struck_at: Seen<Moment>,
) -> ProofOnly<Bool> fails nothing {
  claim result

  writes_alike(db, tx, swap, (edit world, edit its_tx) => {
    strikes.restore(staff, edit world, edit its_tx, id, struck_at)
  })
}

pub fn forfeiting_tells_nothing(
  db: State,
  tx: Tx,
  swap: Swap,
  user: User,
  seen: Seen<Situation>,
  against: Against,
  reason: ForfeitReason,
) -> ProofOnly<Bool> fails nothing {
  claim result

  writes_alike(db, tx, swap, (edit world, edit its_tx) => {
    forfeits.declare(user, edit world, edit its_tx, seen, against, reason)
  })
}

pub fn forfeiting_all_tells_nothing(
  db: State,
  tx: Tx,
  swap: Swap,
  staff: Staff,
  team_id: Text,
  seen: Seen<List<Situation>>,
  reason: ForfeitReason,
) -> ProofOnly<Bool> fails nothing {
  claim result

  // Once the two lists are known to agree, nothing else reads a sealed book.
  same_games = reads_alike(db, swap, world => remaining_games.of_team(world, tx.user_id, team_id))
  prove same_games
  writes_alike(db, tx, swap, (edit world, edit its_tx) => {
    remaining_games.forfeit_all(staff, edit world, edit its_tx, team_id, seen, reason)
  })
}

pub fn lifting_tells_nothing(
  db: State,
  tx: Tx,
  swap: Swap,
  staff: Staff,
  id: Text,
  forfeit_id: Seen<Text>,
) -> ProofOnly<Bool> fails nothing {
  claim result

  writes_alike(db, tx, swap, (edit world, edit its_tx) => {
    forfeits.lift(staff, edit world, edit its_tx, id, forfeit_id)
  })
}

pub fn moving_tells_nothing(
  db: State,
  tx: Tx,
  swap: Swap,
  staff: Staff,
  id: Text,
  change: Edit<Slot>,
) -> ProofOnly<Bool> fails nothing {
  claim result

  writes_alike(db, tx, swap, (edit world, edit _) => {
    schedule.move(staff, edit world, id, change)
  })
}

pub fn removing_tells_nothing(
  db: State,
  tx: Tx,
  swap: Swap,
  staff: Staff,
  seen: Seen<Fixture>,
) -> ProofOnly<Bool> fails nothing {
  claim result

  writes_alike(db, tx, swap, (edit world, edit _) => { schedule.remove(staff, edit world, seen) })
}
