// One team's record, added up from its games.
import ../share/forfeit { Against }
import ../share/scoring { Score }
import ../share/sides { Side }

pub data Record {
  wins: Int = 0,
  losses: Int = 0,
  ties: Int = 0,
  forfeits: Int = 0,  // These are among its losses too.
  runs_for: Int = 0,
  runs_against: Int = 0,
  runs_waiting: Int = 0,  // Games that count as won or lost, but whose runs don't count yet.
  undecided: Int = 0,     // Games that are too close to call.
}

// For claims that are about each number in a record.
pub type Column =
  | wins
  | losses
  | ties
  | forfeits
  | runs_for
  | runs_against
  | runs_waiting
  | undecided

pub spec fn Record.at(self, column: Column) -> Int {
  match column {
    :wins => @wins
    :losses => @losses
    :ties => @ties
    :forfeits => @forfeits
    :runs_for => @runs_for
    :runs_against => @runs_against
    :runs_waiting => @runs_waiting
    :undecided => @undecided
  }
}

// What one game should add to a column, for the team that was `side`.
pub spec fn worth(score: Score, side: Side, column: Column) -> Int {
  ours = if side is :away { score.runs.away } else { score.runs.home }
  theirs = if side is :away { score.runs.home } else { score.runs.away }
  (is_won, is_lost) = (ours.lowest > theirs.highest, theirs.lowest > ours.highest)
  is_open = score.open_count != 0
  match column {
    :wins => one_if(is_won)
    :losses => one_if(is_lost)
    :ties => one_if(not is_won and not is_lost and not is_open)
    :forfeits => 0
    :runs_for => if is_open { 0 } else { ours.lowest }
    :runs_against => if is_open { 0 } else { theirs.lowest }
    :runs_waiting => one_if((is_won or is_lost) and is_open)
    :undecided => one_if(not is_won and not is_lost and is_open)
  }
}

// The same for a forfeited game.
pub spec fn forfeit_worth(against: Against, side: Side, column: Column) -> Int {
  is_won = (against, side) is (:away, :home) | (:home, :away)
  match column {
    :wins => one_if(is_won)
    :losses | :forfeits => one_if(not is_won)
    :runs_for => if is_won { 7 } else { 0 }
    :runs_against => if is_won or against is :both { 0 } else { 7 }
    :ties | :runs_waiting | :undecided => 0
  }
}

spec fn one_if(is_true: Bool) -> Int {
  if is_true { 1 } else { 0 }
}

// Adds a game in which the team was `side`.
pub fn Record.add(edit self, score: Score, side: Side) {
  claim every column: Column {
    @at(column) == (old self).at(column) + worth(score, side, column)
  }

  match score.winner() {
    some(winner) => if winner == side { @wins += 1 } else { @losses += 1 }
    none => if score.is_final() { @ties += 1 } else { @undecided += 1 }
  }

  if score.is_final() {
    @runs_for += score.runs.of(side).lowest
    @runs_against += score.runs.of(side.other()).lowest
  } else if score.winner() is not none {
    @runs_waiting += 1
  }
}

pub fn Record.add_forfeit(edit self, against: Against, side: Side) {
  claim every column: Column {
    @at(column) == (old self).at(column) + forfeit_worth(against, side, column)
  }

  if against.winner() == side {
    @wins += 1
  } else {
    @losses += 1
    @forfeits += 1
  }

  @runs_for += against.runs(side)
  @runs_against += against.runs(side.other())
}

// The share of its games that the team has won, where a tie is half a win. It's none until one
// counts.
pub fn Record.win_share(self) -> F64? {
  played = @wins + @losses + @ties
  if played == 0 { none } else { F64(2 * @wins + @ties) / F64(2 * played) }
}

pub fn Record.net_wins(self) -> Int { @wins - @losses }

pub fn Record.net_runs(self) -> Int { @runs_for - @runs_against }

// Teams are ranked by this, with the highest first. One that hasn't played ranks as if at .500.
pub fn Record.merit(self) -> (F64, Int, Int, Int) {
  (@win_share() else 0.5, @net_wins(), -@forfeits, @net_runs())
}

// Forfeiting is never a cheap way out: any loss on the field would have left the team better
// ranked.
pub fn losing_beats_forfeiting(
  so_far: Record,
  score: Score,
  side: Side,
  against: Against,
) -> ProofOnly<Bool> {
  claim result

  if score.winner() != side.other() or against.winner() == side { return proof_only(true) }
  var lost = so_far, forfeited = so_far
  lost.add(score, side)
  forfeited.add_forfeit(against, side)
  is_as_good = forfeited.merit() >= lost.merit()
  proof_only(not is_as_good)
}
