// Lays two books together, and works out how much of the result they leave in doubt. The server
// decides with this, and the page uses it to say what a concession or a ruling would do.
part scoring_proofs

import ./line_score { HalfNumber, Line, Runs, batting }
import ./sides { Both, Side }

// One half-inning, as each team's book has it. A book that ends before it has none, which counts as
// no runs. `settled` is what has been conceded or ruled.
pub data Half { key number: HalfNumber, books: Both<Runs?>, settled: Runs? = none }

pub fn half_of(lines: Both<Line>, number: HalfNumber) -> Half {
  claim result.number == number and result.settled is none
  claim result.books.away == lines.away.get(number) and result.books.home == lines.home.get(number)

  Half { number, books: Both { away: lines.away.get(number), home: lines.home.get(number) } }
}

pub fn lay_together(lines: Both<Line>, settled: fn(HalfNumber) -> Runs?) -> List<Half> {
  claim result.size == max(lines.away.size, lines.home.size)
  claim every i in 0..result.size {
    result[i].number == i
      and result[i].books.away == lines.away.get(i)
      and result[i].books.home == lines.home.get(i)
      and result[i].settled == settled(HalfNumber(i))
  }

  count = max(lines.away.size, lines.home.size)
  List.filled_by(count, number => Half { ..half_of(lines, number), settled: settled(number) })
}

pub fn Half.runs_in(self, book: Side) -> Runs {
  claim result == (if book is :away { @books.away else 0 } else { @books.home else 0 })

  @books.of(book) else 0
}

pub fn Half.differs(self) -> Bool { @runs_in(:away) != @runs_in(:home) }

pub fn Half.is_open(self) -> Bool { @differs() and @settled is none }

// The fewest and the most runs that it can end up with.
pub fn Half.lowest(self) -> Runs { @settled else min(@runs_in(:away), @runs_in(:home)) }
pub fn Half.highest(self) -> Runs { @settled else max(@runs_in(:away), @runs_in(:home)) }

// A number outside the two books' could overturn a win that has already been counted.
pub fn Half.can_settle_at(self, runs: Int) -> Bool {
  spec a = @books.away else 0
  spec b = @books.home else 0
  claim result == (@settled is none and a != b and (a <= runs <= b or b <= runs <= a))

  @is_open() and @lowest() <= runs <= @highest()
}

// The number at which a side concedes: whichever book's is worse for it, even if that's its own.
pub fn Half.worse_for(self, side: Side) -> Runs {
  (a, b) = (@runs_in(:away), @runs_in(:home))
  if batting(@number) == side { min(a, b) } else { max(a, b) }
}

// The totals that a team can still end up with.
pub data Range { lowest: Int, highest: Int } where lowest <= highest

fn range_of(halves: [Half], side: Side) -> Range {
  Range {
    lowest: halves.sum(half => lowest_for(half, side)),
    highest: halves.sum(half => highest_for(half, side)),
  }
}

fn lowest_for(half: Half, side: Side) -> Int {
  if batting(half.number) == side { half.lowest() } else { 0 }
}

fn highest_for(half: Half, side: Side) -> Int {
  if batting(half.number) == side { half.highest() } else { 0 }
}

// What's known of a game's result. It's final once no half-inning is open.
pub data Score { runs: Both<Range>, open_count: Int }

pub fn score(halves: [Half]) -> Score {
  claim (result.open_count == 0) == every half in halves {
    half.settled is not none or (half.books.away else 0) == (half.books.home else 0)
  }

  Score {
    runs: Both { away: range_of(halves, :away), home: range_of(halves, :home) },
    open_count: halves.count(half => half.is_open()),
  }
}

pub fn Score.is_final(self) -> Bool { @open_count == 0 }

pub fn Score.winner(self) -> Side? {
  claim (result == :away) == (@runs.away.lowest > @runs.home.highest)
  claim (result == :home) == (@runs.home.lowest > @runs.away.highest)

  if @runs.away.lowest > @runs.home.highest { return :away }
  if @runs.home.lowest > @runs.away.highest { return :home }
  none
}

// The game has no result in the standings yet, not even a tie.
pub fn Score.is_too_close(self) -> Bool { not @is_final() and @winner() is none }

// The score as it would be if one half-inning were settled.
pub fn score_if_settled(halves: [Half], number: HalfNumber, runs: Runs) -> Score {
  score(halves.map(half => if half.number == number {
    Half { ..half, settled: runs }
  } else {
    half
  }))
}

// Whether a game that's too close to call could get a winner from this half-inning alone.
pub fn could_decide(halves: [Half], half: Half) -> Bool {
  half.is_open()
    and score(halves).winner() is none
    and Side.all.any(
      book => score_if_settled(halves, half.number, half.runs_in(book)).winner() is not none
    )
}
