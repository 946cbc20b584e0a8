fn together(away_book: Line, home_book: Line) -> List<Half> {
  lay_together(Both { away: away_book, home: home_book }, _ => none)
}

fn open_numbers(halves: [Half]) -> List<Int> {
  halves.filter(half => half.is_open()).map(half => Int(half.number))
}

test "books that agree give a final score, which may be a tie" {
  won = score(together([1, 0, 2, 4], [1, 0, 2, 4]))
  expect won.is_final() and won.winner() == :home
  expect won.runs.away == Range { lowest: 3, highest: 3 } and won.runs.home.lowest == 4

  tied = score(together([2, 2], [2, 2]))
  expect tied.is_final() and tied.winner() is none
}

test "a team wins a disputed game only if its lowest total is above the other's highest" {
  expect score(together([6, 2], [4, 3])).winner() == :away
  expect score(together([6, 2], [4, 4])).winner() is none
  expect score(together([2, 6], [3, 4])).winner() == :home
}

test "two books can name the same winner, and still leave the game in doubt" {
  // Both say 4 to 3, but they put the away team's runs in different innings.
  halves = together([4, 3, 0, 0], [0, 3, 4, 0])
  expect open_numbers(halves) == [0, 2]
  expect score(halves).runs.away == Range { lowest: 0, highest: 8 }
  expect score(halves).winner() is none
}

test "a half-inning that one book lacks is in dispute only if the other has runs in it" {
  expect open_numbers(together([0, 1, 0], [0, 1, 0, 0, 0, 0])).is_empty()
  expect open_numbers(together([0, 1, 0], [0, 1, 0, 0, 2, 0])) == [4]
  expect open_numbers(together([0, 1, 0, 3], [0, 1, 0])) == [3]
}

test "settling one half-inning can decide a game that still has another open" {
  halves = together([6, 2, 1, 0], [2, 2, 1, 1])
  expect score(halves).winner() is none
  decided = score_if_settled(halves, 0, 3)
  expect decided.winner() == :away and decided.open_count == 1
  expect score_if_settled(halves, 0, 2).winner() is none
  expect halves.map(half => could_decide(halves, half)) == [true, false, false, true]
}

test "no half-inning could decide a game that's already won" {
  halves = together([6, 2], [5, 2])
  expect halves[0].is_open() and not could_decide(halves, halves[0])
}

type FewRuns = Int where 0 <= it <= 3
type ShortLine = List<FewRuns> where 2 <= it.size <= 6

// Gives the away team's lead for each way of settling the two books, by trying them all.
fn every_lead(first: ShortLine, second: ShortLine) -> List<Int> {
  var leads: List<Int> = [0]
  for i in 0..max(first.size, second.size) {
    (a, b) = (first.get(i) else 0, second.get(i) else 0)
    var next = List<Int>()
    for runs in min(a, b)..=max(a, b) {
      for lead in leads {
        next.push(if i % 2 == 0 { lead + runs } else { lead - runs })
      }
    }

    leads = next
  }

  leads
}

test "a win is counted just when every way of settling gives it" (
  first: ShortLine,
  second: ShortLine,
) {
  leads = every_lead(first, second)
  found = score(together(first.map(runs => Runs(runs)), second.map(runs => Runs(runs))))
  expect (found.winner() == :away) == leads.all(lead => lead > 0)
  expect (found.winner() == :home) == leads.all(lead => lead < 0)
  expect found.is_final() == (leads.size == 1)
}
