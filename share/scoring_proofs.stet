// What the league relies on from scoring.stet, proved for every game. An *ending* is one way that a
// game could finally be settled, with a number of runs for each half-inning.
part of scoring

spec fn can_end_with(half: Half, runs: Int) -> Bool {
  (a, b) = (half.books.away else 0, half.books.home else 0)
  if half.settled is some(settled) { runs == settled } else { a <= runs <= b or b <= runs <= a }
}

spec fn is_ending(halves: [Half], ending: [Int]) -> Bool {
  ending.size == halves.size and every i in 0..halves.size { can_end_with(halves[i], ending[i]) }
}

spec fn total_in(halves: [Half], ending: [Int], side: Side) -> Int {
  if halves.is_empty() or ending.is_empty() { return 0 }
  is_batting = (halves[0].number % 2 == 0) == (side is :away)
  (if is_batting { ending[0] } else { 0 }) + total_in(halves[1..], ending[1..], side)
}

spec fn wins_in(halves: [Half], ending: [Int], side: Side) -> Bool {
  total_in(halves, ending, side) > total_in(halves, ending, side.other())
}

// The ending in which every open half-inning goes against `side`.
spec fn worst_for(halves: [Half], side: Side) -> [Int] {
  halves.map(half => Int(if batting(half.number) == side { half.lowest() } else { half.highest() }))
}

// A win that's counted is a win however the open half-innings are settled.
pub proof fn no_win_comes_too_soon(halves: [Half], ending: [Int], side: Side) {
  require is_ending(halves, ending) and score(halves).winner() == side
  claim wins_in(halves, ending, side)

  totals_are_in_range(halves, ending, :away)
  totals_are_in_range(halves, ending, :home)
}

// A win is only held back if there's a way of settling the game in which that team doesn't win.
pub proof fn no_win_waits_needlessly(halves: [Half], side: Side) {
  require score(halves).winner() != side
  claim is_ending(halves, worst_for(halves, side))
  claim not wins_in(halves, worst_for(halves, side), side)

  worst_ending_meets_the_ranges(halves, side)
}

// Whether `later` is `earlier` after any number of concessions and rulings.
pub spec fn is_settled_further(earlier: [Half], later: [Half]) -> Bool {
  later.size == earlier.size and every i in 0..earlier.size {
    later[i].number == earlier[i].number
      and later[i].books == earlier[i].books
      and (later[i].settled == earlier[i].settled
        or later[i].settled is some(runs) and can_end_with(earlier[i], runs))
  }
}

// No concession or ruling takes away a win that has been counted.
pub proof fn a_win_outlasts_all_settling(earlier: [Half], later: [Half], side: Side) {
  require is_settled_further(earlier, later) and score(earlier).winner() == side
  claim score(later).winner() == side

  ranges_only_narrow(earlier, later, :away)
  ranges_only_narrow(earlier, later, :home)
}

// Settling half-innings at the number that's worse for a team leaves its worst case as it was.
pub proof fn giving_way_gains_nothing(earlier: [Half], later: [Half], side: Side) {
  require later.size == earlier.size and every i in 0..earlier.size {
    later[i] == earlier[i]
      or (earlier[i].settled is none
        and later[i] == Half { ..earlier[i], settled: earlier[i].worse_for(side) })
  }

  claim range_of(later, side).lowest == range_of(earlier, side).lowest
  claim range_of(later, side.other()).highest == range_of(earlier, side.other()).highest

  if earlier.size > 0 { giving_way_gains_nothing(earlier[1..], later[1..], side) }
}

// A final score is the only one that the game can end with.
pub proof fn a_final_score_is_exact(halves: [Half], ending: [Int], side: Side) {
  require is_ending(halves, ending) and score(halves).is_final()
  claim score(halves).runs.of(side).lowest == total_in(halves, ending, side)
  claim score(halves).runs.of(side).highest == total_in(halves, ending, side)

  totals_are_in_range(halves, ending, side)
}

proof fn ranges_only_narrow(earlier: [Half], later: [Half], side: Side) {
  require is_settled_further(earlier, later)
  claim range_of(earlier, side).lowest <= range_of(later, side).lowest
  claim range_of(later, side).highest <= range_of(earlier, side).highest

  if earlier.size > 0 { ranges_only_narrow(earlier[1..], later[1..], side) }
}

proof fn totals_are_in_range(halves: [Half], ending: [Int], side: Side) {
  require is_ending(halves, ending)
  claim range_of(halves, side).lowest <= total_in(halves, ending, side)
  claim total_in(halves, ending, side) <= range_of(halves, side).highest

  if halves.size > 0 { totals_are_in_range(halves[1..], ending[1..], side) }
}

proof fn worst_ending_meets_the_ranges(halves: [Half], side: Side) {
  spec worst = worst_for(halves, side)
  claim total_in(halves, worst, side) == range_of(halves, side).lowest
  claim total_in(halves, worst, side.other()) == range_of(halves, side.other()).highest

  if halves.size > 0 { worst_ending_meets_the_ranges(halves[1..], side) }
}
