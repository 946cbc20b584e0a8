// The proof that once a game's saved books and settlements give it a winner, they always do.
part of state

spec fn keeps_win(before: State, after: State, game_id: Str) -> Bool {
  winner = games.score(before, game_id)?.winner() else return true
  games.score(after, game_id)?.winner() == winner
}

// The books stay as they are, and so does each half-inning, unless it's settled within them.
spec fn only_settles(before: State, after: State) -> Bool {
  (every id: Text {
    before.opened.row(id) is none or after.opened.row(id) == before.opened.row(id)
  })
    and every key: (Text, Int) {
      after.settlements.row(key) == before.settlements.row(key)
        or (before.settlements.row(key) is none
          and after.settlements.row(key) is some(added)
          and is_within_books(before, key, added.runs))
    }
}

proof fn settling_keeps_win(before: State, after: State, game_id: Str) {
  require only_settles(before, after)
  claim keeps_win(before, after, game_id)

  if games.halves(before, game_id) is some(earlier)
      and games.halves(after, game_id) is some(later)
      and scoring.score(earlier).winner() is some(side) {
    // games.halves claims that each saved settlement is in its own half-inning.
    prove scoring.is_settled_further(earlier, later)
    scoring.a_win_outlasts_all_settling(earlier, later, side)
  }
}

// It's opaque so that each route's proof uses the lemma below, and doesn't start from scratch.
spec fn keeps_wins(before: State, after: State) -> Bool {
  opaque
  every id: Text { keeps_win(before, after, id) }
}

proof fn settling_keeps_wins(before: State, after: State) {
  about keeps_wins
  claim if only_settles(before, after) { keeps_wins(before, after) }

  if only_settles(before, after) {
    prove every id: Text { keeps_win(before, after, id) } by {
      settling_keeps_win(before, after, id)
    }
  }
}
