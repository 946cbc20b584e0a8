// The games that are waiting on one person.
import server/backend { Now, User }
import ../share/scoring { Score }
import ./access
import ./games { Summary }
import ./state { State }

pub type Need = own_book | agreement(Score) | ruling(Score) | late_books

pub data Task { game: Summary, need: Need }

// Gives the most urgent first, and then the oldest.
export query list(user: User, db: State, now: Now) -> List<Task> {
  // The proofs in secrecy.stet can follow a sealed book through `map`, but not `filter_map`.
  needs = games.in_order(db, now).map(game => (game, need_of(db, user, game, now)))
  tasks = needs.filter_map(((game, need)) => Task { game, need: try need })
  tasks.sorted_by(task => urgency(task.need))
}

fn need_of(db: State, user: User, game: Summary, now: Moment) -> Need? {
  id = game.fixture.id
  match game.stage {
    :upcoming | :struck | :forfeited(_) => none
    :compared(score) if score.is_final() => none
    :compared(score) if access.my_side(db, user, id) is not none => :agreement(score)
    :compared(score) => if access.may_rule(db, user, id) { :ruling(score) } else { none }
    :no_books | :one_book(_) => {
      if access.my_side(db, user, id) is some(side) and game.stage != :one_book(side) {
        return :own_book
      }

      if games.is_late(game.fixture.starts, now) and access.oversees_books(user) {
        :late_books
      } else {
        none
      }
    }
  }
}

fn urgency(need: Need) -> Int {
  match need {
    :own_book => 0
    :agreement(score) | :ruling(score) => if score.winner() is none { 1 } else { 2 }
    :late_books => 3
  }
}
