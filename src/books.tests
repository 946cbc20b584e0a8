import tasks
import server/scenarios { TestClient, kill, start, wait }
import ../share/line_score { Runs }
import ./account { joined }
import ./helpers/league { ThreeTeams, details, hand_in, moment, new_league, three_teams }
import ./helpers/requests { handing_in, moving, removing }
import ./main { play }
import ./schedule { Slot }
import ./scorers

with scenarios

fn sealed_line(viewer: TestClient, game_id: Str) -> Line? { details(viewer, game_id).sealed?.line }

fn opened_lines(viewer: TestClient, game_id: Str) -> (Line, Line) {
  opened = details(viewer, game_id).opened else panic("the books are still sealed")
  (opened.books.away.line, opened.books.home.line)
}

// A first hand-in for `side`, whether or not the page would offer it.
fn forced(game_id: Str, side: Side, line: Line) -> calls.ExportCall<()> {
  Server.books.hand_in(Seen.of(Turn { game_id, side, replaces: none }), line)
}

test "a book is sealed from everyone else until the other is in, even through a restart" {
  play(() => {
    (league, fan) = (new_league(), joined("fan"))
    hand_in(league.bo, league.game, [1, 2])
    kill()
    start([])
    expect sealed_line(league.bo, league.game) == some([1, 2])
    for viewer in [copy league.ann, copy league.office, copy fan] {
      expect details(viewer, league.game).summary.stage == :one_book(:home)
      expect sealed_line(viewer, league.game) is none
    }

    hand_in(league.ann, league.game, [3, 4])
    expect opened_lines(fan, league.game) == ([3, 4], [1, 2])
  })
}

// Hands in two books, and expects the second to be taken and both to be saved as they were sent.
fn expect_both_are_taken(first_side: Side, away_book: Line, home_book: Line) {
  play(() => {
    league = new_league()
    if first_side is :away {
      league.hand_in_both(away_book, home_book)
    } else {
      hand_in(league.bo, league.game, home_book)
      hand_in(league.ann, league.game, away_book)
    }

    expect opened_lines(league.office, league.game) == (away_book, home_book)
  })
}

// A refusal that depended on the sealed book would give some of it away.
test "the second book is taken, whatever is in the first" (
  first_side: Side,
  away_book: Line,
  home_book: Line,
) {
  expect_both_are_taken(first_side, away_book, home_book)
}

test "the second book is taken, even if the two are as unlike as books can be" {
  (least, most) = (Line([0, 0]), Line(List.filled(60, Runs(99))))
  (away_book, home_book) = if each(true, false) { (least, most) } else { (most, least) }
  expect_both_are_taken(each(Side.away, Side.home), away_book, home_book)
}

test "a scorer corrects their book until the other is in, but not from an older screen" {
  play(() => {
    league = new_league()
    hand_in(league.ann, league.game, [1, 2])
    older = handing_in(league.ann, league.game, [9, 9])
    wait(1m)
    hand_in(league.ann, league.game, [5, 2])
    expect league.ann.send(older) fails e and e.message.contains("has changed since you saw it")

    latest = handing_in(league.ann, league.game, [9, 9])
    hand_in(league.bo, league.game, [3, 4])
    expect details(league.ann, league.game).turn is none
    expect league.ann.send(latest) fails e and e.message.contains("Both books are in")
    expect opened_lines(league.ann, league.game) == ([5, 2], [3, 4])
  })
}

test "nobody enters a book for a team that isn't theirs" {
  play(() => {
    ThreeTeams { league, cy, .. } = three_teams()
    for stranger in [cy, copy league.office, joined("fan")] {
      expect details(stranger, league.game).turn is none
      expect stranger.send(forced(league.game, :away, [9, 0])) fails e
        and e.message == "Only a scorer for one of this game's teams can do that."
    }

    expect league.bo.send(forced(league.game, :away, [0, 9])) fails _
    expect details(league.ann, league.game).summary.stage is :no_books
  })
}

test "changing teams lets nobody read or replace a sealed book, or enter both" {
  play(() => {
    league = new_league()
    hand_in(league.ann, league.game, [1, 2])
    league.office.send(Server.scorers.release(league.otters, league.ann_id))
    league.office.send(Server.scorers.release(league.herons, league.bo_id))
    league.office.send(Server.scorers.assign(league.herons, league.ann_id))
    league.office.send(Server.scorers.assign(league.otters, league.bo_id))

    expect sealed_line(league.bo, league.game) is none
    expect league.bo.send(forced(league.game, :away, [0, 9])) fails e
      and e.message
        == "Another scorer has handed in your team's book, and only they can correct it."
    expect league.ann.send(forced(league.game, :home, [1, 2])) fails e
      and e.message.contains("You entered the other team's book")
  })
}

test "no book is taken before its game starts" {
  play(() => {
    league = new_league()
    tonight = league.schedule(league.otters, league.herons, "03-01T18:00")
    expect details(league.ann, tonight).turn is none
    expect league.ann.send(forced(tonight, :away, [1, 0])) fails e
      and e.message == "This game hasn't started yet."
    wait(9h)
    hand_in(league.ann, tonight, [1, 0])
  })
}

test "a game that has a book can't be moved or removed" {
  play(() => {
    league = new_league()
    elsewhere = Slot { starts: moment("02-28T18:00"), field: "Elsewhere" }
    (move, removal) =
      (moving(league.office, league.game, elsewhere), removing(league.office, league.game))
    hand_in(league.ann, league.game, [1, 2])
    if each(false, true) { hand_in(league.bo, league.game, [1, 2]) }

    expect not details(league.office, league.game).may_reschedule
    expect league.office.send(move) fails e and e.message.contains("A book has been handed in")
    expect league.office.send(removal) fails e and e.message.contains("A book has been handed in")
  })
}

test "two books that are handed in at once both count" {
  play(() => {
    league = new_league()
    simulate(only: [], () => {
      senders = [copy league.ann, copy league.bo]
      sent = [forced(league.game, :away, [1, 2]), forced(league.game, :home, [3, 4])]
      replies = tasks.map_index(2, i => senders[i].post_call(sent[i]))
      expect replies.all(reply => reply.status() == 200)
      expect opened_lines(league.office, league.game) == ([1, 2], [3, 4])
    })
  })
}

test "the second book is saved once, even if the server crashes or its disk fails" {
  play(() => {
    league = new_league()
    hand_in(league.ann, league.game, [1, 2])
    same_call = league.bo.with_header("idempotency-key", "second-book")
    _ = simulate(() => same_call.post_call(forced(league.game, :home, [3, 4])))
    same_call.send(forced(league.game, :home, [3, 4]))
    expect opened_lines(league.office, league.game) == ([1, 2], [3, 4])
  })
}
