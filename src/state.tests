// These tests break each rule in rules.stet on purpose. The mutations never do, so nothing else
// would notice if a rule were weakened or removed.

// Ann scores for the Otters, and Bo for the Herons.
fn sample_league() -> State {
  var league = State {}
  for id in ["otters", "herons", "voles"] { league.teams.insert(id, Team { name: "A team" }) }
  league.scorers.insert("ann", "otters")
  league.scorers.insert("bo", "herons")
  league.games.insert("game", game_between("otters", "herons"))
  league
}

fn game_between(away: Str, home: Str) -> Game {
  Game { team_ids: Both<Text> { away, home }, starts: Moment.epoch(), field: "" }
}

// Returns whether the rules let `user_id` make this edit. Only "office" is a commissioner.
fn is_allowed(user_id: Str, before: State, make_edit: fn(edit State)) -> Bool {
  role = if user_id == "office" { Role.commissioner } else { Role.member }
  var after = copy before, tx = saved_state.fake_tx(user_id, Moment.epoch(), role.rank())
  make_edit(edit after)
  saved_state.run_rules(before, after, edit tx)
  tx.broken_rule is none
}

test "only a commissioner sets someone else's name" {
  who = each("ann", "bo", "office")
  expect is_allowed(who, sample_league(), db => db.names.put("ann", "Ann")) == (who != "bo")
}

test "only a commissioner changes the league" {
  (who, league) = (each("ann", "office"), sample_league())
  may = who == "office"
  expect is_allowed(who, league, db => db.teams.put("new", Team { name: "New" })) == may
  expect is_allowed(who, league, db => db.teams.remove("voles")) == may
  expect is_allowed(who, league, db => db.games.remove("game")) == may
  expect is_allowed(who, league, db => db.scorers.put("ann", "herons")) == may
}

test "nobody takes themselves off a team that has games" {
  var league = sample_league()
  team = each("otters", "herons", "voles")
  league.teams.insert("newts", Team { name: "Newts" })
  league.scorers.insert("office", team)
  expect is_allowed("office", league, db => db.scorers.remove("office")) == (team == "voles")
  expect is_allowed("office", league, db => db.scorers.put("office", "newts")) == (team == "voles")
  expect is_allowed("office", league, db => db.scorers.remove("ann"))
  expect is_allowed("office", sample_league(), db => db.scorers.put("office", team))
}

test "a game's teams are in the league, and stay there" {
  league = sample_league()
  expect is_allowed("office", league, db => db.games.put("new", game_between("voles", "herons")))
  expect not is_allowed("office", league, db => db.games.put("new", game_between("voles", "rats")))
  expect not is_allowed("office", league, db => db.teams.remove(each("otters", "herons")))
}

test "a scorer's team is in the league, and leaves with its scorers" {
  var league = sample_league()
  expect not is_allowed("office", league, db => db.scorers.put("cy", "rats"))
  league.scorers.insert("cy", "voles")
  expect not is_allowed("office", league, db => db.teams.remove("voles"))
  expect is_allowed("office", league, db => {
    db.scorers.remove("cy")
    db.teams.remove("voles")
  })
}

fn sealed_by(scorer_id: Str, side: Side, line: Line) -> SealedBook {
  SealedBook { side, handed_in: Moment.epoch(), line: Private(scorer_id, line) }
}

fn book_by(scorer_id: Str, line: Line) -> Book {
  Book { scorer_id, handed_in: Moment.epoch(), line }
}

fn with_anns_book() -> State {
  var league = sample_league()
  league.sealed.insert("game", sealed_by("ann", :away, [5, 1]))
  league
}

fn open(edit db: State, away: Book, home: Book) {
  db.sealed.remove("game")
  db.opened.put("game", OpenedBooks { away, home })
}

// The books differ in the top of the 1st, with 5 in Ann's and 2 in Bo's.
fn with_both_books() -> State {
  var league = sample_league()
  open(edit league, book_by("ann", [5, 1]), book_by("bo", [2, 1]))
  league
}

test "a game keeps its teams, and stays put once it has a book" {
  later = Game { ..game_between("otters", "herons"), starts: Moment.epoch() + 1h }
  expect is_allowed("office", sample_league(), db => db.games.put("game", later))
  expect not is_allowed(
    "office",
    sample_league(),
    db => db.games.put("game", game_between("otters", "voles")),
  )

  played = if each(true, false) { with_anns_book() } else { with_both_books() }
  expect not is_allowed("office", played, db => db.games.put("game", later))
  elsewhere = Game { ..game_between("otters", "herons"), field: "Elsewhere" }
  expect not is_allowed("office", played, db => db.games.put("game", elsewhere))
  expect not is_allowed("office", played, db => db.games.remove("game"))
}

test "a team's scorer enters its book after the game starts" {
  (who, side) = (each("ann", "bo", "office"), each(Side.away, Side.home))
  is_theirs = (who, side) is ("ann", :away) | ("bo", :home)
  book = sealed_by(who, side, [0, 0])
  expect is_allowed(who, sample_league(), db => db.sealed.put("game", book)) == is_theirs
  expect not is_allowed(who, with_both_books(), db => db.sealed.put("game", book))
  expect not is_allowed("ann", sample_league(), db => db.sealed.put("game", sealed_by("bo", :away, [
    0, 0,
  ])))

  var tomorrow = sample_league()
  _ = tomorrow.games.update("game", game => { game.starts = Moment.epoch() + 24h })
  expect not is_allowed(who, tomorrow, db => db.sealed.put("game", book))
}

test "only the person who entered a sealed book corrects it, and nobody removes it" {
  var league = with_anns_book()
  league.scorers.insert("amy", "otters")
  (who, side) = (each("ann", "amy", "bo"), each(Side.away, Side.home))
  expect is_allowed(who, league, db => db.sealed.put("game", sealed_by(who, side, [0, 0])))
    == (who == "ann" and side is :away)
  expect not is_allowed(who, league, db => db.sealed.remove("game"))
}

test "the other team's scorer opens the books, and the first is as it was handed in" {
  (anns, bos) = (book_by("ann", [5, 1]), book_by("bo", [2, 1]))
  expect is_allowed("bo", with_anns_book(), db => open(edit db, anns, bos))
  expect not is_allowed("bo", with_anns_book(), db => open(edit db, book_by("ann", [2, 1]), bos))
  expect not is_allowed("bo", with_anns_book(), db => open(edit db, anns, book_by("cy", [2, 1])))
  expect not is_allowed("bo", sample_league(), db => open(edit db, anns, bos))
  expect not is_allowed("office", with_anns_book(), db => open(edit db, anns, book_by("office", [
    2, 1,
  ])))

  var traded = with_anns_book()
  traded.scorers.put("ann", "herons")
  expect not is_allowed("ann", traded, db => open(edit db, anns, anns))

  var tomorrow = with_anns_book()
  _ = tomorrow.games.update("game", game => { game.starts = Moment.epoch() + 24h })
  expect not is_allowed("bo", tomorrow, db => open(edit db, anns, bos))
}

test "once both books are in, neither changes" {
  who = each("ann", "bo", "office")
  expect not is_allowed(who, with_both_books(), db => db.opened.remove("game"))
  expect not is_allowed(
    who,
    with_both_books(),
    db => open(edit db, book_by("ann", [5, 1]), book_by("bo", [5, 1])),
  )
}

fn may_settle(who: Str, before: State, half: Int, runs: Runs, how: Resolution) -> Bool {
  settlement = Settlement { runs, how, user_id: who, at: Moment.epoch() }
  is_allowed(who, before, db => db.settlements.put(("game", half), settlement))
}

test "a half-inning is only settled if the books differ, and within their two numbers" {
  runs = Runs(each(0..=7))
  expect may_settle("office", with_both_books(), 0, runs, :ruled("")) == (2 <= runs <= 5)
  expect not may_settle("office", with_both_books(), each(1, 2), runs, :ruled(""))
  expect not may_settle("office", with_anns_book(), 0, runs, :ruled(""))
}

test "a scorer concedes for their own team, at the number that's worse for it" {
  (who, side, runs) = (each("ann", "bo", "office"), each(Side.away, Side.home), Runs(each(2..=5)))
  is_a_concession = (who, side, runs) is ("ann", :away, 2) | ("bo", :home, 5)
  expect may_settle(who, with_both_books(), 0, runs, :conceded(side)) == is_a_concession

  var traded = with_both_books()
  traded.scorers.put("ann", "herons")
  expect not may_settle("ann", traded, 0, 5, :conceded(:home))
}

test "a concession's number goes by who was batting, and not by whose book has it" {
  (anns, bos) = each((2, 5), (5, 2))
  var league = sample_league()
  open(edit league, book_by("ann", [Runs(anns), Runs(anns)]), book_by("bo", [Runs(bos), Runs(bos)]))
  runs = Runs(each(2..=5))
  expect may_settle("ann", league, 0, runs, :conceded(:away)) == (runs == 2)
  expect may_settle("ann", league, 1, runs, :conceded(:away)) == (runs == 5)
  expect may_settle("bo", league, 0, runs, :conceded(:home)) == (runs == 5)
  expect may_settle("bo", league, 1, runs, :conceded(:home)) == (runs == 2)
}

// This asks the rule itself, since the one about a concession's number would refuse these first.
test "a concession doesn't raise its team's lowest total, or lower the rival's highest" {
  (side, runs) = (each(Side.away, Side.home), Runs(each(2..=5)))
  concession = Settlement { runs, how: :conceded(side), user_id: "", at: Moment.epoch() }
  var after = with_both_books()
  after.settlements.insert(("game", 0), concession)
  gives_way = (side, runs) is (:away, 2) | (:home, 5)
  expect conceding_gains_nothing(with_both_books(), after) == gives_way
}

test "only a neutral commissioner rules" {
  expect not may_settle(each("ann", "fan"), with_both_books(), 0, 3, :ruled(""))

  var playing = with_both_books(), wrote_a_book = sample_league()
  playing.scorers.put("office", each("otters", "herons"))
  open(edit wrote_a_book, book_by("office", [5, 1]), book_by("bo", [2, 1]))
  expect not may_settle("office", playing, 0, 3, :ruled(""))
  expect not may_settle("office", wrote_a_book, 0, 3, :ruled(""))
}

test "a half-inning is settled once" {
  var league = with_both_books()
  ruling = Settlement { runs: 3, how: :ruled(""), user_id: "office", at: Moment.epoch() }
  league.settlements.insert(("game", 0), ruling)
  expect not may_settle("office", league, 0, 4, :ruled(""))
  expect not is_allowed("office", league, db => db.settlements.remove(("game", 0)))
}

test "only a neutral commissioner strikes or restores a game" {
  (who, is_playing) = (each("bo", "fan", "office"), each(false, true))
  may = who == "office" and not is_playing
  strike = Strike { reason: "Rain", user_id: who, at: Moment.epoch() }
  var league = with_anns_book()
  if is_playing { league.scorers.put(who, "herons") }
  expect is_allowed(who, league, db => db.strikes.put("game", strike)) == may
  league.strikes.put("game", strike)
  expect is_allowed(who, league, db => db.strikes.remove("game")) == may
}

test "a commissioner who entered a game's sealed book can't strike it, even with no team" {
  var league = sample_league()
  league.sealed.insert("game", sealed_by("office", :away, [5, 1]))
  expect not is_allowed("office", league, db => db.strikes.put("game", strike_by("office")))
}

test "a note is in its writer's name, and never changes" {
  note = Note { number: 0, text: "Safe", side: :away, user_id: "ann", at: Moment.epoch() }
  var league = with_both_books()
  expect is_allowed("ann", league, db => db.notes.put(("game", "1"), note))
  expect not is_allowed("bo", league, db => db.notes.put(("game", "1"), note))
  league.notes.insert(("game", "1"), note)
  expect not is_allowed("ann", league, db => db.notes.put(("game", "1"), Note {
    ..note,
    text: "Out",
  }))

  expect not is_allowed("ann", league, db => db.notes.remove(("game", "1")))
}

fn may_note(who: Str, before: State, number: HalfNumber, side: Side?) -> Bool {
  note = Note { number, text: "Safe", side, user_id: who, at: Moment.epoch() }
  is_allowed(who, before, db => db.notes.put(("game", "1"), note))
}

test "a scorer leaves a note for their own team, and a neutral commissioner for neither" {
  who = each("ann", "bo", "fan", "office")
  expect may_note(who, with_both_books(), 0, :away) == (who == "ann")
  expect may_note(who, with_both_books(), 0, :home) == (who == "bo")
  expect may_note(who, with_both_books(), 0, none) == (who == "office")

  var traded = with_both_books()
  for id in ["ann", "office"] { traded.scorers.put(id, "herons") }
  expect not may_note("ann", traded, 0, :home)
  expect not may_note("office", traded, 0, none)
}

test "a note is only on a half-inning that's open" {
  expect not may_note("ann", with_both_books(), HalfNumber(each(1, 2)), :away)
  expect not may_note("office", with_anns_book(), 0, none)

  var settled = with_both_books()
  ruling = Settlement { runs: 3, how: :ruled(""), user_id: "office", at: Moment.epoch() }
  settled.settlements.insert(("game", 0), ruling)
  expect not may_note("ann", settled, 0, :away)
}

test "no note is added for someone who has 30 on that game" {
  (count, game_id) = (each(29, 30, 31), each("game", "another game"))
  note = Note { number: 1, text: "Out", side: none, user_id: "ann", at: Moment.epoch() }
  var league = with_both_books()
  for i in 0..count { league.notes.insert((game_id, "earlier {i}"), note) }
  expect may_note("ann", league, 0, :away) == (count == 29 or game_id != "game")
  expect may_note("bo", league, 0, :home)
}

fn strike_by(user_id: Str) -> Strike { Strike { reason: "Rain", user_id, at: Moment.epoch() } }

fn struck(take league: State) -> State {
  league.strikes.insert("game", strike_by("an earlier commissioner"))
  league
}

test "a strike is in its maker's name, is of a game that has a book, and isn't edited" {
  played = if each(true, false) { with_anns_book() } else { with_both_books() }
  expect is_allowed("office", played, db => db.strikes.put("game", strike_by("office")))
  expect not is_allowed("office", played, db => db.strikes.put("game", strike_by("bo")))
  expect not is_allowed(
    "office",
    sample_league(),
    db => db.strikes.put("game", strike_by("office")),
  )
  expect not is_allowed("office", struck(played), db => db.strikes.put("game", strike_by("office")))
}

test "a struck game takes no book, concession, ruling or note" {
  is_struck = each(false, true)
  one_book = if is_struck { struck(with_anns_book()) } else { with_anns_book() }
  both_books = if is_struck { struck(with_both_books()) } else { with_both_books() }
  (corrected, anns, bos) =
    (sealed_by("ann", :away, [0, 0]), book_by("ann", [5, 1]), book_by("bo", [2, 1]))
  expect is_allowed("ann", one_book, db => db.sealed.put("game", corrected)) != is_struck
  expect is_allowed("bo", one_book, db => open(edit db, anns, bos)) != is_struck
  expect may_settle("ann", both_books, 0, 2, :conceded(:away)) != is_struck
  expect may_settle("office", both_books, 0, 3, :ruled("")) != is_struck
  expect may_note("ann", both_books, 0, :away) != is_struck
}

fn forfeit_by(user_id: Str, against: Against) -> Forfeit {
  Forfeit { id: "1", against, reason: "Flu", user_id, at: Moment.epoch() }
}

fn may_forfeit(who: Str, before: State, against: Against) -> Bool {
  is_allowed(who, before, db => db.forfeits.put("game", forfeit_by(who, against)))
}

fn forfeited(take league: State) -> State {
  league.forfeits.insert("game", forfeit_by("bo", :home))
  league
}

test "only its own scorer or a neutral commissioner makes a team forfeit" {
  (who, against) = (each("ann", "bo", "fan", "office"), each(Against.all))
  league = if each(true, false) { with_anns_book() } else { sample_league() }
  may = (who, against) is ("ann", :away) | ("bo", :home) | ("office", _)
  expect may_forfeit(who, league, against) == may

  var traded = with_anns_book(), wrote_a_book = sample_league()
  for id in ["ann", "office"] { traded.scorers.put(id, "herons") }
  wrote_a_book.sealed.insert("game", sealed_by("office", :away, [5, 1]))
  expect not may_forfeit("ann", traded, against)
  expect may_forfeit("office", traded, against) == (against is :home)
  expect not may_forfeit("office", wrote_a_book, against)
}

test "only a neutral commissioner lifts a forfeit" {
  (who, is_playing) = (each("bo", "fan", "office"), each(false, true))
  var league = forfeited(sample_league())
  if is_playing { league.scorers.put(who, "herons") }
  expect is_allowed(who, league, db => db.forfeits.remove("game"))
    == (who == "office" and not is_playing)
}

test "a forfeit is in its recorder's name, is of a game on the schedule, and isn't replaced" {
  league = sample_league()
  expect not is_allowed("office", league, db => db.forfeits.put("game", forfeit_by("bo", :home)))
  expect not is_allowed("office", league, db => db.forfeits.put("no", forfeit_by("office", :home)))
  expect not may_forfeit("office", forfeited(league), :away)
}

test "a game that has both books, or is struck, isn't forfeited" {
  expect not may_forfeit("office", with_both_books(), :home)
  expect not may_forfeit("office", struck(with_anns_book()), :home)
}

test "a forfeited game takes no book, and isn't moved, removed or struck" {
  is_forfeited = each(false, true)
  no_book = if is_forfeited { forfeited(sample_league()) } else { sample_league() }
  one_book = if is_forfeited { forfeited(with_anns_book()) } else { with_anns_book() }
  (book, anns, bos) =
    (sealed_by("ann", :away, [0, 0]), book_by("ann", [5, 1]), book_by("bo", [2, 1]))
  moved = Game { ..game_between("otters", "herons"), field: "Elsewhere" }
  allowed = [
    is_allowed("ann", no_book, db => db.sealed.put("game", book)),
    is_allowed("ann", one_book, db => db.sealed.put("game", book)),
    is_allowed("bo", one_book, db => open(edit db, anns, bos)),
    is_allowed("office", no_book, db => db.games.put("game", moved)),
    is_allowed("office", no_book, db => db.games.remove("game")),
    is_allowed("office", one_book, db => db.strikes.put("game", strike_by("office"))),
  ]

  expect allowed.all(it => it != is_forfeited)
}

test "the change that forfeits a game leaves its sealed book alone" {
  expect not is_allowed("ann", with_anns_book(), db => {
    db.sealed.put("game", sealed_by("ann", :away, [0, 0]))
    db.forfeits.put("game", forfeit_by("ann", :away))
  })
}
