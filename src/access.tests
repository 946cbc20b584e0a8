import calls { Seen }
import server/access_test { Customer }
import server/request_search
import server/scenarios { TestClient, anonymous }
import server/two_worlds
import ../share/forfeit { Against }
import ../share/line_score { Line }
import ../share/sides { Both, Side }
import ./account { joined, signed_in }
import ./helpers/league { League, details, hand_in, new_game, new_league }
import ./helpers/requests {
  forfeiting, forfeiting_all, lifting, moving, removing, restoring, striking,
}
import ./main { play }
import ./people { invited }
import ./books { Turn }
import ./schedule { Slot }
import ./teams
import ./scorers
import ./disputes
import ./strikes
import ./notes
import ./game_details

// This fails if a user can see or change what's another's, or use what's only for commissioners.
// It finds each export by itself. What the whole league is meant to see is listed here.
test "each route keeps users apart" with scenarios {
  set_time_limit(5m)
  access_test.run(play, set_up_users, [
    :shared("/_calls/account/join"),
    :shared("/_calls/reset/*"),
    :shared("/_calls/teams/list"),
    :shared("/_calls/games/*"),
    :shared("/_calls/standings/list"),
    :shared("/_calls/game_details/get"),
  ])
}

// The search can't find a way to make these save anything. Scenes test them.
const unreached: [Str] = [
  "POST /_calls/people/withdraw",
  "POST /_calls/reset/set_password",
  "POST /_calls/schedule/add_all",
  "POST /_calls/schedule/move",
  "POST /_calls/schedule/remove",
  "POST /_calls/teams/remove",
  "POST /_calls/teams/rename",
]

// This sends thousands of made-up calls, and fails if one panics or runs into a rule that it should
// have checked for itself.
test "no call breaks a rule" (seed: request_search.Seed) with scenarios {
  set_time_limit(5m)
  request_search.run(play, seed, set_up_users, except: unreached)
}

// The first test lets a `:shared` route send anything. This one plays a scene twice, changing only
// a secret, and fails if any route then sends an outsider something different.
test "only commissioners can tell what a member's email address is" with scenarios {
  set_time_limit(5m)
  two_worlds.run(play, worlds => {
    (admin, (bo, _)) = (signed_in("admin"), invited("bo"))
    _ = worlds.secretly_either(
      owner: admin,
      outsiders: [copy bo, anonymous()],
      () => admin.post_call(Server.people.invite("Ann", "ann@example.com", :member)),
      () => admin.post_call(Server.people.invite("Ann", "amy@example.com", :member)),
    )

    quitting = forfeiting_all(admin, admin.send(Server.teams.add("Herons")))
    for outsider in [copy bo, anonymous()] { _ = outsider.post_call(quitting) }
  })
}

// The two sealed books differ in their length, their totals and their winner.
const long_book: Line = [7, 0, 1, 0, 2, 3, 0, 0, 4, 0, 0, 1, 0, 0]
const short_book: Line = [0, 12, 0]

// The second book is meant to open the first, so `two_worlds` mustn't make one up. The scene has
// the hand-ins that are refused, and books.tests checks that no first book gets a second refused.
const opens_books: [Str] = ["POST /_calls/books/hand_in"]

test "nobody else can tell what's in the away team's sealed book" with scenarios {
  set_time_limit(5m)
  two_worlds.run(play, worlds => try_to_learn_book(edit worlds, :away), except: opens_books)
}

test "nobody else can tell what's in the home team's sealed book" with scenarios {
  set_time_limit(5m)
  two_worlds.run(play, worlds => try_to_learn_book(edit worlds, :home), except: opens_books)
}

fn try_to_learn_book(edit worlds: two_worlds.Worlds, side: Side) {
  (league, fan, (teammate, teammate_id)) = (new_league(), joined("fan"), invited("cy"))
  scorers = Both { away: copy league.ann, home: copy league.bo }
  (owner, rival) = (scorers.of(side), scorers.of(side.other()))
  team_ids = Both { away: copy league.otters, home: copy league.herons }
  league.office.send(Server.scorers.assign(team_ids.of(side), teammate_id))
  outsiders = [copy rival, copy teammate, copy fan, anonymous(), copy league.office]

  turn = details(owner, league.game).turn else panic("they may enter it")
  _ = worlds.secretly_either(
    owner: owner,
    outsiders: outsiders,
    () => owner.post_call(Server.books.hand_in(Seen.of(turn), long_book)),
    () => owner.post_call(Server.books.hand_in(Seen.of(turn), short_book)),
  )

  // Each guess is exactly right in one of the two worlds.
  correction = Turn { ..turn, replaces: details(fan, league.game).sealed?.handed_in }
  for outsider in outsiders {
    for forged in [copy turn, copy correction, Turn { ..correction, side: side.other() }] {
      for guess in [long_book, short_book] {
        expect outsider.post_call(Server.books.hand_in(Seen.of(forged), guess)).status() != 200
      }
    }
  }

  try_forfeits(league, team_ids.of(side.other()), outsiders)
  try_calls_on(league, league.game, outsiders)
  try_calls_on(league, league.schedule(league.herons, league.otters, "03-08T18:00"), outsiders)
  disputed = league.schedule(league.otters, league.herons, "02-21T18:00")
  hand_in(league.ann, disputed, [1, 1, 1, 1])
  hand_in(league.bo, disputed, [0, 0, 0, 0])
  try_calls_on(league, disputed, outsiders)
}

// The commissioner is among the outsiders, so each forfeit is made and then lifted.
fn try_forfeits(league: League, rival_team_id: Str, outsiders: [TestClient]) {
  rivals_quit = forfeiting_all(league.office, rival_team_id)
  for declaring in Against.all.map(against => forfeiting(league.office, league.game, against))
      + [rivals_quit] {
    for outsider in outsiders { _ = outsider.post_call(declaring) }
    undoing = lifting(league.office, league.game)
    for outsider in outsiders {
      _ = outsider.post_call(Server.game_details.get(league.game))
      _ = outsider.post_call(undoing)
    }
  }
}

// `two_worlds` can't make up these calls by itself. It's given them for the sealed game, and for
// games where they work. Their numbers are right for just one of the two sealed books.
fn try_calls_on(league: League, id: Str, outsiders: [TestClient]) {
  office = league.office
  fixture = details(office, id).summary.fixture
  move = moving(office, id, Slot { starts: fixture.starts, field: fixture.field })
  (strike, removal) = (striking(office, id), removing(office, id))
  for outsider in outsiders {
    _ = outsider.post_call(Server.notes.add(id, 0, "I saw it."))
    _ = outsider.post_call(Server.disputes.concede(id, 2, 1))
    _ = outsider.post_call(Server.disputes.rule(id, 1, 0, ""))
    _ = outsider.post_call(move)
    _ = outsider.post_call(strike)
    struck_at = details(office, id).struck?.at else Moment.epoch()
    _ = outsider.post_call(Server.strikes.restore(id, Seen.of(struck_at)))
    _ = outsider.post_call(removal)
  }
}

// This is called for each of two users, on one server. If the test can't make an export work, it
// prints a line to add here, and a release waits for that.
fn set_up_users(name: Str) -> Customer {
  ((user, user_id), signed_out, admin) = (invited(name), joined("old-{name}"), signed_in("admin"))
  expect signed_out.post("/_calls/sign_out", "").status() == 204
  (leaver, leaver_id) = invited("left-{name}", :commissioner)
  rival = set_up_games(admin, user, user_id, name)
  Customer {
    people: [user, rival],
    staff: [copy admin],
    staff_only: [
      "/_calls/people/*",
      "/_calls/disputes/rule",
      "/_calls/forfeits/lift",
      "/_calls/remaining_games/*",
      "/_calls/schedule/*",
      "/_calls/scorers/*",
      "/_calls/strikes/*",
      "/_calls/teams/add",
      "/_calls/teams/rename",
      "/_calls/teams/remove",
    ],
    refused: [(signed_out, "/_calls/account/me")],
    leavers: [(leaver, admin.new_call(Server.people.set_disabled(leaver_id, true)))],
  }
}

// Makes the user a team's scorer, and gives that team a game that's disputed, one that's sealed,
// one that's struck, one that's forfeited and two with no books. A third team quits. Returns the
// other team's scorer.
fn set_up_games(admin: TestClient, user: TestClient, user_id: Str, name: Str) -> TestClient {
  (rival, rival_id) = invited("rival-{name}")
  ours = admin.send(Server.teams.add("{name}s"))
  theirs = admin.send(Server.teams.add("{name} rivals"))
  admin.send(Server.scorers.assign(ours, rival_id))
  admin.send(Server.scorers.release(ours, rival_id))
  admin.send(Server.scorers.assign(ours, user_id))
  admin.send(Server.scorers.assign(theirs, rival_id))
  disputed = admin.send(Server.schedule.add(new_game(ours, theirs, "02-26T18:00")))
  sealed = admin.send(Server.schedule.add(new_game(ours, theirs, "02-27T18:00")))
  unplayed = [new_game(ours, theirs, "02-28T18:00"), new_game(theirs, ours, "03-08T18:00")]
  admin.send(Server.schedule.add_all(unplayed))
  struck = admin.send(Server.schedule.add(new_game(ours, theirs, "02-25T18:00")))
  for id in [sealed, copy struck] { hand_in(user, id, [1, 2]) }
  hand_in(user, disputed, [2, 0, 2, 0])
  hand_in(rival, disputed, [1, 1, 1, 1])
  user.send(Server.notes.add(disputed, 0, "I saw it."))
  user.send(Server.disputes.concede(disputed, 2, 1))
  admin.send(Server.disputes.rule(disputed, 3, 1, ""))
  admin.send(striking(admin, struck))
  admin.send(restoring(admin, struck))
  admin.send(striking(admin, struck))
  forfeited = admin.send(Server.schedule.add(new_game(ours, theirs, "02-24T18:00")))
  for against in Against.all {
    admin.send(forfeiting(admin, forfeited, against))
    admin.send(lifting(admin, forfeited))
  }

  user.send(forfeiting(user, forfeited, :away))
  quitters = admin.send(Server.teams.add("{name} quitters"))
  _ = admin.send(Server.schedule.add(new_game(quitters, theirs, "03-15T18:00")))
  admin.send(forfeiting_all(admin, quitters))
  rival
}
