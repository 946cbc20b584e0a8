// The leagues that scenes are played in, and what the server says of their games.
//
// This folder has the helpers that test files share: requests.tests builds the page's calls, and
// screens.tests reads the page. `play` is in ../main.tests, and people come from ../account.tests
// and ../people.tests.
import time
import server/scenarios { TestClient }
import ../../share/forfeit { Against }
import ../../share/line_score { Line }
import ../account { commissioner }
import ../game_details { Details }
import ../games
import ../people { invited }
import ../schedule { NewGame }
import ../teams
import ../scorers
import ./requests { handing_in, removing }

// ## Two teams

// Ann scores for the Otters, and Bo for the Herons. In `game`, which was played the day before the
// scene starts, the Otters were away.
pub data League {
  office: TestClient,
  ann: TestClient,
  bo: TestClient,
  ann_id: Text,
  bo_id: Text,
  otters: Text,
  herons: Text,
  game: Text,
}

pub fn new_league() -> League {
  (office, (ann, ann_id), (bo, bo_id)) = (commissioner(), invited("ann"), invited("bo"))
  otters = office.send(Server.teams.add("Otters"))
  herons = office.send(Server.teams.add("Herons"))
  office.send(Server.scorers.assign(otters, ann_id))
  office.send(Server.scorers.assign(herons, bo_id))
  game = office.send(Server.schedule.add(new_game(otters, herons, "02-28T18:00")))
  League { office, ann, bo, ann_id, bo_id, otters, herons, game }
}

// The books differ on the top of the 1st (6 or 2), and on the bottom of the 2nd (0 or 1). The
// Otters have from 3 to 7 runs, and the Herons 3 or 4.
pub fn disputed_league() -> League {
  league = new_league()
  league.hand_in_both([6, 3, 1, 0], [2, 3, 1, 1])
  league
}

// ## Three teams

// The same league with the Newts, whom Cy scores for.
pub data ThreeTeams { league: League, newts: Text, cy: TestClient }

pub fn three_teams() -> ThreeTeams {
  (league, (cy, cy_id)) = (new_league(), invited("cy"))
  newts = league.office.send(Server.teams.add("Newts"))
  league.office.send(Server.scorers.assign(newts, cy_id))
  ThreeTeams { league, newts, cy }
}

// `league.game` has been removed.
pub fn three_teams_with_no_games() -> ThreeTeams {
  three = three_teams()
  League { office, game, .. } = three.league
  office.send(removing(office, game))
  three
}

// The Herons play the Otters, the Newts and the Otters again. The Otters also play the Newts.
pub data Upcoming { first: Text, against_newts: Text, last: Text, other: Text }

// They're added out of order.
pub fn ThreeTeams.schedule_four(self) -> Upcoming {
  League { otters, herons, .. } = @league
  last = @league.schedule(otters, herons, "03-22T18:00")
  first = @league.schedule(herons, otters, "03-08T18:00")
  other = @league.schedule(otters, @newts, "03-10T18:00")
  Upcoming { first, against_newts: @league.schedule(@newts, herons, "03-15T18:00"), last, other }
}

pub fn Upcoming.of_herons(self) -> List<Text> { [@first, @against_newts, @last] }

// ## Adding games and books

// `when` is in 2027 and in UTC, as in "02-28T18:00". A scene starts at "03-01T09:00".
pub fn moment(when: Str) -> Moment { time.parse("2027-{when}:00Z") else panic("not a time") }

pub fn new_game(away_id: Str, home_id: Str, when: Str) -> NewGame {
  NewGame { away_id, home_id, starts: moment(when), field: "Mill Park" }
}

pub fn League.schedule(self, away_id: Str, home_id: Str, when: Str) -> Text {
  @office.send(Server.schedule.add(new_game(away_id, home_id, when)))
}

// Hands in the book that the page would offer this scorer.
pub fn hand_in(scorer: TestClient, game_id: Str, line: Line) {
  scorer.send(handing_in(scorer, game_id, line))
}

pub fn League.hand_in_both(self, otters_book: Line, herons_book: Line) {
  hand_in(@ann, @game, otters_book)
  hand_in(@bo, @game, herons_book)
}

// ## Asking the server

pub fn details(viewer: TestClient, game_id: Str) -> Details {
  viewer.send(Server.game_details.get(game_id))
}

// Who has forfeited `league.game`.
pub fn forfeiter(league: League) -> Against? { details(league.ann, league.game).forfeited?.against }

// The ids of the forfeited games, from the earliest.
pub fn forfeited_in(league: League) -> List<Text> {
  season = league.ann.send(Server.games.list())
  season.filter(game => game.stage is :forfeited(_)).map(game => game.fixture.id)
}
