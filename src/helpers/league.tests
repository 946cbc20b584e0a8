// The league that most scenes are played in.
import time
import server/scenarios { TestClient }
import ../../share/line_score { Line }
import ../account { commissioner }
import ../game_details { Details }
import ../people { invited }
import ../schedule { NewGame }
import ../teams
import ../scorers
import ./requests { handing_in }

// Ann scores for the Otters, and Bo for the Herons. In `game`, which was played the day before the
// scene starts, the Otters were away.
pub data League {
  office: TestClient,
  ann: TestClient,
  bo: TestClient,
  ann_id: Text,
  bo_id: Text,
  otters: Text,
  herons: Text,
  game: Text,
}

pub fn new_league() -> League {
  (office, (ann, ann_id), (bo, bo_id)) = (commissioner(), invited("ann"), invited("bo"))
  otters = office.send(Server.teams.add("Otters"))
  herons = office.send(Server.teams.add("Herons"))
  office.send(Server.scorers.assign(otters, ann_id))
  office.send(Server.scorers.assign(herons, bo_id))
  game = office.send(Server.schedule.add(new_game(otters, herons, "02-28T18:00")))
  League { office, ann, bo, ann_id, bo_id, otters, herons, game }
}

// `when` is in 2027 and in UTC, as in "02-28T18:00". A scene starts at "03-01T09:00".
pub fn moment(when: Str) -> Moment { time.parse("2027-{when}:00Z") else panic("not a time") }

pub fn new_game(away_id: Str, home_id: Str, when: Str) -> NewGame {
  NewGame { away_id, home_id, starts: moment(when), field: "Mill Park" }
}

pub fn League.schedule(self, away_id: Str, home_id: Str, when: Str) -> Text {
  @office.send(Server.schedule.add(new_game(away_id, home_id, when)))
}

pub fn details(viewer: TestClient, game_id: Str) -> Details {
  viewer.send(Server.game_details.get(game_id))
}

// Hands in the book that the page would offer this scorer.
pub fn hand_in(scorer: TestClient, game_id: Str, line: Line) {
  scorer.send(handing_in(scorer, game_id, line))
}

pub fn League.hand_in_both(self, otters_book: Line, herons_book: Line) {
  hand_in(@ann, @game, otters_book)
  hand_in(@bo, @game, herons_book)
}
