// The calls that the page would make from a screen that's drawn now for `viewer`. They only build
// a call, so a scene can have someone else send it, or send it after the screen has fallen behind.
import calls { Edit, ExportCall, Seen }
import server/scenarios { TestClient }
import ../../share/forfeit { Against }
import ../../share/line_score { Line }
import ../books
import ../forfeits { ForfeitReason, Situation }
import ../remaining_games
import ../schedule { Slot }
import ../strikes { StrikeReason }
import ./league { details }

pub fn handing_in(viewer: TestClient, game_id: Str, line: Line) -> ExportCall<()> {
  turn = details(viewer, game_id).turn else panic("they may not enter a book")
  Server.books.hand_in(Seen.of(turn), line)
}

pub fn moving(viewer: TestClient, game_id: Str, to: Slot) -> ExportCall<Slot> {
  fixture = details(viewer, game_id).summary.fixture
  Server.schedule.move(game_id, Edit.of(Slot { starts: fixture.starts, field: fixture.field }, to))
}

pub fn removing(viewer: TestClient, game_id: Str) -> ExportCall<()> {
  Server.schedule.remove(Seen.of(details(viewer, game_id).summary.fixture))
}

pub fn striking(
  viewer: TestClient,
  game_id: Str,
  reason: StrikeReason = "Rain.",
) -> ExportCall<()> {
  Server.strikes.strike(Seen.of(details(viewer, game_id).summary), reason)
}

pub fn restoring(viewer: TestClient, game_id: Str) -> ExportCall<()> {
  struck = details(viewer, game_id).struck else panic("it isn't struck")
  Server.strikes.restore(game_id, Seen.of(struck.at))
}

pub fn forfeiting(
  viewer: TestClient,
  game_id: Str,
  against: Against,
  reason: ForfeitReason = "Only six players.",
) -> ExportCall<()> {
  Server.forfeits.declare(Seen.of(details(viewer, game_id).situation), against, reason)
}

pub fn lifting(viewer: TestClient, game_id: Str) -> ExportCall<()> {
  shown = details(viewer, game_id).forfeited else panic("it isn't forfeited")
  Server.forfeits.lift(game_id, Seen.of(shown.id))
}

// The games that "Forfeit remaining games" would list.
pub fn listed_for(viewer: TestClient, team_id: Str) -> List<Situation> {
  games = viewer.send(Server.remaining_games.list(team_id))
  games.filter(game => game.may_forfeit).map(game => game.situation)
}

pub fn forfeiting_all(viewer: TestClient, team_id: Str) -> ExportCall<()> {
  listed = Seen.of(listed_for(viewer, team_id))
  Server.remaining_games.forfeit_all(team_id, listed, "Left the league.")
}
