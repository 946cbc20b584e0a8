// Opening a screen, and reading back what it shows.
import test_tabs { BrowserTab, css }
import server/scenarios { TestClient }
import ./league { League }

pub fn game_tab(viewer: TestClient, game_id: Str) -> BrowserTab {
  viewer.open_tab("/games/{game_id}")
}

pub fn choose_from_game_menu(tab: BrowserTab, item: Str) {
  tab.click("Game options")
  tab.click(item)
}

// Returns the text of each match, with one space between its words.
pub fn read_all(tab: BrowserTab, selector: Str) -> List<Text> {
  tab.texts(css(selector)).map(text => text.words().list().join(" "))
}

pub fn board(tab: BrowserTab) -> List<Text> { read_all(tab, ".scoreboard tbody tr") }

// Each row has its place, team, W, L, T, Pct, GB, forfeits, runs for and against, their difference,
// and what's pending.
pub fn table_in(tab: BrowserTab) -> List<Text> { read_all(tab, ".standings tbody tr") }

pub fn standings_in(league: League) -> List<Text> { table_in(league.ann.open_tab("/")) }

// The start and the badge of each game in the first screen's section that links to `show`.
pub fn games_under(tab: BrowserTab, show: Str) -> List<Text> {
  read_all(tab, "section:has(a[href='/games?show={show}']) .particulars")
}
