// Scenes that read back what the page shows of two books.
import test_tabs { BrowserTab, css }
import server/scenarios
import ../share/line_score { Line, Runs }
import ./account { joined }
import ./helpers/league { new_league }
import ./helpers/screens { board, game_tab, read_all }
import ./main { play }

with scenarios, test_tabs

// Opens the game as a fan, with these books from the Otters and the Herons.
fn compared(otters_book: Line, herons_book: Line) -> BrowserTab {
  league = new_league()
  league.hand_in_both(otters_book, herons_book)
  game_tab(joined("fan"), league.game)
}

test "just the half-innings that differ are highlighted, with each book's number" {
  play(() => {
    tab = compared([4, 1, 2, 0, 0, 3], [3, 1, 2, 0, 0, 5, 0, 1])
    expect board(tab) == ["Otters 4 3 2 0 0 5 or 6", "Herons 1 0 3 5 X 1 4 to 7"]
    expect read_all(tab, ".differs .away-book") == ["4", "3", "X"]
    expect read_all(tab, ".differs .home-book") == ["3", "5", "1"]
    expect read_all(tab, ".badge.away-book") == ["Otters book"]
    expect read_all(tab, ".badge.home-book") == ["Herons book"]
    expect tab.is_visible("Too close to call")

    tab.click("Otters book")
    expect board(tab) == ["Otters 4 2 0 6", "Herons 1 0 3 4"]
    tab.click("Herons book")
    expect board(tab) == ["Otters 3 2 0 0 5", "Herons 1 0 5 1 7"]
    expect tab.has_text(css("[role=tabpanel]"), "Handed in by bo")
  })
}

test "a win that can't be changed is announced, and the bars show why" {
  play(() => {
    tab = compared([2, 10, 0], [4, 6, 0])
    expect tab.is_visible("Herons win, whatever is settled")
    expect tab.is_visible(
      "Herons scored at least 6, and Otters at most 4. The win is in the standings, and the runs wait on 2 half-innings."
    )
    expect read_all(tab, ".bars .team") == ["Otters", "Herons"]
    expect read_all(tab, ".bars .runs") == ["2 to 4", "6 to 10"]
    widths = ["2) .certain", "2) .disputed", "5) .certain", "5) .disputed"].map(part => {
      tab.attribute(css(".bar:nth-child({part}"), "style")
    })

    expect widths == ["20", "20", "60", "40"].map(width => some("width: {width}%;"))

    tab.click("Games")
    expect read_all(tab, ".game-card .runs") == ["2 to 4", "6 to 10"]
    expect read_all(tab, ".game-card .winner .team-name") == ["Herons"]
    expect tab.is_visible("Won, runs waiting")
  })
}

test "books that agree are final at once" {
  play(() => {
    tab = compared([2, 3, 0], [2, 3, 0, 0])
    expect tab.is_visible("Herons win, 3–2") and tab.is_visible("Final")
    expect board(tab) == ["Otters 2 0 2", "Herons 3 0 3"] and tab.count(css(".differs")) == 0
  })
}

test "a game that ends level is a tie" {
  play(() => { expect compared([0, 0], [0, 0]).is_visible("A tie, 0–0") })
}

// Whether each match is wholly inside the board's green box.
fn is_in_view(tab: BrowserTab, selector: Str) -> Bool {
  fence = tab.bounding_box(css(".fence"))
  boxes = tab.bounding_boxes(css(selector))
  boxes.size == 3
    and boxes.all(box => fence.x <= box.x and box.x + box.width <= fence.x + fence.width)
}

// The style sheet draws the hint, as a line under the table.
fn shows_scroll_hint(tab: BrowserTab) -> Bool {
  (box, table) = (tab.bounding_box(css(".scoreboard")), tab.bounding_box(css(".scoreboard table")))
  box.height - table.height > 20.0
}

test "a board keeps its teams and totals in view on a phone, and says when the innings scroll" {
  set_time_limit(2m)
  play(() => {
    innings = each(7, 9, 30)
    tab = compared(Line(List.filled(2 * innings, Runs(1))), Line(List.filled(2 * innings, Runs(2))))
    tab.resize(390, 800)
    expect shows_scroll_hint(tab) == (innings > 7)
    for distance in [0.0, 2000.0] {
      tab.scroll_by(css(".scoreboard"), distance, 0.0)
      expect is_in_view(tab, ".scoreboard tr > :first-child")
      expect is_in_view(tab, ".scoreboard tr > :last-child")
    }

    last_inning = tab.bounding_box(css(".scoreboard th:nth-last-child(2)"))
    expect last_inning.x + last_inning.width
      <= tab.bounding_box(css(".scoreboard th:last-child")).x + 1.0
    tab.resize(1200, 800)
    expect shows_scroll_hint(tab) == (innings == 30)
  })
}
