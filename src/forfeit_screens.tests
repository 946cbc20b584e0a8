// Scenes that forfeit a game, and lift the forfeit, on its page.
import test_tabs { BrowserTab, css }
import server/scenarios { becomes_true, wait }
import ../share/forfeit { Against }
import ./account { joined }
import ./forfeits { ForfeitReason }
import ./helpers/league { League, Upcoming, details, forfeiter, hand_in, new_league }
import ./helpers/requests { forfeiting, lifting }
import ./helpers/screens { board, choose_from_game_menu, game_tab, games_under, read_all, table_in }
import ./main { play }
import ./people { invited }
import ./scorers

with scenarios, test_tabs

fn open_question(tab: BrowserTab) { choose_from_game_menu(tab, "Forfeit this game") }

test "a scorer is told the result, has to give a reason, and everyone sees it" {
  play(() => {
    league = new_league()
    game = league.schedule(league.otters, league.herons, "03-08T09:00")
    tab = game_tab(league.ann, game)
    open_question(tab)
    expect read_all(tab, "dialog strong") == ["Otters forfeit. Herons win, 7–0."]
    expect not tab.is_visible("Who forfeits")
    for reason in ["  ", "é".repeat(501)] {
      tab.type("Why", reason)
      tab.click("Forfeit game")
      expect tab.is_visible("Give a reason, in up to 500 characters.")
      expect details(league.ann, game).forfeited is none
    }

    reason = each("Only six players.", "é".repeat(500))
    tab.type("Why", reason)
    tab.click("Forfeit game")
    for shown in [tab, game_tab(joined("fan"), game)] {
      expect read_all(shown, ".alert :is(strong, p)") == [
        "Otters forfeited. Herons win, 7–0.",
        "ann recorded it on Mar 1, 2027, 9:00 AM: {reason}",
      ]
      expect not shown.is_visible("Lift the forfeit") and not shown.is_visible("Game options")
    }
  })
}

test "a neutral commissioner is offered a forfeit in plain view, once a book is overdue" {
  play(() => {
    (league, (cy, cy_id)) = (new_league(), invited("cy", :commissioner))
    cy.send(Server.scorers.assign(league.otters, cy_id))
    wait(8h)
    expect not game_tab(league.office, league.game).is_visible("Declare a forfeit")
    wait(1h)
    expect game_tab(league.office, league.game).is_visible("Both books are overdue.")
    hand_in(league.ann, league.game, [9, 2])
    for person in [cy, copy league.ann, copy league.bo, joined("fan")] {
      expect not game_tab(person, league.game).is_visible("Declare a forfeit")
    }

    tab = game_tab(league.office, league.game)
    expect tab.is_visible("The Herons book is overdue.")
    tab.click("Declare a forfeit")
    expect tab.has_text(css("dialog"), "The Otters book is in.")
    tab.type("Why", "No book.")
    tab.type("Who forfeits", "Both teams")
    expect read_all(tab, "dialog strong")
      == ["Both teams forfeit. Each takes a loss, with no runs."]
    tab.type("Who forfeits", "Herons")
    expect read_all(tab, "dialog strong") == ["Herons forfeit. Otters win, 7–0."]
    tab.click("Forfeit game")
    expect forfeiter(league) == :home
    expect not tab.is_visible("Declare a forfeit") and board(tab).is_empty()

    own = game_tab(league.ann, league.game)
    expect board(own) == ["Otters 9 9", "Herons 2 2"] and not own.is_visible("Correct it")
    expect own.is_visible("It stays sealed, so nobody else can see it.")
  })
}

test "an away team whose book is overdue is made to forfeit, and the other book stays sealed" {
  play(() => {
    league = new_league()
    hand_in(league.bo, league.game, [6, 3])
    wait(9h)
    tab = game_tab(league.office, league.game)
    sealed: Text = "Herons book Sealed by bo, 9 hours ago"
    expect tab.is_visible("The Otters book is overdue.")
    expect read_all(tab, ".envelope") == ["Otters book Not in yet", sealed]

    tab.click("Declare a forfeit")
    expect tab.has_text(css("dialog"), "The Herons book is in.")
    tab.type("Who forfeits", "Otters")
    tab.type("Why", "No book.")
    tab.click("Forfeit game")
    expect read_all(tab, ".alert strong") == ["Otters forfeited. Herons win, 7–0."]
    expect read_all(tab, ".envelope") == ["Otters book Not handed in", sealed]
  })
}

test "a book that comes while the question is open stops it once" {
  play(() => {
    league = new_league()
    tab = game_tab(league.office, league.game)
    open_question(tab)
    tab.type("Who forfeits", "Herons")
    tab.type("Why", "No book.")
    hand_in(league.bo, league.game, [9, 2])
    if each(false, true) { wait(5s) }  // The page has heard of the book, or else it hasn't.
    tab.click("Forfeit game")
    expect forfeiter(league) is none and tab.count(css("dialog [role=alert]")) == 1
    expect becomes_true(5s, () => tab.has_text(css("dialog"), "The Herons book is in."))

    wait(1s)
    tab.click("Forfeit game")
    expect forfeiter(league) == :home
  })
}

test "a book that came before the question opened doesn't stop it" {
  play(() => {
    league = new_league()
    tab = game_tab(league.bo, league.game)
    hand_in(league.ann, league.game, [9, 2])
    wait(5s)
    open_question(tab)
    tab.type("Why", "Flu.")
    tab.click("Forfeit game")
    expect forfeiter(league) == :home
  })
}

test "a scorer whose rival forfeits first is told so" {
  play(() => {
    league = new_league()
    tab = game_tab(league.bo, league.game)
    open_question(tab)
    tab.type("Why", "Flu.")
    league.ann.send(forfeiting(league.ann, league.game, :away))
    wait(5s)
    tab.click("Forfeit game")
    expect tab.has_text(css("dialog"), "This game has been forfeited.")
    expect forfeiter(league) == :away
  })
}

test "lifting a forfeit asks first" {
  play(() => {
    league = new_league()
    league.bo.send(forfeiting(league.bo, league.game, :home))
    tab = game_tab(league.office, league.game)
    tab.click("Lift the forfeit")
    expect tab.has_text(css("dialog"), "Herons forfeited. That will stop counting")
    tab.click("Cancel")
    expect forfeiter(league) == :home

    tab.click("Lift the forfeit")
    tab.click("Lift forfeit")
    expect forfeiter(league) is none and tab.is_visible("No books in")
  })
}

table Heard    | message: Str {
  nothing      | "That forfeit was lifted, and there's now another."
  both_at_once | "That wasn't saved, because this has changed since you opened it."
  each_change  | "This page changed before you could answer"
}

test "a question about one forfeit doesn't lift the next" {
  play(() => {
    (league, (cy, _)) = (new_league(), invited("cy", :commissioner))
    league.office.send(forfeiting(league.office, league.game, :home))
    tab = game_tab(league.office, league.game)
    tab.click("Lift the forfeit")
    page_hears = each(Heard.all)
    cy.send(lifting(cy, league.game))
    if page_hears is :each_change { wait(5s) }
    cy.send(forfeiting(cy, league.game, :away))
    if page_hears is not :nothing { wait(5s) }
    if page_hears is not :each_change { tab.click("Lift forfeit") }
    expect tab.has_text(css("body"), page_hears.message)
    tab.visit("/")
    expect table_in(tab) == ["1 Herons 1 0 0 1.000 – 0 7 0 +7", "2 Otters 0 1 0 .000 1 1 0 7 −7"]
  })
}

test "the longest reason fits a phone, even with no spaces" {
  play(() => {
    league = new_league()
    league.bo.send(
      forfeiting(league.bo, league.game, :home, reason: ForfeitReason("x".repeat(500)))
    )
    tab = game_tab(league.ann, league.game)
    tab.resize(390, 800)
    expect not tab.overflows_horizontally(css("html"))
  })
}

test "a forfeited game is coming up until its start, and then heads the latest games" {
  play(() => {
    league = new_league()
    League { office, otters, herons, .. } = league
    league.hand_in_both([5, 2], [5, 2])
    _ = league.schedule(herons, otters, "03-08T18:00")
    (against, badge) = each((Against.home, "Forfeit"), (Against.both, "Double forfeit"))
    office.send(forfeiting(office, league.schedule(otters, herons, "03-01T09:10"), against))
    yesterday: Text = "Feb 28 · 6:00 PM · Mill Park Final"
    today: Text = "Mar 1 · 9:10 AM · Mill Park {badge}"
    next_week: Text = "Mar 8 · 6:00 PM · Mill Park Upcoming"

    tab = league.ann.open_tab("/")
    wait(9m)
    expect games_under(tab, "played") == [yesterday]
    expect games_under(tab, "upcoming") == [today, next_week]
    wait(1m + 5s)
    expect games_under(tab, "played") == [today, yesterday]
    expect games_under(tab, "upcoming") == [next_week]
  })
}
