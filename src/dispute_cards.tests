// Scenes in which a dispute is settled through the page.
import test_tabs { BrowserTab, css }
import server/scenarios { becomes_true, wait }
import ../share/line_score { Runs }
import ./account { joined }
import ./disputes
import ./helpers/league { League, details, disputed_league, new_league }
import ./helpers/screens { board, game_tab, read_all }
import ./main { play }

with scenarios, test_tabs

test "a concession decides the game, and a ruling then makes it final" {
  play(() => {
    league = disputed_league()
    (bo, office) = (game_tab(league.bo, league.game), game_tab(league.office, league.game))
    expect read_all(bo, ".dispute h3") == ["top of the 1st", "bottom of the 2nd"]
    expect read_all(bo, ".dispute hgroup p") == ["Otters batting", "Herons batting"]
    expect read_all(bo, ".dispute:first-child dt") == ["Otters book", "Herons book"]
    expect read_all(bo, ".dispute dd") == ["6", "2", "0", "1"]
    expect read_all(bo, ".dispute:has(.badge) h3") == ["top of the 1st"]

    bo.click("Concede the top of the 1st")
    expect bo.is_visible("Concede the top of the 1st at 6 runs?")
    expect bo.has_text(css("dialog"), "That gives Otters the win, though the runs still wait.")
    bo.click("Concede")
    expect board(bo) == ["Otters 6 1 7", "Herons 3 0 1 3 or 4"]
    expect becomes_true(3s, () => office.is_visible("Otters win, whatever is settled"))
    expect office.has_text(css(".outcome"), "bo conceded for Herons")

    wait(1s)
    office.click("Rule on the bottom of the 2nd")
    office.type("Runs scored", "0, as in the Otters book")
    office.type("Why", "The runner missed home.")
    expect office.has_text(css("dialog"), "That makes it final: Otters win, 7–3.")
    office.click("Make ruling")
    expect board(office) == ["Otters 6 1 7", "Herons 3 0 3"]
    expect office.is_visible("2 of 2 settled") and office.is_visible("The runner missed home.")
  })
}

test "a scorer can't win by conceding to the other book's typo" {
  play(() => {
    league = new_league()
    league.hand_in_both([1, 3, 0, 2], [11, 3, 0, 2])
    (scorer, worse, better, offer, rival, ending) = each(
      (copy league.ann, 1, 11, "1 run", "Herons", "Herons win, 5–1"),
      (copy league.bo, 11, 1, "11 runs", "Otters", "Otters win, 11–5"),
    )

    expect scorer.send(Server.disputes.concede(league.game, 0, Runs(better))) fails e
      and e.message == "You can only concede at {worse}, the number that's worse for your team."
    tab = game_tab(scorer, league.game)
    expect tab.is_visible("Too close to call") and tab.is_visible("Concede at {offer}")
    expect read_all(tab, ".giving-up") == [
      "If you concede, you give up the better number for your team: the {better} in the {rival} book.",
    ]

    tab.click("Concede the top of the 1st")
    expect tab.is_visible("Concede the top of the 1st at {offer}?")
    expect tab.has_text(css("dialog"), "That makes it final: {ending}.")
    tab.click("Concede")
    expect tab.is_visible(ending) and tab.count(css(".giving-up")) == 0
  })
}

test "in the bottom of an inning, the away team concedes at the higher number" {
  play(() => {
    league = new_league()
    league.hand_in_both([4, 5], [4, 2])
    (scorer, better, ending) =
      each((copy league.ann, 2, "Herons win, 5–4"), (copy league.bo, 5, "Otters win, 4–2"))
    expect scorer.send(Server.disputes.concede(league.game, 1, Runs(better))) fails e
      and e.kind is :invalid
    tab = game_tab(scorer, league.game)
    tab.click("Concede the bottom of the 1st")
    tab.click("Concede")
    expect tab.is_visible(ending)
  })
}

test "where each book favors its own team, a scorer concedes to the other book" {
  play(() => {
    league = new_league()
    league.hand_in_both([6, 3], [2, 3])
    (scorer, ending) =
      each((copy league.ann, "Herons win, 3–2"), (copy league.bo, "Otters win, 6–3"))
    tab = game_tab(scorer, league.game)
    expect tab.count(css(".giving-up")) == 0
    tab.click("Concede the top of the 1st")
    tab.click("Concede")
    expect tab.is_visible(ending)
  })
}

test "a ruling offers each number from one book's to the other's" {
  play(() => {
    league = disputed_league()
    tab = game_tab(league.office, league.game)
    tab.click("Rule on the top of the 1st")
    tab.type("Runs scored", "3")
    expect tab.count(css("option")) == 6
    expect tab.has_text(css("dialog"), "The game will still be too close to call.")
    tab.click("Make ruling")
    expect board(tab) == ["Otters 3 1 4", "Herons 3 0 1 3 or 4"]
  })
}

test "a ruling needs no reason, and refuses one that's too long" {
  play(() => {
    league = new_league()
    league.hand_in_both([9, 2, 1, 0], [8, 2, 1, 1])
    tab = game_tab(league.office, league.game)
    tab.click("Rule on the top of the 1st")
    expect tab.is_focused("Runs scored")
    tab.type("Runs scored", "8, as in the Herons book")
    expect tab.has_text(css("dialog"), "Otters win either way.")
    tab.type("Why", "x".repeat(501))
    tab.click("Make ruling")
    expect tab.is_visible("Keep it to 500 characters.")

    tab.type("Why", "")
    tab.click("Make ruling")
    expect read_all(tab, ".outcome :is(strong, q)") == ["Settled at 8 runs"]
    expect read_all(tab, ".scoreboard .total") == ["9", "2 or 3"]
  })
}

test "a fan sees the dispute, with nothing to press" {
  play(() => {
    league = disputed_league()
    tab = game_tab(joined("fan"), league.game)
    expect tab.count(css(".dispute")) == 2 and tab.count(css(".dispute button")) == 0
  })
}

test "of two scorers who concede at once, the second is told how it was settled" {
  play(() => {
    league = disputed_league()
    tab = game_tab(league.bo, league.game)
    tab.click("Concede the top of the 1st")
    tab.set_network(:late_request(2s))
    tab.click("Concede")
    league.ann.send(Server.disputes.concede(league.game, 0, 2))
    expect becomes_true(
      10s,
      () => tab.is_visible("The top of the 1st has already been settled at 2 runs."),
    )
    expect tab.has_text(css(".outcome"), "ann conceded for Otters")
  })
}

test "a concession whose reply is lost isn't refused when it's sent again" {
  play(() => {
    league = disputed_league()
    tab = game_tab(league.ann, league.game)
    tab.click("Concede the top of the 1st")
    tab.set_network(:lost_reply(1))
    tab.click("Concede")
    wait(45s)
    expect tab.is_visible("Settled at 2 runs") and not tab.has_text(css("body"), "already been")
  })
}

test "a scorer who was told that the game would stay too close to call doesn't concede it" {
  play(() => {
    league = new_league()
    league.hand_in_both([5, 4, 3, 0], [2, 4, 0, 0])
    tab = game_tab(league.ann, league.game)
    tab.click("Concede the top of the 2nd")
    league.office.send(Server.disputes.rule(league.game, 0, 3, ""))
    wait(10s)
    expect tab.has_text(css("dialog"), "The game will still be too close to call.")
    tab.click("Concede")

    expect details(league.ann, league.game).opened?.settled.size == 1
    expect tab.has_text(css("body"), "Another half-inning has been settled")
    tab.click("Concede the top of the 2nd")
    expect tab.has_text(css("dialog"), "That makes it final: Herons win, 4–3.")
    tab.click("Concede")
    expect tab.is_visible("2 of 2 settled")
  })
}

// The commissioner chooses 2 for the top of the 1st, and is told that it won't decide the game.
fn ruling_of_two(league: League) -> BrowserTab {
  tab = game_tab(league.office, league.game)
  tab.click("Rule on the top of the 1st")
  tab.type("Runs scored", "2, as in the Otters book")
  tab.type("Why", "Umpire's card.")
  expect tab.has_text(css("dialog"), "The game will still be too close to call.")
  tab
}

test "a ruling that was said to leave the game too close to call is stopped once if it wouldn't" {
  play(() => {
    league = new_league()
    league.hand_in_both([2, 0, 2, 3], [0, 0, 0, 3])
    tab = ruling_of_two(league)
    league.bo.send(Server.disputes.concede(league.game, 2, 2))
    wait(each(1s, 1m))
    tab.click("Make ruling")
    expect read_all(tab, ".verdict h2") == ["Too close to call"]
    expect tab.has_text(css("dialog"), "the game would now have a result")
    expect tab.has_text(css("dialog"), "That makes it final: Otters win, 4–3.")
    expect tab.value("Runs scored") == "2" and tab.value("Why") == "Umpire's card."

    tab.click("Make ruling")
    expect tab.is_visible("Otters win, 4–3") and tab.is_visible("Umpire's card.")
  })
}

test "a press that's lost, or the first half of a double click, doesn't use up the stop" {
  play(() => {
    league = new_league()
    league.hand_in_both([2, 0, 2, 3], [0, 0, 0, 3])
    tab = ruling_of_two(league)
    league.bo.send(Server.disputes.concede(league.game, 2, 2))
    wait(1s)
    if each(false, true) {
      tab.set_network(:offline)
      tab.click("Make ruling")
      wait(1m)
      tab.set_network(:ok)
      wait(1m)
    }

    tab.double_click("Make ruling")
    expect read_all(tab, ".verdict h2") == ["Too close to call"]
    expect tab.has_text(css("dialog"), "the game would now have a result")
  })
}

test "a number that was chosen before a reload or Back has to be chosen again" {
  play(() => {
    league = new_league()
    league.hand_in_both([2, 0, 2, 3], [0, 0, 0, 3])
    tab = ruling_of_two(league)
    league.bo.send(Server.disputes.concede(league.game, 2, 2))
    if each(false, true) {
      tab.reload()
    } else {
      tab.visit("/")
      tab.back()
    }

    wait(1s)
    tab.click("Rule on the top of the 1st")
    expect tab.value("Runs scored") == ""
  })
}

test "choosing another number counts as looking again" {
  play(() => {
    league = new_league()
    league.hand_in_both([2, 0, 2, 3], [0, 0, 0, 3])
    tab = ruling_of_two(league)
    league.bo.send(Server.disputes.concede(league.game, 2, 2))
    wait(1s)
    tab.type("Runs scored", "1")
    expect tab.has_text(css("dialog"), "That makes it final: A tie, 3–3.")
    tab.click("Make ruling")
    expect tab.is_visible("A tie, 3–3")
  })
}

test "a concession that leaves a ruling as it was said to be doesn't stop it" {
  play(() => {
    league = new_league()
    league.hand_in_both([2, 0, 2, 3, 1, 0], [0, 0, 0, 3, 0, 0])
    tab = ruling_of_two(league)
    league.ann.send(Server.disputes.concede(league.game, 4, 0))
    wait(1s)
    tab.click("Make ruling")
    expect tab.is_visible("2 of 3 settled") and tab.is_visible("Too close to call")
    expect read_all(tab, ".verdict .runs") == ["2 to 4", "3"]
  })
}

// With so few runs, one half-inning often decides a game.
type FewRuns = Int where 0 <= it <= 2

// Asks to settle the top of the 1st at `runs`, and returns what the page says that will do.
fn propose(tab: BrowserTab, is_ruling: Bool, runs: Int) -> Text {
  if not is_ruling {
    tab.click("Concede the top of the 1st")
  } else if not tab.is_visible("Make ruling") {
    tab.click("Rule on the top of the 1st")
    tab.type("Runs scored", "{runs}, as in the Herons book")
  }

  read_all(tab, "dialog").join(" ")
}

// Whether what a dialog said of the result is borne out by the game's headline.
fn is_borne_out(forecast: Str, headline: Str) -> Bool {
  if forecast.contains("too close to call") { return headline == "Too close to call" }
  if forecast.contains("A tie") { return headline.starts_with("A tie") }
  ["Otters", "Herons"].any(team => {
    headline.starts_with("{team} win")
      and (forecast.contains("{team} win") or forecast.contains("gives {team} the win"))
  })
}

test "a concession or a ruling does what its dialog said, whatever is settled meanwhile" (
  is_ruling: Bool,
  hears_before_press: Bool,
  conceded: FewRuns,
  herons_runs: FewRuns,
  ruled_meanwhile: FewRuns,
  last_gap: FewRuns,
) {
  set_time_limit(2m)
  play(() => {
    league = new_league()
    league.hand_in_both(
      [3, Runs(herons_runs), 0, 2, 0],
      [Runs(conceded), Runs(herons_runs), 2, 2, Runs(last_gap)],
    )
    tab = game_tab(if is_ruling { copy league.office } else { copy league.ann }, league.game)
    accept = if is_ruling { "Make ruling" } else { "Concede" }

    first_forecast = propose(tab, is_ruling, conceded)
    if not hears_before_press {
      tab.set_network(:late_request(2s))
      tab.click(accept)
    }

    league.office.send(Server.disputes.rule(league.game, 2, Runs(ruled_meanwhile), ""))
    wait(10s)
    tab.set_network(:ok)
    if hears_before_press { tab.click(accept) }

    // If it was stopped, they look again, and then it goes through.
    was_stopped = tab.count(css(".outcome")) == 1
    forecast = if was_stopped { propose(tab, is_ruling, conceded) } else { copy first_forecast }
    if was_stopped { tab.click(accept) }
    headline = read_all(tab, ".verdict h2").join(" ")
    expect tab.count(css(".outcome")) == 2 and is_borne_out(forecast, headline)
    expect was_stopped == not is_borne_out(first_forecast, headline)
  })
}
