import test_tabs { css }
import server/scenarios { becomes_true, move_clock, wait }
import ./disputes
import ./helpers/league {
  ThreeTeams, Upcoming, details, disputed_league, hand_in, new_league, three_teams_with_no_games,
}
import ./helpers/requests { handing_in, restoring, striking }
import ./helpers/screens { choose_from_game_menu, game_tab, read_all, table_in }
import ./main { play }
import ./notes
import ./people

with scenarios

test "a struck game leaves the standings until it's restored" with test_tabs {
  play(() => {
    league = new_league()
    league.hand_in_both([5, 2], [5, 2])
    tab = game_tab(league.office, league.game)
    choose_from_game_menu(tab, "Strike from the standings")
    tab.type("Why", "Both books are from last week.")
    tab.click("Strike game")

    seen_by_ann = game_tab(league.ann, league.game)
    expect seen_by_ann.has_text(css(".alert"), "Both books are from last week.")
    expect not seen_by_ann.is_visible("Restore") and not seen_by_ann.is_visible("Otters win, 5–2")
    seen_by_ann.click("Standings")
    expect table_in(seen_by_ann) == ["1 Herons 0 0 0 – – 0 0 0 0", "1 Otters 0 0 0 – – 0 0 0 0"]

    tab.click("Restore")
    tab.click("Restore game")
    tab.click("Standings")
    expect table_in(tab) == ["1 Otters 1 0 0 1.000 – 0 5 2 +3", "2 Herons 0 1 0 .000 1 0 2 5 −3"]
  })
}

test "a strike needs a book, and a reason that isn't blank or too long" with test_tabs {
  play(() => {
    league = new_league()
    expect league.office.send(striking(league.office, league.game)) fails e
      and e.message == "This game has no books, so remove it instead."

    hand_in(league.ann, league.game, [6, 3])
    tab = game_tab(league.office, league.game)
    choose_from_game_menu(tab, "Strike from the standings")
    expect tab.is_focused("Why")
    for reason in ["  ", "x".repeat(501)] {
      tab.type("Why", reason)
      tab.click("Strike game")
      expect tab.is_visible("Give a reason, in up to 500 characters.")
      expect details(league.ann, league.game).struck is none
    }
  })
}

test "a strike's reason wraps inside its notice on a phone" with test_tabs {
  play(() => {
    league = new_league()
    league.hand_in_both([6, 3], [6, 3])
    link = "https://docs.example.com/document/d/1BxiMVs0XRA5nFMdKvBdBZjgmUUqptlbs74OgvE2upms/edit"
    reason = StrikeReason(each("Ineligible player, see {link}", "x".repeat(500)))
    league.office.send(striking(league.office, league.game, reason))

    tab = game_tab(league.ann, league.game)
    tab.resize(390, 800)
    expect tab.texts(css(".alert q")) == [Text(reason)]
    expect not tab.overflows_horizontally(css("html, .alert, .alert p"))
  })
}

test "nothing is settled or noted in a struck game" {
  play(() => {
    league = disputed_league()
    league.office.send(striking(league.office, league.game))
    expect details(league.ann, league.game).opened?.my_side is none
    expect details(league.office, league.game).opened?.may_rule == false
    expect league.ann.send(Server.disputes.concede(league.game, 0, 2)) fails e
      and e.message == "This game has been struck from the standings."
    expect league.office.send(Server.disputes.rule(league.game, 0, 2, "")) fails e
      and e.message == "This game has been struck from the standings."
    for writer in [copy league.ann, copy league.office] {
      expect writer.send(Server.notes.add(league.game, 0, "I saw it.")) fails e
        and e.message == "This game has been struck from the standings."
    }
  })
}

test "a struck game takes no second book, and its first stays sealed" {
  play(() => {
    league = new_league()
    hand_in(league.ann, league.game, [5, 2])
    second_book = handing_in(league.bo, league.game, [5, 2])
    league.office.send(striking(league.office, league.game))
    expect league.bo.send(second_book) fails e
      and e.message == "This game has been struck from the standings."
    expect details(league.bo, league.game).sealed?.line is none
  })
}

test "a game is struck once, and shows who struck it" {
  play(() => {
    (league, (cy, _)) = (disputed_league(), people.invited("cy", :commissioner))
    cy.send(striking(league.office, league.game))
    expect league.office.send(striking(league.office, league.game)) fails e
      and e.message == "This game has been struck from the standings."
    expect details(league.ann, league.game).struck?.name == "cy"
  })
}

test "a struck game can be scheduled again for the same time, but then can't be restored as well" {
  play(() => {
    league = disputed_league()
    league.office.send(striking(league.office, league.game))
    _ = league.schedule(league.otters, league.herons, "02-28T18:00")
    expect league.office.send(restoring(league.office, league.game)) fails e
      and e.message.contains("already a game")
  })
}

test "a screen that's behind can't strike a game that has moved on, or undo a later strike" {
  play(() => {
    league = disputed_league()
    early_strike = striking(league.office, league.game)
    league.bo.send(Server.disputes.concede(league.game, 0, 6))
    expect league.office.send(early_strike) fails e and e.code == "changed_elsewhere"

    league.office.send(striking(league.office, league.game))
    early_restore = restoring(league.office, league.game)
    league.office.send(early_restore)
    wait(1m)
    league.office.send(striking(league.office, league.game))
    expect league.office.send(early_restore) fails e and e.code == "changed_elsewhere"
  })
}

test "a scorer can't strike or restore their own game, even as a commissioner" {
  play(() => {
    league = disputed_league()
    if each(false, true) {
      _ = league.office.send(Server.people.set_role(league.bo_id, :commissioner))
    }

    expect not details(league.bo, league.game).may_strike
    expect league.bo.send(striking(league.office, league.game)) fails e and e.kind is :forbidden
    league.office.send(striking(league.office, league.game))
    expect not details(league.bo, league.game).may_restore
    expect league.bo.send(restoring(league.office, league.game)) fails e and e.kind is :forbidden
  })
}

test "a commissioner is warned before restoring a game that may have been replayed" with test_tabs {
  play(() => {
    move_clock(24h * 90)
    ThreeTeams { league, newts, cy } = three_teams_with_no_games()
    sides = [(league.otters, league.ann), (league.herons, league.bo), (newts, cy)]
    var ids = List<Text>()
    for (away, home, day) in [(0, 1, "01"), (1, 0, "08"), (0, 1, "15"), (0, 2, "22")] {
      id = league.schedule(sides[away].0, sides[home].0, "05-{day}T18:00")
      for side in [away, home] { hand_in(sides[side].1, id, [5, 2]) }
      ids.push(id)
    }

    for i in [0, 2] { league.office.send(striking(league.office, ids[i])) }
    tab = game_tab(league.office, ids[0])
    tab.click("Restore")
    expect details(league.ann, ids[0]).summary.stage is :struck
    expect read_all(tab, "dialog .game-card small") == ["May 8 · 6:00 PM · Mill Park"]
    expect read_all(tab, "dialog :is(.team-name, .runs, .badge)")
      == ["Herons", "5", "Otters", "2", "Final"]
    expect tab.has_text(css("dialog"), "If one of them replaced this game, both will count.")
    tab.click("Cancel")
    expect details(league.ann, ids[0]).summary.stage is :struck

    tab.click("Restore")
    tab.click("Restore game")
    tab.click("Standings")
    expect table_in(tab)[..2]
      == ["1 Otters 2 1 0 .667 – 0 12 9 +3", "2 Herons 1 1 0 .500 0.5 0 7 7 0"]
  })
}

test "Restore waits for its list, keeps it up to date, and shows a refusal" with test_tabs {
  play(() => {
    league = disputed_league()
    league.office.send(striking(league.office, league.game))
    tab = game_tab(league.office, league.game)
    tab.set_network(:offline)
    tab.click("Restore")
    expect tab.is_disabled("Restore game") and not tab.has_text(css("dialog"), "no other game")
    tab.set_network(:ok)
    expect becomes_true(30s, () => tab.has_text(css("dialog"), "no other game"))

    _ = league.schedule(league.herons, league.otters, "03-08T18:00")
    _ = league.schedule(league.otters, league.herons, "02-28T18:00")
    expect becomes_true(30s, () => read_all(tab, "dialog .badge") == ["No books in", "Upcoming"])
    wait(1s)
    tab.click("Restore game")
    expect tab.has_text(css("dialog"), "There's already a game for Otters at that time.")
  })
}

// The Otters are 0, the Herons 1 and the Newts 2.
table Pairing      | away: Int | home: Int {
  otters_at_herons | 0         | 1
  herons_at_otters | 1         | 0
  otters_at_newts  | 0         | 2
  newts_at_herons  | 2         | 1
}

type Progress = no_books | one_book | agreed | won | too_close | struck
data OtherGame { pairing: Pairing, progress: Progress }
type OtherGames = List<OtherGame> where it.size <= 5

// They're out of order, and on both sides of the game that's restored.
const other_days = [20, 12, 25, 10, 16]

test "Restore lists the two teams' other games that aren't struck, as the list of games has them" (
  others: OtherGames,
) with test_tabs {
  set_time_limit(2m)
  play(() => {
    ThreeTeams { league, newts, cy } = three_teams_with_no_games()
    sides = [(league.otters, league.ann), (league.herons, league.bo), (newts, cy)]
    restored = league.schedule(league.otters, league.herons, "02-15T18:00")
    hand_in(league.ann, restored, [5, 2])
    league.office.send(striking(league.office, restored))

    var expected = List<(Int, Text)>()
    for i, other in others {
      (away, home) = (sides[other.pairing.away], sides[other.pairing.home])
      id = league.schedule(away.0, home.0, "02-{other_days[i]}T18:00")
      if other.progress is not :no_books { hand_in(away.1, id, [5, 2]) }
      match other.progress {
        :no_books | :one_book => {}
        :agreed => hand_in(home.1, id, [5, 2])
        :won => hand_in(home.1, id, [4, 2])
        :too_close => hand_in(home.1, id, [1, 2])
        :struck => league.office.send(striking(league.office, id))
      }

      if other.pairing is :otters_at_herons | :herons_at_otters and other.progress is not :struck {
        expected.push((other_days[i], id))
      }
    }

    tab = league.office.open_tab("/games")
    var cards = List<Text>()
    for (day, id) in expected.sorted() {
      card = read_all(tab, ".game-card[href='/games/{id}']").join("")
      cards.push(card.replace("6:00", "Feb {day} · 6:00"))
    }

    tab.visit("/games/{restored}")
    tab.click("Restore")
    expect details(league.ann, restored).summary.stage is :struck
    expect read_all(tab, "dialog .game-card") == cards
    expect tab.has_text(css("dialog"), "both will count") != cards.is_empty()
    expect tab.has_text(css("dialog"), "There's no other game") == cards.is_empty()
  })
}
