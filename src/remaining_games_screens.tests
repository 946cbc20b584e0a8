// Scenes that forfeit a team's remaining games from the Teams screen.
import calls { Edit }
import test_tabs { BrowserTab, css }
import server/scenarios { TestClient, becomes_true, kill, start, wait }
import ./helpers/league {
  League, details, forfeited_in, hand_in, moment, new_game, three_teams_with_no_games,
}
import ./helpers/requests { forfeiting, forfeiting_all, lifting, moving, striking }
import ./helpers/screens { game_tab, games_under, read_all, standings_in }
import ./main { play }
import ./people { invited }
import ./schedule { Slot }
import ./teams

with scenarios, test_tabs

fn open_question(tab: BrowserTab) {
  tab.click("Options for Herons")
  tab.click("Forfeit remaining games")
}

// The question is open, with a reason typed.
fn asking(commissioner: TestClient) -> BrowserTab {
  tab = commissioner.open_tab("/league")
  open_question(tab)
  tab.type("Why", "Left the league.")
  tab
}

fn listed_in(tab: BrowserTab) -> List<Text> { read_all(tab, "[aria-label='Games to forfeit'] li") }

const first_row = "Against Otters Monday, March 8, 2027 · 6:00 PM · Mill Park"
const newts_row = "Against Newts Monday, March 15, 2027 · 6:00 PM · Mill Park"
const last_row = "Against Otters Monday, March 22, 2027 · 6:00 PM · Mill Park"

test "a commissioner forfeits a team's three games with one reason, and it lasts a restart" {
  play(() => {
    three = three_teams_with_no_games()
    (league, games) = (three.league, three.schedule_four())
    tab = asking(league.office)
    expect listed_in(tab) == [first_row, newts_row, last_row]
    tab.click("Forfeit games")
    expect tab.is_visible("Herons forfeited 3 games.") and tab.count(css("dialog[open]")) == 0
    if each(false, true) {
      kill()
      start([])
    }

    expect standings_in(league) == [
      "1 Otters 2 0 0 1.000 – 0 14 0 +14",
      "2 Newts 1 0 0 1.000 0.5 0 7 0 +7",
      "3 Herons 0 3 0 .000 2.5 3 0 21 −21",
    ]
    for id in games.of_herons() {
      expect read_all(game_tab(three.cy, id), ".alert p")
        == ["Commissioner recorded it on Mar 1, 2027, 9:00 AM: Left the league."]
    }

    expect details(league.ann, games.other).summary.stage is :upcoming
    expect read_all(league.office.open_tab("/league"), ".scorers li") == ["bo", "cy", "ann"]
  })
}

test "the question leaves out games that have the team's book, or are struck or forfeited" {
  play(() => {
    three = three_teams_with_no_games()
    league = three.league
    League { office, ann, bo, otters, herons, .. } = league
    won = league.schedule(herons, otters, "02-15T18:00")
    for scorer in [copy bo, copy ann] { hand_in(scorer, won, [5, 2]) }
    ours_in = league.schedule(herons, three.newts, "02-22T18:00")
    hand_in(bo, ours_in, [3, 1])
    hand_in(three.cy, league.schedule(three.newts, herons, "02-23T18:00"), [4, 0])
    struck = league.schedule(herons, three.newts, "02-24T18:00")
    hand_in(three.cy, struck, [0, 6])
    office.send(striking(office, struck))
    ann.send(forfeiting(ann, league.schedule(otters, herons, "03-08T18:00"), :away))
    _ = league.schedule(herons, otters, "03-22T18:00")

    tab = asking(office)
    expect listed_in(tab)
      == ["Against Newts Tuesday, February 23, 2027 · 6:00 PM · Mill Park One book in", last_row]
    tab.click("Forfeit games")
    expect standings_in(league) == [
      "1 Newts 1 0 0 1.000 – 0 7 0 +7 1 book overdue",
      "2 Herons 2 2 0 .500 0.5 2 12 16 −4",
      "3 Otters 1 2 0 .333 1 1 9 12 −3",
    ]
    hand_in(three.cy, ours_in, [3, 1])
  })
}

test "nothing is forfeited without a good reason, or if the question is canceled" {
  play(() => {
    three = three_teams_with_no_games()
    (league, games) = (three.league, three.schedule_four())
    tab = asking(league.office)
    for reason in ["  ", "é".repeat(501)] {
      tab.type("Why", reason)
      tab.click("Forfeit games")
      expect tab.is_visible("Give a reason, in up to 500 characters.")
    }

    tab.type("Why", "Left the league.")
    tab.click("Cancel")
    expect forfeited_in(league).is_empty()

    open_question(tab)
    tab.type("Why", "é".repeat(500))
    tab.click("Forfeit games")
    expect details(league.ann, games.last).forfeited?.reason == "é".repeat(500)
  })
}

test "the team's own scorer isn't offered it" {
  play(() => {
    tab = three_teams_with_no_games().league.bo.open_tab("/")
    expect read_all(tab, "nav a") == ["Standings", "Games"]
    tab.visit("/league")
    expect not tab.is_visible("Options for Herons")
  })
}

type Meanwhile = moved | added | forfeited

test "a change to the list stops the commissioner, who can then look again and confirm" {
  play(() => {
    (three, (di, _)) = (three_teams_with_no_games(), invited("di", :commissioner))
    (league, games) = (three.league, three.schedule_four())
    tab = asking(league.office)
    now_listed: List<Text> = match each(Meanwhile.all) {
      :moved => {
        _ = di.send(moving(di, games.against_newts, Slot {
          starts: moment("03-29T18:00"),
          field: "",
        }))

        [first_row, last_row, "Against Newts Monday, March 29, 2027 · 6:00 PM"]
      }
      :added => {
        _ = di.send(Server.schedule.add(new_game(league.herons, three.newts, "03-29T18:00")))
        [
          first_row,
          newts_row,
          last_row,
          "Against Newts Monday, March 29, 2027 · 6:00 PM · Mill Park",
        ]
      }
      :forfeited => {
        league.ann.send(forfeiting(league.ann, games.first, :home))
        [newts_row, last_row]
      }
    }

    earlier = forfeited_in(league)
    if each(false, true) { wait(5s) }  // The page has heard of the change, or else it hasn't.
    tab.click("Forfeit games")
    expect forfeited_in(league) == earlier and tab.count(css("dialog [role=alert]")) == 1
    expect becomes_true(5s, () => listed_in(tab) == now_listed)

    wait(1s)
    tab.click("Forfeit games")
    expect forfeited_in(league).size == earlier.size + now_listed.size
  })
}

test "a move of another team's game, or a new name, doesn't stop the commissioner" {
  play(() => {
    (three, (di, _)) = (three_teams_with_no_games(), invited("di", :commissioner))
    (league, games) = (three.league, three.schedule_four())
    tab = asking(league.office)
    _ = di.send(moving(di, games.other, Slot { starts: moment("03-29T18:00"), field: "" }))
    (id, name) = each((copy league.herons, "Herons"), (copy league.otters, "Otters"))
    _ = di.send(Server.teams.rename(id, Edit.of(teams.TeamName(name), "Voles")))
    if each(false, true) { wait(5s) }
    tab.click("Forfeit games")
    expect forfeited_in(league) == games.of_herons()
  })
}

test "there's then nothing to confirm, until one of the forfeits is lifted" {
  play(() => {
    three = three_teams_with_no_games()
    (league, games) = (three.league, three.schedule_four())
    tab = asking(league.office)
    tab.click("Forfeit games")
    open_question(tab)
    expect tab.is_visible("There are no games to forfeit.")
    expect read_all(tab, "dialog form :is(button, textarea, li)") == ["Cancel"]
    tab.click("Cancel")

    league.office.send(lifting(league.office, games.against_newts))
    expect details(league.ann, games.against_newts).summary.stage is :upcoming
    expect standings_in(league)[2] == "3 Herons 0 2 0 .000 2 2 0 14 −14"
    open_question(tab)
    expect listed_in(tab) == [newts_row]
    tab.type("Why", "Left the league.")
    tab.click("Forfeit games")
    expect forfeited_in(league) == games.of_herons()
  })
}

test "a commissioner who scores for an opponent is told which games take another" {
  play(() => {
    three = three_teams_with_no_games()
    (league, games) = (three.league, three.schedule_four())
    _ = league.office.send(Server.people.set_role(league.ann_id, :commissioner))
    tab = asking(league.ann)
    expect listed_in(tab) == [newts_row]
    expect read_all(tab, "[aria-label='Games left out'] li") == [first_row, last_row]
    tab.click("Forfeit games")
    expect forfeited_in(league) == [games.against_newts]

    open_question(tab)
    expect tab.has_text(css("dialog[open]"), "it takes another commissioner")
    expect read_all(tab, "dialog form :is(button, textarea)") == ["Cancel"]
  })
}

test "there's nothing to confirm until the list has come" {
  play(() => {
    three = three_teams_with_no_games()
    (league, games) = (three.league, three.schedule_four())
    tab = league.office.open_tab("/league")
    tab.set_network(:offline)
    open_question(tab)
    expect read_all(tab, "dialog form :is(p, button)") == ["Looking for their games…", "Cancel"]
    tab.set_network(:ok)
    expect becomes_true(30s, () => listed_in(tab).size == 3)
    tab.type("Why", "Left the league.")
    tab.click("Forfeit games")
    expect forfeited_in(league) == games.of_herons()
  })
}

test "if the reply is lost, the games are forfeited once and the commissioner is told so" {
  play(() => {
    three = three_teams_with_no_games()
    (league, games) = (three.league, three.schedule_four())
    tab = asking(league.office)
    tab.set_network(:lost_reply(1))
    tab.click("Forfeit games")
    expect becomes_true(30s, () => tab.is_visible("Herons forfeited 3 games."))
    expect forfeited_in(league) == games.of_herons()
  })
}

test "six forfeits to come leave yesterday's game among the latest" {
  play(() => {
    three = three_teams_with_no_games()
    league = three.league
    yesterday = league.schedule(league.otters, three.newts, "02-28T18:00")
    for scorer in [copy league.ann, copy three.cy] { hand_in(scorer, yesterday, [5, 2]) }
    for day in ["03-01", "03-08", "03-15", "03-22", "03-29", "04-05"] {
      _ = league.schedule(league.herons, league.otters, "{day}T18:00")
    }

    league.office.send(forfeiting_all(league.office, league.herons))
    result: Text = "Feb 28 · 6:00 PM · Mill Park Final"
    forfeits =
      ["Mar 1", "Mar 8", "Mar 15", "Mar 22"].map(day => "{day} · 6:00 PM · Mill Park Forfeit")
    for started in 0..=1 {
      if started == 1 { wait(9h) }
      tab = league.ann.open_tab("/")
      expect games_under(tab, "played") == forfeits[..started] + [copy result]
      expect games_under(tab, "upcoming") == forfeits[started..started + 3]
      tab.visit("/games?show=played")
      expect read_all(tab, ".game-card .badge") == ["Final"] + List<Text>.filled(6, "Forfeit")
      tab.close()
    }
  })
}
