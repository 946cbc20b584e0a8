import test_tabs { css, open_blank_tab }
import server/scenarios
import ./account { commissioner, sign_in_by_form }
import ./helpers/league { Upcoming, details, moment, new_game, new_league }
import ./helpers/requests { moving, removing }
import ./helpers/screens { choose_from_game_menu }
import ./main { play }
import ./teams { NamedTeam }

with scenarios

test "a commissioner schedules a game, moves it and removes it" with test_tabs {
  play(() => {
    tab = new_league().office.open_tab("/games")
    tab.click("Add a game")
    tab.type("Away team", "Herons")
    tab.type("Home team", "Otters")
    tab.type("Starts", "2027-03-06T14:30")
    tab.type("Field", "Quarry Road")
    tab.click("Add game")
    expect tab.texts(css("h1")) == ["Herons at Otters"]
    expect tab.is_visible("Saturday, March 6, 2027 · 2:30 PM · Quarry Road")

    choose_from_game_menu(tab, "Move")
    tab.type("Starts", "2027-03-07T10:00")
    tab.click("Save")
    expect tab.is_visible("Sunday, March 7, 2027 · 10:00 AM · Quarry Road")

    choose_from_game_menu(tab, "Remove")
    tab.click("Remove game")
    expect tab.address() == "/games" and tab.count(css(".game-card")) == 1
  })
}

test "a season has a round each week, at the same local time when the clocks change"
    with test_tabs {
  play(() => {
    office = commissioner()
    for name in ["Ants", "Bats", "Cats", "Dogs"] { _ = office.send(Server.teams.add(name)) }
    tab = open_blank_tab()
    tab.set_time_zone("America/New_York")
    tab.visit("/games")
    sign_in_by_form(tab, "admin", "a-password")
    tab.click("Schedule a season")
    tab.type("Opening day", "2027-03-06")
    expect tab.is_visible("That's 6 games over 3 weeks.")
    tab.click("Add games")

    starts = office.send(Server.games.list()).map(game => game.fixture.starts)
    in_utc = [
      "03-06T23:00", "03-07T00:15", "03-13T23:00", "03-14T00:15", "03-20T22:00", "03-20T23:15",
    ]
    expect starts == in_utc.map(when => moment(when))
    expect tab.texts(css(".day h2")) == ["6", "13", "20"].map(day => "Saturday, March {day}, 2027")

    tab.click("Schedule a season")
    tab.type("Opening day", "2027-02-27")
    tab.click("Add games")
    expect tab.has_text(css("dialog"), "There's already a game for")
    expect office.send(Server.games.list()).size == 6
  })
}

test "a league of twenty can schedule its whole season, home and away" with test_tabs {
  set_time_limit(2m)
  play(() => {
    office = commissioner()
    for number in 1..=20 { _ = office.send(Server.teams.add("Team {number}")) }
    tab = office.open_tab("/games")
    tab.click("Schedule a season")
    tab.type("Opening day", "2027-03-06")
    tab.click("Play twice, home and away")
    expect tab.is_visible("That's 380 games over 38 weeks.")
    tab.click("Add games")
    expect tab.count(css(".game-card")) == 380
  })
}

test "the first screen has the latest games from the newest, and the next from the soonest"
    with test_tabs {
  play(() => {
    league = new_league()
    for day in ["03-20", "02-14", "03-06"] {
      _ = league.schedule(league.otters, league.herons, "{day}T18:00")
    }

    days = league.ann.open_tab("/")
      .texts(css(".game-card small"))
      .map(text => Text(text.cut_text(" · ").0))
    expect days == ["Feb 28", "Feb 14", "Mar 6", "Mar 20"]
  })
}

test "the schedule is in order of time, and can be narrowed" with test_tabs {
  play(() => {
    league = new_league()
    voles = league.office.send(Server.teams.add("Voles"))
    _ = league.schedule(voles, league.otters, "03-08T18:00")
    _ = league.schedule(league.herons, voles, "02-21T18:00")

    tab = league.ann.open_tab("/games")
    names = css(".game-card .team-name")
    expect tab.texts(names) == ["Herons", "Voles", "Otters", "Herons", "Voles", "Otters"]
    expect not tab.is_visible("Add a game")
    tab.type("Team", "Voles")
    expect tab.texts(names) == ["Herons", "Voles", "Voles", "Otters"]
    tab.click("Played")
    expect tab.texts(names) == ["Herons", "Voles"]
    tab.click("Upcoming")
    expect tab.texts(names) == ["Voles", "Otters"]
    tab.type("Team", "Herons")
    expect tab.is_visible("No games match.")
  })
}

test "a team can't play itself, or two games at once, or leave while it has games" {
  play(() => {
    league = new_league()
    (office, otters, herons) = (copy league.office, copy league.otters, copy league.herons)
    expect office.send(Server.schedule.add(new_game(otters, otters, "03-08T18:00"))) fails e
      and e.message == "A team can't play itself."
    expect office.send(Server.schedule.add(new_game(herons, otters, "02-28T18:00"))) fails e
      and e.message == "There's already a game for Herons at that time."
    expect office.send(Server.schedule.add(new_game(herons, "gone", "03-08T18:00"))) fails e
      and e.kind is :not_found
    expect office.send(Server.teams.remove(Seen.of(NamedTeam {
      id: otters,
      name: "Otters",
    }))) fails e and e.message == "A team can't be removed while it has games."
  })
}

test "a game can't be moved onto another of its team's games" {
  play(() => {
    league = new_league()
    rematch = league.schedule(league.herons, league.otters, "03-08T18:00")
    clash = Slot { starts: moment("02-28T18:00"), field: "Mill Park" }
    expect league.office.send(moving(league.office, rematch, clash)) fails e
      and e.message == "There's already a game for Herons at that time."
  })
}

test "a scorer can't change the schedule" {
  play(() => {
    league = new_league()
    shown = details(league.ann, league.game)
    slot = Slot { starts: moment("02-28T18:00"), field: "Mill Park" }
    adding = Server.schedule.add(new_game(league.herons, league.otters, "03-08T18:00"))
    expect not shown.may_reschedule
    expect league.ann.send(Server.schedule.add_all([])) fails e and e.kind is :forbidden
    expect league.ann.send(adding) fails e and e.kind is :forbidden
    expect league.ann.send(moving(league.ann, league.game, slot)) fails e and e.kind is :forbidden
    expect league.ann.send(removing(league.ann, league.game)) fails e and e.kind is :forbidden
  })
}
