import test_tabs { css }
import server/scenarios
import ./league { details, moment, new_game, new_league }
import ./main { play }
import ./teams { NamedTeam }

with scenarios

test "a commissioner schedules a game, moves it and removes it" with test_tabs {
  play(() => {
    tab = new_league().office.open_tab("/games")
    tab.click("Add a game")
    tab.type("Away team", "Herons")
    tab.type("Home team", "Otters")
    tab.type("Starts", "2027-03-06T14:30")
    tab.type("Field", "Quarry Road")
    tab.click("Add game")
    expect tab.texts(css("h1")) == ["Herons at Otters"]
    expect tab.is_visible("Saturday, March 6, 2027 · 2:30 PM · Quarry Road")

    tab.click("Game options")
    tab.click("Move")
    tab.type("Starts", "2027-03-07T10:00")
    tab.click("Save")
    expect tab.is_visible("Sunday, March 7, 2027 · 10:00 AM · Quarry Road")

    tab.click("Game options")
    tab.click("Remove")
    tab.click("Remove game")
    expect tab.address() == "/games" and tab.count(css(".game-card")) == 1
  })
}

test "the schedule is in order of time, and can be narrowed" with test_tabs {
  play(() => {
    league = new_league()
    voles = league.office.send(Server.teams.add("Voles"))
    _ = league.schedule(voles, league.otters, "03-08T18:00")
    _ = league.schedule(league.herons, voles, "02-21T18:00")

    tab = league.ann.open_tab("/games")
    names = css(".game-card .team-name")
    expect tab.texts(names) == ["Herons", "Voles", "Otters", "Herons", "Voles", "Otters"]
    expect not tab.is_visible("Add a game")
    tab.type("Team", "Voles")
    expect tab.texts(names) == ["Herons", "Voles", "Voles", "Otters"]
    tab.click("Upcoming")
    expect tab.texts(names) == ["Voles", "Otters"]
    tab.type("Team", "Herons")
    expect tab.is_visible("No games match.")
  })
}

test "a team can't play itself, or two games at once, or leave while it has games" {
  play(() => {
    league = new_league()
    (office, otters, herons) = (copy league.office, copy league.otters, copy league.herons)
    expect office.send(Server.schedule.add(new_game(otters, otters, "03-08T18:00"))) fails e
      and e.message == "A team can't play itself."
    expect office.send(Server.schedule.add(new_game(herons, otters, "02-28T18:00"))) fails e
      and e.message == "There's already a game for Herons at that time."
    expect office.send(Server.schedule.add(new_game(herons, "gone", "03-08T18:00"))) fails e
      and e.kind is :not_found
    expect office.send(Server.teams.remove(Seen.of(NamedTeam {
      id: otters,
      name: "Otters",
    }))) fails e and e.message == "A team can't be removed while it has games."
  })
}

test "a scorer can't change the schedule" {
  play(() => {
    league = new_league()
    shown = details(league.ann, league.game)
    slot = Slot { starts: moment("02-28T18:00"), field: "Mill Park" }
    adding = Server.schedule.add(new_game(league.herons, league.otters, "03-08T18:00"))
    expect not shown.may_reschedule
    expect league.ann.send(adding) fails e and e.kind is :forbidden
    expect league.ann.send(Server.schedule.move(league.game, Edit.of(slot, slot))) fails e
      and e.kind is :forbidden
    expect league.ann.send(Server.schedule.remove(Seen.of(shown.summary.fixture))) fails e
      and e.kind is :forbidden
  })
}
