import test_tabs { css }
import server/scenarios
import ./account { commissioner, joined }
import ./main { play }

with scenarios

test "a commissioner adds, renames and removes teams" with test_tabs {
  play(() => {
    tab = commissioner().open_tab("/league")
    for name in ["Otters", "herons"] {
      tab.type("New team", name)
      tab.click("Add team")
    }

    expect tab.texts(css(".team-card h2")) == ["herons", "Otters"]

    tab.click("Options for herons")
    tab.click("Rename")
    tab.type("Team name", "Pelicans")
    tab.click("Save")
    expect tab.texts(css(".team-card h2")) == ["Otters", "Pelicans"]

    tab.click("Options for Otters")
    tab.click("Remove")
    tab.click("Remove team")
    expect tab.texts(css(".team-card h2")) == ["Pelicans"]
  })
}

test "two teams can't share a name, however it's typed" {
  play(() => {
    office = commissioner()
    _ = office.send(Server.teams.add("Otters"))
    herons = office.send(Server.teams.add("Herons"))
    expect office.send(Server.teams.add(" OTTERS ")) fails e
      and e.message == "Another team has that name."
    expect office.send(Server.teams.rename(herons, Edit.of("Herons", "otters"))) fails e
      and e.message == "Another team has that name."
    expect office.send(Server.teams.rename(herons, Edit.of("Herons", "HERONS"))) == "HERONS"
  })
}

test "other spaces and invisible characters don't make Red Sox a new name" {
  play(() => {
    office = commissioner()
    (sox, otters) =
      (office.send(Server.teams.add("Red Sox")), office.send(Server.teams.add("Otters")))
    name = TeamName(each("Red  Sox", "Red\u{a0}Sox", "Red\u{2003}Sox", "Red\u{200b} Sox"))
    expect office.send(Server.teams.add(name)) fails e
      and e.message == "Another team has that name."
    expect office.send(Server.teams.rename(otters, Edit.of("Otters", name))) fails e
      and e.message == "Another team has that name."

    expect office.send(Server.teams.add("RedSox")) succeeds
    expect office.send(Server.teams.add("Red Sox 2")) succeeds
    expect office.send(Server.teams.rename(sox, Edit.of("Red Sox", "RED SOX"))) == "RED SOX"
  })
}

test "a screen that's behind can't remove a team that has been renamed" {
  play(() => {
    office = commissioner()
    id = office.send(Server.teams.add("Otters"))
    _ = office.send(Server.teams.rename(id, Edit.of("Otters", "Voles")))
    expect office.send(Server.teams.remove(Seen.of(NamedTeam { id, name: "Otters" }))) fails e
      and e.code == "changed_elsewhere"
  })
}

test "a member sees the teams, but can't change them" {
  play(() => {
    id = commissioner().send(Server.teams.add("Otters"))
    ann = joined("ann")
    otters = NamedTeam { id, name: "Otters" }
    expect ann.send(Server.teams.list()) == [otters]
    expect ann.send(Server.teams.add("Herons")) fails e and e.kind is :forbidden
    expect ann.send(Server.teams.rename(id, Edit.of("Otters", "Rats"))) fails e
      and e.kind is :forbidden
    expect ann.send(Server.teams.remove(Seen.of(otters))) fails e and e.kind is :forbidden
  })
}
