import calls { Seen }
import test_tabs { BrowserTab, css }
import server/scenarios { TestClient, becomes_true, wait }
import ./account { commissioner, signed_in }
import ./disputes
import ./helpers/league { hand_in, new_league }
import ./helpers/requests { removing, striking }
import ./helpers/screens { game_tab }
import ./main { play }
import ./people { invited }

with scenarios

fn roster_names(office: TestClient) -> List<Text> {
  office.send(Server.scorers.rosters()).map(roster => {
    "{roster.team.name}: {roster.scorers.map(scorer => copy scorer.name).join(", ")}"
  })
}

test "a commissioner gives a team a scorer, and takes them off again" with test_tabs {
  play(() => {
    (office, (ann, _)) = (commissioner(), invited("ann"))
    _ = office.send(Server.teams.add("Otters"))
    tab = office.open_tab("/league")
    expect tab.is_visible("No scorer yet")

    tab.click("Add a scorer for Otters")
    tab.type("Scorer", "ann")
    tab.click(css("[role=option]"))
    tab.click("Add scorer")
    expect tab.texts(css(".team-card li span")) == ["ann"]
    expect ann.send(Server.account.me()).team?.name == "Otters"

    tab.click("Take ann off Otters")
    expect tab.is_visible("No scorer yet") and ann.send(Server.account.me()).team is none
  })
}

test "someone can be invited as a team's scorer" with test_tabs {
  play(() => {
    office = commissioner()
    _ = office.send(Server.teams.add("Otters"))
    tab = office.open_tab("/people")
    tab.click("Invite someone")
    tab.type("Their name", "ann")
    tab.type("Their email", "ann@example.com")
    tab.type("Scores for", "Otters")
    tab.click("Invite")
    expect tab.has_text(css("tbody tr", showing: "ann@example.com"), "Otters")

    tab.click("Options for ann@example.com")
    tab.click("Withdraw invitation")
    expect roster_names(office) == ["Otters: "]
    expect office.send(Server.scorers.rosters())[0].scorers.is_empty()
  })
}

test "a person scores for one team, and a screen that's behind can't undo a move" {
  play(() => {
    (office, (_, ann)) = (commissioner(), invited("ann"))
    otters = office.send(Server.teams.add("Otters"))
    herons = office.send(Server.teams.add("Herons"))
    office.send(Server.scorers.assign(otters, ann))
    expect office.send(Server.scorers.assign(herons, ann)) fails e
      and e.message == "ann already scores for Otters."

    office.send(Server.scorers.release(otters, ann))
    office.send(Server.scorers.assign(herons, ann))
    office.send(Server.scorers.release(otters, ann))
    expect roster_names(office) == ["Herons: ann", "Otters: "]
  })
}

test "a scorer is let go when their account is disabled, or their team is removed" {
  play(() => {
    (office, (_, ann), (bo, bo_id)) = (commissioner(), invited("ann"), invited("bo"))
    id = office.send(Server.teams.add("Otters"))
    for person in [copy ann, copy bo_id] { office.send(Server.scorers.assign(id, person)) }
    _ = office.send(Server.people.set_disabled(ann, true))
    expect roster_names(office) == ["Otters: bo"]
    expect office.send(Server.scorers.assign(id, ann)) fails e
      and e.message == "That account is disabled."

    office.send(Server.teams.remove(Seen.of(NamedTeam { id, name: "Otters" })))
    expect bo.send(Server.account.me()).team is none
    expect office.send(Server.scorers.assign(id, bo_id)) fails e and e.kind is :not_found
  })
}

test "a disabled scorer's book still counts, and enabling them doesn't put them back on the team"
    with test_tabs {
  play(() => {
    league = new_league()
    hand_in(league.ann, league.game, [6, 3])
    office = league.office.open_tab("/people")
    office.click("Options for ann@example.com")
    office.click("Disable account")
    hand_in(league.bo, league.game, [6, 3])
    tab = game_tab(league.bo, league.game)
    tab.click("Otters book")
    expect tab.is_visible("Otters win, 6–3")
    expect tab.has_text(css("[role=tabpanel]"), "Handed in by ann")
    expect league.ann.send(Server.account.me()) fails e and e.kind is :signed_out

    wait(1s)
    office.click("Options for ann@example.com")
    office.click("Enable account")
    expect signed_in("ann").send(Server.account.me()).team is none
  })
}

test "another team's scorer isn't offered" with test_tabs {
  play(() => {
    tab = new_league().office.open_tab("/league")
    tab.click("Add a scorer for Otters")
    tab.type("Scorer", "bo@example.com")
    expect tab.count(css("[role=option]")) == 0
    expect tab.is_visible("Nobody who is free matches that.")
  })
}

test "a member can't make themselves a scorer" {
  play(() => {
    (otters, (ann, ann_id)) = (commissioner().send(Server.teams.add("Otters")), invited("ann"))
    expect ann.send(Server.scorers.assign(otters, ann_id)) fails e and e.kind is :forbidden
  })
}

test "a commissioner can't step off their team to rule for it" {
  play(() => {
    (league, (cy, cy_id)) = (new_league(), invited("cy", :commissioner))
    cy.send(Server.scorers.assign(league.otters, cy_id))
    league.hand_in_both([6, 3], [2, 3])
    expect cy.send(Server.scorers.release(league.otters, cy_id)) fails e
      and e.message == "Your team has games, so another commissioner has to take you off it."
    expect cy.send(Server.disputes.rule(league.game, 0, 6, "")) fails e and e.kind is :forbidden

    league.office.send(Server.scorers.release(league.otters, cy_id))
    newts = cy.send(Server.teams.add("Newts"))
    cy.send(Server.scorers.assign(newts, cy_id))
    expect roster_names(cy) == ["Herons: bo", "Newts: cy", "Otters: ann"]
    cy.send(Server.scorers.release(newts, cy_id))
    expect roster_names(cy) == ["Herons: bo", "Newts: ", "Otters: ann"]
  })
}

test "no route takes a commissioner off their own team, whatever has become of its game" {
  play(() => {
    (league, (cy, cy_id)) = (new_league(), invited("cy", :commissioner))
    team = each(copy league.otters, copy league.herons)
    cy.send(Server.scorers.assign(team, cy_id))
    league.hand_in_both([6, 3], [6, 3])
    if each(false, true) { league.office.send(striking(cy, league.game)) }

    newts = cy.send(Server.teams.add("Newts"))
    named = cy.send(Server.account.me()).team else panic("they have a team")
    for (call, status) in [
      (Server.scorers.release(team, cy_id), 403),
      (Server.scorers.assign(newts, cy_id), 400),
      (Server.people.invite("cy", "cy@example.com", :commissioner, team_id: newts), 409),
      (Server.people.withdraw(cy_id), 403),
      (Server.teams.remove(Seen.of(named)), 400),
    ] {
      expect cy.post_call(call).status() == status
      expect cy.send(Server.account.me()).team?.id == team
    }

    expect cy.post_call(Server.people.set_disabled(cy_id, true)).status() == 403
    expect cy.send(Server.account.me()).team?.id == team
  })
}

test "the page tells a commissioner that it takes another to take them off" with test_tabs {
  play(() => {
    (league, (cy, cy_id), (_, di_id)) = (new_league(), invited("cy", :commissioner), invited("di"))
    newts = cy.send(Server.teams.add("Newts"))
    for id in [cy_id, di_id] { cy.send(Server.scorers.assign(newts, id)) }
    upcoming = league.schedule(league.otters, newts, "05-01T18:00")
    why = "Your team has games, so another commissioner has to take you off it."
    (tab, office) = (cy.open_tab("/league"), league.office.open_tab("/league"))
    expect tab.is_visible(why) and tab.is_disabled("Take cy off Newts")
    expect not office.is_visible(why) and not office.is_disabled("Take cy off Newts")
    tab.click("Take di off Newts")
    expect roster_names(cy) == ["Herons: bo", "Newts: cy", "Otters: ann"]

    league.office.send(removing(cy, upcoming))
    expect becomes_true(3s, () => not tab.is_visible(why))
    wait(1s)
    tab.click("Take cy off Newts")
    expect roster_names(cy) == ["Herons: bo", "Newts: ", "Otters: ann"]
  })
}

fn add_scorer(tab: BrowserTab, team: Str, name: Str) {
  tab.click("Add a scorer for {team}")
  tab.type("Scorer", name)
  tab.click(css("[role=option]"))
  tab.click("Add scorer")
}

test "a commissioner is asked before putting themselves on a team that has games" with test_tabs {
  play(() => {
    office = new_league().office
    tab = office.open_tab("/league")
    add_scorer(tab, "Otters", "admin")
    expect tab.is_visible(
      "This team has games. It will take another commissioner to rule on those games, or to take you off the team."
    )
    tab.click("Go back")
    expect roster_names(office) == ["Herons: bo", "Otters: ann"]

    tab.click("Add scorer")
    tab.click("Put me on the team")
    expect roster_names(office) == ["Herons: bo", "Otters: Commissioner, ann"]
    expect not tab.is_visible("Add scorer")
  })
}

test "nobody is asked about adding someone else, or joining a team with no games" with test_tabs {
  play(() => {
    (office, _) = (new_league().office, invited("cy", :commissioner))
    _ = office.send(Server.teams.add("Newts"))
    tab = office.open_tab("/league")
    add_scorer(tab, "Otters", "cy")
    add_scorer(tab, "Newts", "admin")
    expect roster_names(office) == ["Herons: bo", "Newts: Commissioner", "Otters: ann, cy"]
  })
}
