import tasks
import test_tabs
import server/scenarios { kill, start, wait }
import ./account { joined }
import ./helpers/league { League, Upcoming, details, forfeiter, hand_in, moment, new_league }
import ./helpers/requests { forfeiting, handing_in, lifting, moving, removing, striking }
import ./helpers/screens { read_all, standings_in, table_in }
import ./main { play }
import ./people { invited }
import ./record { Record }
import ./schedule { Slot }
import ./scorers
import ./standings
import ./teams
import ./to_do

with scenarios

const is_forfeited = "This game has been forfeited."

test "a forfeited game waits on nobody, takes no book or strike, and keeps its book sealed" {
  play(() => {
    (league, fan) = (new_league(), joined("fan"))
    League { office, ann, bo, game, .. } = league
    hand_in(ann, game, [9, 2])
    wait(9h)
    (second_book, correction) = (handing_in(bo, game, [9, 2]), handing_in(ann, game, [9, 2]))
    office.send(forfeiting(office, game, :home))

    expect bo.send(second_book) fails e and e.message == is_forfeited
    expect ann.send(correction) fails e and e.message == is_forfeited
    expect office.send(striking(office, game)) fails e and e.message == is_forfeited
    for i, person in [copy ann, copy bo, copy office, fan] {
      shown = details(person, game)
      expect person.send(Server.to_do.list()).is_empty()
      expect shown.turn is none and shown.opened is none
      expect not shown.may_strike and not shown.may_restore
      expect if i == 0 { shown.sealed?.line == [9, 2] } else { shown.sealed?.line is none }
    }
  })
}

test "a scorer forfeits a week ahead, and the game is finished, even after a restart"
    with test_tabs {
  play(() => {
    league = new_league()
    League { office, ann, bo, .. } = league
    game = league.schedule(league.otters, league.herons, "03-08T09:00")
    ann.send(forfeiting(ann, game, :away))
    if each(false, true) {
      kill()
      start([])
    }

    elsewhere = Slot { starts: moment("03-09T09:00"), field: "" }
    expect bo.send(forfeiting(bo, game, :home)) fails e and e.message == is_forfeited
    expect office.send(moving(office, game, elsewhere)) fails e and e.message == is_forfeited
    expect office.send(removing(office, game)) fails e and e.message == is_forfeited
    expect not details(office, game).may_reschedule

    tab = bo.open_tab("/games?show=played")
    card = ".game-card[href='/games/{game}']"
    expect read_all(tab, "{card} :is(.team-name, .runs, .badge)")
      == ["Otters", "0", "Herons", "7", "Forfeit"]
    expect read_all(tab, "{card} .winner .team-name") == ["Herons"]
    tab.click("Upcoming")
    expect tab.is_visible("No games match.")
    tab.click("Standings")
    expect table_in(tab) == ["1 Herons 1 0 0 1.000 – 0 7 0 +7", "2 Otters 0 1 0 .000 1 1 0 7 −7"]
  })
}

test "a double forfeit is listed with no score and no winner" with test_tabs {
  play(() => {
    league = new_league()
    league.office.send(forfeiting(league.office, league.game, :both))
    tab = league.ann.open_tab("/")
    expect tab.is_visible("Latest games")
    expect read_all(tab, ".game-card :is(.winner, .runs, .badge)") == ["Double forfeit"]
  })
}

test "a scorer forfeits only for their own team, and a fan for neither" {
  play(() => {
    (league, (cy, cy_id)) = (new_league(), invited("cy", :commissioner))
    cy.send(Server.scorers.assign(league.otters, cy_id))
    people = [copy league.ann, copy league.bo, cy, joined("fan"), copy league.office]
    (who, against) = (each(0..5), each(Against.all))
    may = (who, against) is (0 | 2, :away) | (1, :home) | (4, _)
    reply = people[who].post_call(forfeiting(people[who], league.game, against))
    expect reply.status() == (if may { 200 } else { 403 })
    expect forfeiter(league) == (if may { some(against) } else { none })
  })
}

test "someone who entered a book can't forfeit for its rival, or as a commissioner" {
  play(() => {
    league = new_league()
    League { office, ann, ann_id, game, .. } = league
    hand_in(ann, game, [9, 2])
    _ = office.send(Server.people.set_role(ann_id, :commissioner))
    office.send(Server.scorers.release(league.otters, ann_id))
    if each(false, true) { office.send(Server.scorers.assign(league.herons, ann_id)) }
    for against in Against.all {
      expect ann.send(forfeiting(ann, game, against)) fails e and e.kind is :forbidden
    }
  })
}

test "a game that has both books, or is struck, can't be forfeited" {
  play(() => {
    league = new_league()
    League { office, ann, bo, game, .. } = league
    hand_in(ann, game, [9, 2])
    is_struck = each(false, true)
    if is_struck { office.send(striking(office, game)) } else { hand_in(bo, game, [1, 2]) }
    why = if is_struck { "has been struck" } else { "Both books are in" }
    for i, sender in [copy ann, copy bo, copy office] {
      expect sender.send(forfeiting(sender, game, Against.all[i])) fails e
        and e.message.contains(why)
    }
  })
}

test "a forfeit is stopped if the game has since gained a book or been moved" {
  play(() => {
    league = new_league()
    League { office, bo, game, .. } = league
    asked = forfeiting(office, game, :home)
    starts = moment("02-28T18:00")
    match each(0..3) {
      0 => hand_in(bo, game, [9, 2])
      1 => _ = office.send(moving(office, game, Slot { starts, field: "Elsewhere" }))
      else =>
        _ = office.send(moving(office, game, Slot { starts: starts + 1h, field: "Mill Park" }))
    }

    expect office.send(asked) fails e and e.code == "changed_elsewhere"
    expect forfeiter(league) is none
    office.send(forfeiting(office, game, :home))
    expect forfeiter(league) == :home
  })
}

test "a forfeit isn't stopped by the game's start, a correction or a team's new name" {
  play(() => {
    league = new_league()
    League { office, ann, game, .. } = league
    tonight = league.schedule(league.otters, league.herons, "03-01T18:00")
    hand_in(ann, game, [9, 2])
    asked = [forfeiting(office, tonight, :home), forfeiting(office, game, :home)]
    wait(10h)
    hand_in(ann, game, [8, 2])
    _ = office.send(Server.teams.rename(league.otters, calls.Edit.of("Otters", "Sea Otters")))
    for call in asked { office.send(call) }
  })
}

test "of two forfeits that arrive at once, the first stands" {
  play(() => {
    league = new_league()
    simulate(only: [], () => {
      (senders, sides) = ([copy league.ann, copy league.bo], [Against.away, Against.home])
      sent = sides.map(against => forfeiting(league.ann, league.game, against))
      statuses = tasks.map_index(2, i => senders[i].post_call(sent[i]).status())
      expect statuses.sorted() == [200, 400]
      expect forfeiter(league) == sides[if statuses[0] == 200 { 0 } else { 1 }]
    })
  })
}

test "a lifted forfeit leaves the game just as it was, and it can be forfeited again" {
  play(() => {
    league = new_league()
    League { office, ann, bo, game, .. } = league
    if each(false, true) { hand_in(ann, game, [9, 2]) }
    people = [copy ann, copy bo, copy office]
    earlier = people.map(person => details(person, game))
    for against in Against.all {
      sender = people[Int(against)]
      sender.send(forfeiting(sender, game, against))
      office.send(lifting(office, game))
      expect people.map(person => details(person, game)) == earlier
    }
  })
}

test "a commissioner who forfeits for their own team needs another to lift it" {
  play(() => {
    (league, (cy, cy_id), fan) = (new_league(), invited("cy", :commissioner), joined("fan"))
    cy.send(Server.scorers.assign(league.otters, cy_id))
    cy.send(forfeiting(cy, league.game, :away))
    for person in [copy cy, copy league.ann, copy league.bo, fan] {
      expect person.send(lifting(person, league.game)) fails e and e.kind is :forbidden
    }

    expect cy.send(removing(cy, league.game)) fails e and e.message == is_forfeited
    league.office.send(lifting(league.office, league.game))
    expect forfeiter(league) is none
  })
}

test "a screen that's behind can't lift a later forfeit, even one that reads the same" {
  play(() => {
    (league, (cy, _)) = (new_league(), invited("cy", :commissioner))
    League { office, game, .. } = league
    office.send(forfeiting(office, game, :home))
    behind = lifting(office, game)
    cy.send(lifting(cy, game))
    later = each(Against.away, Against.home)
    office.send(forfeiting(office, game, later))
    expect office.send(behind) fails e and e.code == "changed_elsewhere"
    expect forfeiter(league) == later
  })
}

test "if the second book and a forfeit arrive at once, the game counts by just one" {
  play(() => {
    league = new_league()
    League { office, ann, bo, game, .. } = league
    hand_in(ann, game, [9, 2])
    simulate(only: [], () => {
      senders = [copy bo, copy office]
      sent = [handing_in(bo, game, [9, 2]), forfeiting(office, game, :home)]
      accepted = tasks.map_index(2, i => senders[i].post_call(sent[i]).status() == 200)
      expect accepted[0] != accepted[1]
      expect ann.send(Server.standings.list()).map(row => row.record)
        == if accepted[0] {
          [
            Record { wins: 1, runs_for: 9, runs_against: 2 },
            Record { losses: 1, runs_for: 2, runs_against: 9 },
          ]
        } else {
          [Record { wins: 1, runs_for: 7 }, Record { losses: 1, forfeits: 1, runs_against: 7 }]
        }
    })
  })
}

test "a withheld book is overdue until it's forfeited, and again once that's lifted"
    with test_tabs {
  play(() => {
    league = new_league()
    League { office, ann, bo, game, .. } = league
    hand_in(ann, game, [9, 2])
    wait(8h)  // It's now 23 hours since the game started.
    expect standings_in(league) == ["1 Herons 0 0 0 – – 0 0 0 0", "1 Otters 0 0 0 – – 0 0 0 0"]
    wait(1h)
    overdue: List<Text> = [
      "1 Herons 0 0 0 – – 0 0 0 0 1 book overdue",
      "1 Otters 0 0 0 – – 0 0 0 0",
    ]
    expect standings_in(league) == overdue

    office.send(forfeiting(office, game, :home))
    expect standings_in(league)
      == ["1 Otters 1 0 0 1.000 – 0 7 0 +7", "2 Herons 0 1 0 .000 1 1 0 7 −7"]
    expect bo.send(lifting(bo, game)) fails e and e.kind is :forbidden
    office.send(lifting(office, game))
    expect standings_in(league) == overdue

    agrees = each(true, false)
    hand_in(bo, game, if agrees { [9, 2] } else { [1, 2] })
    for i, sender in [copy ann, copy bo, copy office] {
      expect sender.send(forfeiting(sender, game, Against.all[i])) fails e
        and e.message.contains("Both books are in")
    }

    expect standings_in(league)
      == if agrees {
        ["1 Otters 1 0 0 1.000 – 0 9 2 +7", "2 Herons 0 1 0 .000 1 0 2 9 −7"]
      } else {
        ["1 Herons 0 0 0 – – 0 0 0 0 1 undecided", "1 Otters 0 0 0 – – 0 0 0 0 1 undecided"]
      }
  })
}

test "a double forfeit is a loss for each, with no runs and nothing overdue" with test_tabs {
  play(() => {
    league = new_league()
    wait(9h)
    expect standings_in(league)
      == ["1 Herons 0 0 0 – – 0 0 0 0 1 book overdue", "1 Otters 0 0 0 – – 0 0 0 0 1 book overdue"]
    league.office.send(forfeiting(league.office, league.game, :both))
    expect standings_in(league)
      == ["1 Herons 0 1 0 .000 – 1 0 0 0", "1 Otters 0 1 0 .000 – 1 0 0 0"]
  })
}

test "a team's overdue books add up, home and away, and leave out a struck game" with test_tabs {
  play(() => {
    league = new_league()
    hand_in(league.ann, league.game, [9, 2])
    league.office.send(striking(league.office, league.game))
    _ = league.schedule(league.otters, league.herons, "02-20T18:00")
    hand_in(league.ann, league.schedule(league.herons, league.otters, "02-21T18:00"), [1, 2])
    wait(9h)
    expect standings_in(league)
      == ["1 Herons 0 0 0 – – 0 0 0 0 2 books overdue", "1 Otters 0 0 0 – – 0 0 0 0 1 book overdue"]
  })
}
