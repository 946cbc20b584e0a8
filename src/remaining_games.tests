import calls { Edit }
import tasks
import server/scenarios { wait }
import ./account { joined }
import ./games
import ./helpers/league {
  League, ThreeTeams, details, forfeited_in, hand_in, moment, three_teams_with_no_games,
}
import ./helpers/requests { forfeiting, forfeiting_all, handing_in, listed_for, moving, removing }
import ./main { play }
import ./people
import ./schedule { Slot }
import ./scorers
import ./teams

with scenarios

test "the team forfeits each listed game, home or away, and no other game changes" {
  play(() => {
    three = three_teams_with_no_games()
    (league, games) = (three.league, three.schedule_four())
    League { office, herons, .. } = league
    other = details(office, games.other)
    expect listed_for(office, herons).map(game => game.game_id) == games.of_herons()
    office.send(forfeiting_all(office, herons))

    recorded = games.of_herons().filter_map(id => details(office, id).forfeited)
    expect recorded.map(one => one.against) == [:away, :home, :home]
    expect Set.of(recorded.map(one => one.id)).size == 3
    expect details(office, games.other) == other and listed_for(office, herons).is_empty()

    // Nothing marks the team as having quit.
    again = league.schedule(herons, three.newts, "04-05T18:00")
    league.bo.send(forfeiting(league.bo, again, :away))
  })
}

test "no ordinary member can forfeit a team's remaining games, even its own scorer" {
  play(() => {
    three = three_teams_with_no_games()
    (league, _) = (three.league, three.schedule_four())
    for member in [copy league.bo, copy league.ann, copy three.cy, joined("fan")] {
      expect member.send(forfeiting_all(league.office, league.herons)) fails e
        and e.kind is :forbidden
    }

    expect forfeited_in(league).is_empty()
  })
}

test "a commissioner who scores for an opponent can't give their own team those wins" {
  play(() => {
    three = three_teams_with_no_games()
    (league, games) = (three.league, three.schedule_four())
    League { office, ann, herons, .. } = league
    _ = office.send(Server.people.set_role(league.ann_id, :commissioner))
    expect ann.send(forfeiting_all(office, herons)) fails e and e.code == "changed_elsewhere"
    expect forfeited_in(league).is_empty()
    ann.send(forfeiting_all(ann, herons))
    expect forfeited_in(league) == [games.against_newts]
  })
}

test "a commissioner forfeits their own team's games, but not one whose rival book they entered" {
  play(() => {
    three = three_teams_with_no_games()
    (league, games) = (three.league, three.schedule_four())
    League { office, ann, ann_id, otters, herons, .. } = league
    hand_in(ann, league.schedule(otters, herons, "02-22T18:00"), [9, 2])
    _ = office.send(Server.people.set_role(ann_id, :commissioner))
    office.send(Server.scorers.release(otters, ann_id))
    if each(true, false) { office.send(Server.scorers.assign(herons, ann_id)) }
    ann.send(forfeiting_all(ann, herons))
    expect forfeited_in(league) == games.of_herons()
  })
}

type Change =
  | own_book
  | rival_book
  | new_field
  | new_time
  | removed
  | added
  | forfeited
  | joined_rival

fn make(change: Change, three: ThreeTeams, played: Str) {
  League { office, ann, bo, otters, herons, .. } = three.league
  starts = moment("02-22T18:00")
  match change {
    :own_book => hand_in(bo, played, [9, 2])
    :rival_book => hand_in(ann, played, [9, 2])
    :new_field => _ = office.send(moving(office, played, Slot { starts, field: "Elsewhere" }))
    :new_time =>
      _ = office.send(moving(office, played, Slot { starts: starts + 1m, field: "Mill Park" }))
    :removed => office.send(removing(office, played))
    :added => _ = three.league.schedule(herons, three.newts, "04-05T18:00")
    :forfeited => ann.send(forfeiting(ann, played, :away))
    :joined_rival => office.send(Server.scorers.assign(otters, office.send(Server.account.me()).id))
  }
}

test "nothing is forfeited if the list, or a game in it, has changed" {
  play(() => {
    three = three_teams_with_no_games()
    (league, _) = (three.league, three.schedule_four())
    played = league.schedule(league.otters, league.herons, "02-22T18:00")
    asked = forfeiting_all(league.office, league.herons)
    make(each(Change.all), three, played)
    earlier = league.ann.send(Server.games.list())
    expect league.office.send(asked) fails e and e.code == "changed_elsewhere"
    expect league.ann.send(Server.games.list()) == earlier
  })
}

test "it isn't stopped by a game's start, a correction, a new name or a book in an unlisted game" {
  play(() => {
    three = three_teams_with_no_games()
    League { office, ann, bo, otters, herons, .. } = three.league
    withheld = three.league.schedule(otters, herons, "02-21T18:00")
    handed_in = three.league.schedule(otters, herons, "02-22T18:00")
    tonight = three.league.schedule(herons, otters, "03-01T18:00")
    hand_in(ann, withheld, [9, 2])
    hand_in(bo, handed_in, [1, 2])
    asked = forfeiting_all(office, herons)
    wait(10h)
    hand_in(ann, withheld, [8, 2])
    hand_in(ann, handed_in, [1, 2])
    _ = office.send(Server.teams.rename(otters, Edit.of("Otters", "Sea Otters")))
    office.send(asked)
    expect forfeited_in(three.league) == [copy withheld, tonight]
    expect details(ann, withheld).sealed?.line == [8, 2]
      and details(office, withheld).sealed?.line is none
  })
}

test "if a listed game changes at the same moment, all are forfeited or none is" {
  play(() => {
    three = three_teams_with_no_games()
    (league, games) = (three.league, three.schedule_four())
    League { office, ann, bo, otters, herons, .. } = league
    played = league.schedule(otters, herons, "02-22T18:00")
    hand_in(ann, played, [9, 2])
    (rival, racing) = match each(0..3) {
      0 => (copy bo, handing_in(bo, played, [9, 2]))
      1 => (copy ann, forfeiting(ann, games.last, :away))
      else => (copy office, removing(office, games.last))
    }

    simulate(only: [], () => {
      (senders, sent) = ([copy office, copy rival], [forfeiting_all(office, herons), copy racing])
      accepted = tasks.map_index(2, i => senders[i].post_call(sent[i]).status() == 200)
      expect accepted[0] != accepted[1]
      by_the_call = forfeited_in(league).filter(id => details(ann, id).forfeited?.name != "ann")
      expect by_the_call == if accepted[0] { [copy played] + games.of_herons() } else { [] }
    })
  })
}
