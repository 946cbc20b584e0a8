import tasks
import server/scenarios { anonymous, kill, start }
import ../share/scoring { Range, Score }
import ./account { joined }
import ./helpers/league { League, details, disputed_league, hand_in, new_league }
import ./main { play }
import ./people
import ./scorers

with scenarios

fn score_in(league: League) -> Score {
  :compared(score) = details(league.office, league.game).summary.stage else panic("not compared")
  score
}

test "each scorer concedes to the other's number, and that outlasts a restart" {
  play(() => {
    league = disputed_league()
    league.bo.send(Server.disputes.concede(league.game, 0, 6))
    expect score_in(league).winner() == :away and not score_in(league).is_final()
    league.ann.send(Server.disputes.concede(league.game, 3, 1))
    kill()
    start([])
    score = score_in(league)
    expect score.is_final() and (score.runs.away.lowest, score.runs.home.lowest) == (7, 4)
  })
}

test "a scorer can't concede at the better number, or at one that's in neither book" {
  play(() => {
    league = disputed_league()
    for runs in [6, 4, 0, 99] {
      expect league.ann.send(Server.disputes.concede(league.game, 0, Runs(runs))) fails e
        and e.message == "You can only concede at 2, the number that's worse for your team."
    }
  })
}

test "a commissioner rules within the two books, and nowhere else" {
  play(() => {
    league = disputed_league()
    for runs in [1, 7] {
      expect league.office.send(Server.disputes.rule(league.game, 0, Runs(runs), "")) fails e
        and e.message == "A ruling has to be within the two books, from 2 to 6."
    }

    ruled = each(2, 4, 6)
    league.office.send(Server.disputes.rule(league.game, 0, Runs(ruled), "I asked the umpire."))
    expect score_in(league).runs.away == Range { lowest: ruled + 1, highest: ruled + 1 }
  })
}

test "only a half-inning that's in dispute can be settled, and only once" {
  play(() => {
    league = disputed_league()
    league.ann.send(Server.disputes.concede(league.game, 0, 2))
    expect league.bo.send(Server.disputes.concede(league.game, 0, 6)) fails e
      and e.message == "The top of the 1st has already been settled at 2 runs."
    expect league.office.send(Server.disputes.rule(league.game, 0, 4, "")) fails e
      and e.message.contains("already been settled")
    expect league.office.send(Server.disputes.rule(league.game, 1, 3, "")) fails e
      and e.message == "The books agree on the bottom of the 1st."
    expect league.bo.send(Server.disputes.concede(league.game, 59, 0)) fails e
      and e.message == "The books agree on the bottom of the 30th."
  })
}

test "a ruling on a game that isn't on the schedule says so" {
  play(() => {
    expect new_league().office.send(Server.disputes.rule("gone", 0, 1, "")) fails e
      and e.message == "That game isn't on the schedule."
  })
}

test "trying to concede is no way to guess at a sealed book" {
  play(() => {
    league = new_league()
    hand_in(league.ann, league.game, [1, 0])
    for runs in 0..=2 {
      expect league.bo.send(Server.disputes.concede(league.game, 0, Runs(runs))) fails e
        and e.message == "There's no dispute until both books are in."
    }
  })
}

test "only a game's scorers concede, and only a commissioner rules" {
  play(() => {
    (league, fan) = (disputed_league(), joined("fan"))
    conceding = Server.disputes.concede(league.game, 0, 2)
    for stranger in [copy fan, copy league.office] {
      expect details(stranger, league.game).opened?.my_side is none
      expect stranger.send(conceding) fails e and e.kind is :forbidden
    }

    for member in [fan, copy league.ann] {
      expect details(member, league.game).opened?.may_rule == false
      expect member.send(Server.disputes.rule(league.game, 0, 6, "")) fails e
        and e.kind is :forbidden
    }

    expect anonymous().send(conceding) fails e and e.kind is :signed_out
  })
}

test "a commissioner who entered a book can't rule on it, even after leaving the team" {
  play(() => {
    league = disputed_league()
    _ = league.office.send(Server.people.set_role(league.ann_id, :commissioner))
    if each(false, true) {
      league.office.send(Server.scorers.release(league.otters, league.ann_id))
    }

    expect details(league.ann, league.game).opened?.may_rule == false
    expect league.ann.send(Server.disputes.rule(league.game, 0, 6, "")) fails e
      and e.message.contains("another commissioner")
  })
}

test "a commissioner who scores for one of the teams can't rule on its game" {
  play(() => {
    (league, (cy, cy_id)) = (disputed_league(), people.invited("cy", :commissioner))
    league.office.send(Server.scorers.assign(league.herons, cy_id))
    expect cy.send(Server.disputes.rule(league.game, 0, 2, "")) fails e and e.kind is :forbidden
    cy.send(Server.disputes.concede(league.game, 0, 6))
  })
}

test "a scorer who changes teams can't concede to their own old book" {
  play(() => {
    league = disputed_league()
    league.office.send(Server.scorers.release(league.otters, league.ann_id))
    league.office.send(Server.scorers.assign(league.herons, league.ann_id))
    expect league.ann.send(Server.disputes.concede(league.game, 0, 6)) fails e
      and e.message.contains("You entered the other team's book")
  })
}

test "when three people settle a half-inning at once, just one of them does" {
  play(() => {
    league = disputed_league()
    simulate(only: [], () => {
      senders = [copy league.ann, copy league.bo, copy league.office]
      sent = [
        Server.disputes.concede(league.game, 0, 2),
        Server.disputes.concede(league.game, 0, 6),
        Server.disputes.rule(league.game, 0, 4, ""),
      ]

      replies = tasks.map_index(3, i => senders[i].post_call(sent[i]))
      expect replies.count(reply => reply.contains("already been settled")) == 2
      first = replies.find_where(reply => reply.status() == 200) else panic("one should work")
      expect score_in(league).runs.away.lowest == [3, 7, 5][first]
    })
  })
}

test "of two settlements at once that each promise no result, but together give one, one stops" {
  play(() => {
    league = new_league()
    league.hand_in_both([5, 4, 3, 0], [2, 4, 0, 0])
    simulate(only: [], () => {
      senders = [copy league.ann, copy league.office]
      sent = [
        Server.disputes.concede(league.game, 2, 0, must_stay_close: true),
        Server.disputes.rule(league.game, 0, 3, "", must_stay_close: true),
      ]

      replies = tasks.map_index(2, i => senders[i].post_call(sent[i]))
      expect replies.count(reply => reply.contains("would now have a result")) == 1
      expect score_in(league).open_count == 1 and score_in(league).winner() is none
    })
  })
}
