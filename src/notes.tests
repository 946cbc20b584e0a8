import tasks
import test_tabs { css }
import server/scenarios { TestClient, becomes_true }
import ./account { joined }
import ./disputes
import ./helpers/league { details, disputed_league, hand_in, new_league }
import ./helpers/screens { game_tab, read_all }
import ./main { play }
import ./people { invited }
import ./scorers

with scenarios

test "the scorers and a commissioner talk over one half-inning, and a fan reads it" with test_tabs {
  play(() => {
    league = disputed_league()
    ann = game_tab(league.ann, league.game)
    fan = game_tab(joined("fan"), league.game)
    ann.type("A note on the bottom of the 2nd", "She was out at home.")
    ann.click("Post the note on the bottom of the 2nd")
    expect ann.value("A note on the bottom of the 2nd") == ""
    league.office.send(Server.notes.add(league.game, 3, "Who was umpiring?"))
    league.bo.send(Server.notes.add(league.game, 3, "Pat, who called her safe."))

    expect becomes_true(
      3s,
      () => read_all(fan, ".dispute:last-child .note p")
        == ["She was out at home.", "Who was umpiring?", "Pat, who called her safe."],
    )
    expect read_all(fan, ".note .author") == ["ann, Otters", "Commissioner", "bo, Herons"]
    expect fan.count(css(".dispute input")) == 0
  })
}

test "a note is only for the people in a dispute, and only while it's open" {
  play(() => {
    league = disputed_league()
    noting = Server.notes.add(league.game, 0, "I saw it.")
    expect joined("fan").send(noting) fails e and e.kind is :forbidden
    league.bo.send(Server.disputes.concede(league.game, 0, 6))
    expect league.ann.send(noting) fails e and e.message.contains("already been settled")
  })
}

test "a note can't pass on a book that's sealed" {
  play(() => {
    league = new_league()
    hand_in(league.ann, league.game, [1, 0])
    expect league.ann.send(Server.notes.add(league.game, 0, "I have 1.")) fails e
      and e.message == "There's no dispute until both books are in."
  })
}

const at_the_limit = "You've reached the limit of 30 notes on this game."

fn leave_notes(writer: TestClient, game_id: Str, number: HalfNumber, count: Int) {
  for _ in 0..count { writer.send(Server.notes.add(game_id, number, "I saw it.")) }
}

test "a scorer's 31st note on a game is refused, and nothing else is" with test_tabs {
  play(() => {
    league = new_league()
    league.hand_in_both([6, 3], [2, 4])
    for number in 0..2 { leave_notes(league.ann, league.game, HalfNumber(number), 15) }
    tab = game_tab(league.ann, league.game)
    half = each("top of the 1st", "bottom of the 1st")
    tab.type("A note on the {half}", "And another thing.")
    tab.click("Post the note on the {half}")
    expect details(league.bo, league.game).opened?.notes.size == 30
    expect tab.is_visible(at_the_limit)
      and tab.value("A note on the {half}") == "And another thing."

    leave_notes(league.bo, league.game, 0, 1)
    league.ann.send(Server.disputes.concede(league.game, 0, 2))
    other = league.schedule(league.otters, league.herons, "02-27T18:00")
    hand_in(league.ann, other, [6, 3])
    hand_in(league.bo, other, [2, 4])
    leave_notes(league.ann, other, 0, 1)
  })
}

test "notes as a scorer and as a commissioner count together, even once they're settled" {
  play(() => {
    (league, (cy, cy_id)) = (disputed_league(), invited("cy", :commissioner))
    league.office.send(Server.scorers.assign(league.otters, cy_id))
    leave_notes(cy, league.game, 0, 20)
    league.ann.send(Server.disputes.concede(league.game, 0, 2))
    league.office.send(Server.scorers.release(league.otters, cy_id))
    leave_notes(cy, league.game, 3, 10)
    expect cy.send(Server.notes.add(league.game, 3, "One more.")) fails e
      and e.message == at_the_limit
    cy.send(Server.disputes.rule(league.game, 3, 1, "I asked the umpire."))
  })
}

test "of three notes that arrive at once for the last place, one is saved" {
  play(() => {
    league = disputed_league()
    leave_notes(league.ann, league.game, 0, 29)
    simulate(only: [], () => {
      replies =
        tasks.map_index(3, i => league.ann.post_call(Server.notes.add(league.game, 3, "Note {i}")))
      expect replies.count(reply => reply.status() == 200) == 1
      expect replies.count(reply => reply.contains(at_the_limit)) == 2
      expect details(league.bo, league.game).opened?.notes.size == 30
    })
  })
}
