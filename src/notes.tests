import test_tabs { css }
import server/scenarios { becomes_true }
import ./account { joined }
import ./disputes { disputed_league }
import ./league { hand_in, new_league, read_all }
import ./main { play }

with scenarios

test "the scorers and a commissioner talk over one half-inning, and a fan reads it" with test_tabs {
  play(() => {
    league = disputed_league()
    ann = league.ann.open_tab("/games/{league.game}")
    fan = joined("fan").open_tab("/games/{league.game}")
    ann.type("A note on the bottom of the 2nd", "She was out at home.")
    ann.click("Post the note on the bottom of the 2nd")
    expect ann.value("A note on the bottom of the 2nd") == ""
    league.office.send(Server.notes.add(league.game, 3, "Who was umpiring?"))
    league.bo.send(Server.notes.add(league.game, 3, "Pat, who called her safe."))

    expect becomes_true(
      3s,
      () => read_all(fan, ".dispute:last-child .note p")
        == ["She was out at home.", "Who was umpiring?", "Pat, who called her safe."],
    )
    expect read_all(fan, ".note .author") == ["ann, Otters", "Commissioner", "bo, Herons"]
    expect fan.count(css(".dispute input")) == 0
  })
}

test "a note is only for the people in a dispute, and only while it's open" {
  play(() => {
    league = disputed_league()
    noting = Server.notes.add(league.game, 0, "I saw it.")
    expect joined("fan").send(noting) fails e and e.kind is :forbidden
    league.bo.send(Server.disputes.concede(league.game, 0, 6))
    expect league.ann.send(noting) fails e and e.message.contains("already been settled")
  })
}

test "a note can't pass on a book that's sealed" {
  play(() => {
    league = new_league()
    hand_in(league.ann, league.game, [1, 0])
    expect league.ann.send(Server.notes.add(league.game, 0, "I have 1.")) fails e
      and e.message == "There's no dispute until both books are in."
  })
}
