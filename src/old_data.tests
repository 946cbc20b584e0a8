// old_data/ has disks that earlier builds saved to, with rows that no route may save today. In the
// first game in data/, the Otters conceded at the Herons' 11 where their own book has 1. In the
// second, the books are 6, 3 and 2, 4, and Ann has left 31 notes on the top of the 1st.
//
// same_names/ has "Red Sox" three times: with two spaces, with one, and with a no-break space.
import calls { Edit }
import test_tabs { css }
import server/scenarios { TestClient, anonymous, checkpoint, kill, start, write_file }
import ./account { mailed_code, signed_in }
import ./disputes
import ./games
import ./helpers/screens { read_all, table_in }
import ./main { play }
import ./notes
import ./reset
import ./teams

const old_files = embed "old_data/"

fn restart_on(disk: Str) {
  kill()
  for (name, bytes) in old_files { write_file("old/{name}", bytes) }
  start(["DATA=old/{disk}"])
}

// A scene can't check a password that the real server hashed.
fn with_new_password(name: Str) -> TestClient {
  since = checkpoint()
  anonymous().send(Server.reset.send_link("{name}@example.com"))
  anonymous().send(Server.reset.set_password(mailed_code(name, since), "a-password"))
  signed_in(name)
}

test "an earlier build's concession and notes stay, and the league takes new changes"
    with scenarios, test_tabs {
  play(() => {
    restart_on("data")
    (ann, bo) = (with_new_password("ann"), with_new_password("bo"))
    noted = copy ann.send(Server.games.list())[1].fixture.id
    expect ann.send(Server.notes.add(noted, 1, "She was out.")) fails e
      and e.message.contains("limit of 30 notes")
    bo.send(Server.notes.add(noted, 1, "She was safe."))
    ann.send(Server.disputes.concede(noted, 1, 4))
    kill()
    start([])

    tab = ann.open_tab("/")
    expect table_in(tab) == [
      "1 Otters 1 0 0 1.000 – 0 11 5 +6 1 undecided",
      "2 Herons 0 1 0 .000 1 0 5 11 −6 1 undecided",
    ]
    tab.visit("/games/{noted}")
    expect read_all(tab, ".dispute:first-child .note p") == List.filled_by(31, i => "Note {i + 1}")
    expect tab.count(css(".note")) == 32 and tab.is_visible("Settled at 4 runs")
  })
}

test "teams that an earlier build let share a name still open, and can be renamed" with scenarios {
  play(() => {
    restart_on("same_names")
    office = with_new_password("admin")
    twins = office.send(Server.teams.list())
    expect twins.map(team => copy team.name) == ["Red  Sox", "Red Sox", "Red\u{a0}Sox"]

    _ = office.send(Server.teams.add("Otters"))
    _ = office.send(Server.teams.rename(twins[0].id, Edit.of(twins[0].name, "Blue Sox")))
    _ = office.send(Server.teams.rename(twins[2].id, Edit.of(twins[2].name, "White Sox")))
    kill()
    start([])
    expect office.send(Server.teams.list()).map(team => copy team.name)
      == ["Blue Sox", "Otters", "Red Sox", "White Sox"]
  })
}
