// Follows "A first game" in README.md, step by step. If this has to change, so does that.
import test_tabs { BrowserTab, css, open_tab }
import server/scenarios { checkpoint, wait }
import ../share/line_score { half_name }
import ./account { mailed_code, sign_in_by_form }
import ./helpers/screens { read_all, table_in }
import ./main { play }

fn invite(tab: BrowserTab, name: Str, team: Str) {
  wait(1s)
  tab.click("Invite someone")
  tab.type("Their name", name)
  tab.type("Their email", "{name.lower_ascii()}@example.com")
  tab.type("Scores for", team)
  tab.click("Invite")
}

fn accept_and_hand_in(tab: BrowserTab, name: Str, code: Str, book: [Int]) {
  tab.visit("/reset#{code}")
  tab.type("Password", "a-password")
  tab.click("Set password")
  tab.click("Sign in with it")
  sign_in_by_form(tab, name, "a-password")

  tab.click(css(".to-do a", showing: "Hand in your book"))
  for half, runs in book {
    tab.type("{["Otters", "Herons"][half % 2]}, {half_name(half)}", "{runs}")
  }

  tab.click("Hand in book")
  tab.click("Hand it in")
}

test "the README's first game goes as it says" with scenarios, test_tabs {
  play(() => {
    (tab, since) = (open_tab("/"), checkpoint())
    sign_in_by_form(tab, "admin", "a-password")
    tab.click("Teams")
    for team in ["Otters", "Herons"] {
      tab.type("New team", team)
      tab.click("Add team")
    }

    tab.click("Games")
    tab.click("Add a game")
    tab.type("Away team", "Otters")
    tab.type("Home team", "Herons")
    tab.type("Starts", "2027-02-28T18:00")
    tab.click("Add game")

    tab.click("People")
    invite(tab, "Ann", "Otters")
    invite(tab, "Bo", "Herons")
    accept_and_hand_in(tab, "ann", mailed_code("ann", since), [4, 0, 2, 1, 1, 2])
    accept_and_hand_in(tab, "bo", mailed_code("bo", since), [4, 0, 1, 1, 1, 2])

    expect read_all(tab, ".dispute h3") == ["top of the 2nd"]
    expect read_all(tab, ".scoreboard .total") == ["6 or 7", "3"]
    expect read_all(tab, ".verdict :is(h2, p)") == [
      "Otters win, whatever is settled",
      "Otters scored at least 6, and Herons at most 3. The win is in the standings, and the runs wait on 1 half-inning.",
    ]
    tab.click("Standings")
    expect table_in(tab) == [
      "1 Otters 1 0 0 1.000 – 0 0 0 0 1 awaiting runs",
      "2 Herons 0 1 0 .000 1 0 0 0 0 1 awaiting runs",
    ]

    tab.back()
    tab.click(css("button", text: "Concede at 2 runs"))
    tab.click("Concede")
    expect tab.is_visible("Otters win, 7–3")
    tab.click("Standings")
    expect table_in(tab) == ["1 Otters 1 0 0 1.000 – 0 7 3 +4", "2 Herons 0 1 0 .000 1 0 3 7 −4"]
  })
}
