import test_tabs { BrowserTab, css }
import server/scenarios { becomes_true }
import ../share/line_score { Line }
import ./account { commissioner }
import ./disputes
import ./helpers/league { ThreeTeams, disputed_league, hand_in, new_league, three_teams }
import ./helpers/requests { forfeiting }
import ./helpers/screens { read_all, standings_in, table_in }
import ./main { play }

test "a win counts as soon as it's certain, and the runs once they all are"
    with scenarios, test_tabs {
  play(() => {
    league = disputed_league()
    tab = league.ann.open_tab("/")
    expect tab.is_visible("You keep score for Otters.")
    expect table_in(tab)
      == ["1 Herons 0 0 0 – – 0 0 0 0 1 undecided", "1 Otters 0 0 0 – – 0 0 0 0 1 undecided"]

    league.bo.send(Server.disputes.concede(league.game, 0, 6))
    expect becomes_true(
      3s,
      () => table_in(tab) == [
        "1 Otters 1 0 0 1.000 – 0 0 0 0 1 awaiting runs",
        "2 Herons 0 1 0 .000 1 0 0 0 0 1 awaiting runs",
      ],
    )

    league.ann.send(Server.disputes.concede(league.game, 3, 1))
    expect becomes_true(
      3s,
      () => table_in(tab) == ["1 Otters 1 0 0 1.000 – 0 7 4 +3", "2 Herons 0 1 0 .000 1 0 4 7 −3"],
    )
  })
}

test "a season adds up, with a tie as half a win and a sealed game left out"
    with scenarios, test_tabs {
  play(() => {
    ThreeTeams { league, newts, cy } = three_teams()
    league.hand_in_both([2, 9], [2, 9])

    tie = league.schedule(newts, league.herons, "02-20T18:00")
    for scorer in [copy cy, copy league.bo] { hand_in(scorer, tie, [4, 4]) }
    win = league.schedule(league.herons, league.otters, "02-21T18:00")
    for scorer in [copy league.ann, copy league.bo] { hand_in(scorer, win, [3, 1]) }
    hand_in(cy, league.schedule(newts, league.otters, "02-22T18:00"), [20, 0])

    expect table_in(cy.open_tab("/")) == [
      "1 Herons 2 0 1 .833 – 0 16 7 +9",
      "2 Newts 0 0 1 .500 1 0 4 4 0",
      "3 Otters 0 2 0 .000 2 0 3 12 −9 1 book overdue",
    ]
  })
}

test "a team's ties, undecided games and games awaiting runs each add up"
    with scenarios, test_tabs {
  play(() => {
    league = new_league()
    ties: List<(Line, Line)> = [([4, 4], [4, 4]), ([1, 1], [1, 1])]
    undecided: List<(Line, Line)> = [([3, 2], [1, 2]), ([2, 2], [2, 3]), ([3, 2], [2, 2])]
    awaiting: List<(Line, Line)> = [
      ([9, 2], [8, 2]),
      ([1, 5], [1, 6]),
      ([7, 0], [7, 1]),
      ([5, 1], [2, 1]),
    ]
    for i, (anns, bos) in ties + undecided + awaiting {
      game = league.schedule(league.otters, league.herons, "02-{10 + i}T18:00")
      hand_in(league.ann, game, anns)
      hand_in(league.bo, game, bos)
    }

    expect standings_in(league) == [
      "1 Otters 3 1 2 .667 – 0 5 5 0 3 undecided 4 awaiting runs",
      "2 Herons 1 3 2 .333 2 0 5 5 0 3 undecided 4 awaiting runs",
    ]
  })
}

// Each row's place, team and run difference.
fn differences_in(tab: BrowserTab) -> List<Text> {
  table_in(tab).map(row => {
    cells = row.words().list()
    "{cells[0]} {cells[1]} {cells[10]}"
  })
}

test "the standings sort by run difference, and each team keeps its place"
    with scenarios, test_tabs {
  play(() => {
    ThreeTeams { league, newts, cy } = three_teams()
    league.hand_in_both([3, 2], [3, 2])
    rout = league.schedule(league.herons, newts, "02-21T18:00")
    for scorer in [copy league.bo, cy] { hand_in(scorer, rout, [12, 0]) }

    tab = league.ann.open_tab("/")
    expect differences_in(tab) == ["1 Otters +1", "2 Herons +11", "3 Newts −12"]
    tab.click("Diff")
    expect differences_in(tab) == ["3 Newts −12", "1 Otters +1", "2 Herons +11"]
    tab.click("Diff")
    expect differences_in(tab) == ["2 Herons +11", "1 Otters +1", "3 Newts −12"]
  })
}

test "a league with no teams says so" with scenarios, test_tabs {
  play(() => {
    expect commissioner().open_tab("/").is_visible("There are no teams yet.")
  })
}

test "teams rank by their share of wins, then by wins less losses, and then by runs" {
  ranked = rank([
    (NamedTeam { id: "a", name: "a" }, Record { wins: 4, losses: 2, runs_for: 9 }),
    (NamedTeam { id: "b", name: "b" }, Record { wins: 1 }),
    (NamedTeam { id: "c", name: "c" }, Record { wins: 2, losses: 1, runs_for: 50 }),
    (
      NamedTeam { id: "d", name: "d" },
      Record { wins: 4, losses: 2, runs_for: 20, runs_against: 5 },
    ),
    (NamedTeam { id: "e", name: "e" }, Record { losses: 1 }),
    (NamedTeam { id: "f", name: "f" }, Record {}),
  ])

  expect ranked.map(it => copy it.team.name).join("") == "bdacfe"
  expect ranked.map(it => it.games_behind) == [0.5, 0.0, 0.0, 0.5, 1.0, 1.5]
}

test "a team that forfeits ranks below one that loses by more" with scenarios, test_tabs {
  play(() => {
    ThreeTeams { league, newts, cy } = three_teams()
    league.bo.send(forfeiting(league.bo, league.game, :home))
    rout = league.schedule(newts, league.otters, "02-20T18:00")
    for scorer in [copy cy, copy league.ann] { hand_in(scorer, rout, [0, 12]) }

    tab = cy.open_tab("/")
    expect read_all(tab, ".standings th")[5..8] == ["GB", "FF", "RS"]
    expect table_in(tab) == [
      "1 Otters 2 0 0 1.000 – 0 19 0 +19",
      "2 Newts 0 1 0 .000 1.5 0 0 12 −12",
      "3 Herons 0 1 0 .000 1.5 1 0 7 −7",
    ]
    expect tab.has_text(css("main"), "A forfeit is a 7–0 win for the other team")
  })
}

test "forfeits come after the share of wins, and after wins less losses" {
  ranked = rank([
    (NamedTeam { id: "a", name: "a" }, Record { wins: 2, losses: 1 }),
    (NamedTeam { id: "b", name: "b" }, Record { wins: 4, losses: 2, forfeits: 2, runs_for: 90 }),
    (NamedTeam { id: "c", name: "c" }, Record { wins: 4, losses: 2, forfeits: 1 }),
    (NamedTeam { id: "d", name: "d" }, Record { wins: 9, losses: 3, forfeits: 3 }),
  ])

  expect ranked.map(it => copy it.team.name).join("") == "dcba"
}
