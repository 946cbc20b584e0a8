import test_tabs { css }
import server/scenarios { TestClient, wait }
import ./account { joined }
import ./helpers/league { disputed_league, hand_in, new_league }
import ./helpers/screens { read_all }
import ./main { play }

with scenarios, test_tabs

fn tasks_of(person: TestClient) -> List<Text> { read_all(person.open_tab("/"), ".to-do strong") }

test "a scorer is asked for their book until it's in, and a commissioner hears when it's late" {
  play(() => {
    league = new_league()
    _ = league.schedule(league.otters, league.herons, "03-08T18:00")
    expect tasks_of(league.ann) == ["Hand in your book"] and tasks_of(league.office).is_empty()
    wait(9h)
    expect tasks_of(league.office) == ["Neither book is in"]

    hand_in(league.ann, league.game, [1, 0])
    expect tasks_of(league.ann).is_empty() and tasks_of(league.bo) == ["Hand in your book"]
    expect tasks_of(league.office) == ["The Herons book isn't in"]

    hand_in(league.bo, league.game, [1, 0])
    expect tasks_of(league.bo).is_empty() and tasks_of(league.office).is_empty()
  })
}

test "a dispute that holds up a result comes before an older one that doesn't" {
  play(() => {
    league = disputed_league()
    older = league.schedule(league.otters, league.herons, "02-14T18:00")
    hand_in(league.ann, older, [9, 0])
    hand_in(league.bo, older, [8, 0])

    expect tasks_of(league.ann) == ["Settle 2 half-innings", "Settle 1 half-inning"]
    expect tasks_of(league.office) == ["Rule on 2 half-innings", "Rule on 1 half-inning"]
    expect tasks_of(joined("fan")).is_empty()

    tab = league.bo.open_tab("/")
    tab.click(css(".to-do li:first-child a"))
    expect tab.address() == "/games/{league.game}"
  })
}

test "a long list shows its first few, and then the rest when asked" {
  play(() => {
    league = new_league()
    for day in 10..15 {
      _ = league.schedule(league.otters, league.herons, "02-{day}T18:00")
    }

    tab = league.ann.open_tab("/")
    expect tab.count(css(".to-do li")) == 4
    tab.click("Show all 6")
    expect tab.count(css(".to-do li")) == 6
  })
}
