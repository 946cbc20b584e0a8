// Scenes about what "Game options" offers, and how long the questions that it opens last.
import test_tabs { BrowserTab, css }
import server/scenarios { wait }
import ./account { joined }
import ./games
import ./helpers/league { League, details, hand_in, moment, new_league }
import ./helpers/requests { forfeiting, lifting, moving, striking }
import ./helpers/screens { choose_from_game_menu, game_tab, read_all }
import ./main { play }
import ./people { invited }
import ./schedule { Slot }
import ./scorers

with scenarios, test_tabs

const forfeit_item = "Forfeit this game"
const strike_item = "Strike from the standings"

// Returns none if there's no menu.
fn menu_in(tab: BrowserTab) -> List<Text>? {
  if not tab.is_visible("Game options") { return none }
  tab.click("Game options")
  read_all(tab, "[role=menuitem]")
}

test "the menu offers each person just what they may do, in order" {
  play(() => {
    (league, (cy, cy_id), fan) = (new_league(), invited("cy", :commissioner), joined("fan"))
    League { office, ann, bo, game, .. } = league
    office.send(Server.scorers.assign(league.otters, cy_id))
    people = [copy office, cy, copy bo, fan]
    everything: List<Text>? = ["Move", "Remove", forfeit_item]
    just_forfeit: List<Text>? = [forfeit_item]
    expect people.map(person => menu_in(game_tab(person, game)))
      == [everything, everything, just_forfeit, none]

    hand_in(ann, game, [6, 3])
    expect people.map(person => menu_in(game_tab(person, game)))
      == [some([strike_item, forfeit_item]), just_forfeit, just_forfeit, none]

    hand_in(bo, game, [6, 3])
    expect people.map(person => menu_in(game_tab(person, game)))
      == [some([strike_item]), none, none, none]

    office.send(striking(office, game))
    expect people.all(person => menu_in(game_tab(person, game)) is none)
  })
}

test "an open menu closes when a book changes what it offers" {
  play(() => {
    league = new_league()
    tab = game_tab(league.office, league.game)
    tab.click("Game options")
    hand_in(league.ann, league.game, [6, 3])
    wait(5s)
    expect tab.count(css("[role=menuitem]")) == 0
  })
}

test "a move's or a strike's question goes with its item, and doesn't come back with it" {
  play(() => {
    league = new_league()
    League { office, ann, game, .. } = league
    item = each("Move", strike_item)
    if item == strike_item { hand_in(ann, game, [6, 3]) }
    tab = game_tab(office, game)
    choose_from_game_menu(tab, item)
    expect tab.count(css("dialog[open]")) == 1

    ann.send(forfeiting(ann, game, :away))
    wait(5s)
    expect tab.count(css("dialog[open]")) == 0
    office.send(lifting(office, game))
    wait(5s)
    expect tab.count(css("dialog[open]")) == 0 and menu_in(tab)?.has(item) == true
  })
}

test "a strike is stopped by a change since it was offered, but not by the book that brought it" {
  play(() => {
    league = new_league()
    tab = game_tab(league.office, league.game)
    hand_in(league.ann, league.game, [6, 3])
    wait(5s)
    has_changed = each(false, true)
    if has_changed { hand_in(league.bo, league.game, [6, 3]) }
    wait(5s)
    choose_from_game_menu(tab, strike_item)
    tab.type("Why", "Rain.")
    tab.click("Strike game")
    expect (details(league.ann, league.game).struck is none) == has_changed

    wait(1s)
    if has_changed { tab.click("Strike game") }
    expect tab.is_visible("This game doesn't count.") and tab.count(css("dialog[open]")) == 0
  })
}

test "a game that was moved while its page was open isn't removed at the first try" {
  play(() => {
    league = new_league()
    League { office, game, .. } = league
    tab = game_tab(office, game)
    _ = office.send(moving(office, game, Slot { starts: moment("03-08T18:00"), field: "" }))
    for games_left in [1, 0] {
      wait(5s)
      choose_from_game_menu(tab, "Remove")
      tab.click("Remove game")
      expect office.send(Server.games.list()).size == games_left
    }
  })
}

test "a removal is refused if a book comes while its question is open" {
  play(() => {
    league = new_league()
    tab = game_tab(league.office, league.game)
    choose_from_game_menu(tab, "Remove")
    hand_in(league.ann, league.game, [6, 3])
    wait(5s)
    tab.click("Remove game")
    expect tab.is_visible("A book has been handed in, so this game can't be moved or removed.")
  })
}

test "a forfeit's question stays open, with its reason, whatever becomes of the game" {
  play(() => {
    league = new_league()
    wait(9h)
    tab = game_tab(league.office, league.game)
    if each(true, false) {
      choose_from_game_menu(tab, forfeit_item)
    } else {
      tab.click("Declare a forfeit")
    }

    tab.type("Why", "No books.")
    hand_in(league.ann, league.game, [6, 3])
    wait(5s)
    hand_in(league.bo, league.game, [6, 3])
    wait(5s)
    expect tab.has_text(css("dialog"), "Both books are in.") and tab.value("Why") == "No books."
  })
}
