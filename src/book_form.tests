// Scenes in which a scorer copies their book into the page.
import test_tabs { BrowserTab, css, open_tab }
import server/scenarios { becomes_true, wait }
import ../share/line_score { Line, Runs, half_name }
import ./account { sign_in_by_form }
import ./helpers/league { details, hand_in, new_league }
import ./helpers/screens { board, game_tab }
import ./main { play }

with scenarios, test_tabs

fn box(half: Int) -> Text {
  "{if half % 2 == 0 { "Otters" } else { "Herons" }}, {half_name(half)}"
}

// `typed` has what goes in each box, with commas between.
fn fill_in(tab: BrowserTab, typed: Str) {
  for half, text in typed.split(',').list() { tab.type(box(half), text) }
}

fn values_in(tab: BrowserTab) -> List<Text> {
  List.filled_by(tab.count(css(".innings input")), half => tab.value(box(half)))
}

fn press_hand_in(tab: BrowserTab) {
  tab.click("Hand in book")
  tab.click("Hand it in")
}

test "a scorer hands in their book and corrects it, while the other sees only that it's in" {
  play(() => {
    league = new_league()
    (ann, bo) = (game_tab(league.ann, league.game), game_tab(league.bo, league.game))
    fill_in(ann, "3,10,0,4,2,x")
    expect ann.texts(css("output")) == ["5", "14"]
    ann.click("Hand in book")
    expect ann.is_visible("Otters 5, Herons 14")
    ann.click("Hand it in")
    expect board(ann) == ["Otters 3 0 2 5", "Herons 10 4 X 14"]

    expect becomes_true(3s, () => bo.has_text(css(".envelope"), "Sealed by ann"))
    expect bo.texts(css(".envelope.sealed strong")) == ["Otters book"]
    expect board(bo).is_empty() and bo.value(box(0)) == ""

    ann.click("Correct it")
    expect ann.value(box(1)) == "10"
    ann.type(box(1), "1")
    ann.click("Hand in book")
    ann.click("Hand it in")
    expect board(ann) == ["Otters 3 0 2 5", "Herons 1 4 X 5"]
  })
}

test "a skipped box is pointed out, and what was typed stays" {
  play(() => {
    league = new_league()
    tab = game_tab(league.ann, league.game)
    fill_in(tab, "3,1,,4")
    tab.click("Hand in book")
    expect tab.has_text(css("form"), "Fill in the top of the 2nd. If nobody scored, enter 0.")
    expect tab.is_focused(box(2)) and tab.value(box(3)) == "4"
    expect details(league.ann, league.game).sealed is none
  })
}

test "a book can run to extra innings, and survives a reload while it's being typed" {
  play(() => {
    league = new_league()
    tab = game_tab(league.ann, league.game)
    fill_in(tab, "1,1,0,0,0,0,0,0,0,0,0,0,0,0")
    tab.reload()
    tab.click("Extra inning")
    tab.type(box(14), "0")
    tab.type(box(15), "2")
    tab.click("Hand in book")
    tab.click("Hand it in")
    expect board(tab) == ["Otters 1 0 0 0 0 0 0 0 1", "Herons 1 0 0 0 0 0 0 2 3"]
  })
}

test "a book is handed in once, whatever the network does" {
  play(() => {
    league = new_league()
    hand_in(league.bo, league.game, [1, 2])
    tab = game_tab(league.ann, league.game)
    fill_in(tab, "1,2")
    tab.click("Hand in book")
    expect tab.has_text(css("dialog"), "this opens both, and neither can be changed")
    tab.set_network(each(:lost_request(1), :lost_reply(1), :repeat(5s)))
    tab.click("Hand it in")
    wait(45s)
    expect details(league.bo, league.game).opened is not none
    expect not tab.has_text(css("body"), "Both books are in, so neither can change")
  })
}

test "a correction that arrives after the other book is refused, and the scorer is told why" {
  play(() => {
    league = new_league()
    hand_in(league.ann, league.game, [1, 2])
    tab = game_tab(league.ann, league.game)
    tab.click("Correct it")
    tab.type(box(0), "9")
    tab.click("Hand in book")
    tab.set_network(:late_request(2s))
    tab.click("Hand it in")
    hand_in(league.bo, league.game, [1, 2])
    expect becomes_true(
      10s,
      () => tab.has_text(css("body"), "Both books are in, so neither can change"),
    )
  })
}

test "a form that was left open doesn't undo a correction from the scorer's other device" {
  play(() => {
    league = new_league()
    hand_in(league.ann, league.game, [1, 2])
    tab = game_tab(league.ann, league.game)
    tab.click("Correct it")
    hand_in(league.ann, league.game, [7, 2])
    wait(1m)

    tab.type(box(1), "3")
    press_hand_in(tab)
    expect tab.has_text(css("form"), "Please check it and try again.")
    press_hand_in(tab)
    expect board(tab) == ["Otters 7 7", "Herons 3 3"]
  })
}

// A scorer mends a box in the form that's open here, or else corrects the book on another device.
type Mend = here(UsualHalf) | elsewhere(UsualHalf) | extra_inning_elsewhere
type Mends = List<Mend> where it.size <= 6
type UsualHalf = Int where 0 <= it < 14

test "a correction changes only the boxes that were typed in, whatever was saved meanwhile" (
  mends: Mends,
) {
  set_time_limit(2m)
  play(() => {
    league = new_league()
    var saved = List.filled(14, Runs(0)), typed = Map<Int, Runs>()
    hand_in(league.ann, league.game, Line(saved))
    tab = game_tab(league.ann, league.game)
    tab.click("Correct it")
    for i, mend in mends {
      runs = Runs(i + 1)  // Each step writes a number of its own.
      match mend {
        :here(half) => {
          tab.type(box(half), "{runs}")
          typed[half] = runs
          continue
        }
        :elsewhere(half) => saved[half] = runs
        :extra_inning_elsewhere => saved.extend([runs, runs])
      }

      hand_in(league.ann, league.game, Line(saved))
      wait(5s)
    }

    expected = List.filled_by(saved.size, half => typed.get(half) else saved[half])
    expect values_in(tab) == expected.map(runs => "{runs}")

    // The first press is stopped just if the book has changed under the form.
    press_hand_in(tab)
    if mends.any(mend => mend is not :here(_)) { press_hand_in(tab) }
    expect details(league.ann, league.game).sealed?.line == Line(expected)
  })
}

test "a book that has gone to an extra inning is still in its boxes after a reload" {
  play(() => {
    league = new_league()
    tab = game_tab(league.ann, league.game)
    tab.click("Extra inning")
    fill_in(tab, "1,1,0,0,0,0,0,0,0,0,0,0,0,0,0,2")
    tab.reload()
    expect values_in(tab).join(",") == "1,1,0,0,0,0,0,0,0,0,0,0,0,0,0,2"
  })
}

// What can happen between opening the form and handing the book in.
type Event = mend(UsualHalf) | extra_inning | check_again | reload | go_back | reopen
type Events = List<Event> where it.size <= 6

test "what has been typed stays in its boxes until it's handed in" (
  is_correction: Bool,
  events: Events,
) {
  set_time_limit(2m)
  play(() => {
    league = new_league()
    if is_correction { hand_in(league.ann, league.game, [9, 9]) }
    var tab = game_tab(league.ann, league.game)
    if is_correction { tab.click("Correct it") }
    var typed = List.filled(14, Runs(0))
    fill_in(tab, typed.map(runs => "{runs}").join(","))

    for i, event in events {
      runs = Runs(i + 1)
      match event {
        :mend(half) => {
          tab.type(box(half), "{runs}")
          typed[half] = runs
        }
        :extra_inning => {
          tab.click("Extra inning")
          for _ in 0..2 {
            tab.type(box(typed.size), "{runs}")
            typed.push(runs)
          }
        }
        :check_again => {
          tab.click("Hand in book")
          tab.click("Check again")
        }
        :reload => tab.reload()
        :go_back => {
          tab.click("Standings")
          tab.back()
        }
        :reopen => {
          tab.close()
          tab = game_tab(league.ann, league.game)
        }
      }

      expect values_in(tab) == typed.map(count => "{count}")
    }

    press_hand_in(tab)
    expect details(league.ann, league.game).sealed?.line == Line(typed)
  })
}

test "typing that has been handed in or canceled doesn't come back" {
  play(() => {
    league = new_league()
    tab = game_tab(league.ann, league.game)
    fill_in(tab, "1,2")
    tab.click("Hand in book")
    tab.set_network(each(:ok, :lost_reply(1)))
    tab.click("Hand it in")
    wait(45s)
    tab.click("Correct it")
    tab.type(box(0), "3")
    press_hand_in(tab)
    tab.click("Correct it")
    tab.type(box(1), "4")
    tab.click("Cancel")
    hand_in(league.ann, league.game, [5, 6])

    tab.reload()
    expect board(tab) == ["Otters 5 5", "Herons 6 6"]
    expect not tab.has_text(css("body"), "You typed this earlier")
    tab.click("Correct it")
    expect values_in(tab)[..3] == ["5", "6", ""]
  })
}

test "typing that was abandoned doesn't come back over a later version of the book" {
  play(() => {
    (league, is_correction) = (new_league(), each(false, true))
    if is_correction { hand_in(league.ann, league.game, [1, 2]) }
    phone = game_tab(league.ann, league.game)
    if is_correction { phone.click("Correct it") }
    phone.type(box(0), "7")
    phone.close()
    hand_in(league.ann, league.game, [5, 6])

    tab = game_tab(league.ann, league.game)
    expect tab.is_visible("You typed this earlier, and it hasn't been saved.")
    tab.click("Correct it")
    expect values_in(tab)[..3] == ["5", "6", ""]
  })
}

test "a half-typed book is gone from the device once its scorer signs out" {
  play(() => {
    league = new_league()
    tab = open_tab("/games/{league.game}")
    sign_in_by_form(tab, "ann", "a-password")
    fill_in(tab, "11,22")
    tab.click("Account menu")
    tab.click("Sign out")

    sign_in_by_form(tab, each("bo", "ann"), "a-password")
    tab.visit("/games/{league.game}")
    expect values_in(tab).all(value => value.is_empty()) and not tab.has_text(css("body"), "22")
  })
}
