// Scenes on a phone, in which someone's name tries to hide whose account it is.
import test_tabs { BoundingBox, BrowserTab, css }
import server/scenarios { wait }
import ./account { commissioner, joined_as }
import ./main { play }
import ./scorers
import ./teams

with scenarios, test_tabs

const window_height = 640

fn is_inside(inner: BoundingBox, outer: BoundingBox) -> Bool {
  outer.x <= inner.x
    and inner.x + inner.width <= outer.x + outer.width
    and outer.y <= inner.y
    and inner.y + inner.height <= outer.y + outer.height
}

fn is_on_screen(tab: BrowserTab, width: Int, target: Str) -> Bool {
  window = BoundingBox { x: 0.0, y: 0.0, width: F64(width), height: F64(window_height) }
  is_inside(tab.bounding_box(target), window) and not tab.overflows_horizontally(css("html"))
}

// Whether one element in `holder` has just the address, and can all be read with no scrolling. Its
// `dir` keeps the text around it from reversing it.
fn shows_address(tab: BrowserTab, width: Int, holder: Str, address: Str) -> Bool {
  shown = css("{holder} [dir=ltr]", text: address)
  tab.count(shown) == 1
    and is_on_screen(tab, width, shown)
    and is_inside(tab.bounding_box(shown), tab.bounding_box(css(holder)))
    and not tab.overflows_horizontally(shown)
    and not tab.overflows_horizontally(css(holder))
}

// Someone joins as `alias`, and a commissioner finds them by `search`, makes them a scorer and
// takes them off again.
fn expect_no_disguise(mailbox: Str, alias: Str, search: Str, width: Int) {
  (office, stranger) = (commissioner(), joined_as(mailbox, alias))
  _ = office.send(Server.teams.add("Otters"))
  (tab, address) = (office.open_tab("/league"), "{mailbox}@example.com")
  tab.resize(width, window_height)
  tab.click("Add a scorer for Otters")
  tab.type("Scorer", search)
  expect shows_address(tab, width, "[role=listbox]", address)
  tab.click(css("[role=option]"))
  expect shows_address(tab, width, "dialog", address) and is_on_screen(tab, width, "Add scorer")
  tab.click("Add scorer")
  expect stranger.send(Server.account.me()).team?.name == "Otters"

  expect is_on_screen(tab, width, css(".scorers button"))
  wait(1s)
  tab.click(css(".scorers button"))
  expect stranger.send(Server.account.me()).team is none

  tab.visit("/people")
  tab.type("Search", search)
  for people_width in [width, 1000] {
    tab.resize(people_width, window_height)
    expect shows_address(tab, people_width, "main", address)
    expect is_on_screen(tab, people_width, "Options for {address}")
  }
}

test "a stranger who takes Cy's name is shown by their own address, and can be taken off" {
  set_time_limit(2m)
  play(() => {
    (alias, search) = each(
      ("Cy Young (cy@example.com)" + "\u{2003}".repeat(74), "cy@example.com"),
      ("W".repeat(100), "WWW"),
      ("Cy Young (cy@example.com)\u{202e}", "cy@example.com"),
    )
    expect_no_disguise("mallory", alias, search, each(390, 320))
  })
}

table Trick       | text: Str {
  letter          | "W"
  address         | "cy@example.com "
  wide_space      | "\u{3000}"
  no_break_space  | "\u{a0}"
  line_break      | "\n"
  paragraph_break | "\u{2029}"
  widest_glyph    | "\u{fdfd}"
  stacked_accent  | "\u{36d}"
  hebrew          | "\u{5d0}"
  override        | "\u{202e}"
  open_isolate    | "\u{2067}"
  close_isolate   | "\u{2069}"
}

test "no name hides an account's address or its buttons, whatever it's filled with" {
  set_time_limit(3m)
  play(() => {
    filling = each(Trick.all).text
    alias = "Cy" + filling.repeat(97 / filling.char_count()) + "\u{202e}"
    expect_no_disguise("mallory" + "w".repeat(each(0, 57)), alias, "mallory", 320)
  })
}

test "only someone who has been picked is added, and typing again takes the pick back" {
  play(() => {
    (office, cy, _) = (commissioner(), joined_as("cy", "Cy"), joined_as("mallory", "Cy"))
    _ = office.send(Server.teams.add("Otters"))
    tab = office.open_tab("/league")
    tab.click("Add a scorer for Otters")
    tab.type("Scorer", "Cy")
    expect tab.texts(css("[role=option] [dir=ltr]")) == ["cy@example.com", "mallory@example.com"]
    tab.click(css("[role=option]", showing: "mallory@"))
    expect tab.value("Scorer") == "mallory@example.com"

    tab.type("Scorer", "cy@example.com")
    tab.press("enter")
    expect tab.is_visible("Choose one of the options.")
    expect office.send(Server.scorers.rosters())[0].scorers.is_empty()

    wait(1s)
    tab.type("Scorer", "cy@")
    for key in ["down", "enter", "enter"] { tab.press(key) }
    expect cy.send(Server.account.me()).team?.name == "Otters"
  })
}
