// Scenes on a phone, in which someone's name tries to hide whose account it is.
import test_tabs { BoundingBox, BrowserTab, css }
import server/scenarios
import ./account { joined_as }
import ./league { new_league }
import ./main { play }
import ./scorers { roster_names }

with scenarios, test_tabs

const window_height = 640

fn is_inside(inner: BoundingBox, outer: BoundingBox) -> Bool {
  outer.x <= inner.x
    and inner.x + inner.width <= outer.x + outer.width
    and outer.y <= inner.y
    and inner.y + inner.height <= outer.y + outer.height
}

// Whether one element in `holder` has just the address, and can all be read with no scrolling.
fn shows_address(tab: BrowserTab, width: Int, holder: Str, address: Str) -> Bool {
  shown = css("{holder} *", text: address)
  if tab.count(shown) != 1 { return false }
  window = BoundingBox { x: 0.0, y: 0.0, width: F64(width), height: F64(window_height) }
  box = tab.bounding_box(shown)
  is_inside(box, window)
    and is_inside(box, tab.bounding_box(css(holder)))
    and not [shown, css(holder), css("html")].any(it => tab.overflows_horizontally(it))
}

test "a stranger who takes Cy's name is shown by their own address, and can be taken off" {
  set_time_limit(2m)
  play(() => {
    (name, search) = each(
      ("Cy Young (cy@example.com)" + "\u{2003}".repeat(74), "cy@example.com"),
      ("W".repeat(100), "WWW"),
      ("Cy Young (cy@example.com)\u{202e}", "cy@example.com"),
    )
    (office, mallory) = (new_league().office, joined_as("mallory", name))
    (tab, width) = (office.open_tab("/league"), each(390, 320))
    tab.resize(width, window_height)
    tab.click("Add a scorer for Otters")
    tab.type("Scorer", search)
    expect shows_address(tab, width, "[role=listbox]", "mallory@example.com")
    tab.click(css("[role=option]"))
    expect shows_address(tab, width, "dialog", "mallory@example.com")
    tab.click("Add scorer")
    expect mallory.send(Server.account.me()).team?.name == "Otters"

    expect not tab.overflows_horizontally(css("html"))
    expect not tab.overflows_horizontally(css(".team-card"))
    tab.click(css(".scorers button:not([aria-label^='Take ann'], [aria-label^='Take bo'])"))
    expect roster_names(office) == ["Herons: bo", "Otters: ann"]
  })
}
