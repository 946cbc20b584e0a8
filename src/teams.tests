import test_tabs { css }
import server/scenarios
import ./account { commissioner, joined }
import ./main { play }

with scenarios

test "a commissioner adds, renames and removes teams" with test_tabs {
  play(() => {
    tab = commissioner().open_tab("/league")
    for name in ["Otters", "herons"] {
      tab.type("New team", name)
      tab.click("Add team")
    }

    expect tab.texts(css(".team-card h2")) == ["herons", "Otters"]

    tab.click("Options for herons")
    tab.click("Rename")
    tab.type("Team name", "Pelicans")
    tab.click("Save")
    expect tab.texts(css(".team-card h2")) == ["Otters", "Pelicans"]

    tab.click("Options for Otters")
    tab.click("Remove")
    tab.click("Remove team")
    expect tab.texts(css(".team-card h2")) == ["Pelicans"]
  })
}

test "two teams can't share a name, however it's typed" {
  play(() => {
    office = commissioner()
    _ = office.send(Server.teams.add("Otters"))
    herons = office.send(Server.teams.add("Herons"))
    expect office.send(Server.teams.add(" OTTERS ")) fails e
      and e.message == "Another team has that name."
    expect office.send(Server.teams.rename(herons, Edit.of("Herons", "otters"))) fails e
      and e.message == "Another team has that name."
    expect office.send(Server.teams.rename(herons, Edit.of("Herons", "HERONS"))) == "HERONS"
  })
}

test "other spaces and invisible characters don't make Red Sox a new name" {
  play(() => {
    office = commissioner()
    (sox, otters) =
      (office.send(Server.teams.add("Red Sox")), office.send(Server.teams.add("Otters")))
    name = TeamName(each("Red  Sox", "Red\u{a0}Sox", "Red\u{2003}Sox", "Red\u{200b} Sox"))
    expect office.send(Server.teams.add(name)) fails e
      and e.message == "Another team has that name."
    expect office.send(Server.teams.rename(otters, Edit.of("Otters", name))) fails e
      and e.message == "Another team has that name."

    expect office.send(Server.teams.add("RedSox")) succeeds
    expect office.send(Server.teams.add("Red Sox 2")) succeeds
    expect office.send(Server.teams.rename(sox, Edit.of("Red Sox", "RED SOX"))) == "RED SOX"
  })
}

test "a screen that's behind can't remove a team that has been renamed" {
  play(() => {
    office = commissioner()
    id = office.send(Server.teams.add("Otters"))
    _ = office.send(Server.teams.rename(id, Edit.of("Otters", "Voles")))
    expect office.send(Server.teams.remove(Seen.of(NamedTeam { id, name: "Otters" }))) fails e
      and e.code == "changed_elsewhere"
  })
}

test "a member sees the teams, but can't change them" {
  play(() => {
    id = commissioner().send(Server.teams.add("Otters"))
    ann = joined("ann")
    otters = NamedTeam { id, name: "Otters" }
    expect ann.send(Server.teams.list()) == [otters]
    expect ann.send(Server.teams.add("Herons")) fails e and e.kind is :forbidden
    expect ann.send(Server.teams.rename(id, Edit.of("Otters", "Rats"))) fails e
      and e.kind is :forbidden
    expect ann.send(Server.teams.remove(Seen.of(otters))) fails e and e.kind is :forbidden
  })
}

// What a name reads as. With so few, two teams often want the same one.
table Reading | words: Str {
  red_sox     | "red sox"
  redsox      | "redsox"
  red_sox_2   | "red sox 2"
  jose        | "jose"
  accented    | "jose\u{301}"
}

table Space | text: Str {
  plain     | " "
  two       | "  "
  tab       | "\t"
  no_break  | "\u{a0}"
  em        | "\u{2003}"
  mixed     | "\u{202f}\u{2060}\u{3000}"
  braille   | "\u{2800}"
  filler    | "\u{3164}"
}

table Unseen  | text: Str {
  nothing     | ""
  zero_width  | "\u{200b}"
  soft_hyphen | "\u{ad}"
  order_mark  | "\u{feff}"
  direction   | "\u{200e}"
  variation   | "\u{fe0f}"
  tag         | "\u{e0061}"
  annotation  | "\u{fff9}"
  control     | "\u{1}"
}

// One way to type a name. `unseen` goes before each of its characters.
data Spelling { reading: Reading, space: Space, unseen: Unseen, is_padded: Bool, is_upper: Bool }

fn Spelling.typed(self) -> TeamName {
  words = if @is_upper { unicode.nfc(unicode.upper(@reading.words)) } else { Text(@reading.words) }
  var typed = ""
  for letter in (if @is_padded { " {words} " } else { words }).chars {
    typed.add(@unseen.text)
    if letter == ' ' { typed.add(@space.text) } else { typed.push_char(letter) }
  }

  TeamName(typed)
}

type Spellings = List<(Spelling, Bool)> where it.size <= 12

test "a name is refused just when another team's reads the same" (spellings: Spellings) {
  play(() => {
    office = commissioner()
    var league = List<(NamedTeam, Reading)>()
    for (spelling, is_renaming) in spellings {
      name = spelling.typed()
      renamed = if is_renaming { copy league.first()?.0 } else { none }
      is_taken = league.any(((team, reading)) => team != renamed and reading == spelling.reading)
      id = {
        if renamed is some(team) {
          _ = office.send(Server.teams.rename(team.id, Edit.of(team.name, name)))
          copy team.id
        } else {
          office.send(Server.teams.add(name))
        }
      } catch e {
        expect is_taken and e.message == "Another team has that name."
        continue
      }

      expect not is_taken
      league.retain(((team, _)) => team.id != id)
      league.push((NamedTeam { id, name }, spelling.reading))
    }

    expect Set.of(office.send(Server.teams.list())) == Set.of(league.map(it => copy it.0))
  })
}
