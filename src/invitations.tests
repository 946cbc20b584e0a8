// What becomes of open invitations when a commissioner is disabled or demoted.
import test_tabs { BrowserTab, css }
import server/scenarios { TestClient, anonymous, checkpoint, kill, start, wait }
import ./account { commissioner, mailed_code, signed_in }
import ./league { new_league, read_all }
import ./main { play }
import ./people { id_of, invited }
import ./reset
import ./roles { Role }

with scenarios

// Returns the code in their link.
fn invite(sender: TestClient, name: Str, role: Role, team_id: Text? = none) -> Text {
  since = checkpoint()
  sender.send(Server.people.invite(name, "{name.lower_ascii()}@example.com", role, team_id))
  mailed_code(name, since)
}

fn accept(name: Str, code: Str) -> TestClient {
  anonymous().send(Server.reset.set_password(code, "a-password"))
  signed_in(name)
}

fn choose(tab: BrowserTab, name: Str, item: Str) {
  wait(1s)
  tab.click("Options for {name}@example.com")
  tab.click(item)
}

// What People shows after their address.
fn role_shown(tab: BrowserTab, name: Str) -> Text {
  row = tab.texts(css("tbody tr", showing: "{name}@example.com")).join(" ")
  Text(row.cut_text("@example.com ").1 else row)
}

test "a commissioner who has been removed can't come back by their own invitation" with test_tabs {
  play(() => {
    (league, (vi, _)) = (new_league(), invited("vi", :commissioner))
    spare_code = invite(vi, "Spare", :commissioner)
    dee_code = invite(vi, "Dee", :member, team_id: league.otters)
    eve_code = invite(league.office, "Eve", :commissioner)
    tab = league.office.open_tab("/people")
    choose(tab, "vi", each("Disable account", "Make a member"))
    for name in ["spare", "eve"] { expect role_shown(tab, name) == "Member Invited" }
    expect read_all(tab, ".alert li") == ["spare@example.com Spare", "eve@example.com Eve"]

    choose(tab, "eve", "Make a commissioner")
    expect read_all(tab, ".alert li") == ["spare@example.com Spare"]
    (spare, dee, eve) =
      (accept("spare", spare_code), accept("dee", dee_code), accept("eve", eve_code))
    office_id = id_of(league.office, "admin")
    for _ in 0..2 {
      expect spare.send(Server.people.list()) fails e and e.kind is :forbidden
      expect spare.send(Server.people.set_disabled(office_id, true)) fails e
        and e.kind is :forbidden
      expect dee.send(Server.account.me()).team?.name == "Otters"
      expect eve.send(Server.account.me()).is_commissioner
      kill()
      start([])
    }
  })
}

test "an invitation that was raised to a commissioner's is lowered too, but only for a commissioner"
    with test_tabs {
  play(() => {
    (league, (vi, _)) = (new_league(), invited("vi", :commissioner))
    _ = invite(vi, "Spare", :member)
    vi.send(Server.people.set_role(id_of(vi, "spare"), :commissioner))
    _ = invite(league.office, "Eve", :commissioner)
    (name, item, left) = each(
      ("vi", "Disable account", "Member Invited"),
      ("vi", "Make a member", "Member Invited"),
      ("bo", "Disable account", "Commissioner Invited"),
      ("eve", "Make a member", "Commissioner Invited"),
      ("eve", "Disable account", "Commissioner Invited"),
    )
    tab = league.office.open_tab("/people")
    choose(tab, name, item)
    expect role_shown(tab, "spare") == left
    expect tab.count(css(".alert")) == if name == "vi" { 1 } else { 0 }
  })
}
