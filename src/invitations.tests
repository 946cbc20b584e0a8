// What becomes of open invitations when a commissioner is disabled or demoted.
import tasks
import test_tabs { BrowserTab, css }
import server/scenarios { TestClient, anonymous, checkpoint, kill, start, wait }
import ./account { commissioner, mailed_code, signed_in }
import ./helpers/league { new_league }
import ./helpers/screens { read_all }
import ./main { play }
import ./people { id_of, invited }
import ./reset
import ./roles { Role }

with scenarios

// Returns the code in their link.
fn invite(sender: TestClient, name: Str, role: Role, team_id: Text? = none) -> Text {
  since = checkpoint()
  sender.send(Server.people.invite(name, "{name.lower_ascii()}@example.com", role, team_id))
  mailed_code(name, since)
}

fn accept(name: Str, code: Str) -> TestClient {
  anonymous().send(Server.reset.set_password(code, "a-password"))
  signed_in(name)
}

fn choose(tab: BrowserTab, name: Str, item: Str) {
  wait(1s)
  tab.click("Options for {name}@example.com")
  tab.click(item)
}

// What People shows after their address.
fn role_shown(tab: BrowserTab, name: Str) -> Text {
  row = tab.texts(css("tbody tr", showing: "{name}@example.com")).join(" ")
  Text(row.cut_text("@example.com ").1 else row)
}

test "a commissioner who has been removed can't come back by their own invitation" with test_tabs {
  play(() => {
    (league, (vi, _)) = (new_league(), invited("vi", :commissioner))
    spare_code = invite(vi, "Spare", :commissioner)
    dee_code = invite(vi, "Dee", :member, team_id: league.otters)
    eve_code = invite(league.office, "Eve", :commissioner)
    tab = league.office.open_tab("/people")
    choose(tab, "vi", each("Disable account", "Make a member"))
    for name in ["spare", "eve"] { expect role_shown(tab, name) == "Member Invited" }
    expect read_all(tab, ".alert li") == ["spare@example.com Spare", "eve@example.com Eve"]

    choose(tab, "eve", "Make a commissioner")
    expect read_all(tab, ".alert li") == ["spare@example.com Spare"]
    (spare, dee, eve) =
      (accept("spare", spare_code), accept("dee", dee_code), accept("eve", eve_code))
    office_id = id_of(league.office, "admin")
    for _ in 0..2 {
      expect spare.send(Server.people.list()) fails e and e.kind is :forbidden
      expect spare.send(Server.people.set_disabled(office_id, true)) fails e
        and e.kind is :forbidden
      expect dee.send(Server.account.me()).team?.name == "Otters"
      expect eve.send(Server.account.me()).is_commissioner
      kill()
      start([])
    }
  })
}

test "an invitation that was raised to a commissioner's is lowered too, but only for a commissioner"
    with test_tabs {
  play(() => {
    (league, (vi, _)) = (new_league(), invited("vi", :commissioner))
    _ = invite(vi, "Spare", :member)
    _ = vi.send(Server.people.set_role(id_of(vi, "spare"), :commissioner))
    _ = invite(league.office, "Eve", :commissioner)
    (name, item, left) = each(
      ("vi", "Disable account", "Member Invited"),
      ("vi", "Make a member", "Member Invited"),
      ("bo", "Disable account", "Commissioner Invited"),
      ("eve", "Make a member", "Commissioner Invited"),
      ("eve", "Disable account", "Commissioner Invited"),
    )
    tab = league.office.open_tab("/people")
    choose(tab, name, item)
    expect role_shown(tab, "spare") == left
    expect tab.count(css(".alert")) == if name == "vi" { 1 } else { 0 }
  })
}

test "the notice is brought into view, and names someone whom the screen hadn't heard of"
    with test_tabs {
  play(() => {
    (league, (vi, _)) = (new_league(), invited("vi", :commissioner))
    tab = league.office.open_tab("/people")
    tab.resize(320, 400)
    tab.set_network(:late_request(5s))
    choose(tab, "vi", "Disable account")
    _ = invite(vi, "Spare", :commissioner, team_id: league.herons)
    wait(10s)
    expect read_all(tab, ".alert li") == ["spare@example.com Spare"]
    expect role_shown(tab, "spare") == "Herons Member Invited"
    expect 0.0 <= tab.bounding_box(css(".alert strong")).y < 300.0
  })
}

data Account { name: Text, role: Role, has_accepted: Bool, is_disabled: Bool }

// One of each kind. The disabled commissioner comes before any invitation is left open.
const accounts: List<Account> = [true, false].flat_map(has_accepted => {
  Role.all.flat_map(role => [true, false].map(is_disabled => {
    Account { name: "{role.name}-{has_accepted}-{is_disabled}", role, has_accepted, is_disabled }
  }))
})

type Step = disable | enable | demote | promote | invite_again | withdraw

test "whatever is done to any account, a link makes a commissioner only if none has been removed" {
  set_time_limit(3m)
  play(() => {
    office = commissioner()
    codes = accounts.map(it => {
      code = invite(office, it.name, it.role)
      if it.has_accepted { _ = accept(it.name, code) }
      if it.is_disabled {
        _ = office.send(Server.people.set_disabled(id_of(office, it.name), true))
      }

      code
    })

    (target, step) = (each(accounts), each(Step.all))
    id = id_of(office, target.name)
    reply = match step {
      :disable => office.post_call(Server.people.set_disabled(id, true))
      :enable => office.post_call(Server.people.set_disabled(id, false))
      :demote => office.post_call(Server.people.set_role(id, :member))
      :promote => office.post_call(Server.people.set_role(id, :commissioner))
      :invite_again =>
        office.post_call(Server.people.invite("X", "{target.name}@example.com", :member))
      :withdraw => office.post_call(Server.people.withdraw(id))
    }

    is_refused = (target.has_accepted and step is :invite_again | :withdraw)
      or (target.is_disabled and step is :invite_again)
    expect reply.status() == if is_refused { 409 } else { 200 }

    was_removed = target.has_accepted
      and target.role is :commissioner
      and (step is :demote or (step is :disable and not target.is_disabled))
    for i, other in accounts {
      if other == target { continue }
      if not other.has_accepted and not other.is_disabled { _ = accept(other.name, codes[i]) }
      listed = office.send(Server.people.list()).first_where(it => it.name == other.name)
      expect listed?.role
        == if was_removed and not other.has_accepted { :member } else { other.role }
    }
  })
}

test "a commissioner who invites or promotes just as they're removed leaves no such invitation" {
  play(() => {
    (office, (vi, vi_id)) = (commissioner(), invited("vi", :commissioner))
    _ = invite(vi, "Dee", :member)
    dee_id = id_of(vi, "dee")
    removal = each(Server.people.set_disabled(vi_id, true), Server.people.set_role(vi_id, :member))
    simulate(only: [], () => {
      statuses = tasks.map_index(3, i => match i {
        0 => office.post_call(removal).status()
        1 => vi.post_call(Server.people.invite("Spare", "spare@example.com", :commissioner))
          .status()
        else => vi.post_call(Server.people.set_role(dee_id, :commissioner)).status()
      })

      expect statuses[0] == 200
      expect office.send(Server.people.list()).all(it => it.role is :member or not it.is_invited)
    })
  })
}
