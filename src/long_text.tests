// Every text that people type, as long as it may be and with nowhere to break, on a phone.
import test_tabs { css }
import server/scenarios
import ./account { commissioner, joined_as }
import ./disputes { Reason }
import ./forfeits { ForfeitReason }
import ./helpers/league { hand_in, new_game }
import ./helpers/requests { forfeiting, striking }
import ./main { play }
import ./notes { NoteText }
import ./people { id_of }
import ./schedule { NewGame }
import ./scorers
import ./strikes { StrikeReason }
import ./teams { TeamName }

test "no text runs out of its box, or makes a screen scroll sideways" with scenarios, test_tabs {
  set_time_limit(3m)
  play(() => {
    (admin, long) = (commissioner(), "w".repeat(500))
    [vi, ann, bo] =
      ["vi", "ann", "bo"].map(name => joined_as(name, long[..100])) else panic("three")
    _ = admin.send(Server.people.set_role(id_of(admin, "vi"), :commissioner))
    away = vi.send(Server.teams.add(TeamName("a" + long[..39])))
    home = vi.send(Server.teams.add(TeamName("h" + long[..39])))
    vi.send(Server.scorers.assign(away, id_of(vi, "ann")))
    vi.send(Server.scorers.assign(home, id_of(vi, "bo")))
    ids = ["02-21", "02-22", "02-23", "02-24", "02-25"].map(day => {
      vi.send(Server.schedule.add(NewGame {
        ..new_game(away, home, "{day}T18:00"),
        field: long[..60],
      }))
    })

    for id in ids[1..] { hand_in(ann, id, [6, 3, 1, 0]) }
    hand_in(bo, ids[2], [2, 3, 0, 1])
    ann.send(Server.notes.add(ids[2], 0, NoteText(long)))
    ann.send(Server.disputes.concede(ids[2], 2, 0))
    vi.send(Server.disputes.rule(ids[2], 3, 1, Reason(long)))
    vi.send(striking(vi, ids[3], StrikeReason(long)))
    vi.send(forfeiting(vi, ids[4], :home, reason: ForfeitReason(long)))

    is_commissioner = each(true, false)
    tab = (if is_commissioner { copy vi } else { copy bo }).open_tab("/")
    tab.resize(390, 800)
    var addresses = ids.map(id => "/games/{id}") + ["/", "/games?show=played", "/account"]
    if is_commissioner { addresses += ["/league", "/people"] }
    for address in addresses {
      tab.visit(address)
      expect not tab.overflows_horizontally(css("html, .alert, .card, .envelope"))
    }
  })
}
