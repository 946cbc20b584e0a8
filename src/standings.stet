// The standings. They're worked out from the books each time, so they can't fall out of step.
import fields
import server/backend { User }
import ../share/scoring
import ../share/sides { Side }
import ./games
import ./record { Record }
import ./state { State }
import ./teams { NamedTeam }

// Teams that can't be told apart share a place.
pub data Standing {
  place: Int,
  team: NamedTeam,
  record: Record,
  win_share: F64?,
  games_behind: F64,
}

pub Standing is fields.Fields

export query list(_: User, db: State) -> List<Standing> {
  rank(teams.by_name(db).map(team => (copy team, record_of(db, team.id))))
}

fn record_of(db: State, team_id: Str) -> Record {
  var total = Record {}
  for row in db.games.all_with_key(it => it.team, team_id) {
    if db.strikes.has(row.key()) { continue }
    halves = games.halves(db, row.key()) else continue
    side = if row.value().team_ids.away == team_id { Side.away } else { Side.home }
    total.add(scoring.score(halves), side)
  }

  total
}

fn rank(records: [(NamedTeam, Record)]) -> List<Standing> {
  best_net_wins = records.map(((_, total)) => total.net_wins()).max() else 0
  standings = records.map(((team, total)) => Standing {
    place: 1 + records.count(((_, other)) => other.merit() > total.merit()),
    team,
    record: total,
    win_share: total.win_share(),
    games_behind: F64(best_net_wins - total.net_wins()) / 2.0,
  })

  standings.sorted_by(standing => standing.place)
}
