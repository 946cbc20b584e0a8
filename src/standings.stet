// The standings. They're worked out from the books each time, so they can't fall out of step.
import fields
import server/backend { Now, User }
import ../share/sides { Both, Side }
import ./games
import ./record { Column, Record }
import ./state { Game, State }
import ./teams { NamedTeam }

// Teams that can't be told apart share a place.
pub data Standing {
  place: Int,
  team: NamedTeam,
  record: Record,
  win_share: F64?,
  games_behind: F64,
  net_runs: Int,
  overdue: Int = 0,  // How many of the team's own books are. It's added after the teams are ranked.
}

pub Standing is fields.Fields

export query list(_: User, db: State, now: Now) -> List<Standing> {
  // Each team has one row, and its record is the sum of its games.
  claim succeeds and result.size == db.teams.size()
  claim succeeds and every (id, _) in db.teams.entries() {
    any standing in result { standing.team.id == id }
  }

  claim succeeds and every standing in result { adds_up(db, standing.team.id, standing.record) }

  ranked = rank(teams.by_name(db).map(team => (copy team, record_of(db, team.id))))
  overdue = overdue_by_team(db, now)
  ranked.map(standing => Standing { ..standing, overdue: overdue.get(standing.team.id) else 0 })
}

fn overdue_by_team(db: State, now: Moment) -> Map<Text, Int> {
  // The proofs in secrecy.stet can follow a sealed book through `map`, but not through `for`.
  season = db.games.all()
    .to_list()
    .map(((id, game)) => { (copy game.team_ids, games.overdue(db, id, game, now)) })

  tally(season)
}

fn tally(season: [(Both<Text>, Both<Bool>)]) -> Map<Text, Int> {
  var counts = Map<Text, Int>()
  for (team_ids, is_overdue) in season {
    for side in Side.all {
      if is_overdue.of(side) { counts.get_or_insert(team_ids.of(side), 0) += 1 }
    }
  }

  counts
}

fn record_of(db: State, team_id: Str) -> Record {
  spec all = db.games.contents()
  claim adds_up(db, team_id, result)

  var total = Record {}
  spec var left = all  // The games that haven't been added, including those of other teams.
  for row in db.games.all_with_key(it => it.team, team_id) {
    invariant every key: Text { left.get(key) is none or left.get(key) == db.games.row(key) }
    invariant every key: Text {
      _rest.rows_left().has(key) == (left.get(key) is some(it) and plays_in(it, team_id))
    }

    invariant every column: Column {
      total.at(column) + worth_of(db, team_id, left, column) == worth_of(db, team_id, all, column)
    }

    (id, game) = (row.key(), row.value())
    prove left.get(id) == game
    prove every column: Column {
      worth_of(db, team_id, left.without(id), column)
        == worth_of(db, team_id, left, column) - game_worth(db, team_id, id, game, column)
    }

    spec left = left.without(id)
    if db.strikes.has(id) { continue }
    side = if game.team_ids.away == team_id { Side.away } else { Side.home }
    if games.score(db, id) is some(score) {
      total.add(score, side)
    } else if db.forfeits.get(id) is some(recorded) {
      total.add_forfeit(recorded.against, side)
    }
  }

  prove every column: Column { worth_of(db, team_id, left, column) == 0 }
  total
}

fn rank(records: [(NamedTeam, Record)]) -> List<Standing> {
  claim result.size == records.size
  claim every standing in result {
    any (team, total) in records { standing.team == team and standing.record == total }
  }

  claim every (team, _) in records {
    any standing in result { standing.team == team }
  }

  claim every i in 1..result.size { result[i - 1].place <= result[i].place }

  best_net_wins = records.map(((_, total)) => total.net_wins()).max() else 0
  standings = records.map(((team, total)) => Standing {
    place: 1 + records.count(((_, other)) => other.merit() > total.merit()),
    team,
    record: total,
    win_share: total.win_share(),
    games_behind: F64(best_net_wins - total.net_wins()) / 2.0,
    net_runs: total.net_runs(),
  })

  standings.sorted_by(standing => standing.place)
}

// ## What a record should be

// Each column is the sum of what the league's games are worth to that team.
spec fn adds_up(db: State, team_id: Str, total: Record) -> Bool {
  every column: Column {
    total.at(column) == worth_of(db, team_id, db.games.contents(), column)
  }
}

spec fn worth_of(db: State, team_id: Str, rows: SpecMap<Text, Game>, column: Column) -> Int {
  rows.entry_list().sum(row => game_worth(db, team_id, row.key, row.value, column))
}

// A game counts once, by its books or else by its forfeit. It's worth nothing if it has neither, is
// struck, or is between two other teams.
spec fn game_worth(db: State, team_id: Str, id: Str, game: Game, column: Column) -> Int {
  if db.strikes.row(id) is not none { return 0 }
  if game.team_ids.away == team_id { return side_worth(db, id, :away, column) }
  if game.team_ids.home == team_id { side_worth(db, id, :home, column) } else { 0 }
}

spec fn side_worth(db: State, id: Str, side: Side, column: Column) -> Int {
  if games.score(db, id) is some(score) { return record.worth(score, side, column) }
  recorded = db.forfeits.row(id) else return 0
  record.forfeit_worth(recorded.against, side, column)
}

spec fn plays_in(game: Game, team_id: Str) -> Bool {
  game.team_ids.away == team_id or game.team_ids.home == team_id
}
