// The standings, as a table that can be sorted by any column.
import extra/data_table
import ../../share/forfeit
import ../../src/standings { Standing }

fn columns() -> List<data_table.Column> {
  [
    data_table.column("place", "Team"),
    data_table.column("record.wins", "W"),
    data_table.column("record.losses", "L"),
    data_table.column("record.ties", "T"),
    data_table.column("win_share", "Pct"),
    data_table.column("games_behind", "GB"),
    data_table.column("record.forfeits", "FF"),
    data_table.column("record.runs_for", "RS"),
    data_table.column("record.runs_against", "RA"),
    data_table.column("net_runs", "Diff"),
    data_table.column("pending", "Games pending", has_data: false),
  ]
}

pub view StandingsTable(ranked: [Standing], my_team_id: Str) {
  live table = data_table.table(ranked, standing => standing.team.id, columns())

  <data_table.Table
    table={@table}
    label="Standings"
    empty="There are no teams yet."
    cards={false}
    class="standings pin-first"
  >
    view cell(standing, field) {
      match field {
        "place" => <TeamCell standing={standing} is_mine={standing.team.id == my_team_id}/>
        "win_share" => "{share_text(standing.win_share)}"
        "games_behind" => "{games_behind_text(standing.games_behind)}"
        "net_runs" => "{signed(standing.net_runs)}"
        "pending" => <Pending standing={standing}/>
        else => "{@table.cell_text(standing, field)}"
      }
    }
  </data_table.Table>
  if @table.page_count > 1 { <data_table.Footer table={@table}/> }
  if not ranked.is_empty() {
    <small class="muted">
      "GB is games behind, FF is games forfeited, and RS and RA are runs scored and allowed. A win counts once no disputed inning can change it. A game's runs count once every inning is settled."
    </small>
    <small class="muted">
      "A forfeit is a {forfeit.winning_runs}–0 win for the other team, and a double forfeit is a loss for each, with no runs. Teams rank by share of wins, then wins less losses, then fewer forfeits, then run difference."
    </small>
  }
}

view TeamCell(standing: Standing, is_mine: Bool) {
  <span class="team">
    <span class="place muted">"{standing.place}"</span>
    <a href="/games?team={standing.team.id}" class.mine={is_mine}>{standing.team.name}</a>
  </span>
}

view Pending(standing: Standing) {
  <span class="pending">
    if standing.record.undecided > 0 {
      <span class="badge warning">"{standing.record.undecided} undecided"</span>
    }
    if standing.record.runs_waiting > 0 {
      <span class="badge hue-1">"{standing.record.runs_waiting} awaiting runs"</span>
    }
    if standing.overdue > 0 {
      <span class="badge danger">"{standing.overdue.with_noun("book", "books")} overdue"</span>
    }
  </span>
}

// Softball writes a share with no leading zero, as in .667.
fn share_text(share: F64?) -> Text {
  text = (share else return "–").to_fixed(3)
  text.strip_prefix("0") else text
}

fn games_behind_text(games: F64) -> Text {
  if games == 0.0 { "–" } else { games.to_fixed(1).replace(".0", "") }
}

fn signed(number: Int) -> Text {
  if number > 0 { "+{number}" } else if number < 0 { "−{-number}" } else { "0" }
}

expect games_behind_text(0.5) == "0.5" and games_behind_text(10.0) == "10"
expect share_text(2.0 / 3.0) == ".667"
