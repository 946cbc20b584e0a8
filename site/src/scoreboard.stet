// A line score, with a row for each team and a column for each inning.
import avatar { Avatar }
import fields
import extra/data_table
import ../../share/line_score { Line, Runs, half_number }
import ../../share/scoring { Half }
import ../../share/sides { Both, Side }
import ../../src/teams { NamedTeam }
import ./wording

data TeamRow { side: Side, team: Text }

TeamRow is fields.Fields

fn columns_for(half_count: Size) -> List<data_table.Column> {
  var columns: List<data_table.Column> = [data_table.column("team", "Team", sortable: false)]
  for inning in 1..=half_count.ceil_div(2) {
    columns.push(data_table.column("{inning}", "{inning}", has_data: false))
  }

  columns.push(data_table.column("runs", "Runs", has_data: false))
  columns
}

view Scoreboard(halves: [Half], playing: Both<NamedTeam>, label: Str) {
  live score = scoring.score(halves)
  live rows = Side.all.map(side => TeamRow { side, team: playing.of(side).name })
  live columns = columns_for(halves.size)
  live table = data_table.table(@rows, row => row.side.name, @columns)

  <div class="fence dark">
    <data_table.Table table={@table} label={label} cards={false} class="scoreboard pin-first">
      view cell(row, field) {
        if field.to_int() is some(inning) {
          <HalfCell found={halves.get(half_number(inning, row.side))} playing={playing}/>
        } else if field == "runs" {
          <strong class="total">{wording.range_text(@score.runs.of(row.side))}</strong>
        } else {
          <strong class="wide-only">{row.team}</strong>
          <Avatar class="narrow-only" name={row.team} title={row.team}/>
        }
      }
    </data_table.Table>
  </div>
}

// One book, as it was handed in. Laid against itself, it has nothing in dispute.
pub view BookBoard(line: Line, playing: Both<NamedTeam>, label: Str) {
  live halves = scoring.lay_together(Both { away: line, home: line }, _ => none)

  <Scoreboard halves={@halves} playing={playing} label={label}/>
}

// The two books laid together. Where they differ, it shows both numbers.
pub view JointBoard(halves: [Half], playing: Both<NamedTeam>) {
  <Scoreboard halves={halves} playing={playing} label="Both books"/>
  <small class="row muted">
    if halves.any(half => half.is_open()) {
      "Boxed innings show"
      for side in Side.all {
        <span class="badge {side.name}-book">"{playing.of(side).name} book"</span>
      }
    } else if not halves.any(half => half.differs()) {
      "The two books agree on every inning."
    }
    if halves.any(half => half.settled is not none) {
      <span class="end">"Underlined numbers have been settled."</span>
    }
  </small>
}

view HalfCell(found: Half?, playing: Both<NamedTeam>) {
  if found is none { "{written(none)}" }

  half = found else return

  if half.is_open() {
    <span class="differs" role="img" aria-label={wording.both_numbers(half, playing)}>
      for side in Side.all {
        <span class="{side.name}-book">{written(half.books.of(side))}</span>
      }
    </span>
  } else if half.settled is some(runs) {
    <span class="settled" title="Settled, from {wording.both_numbers(half, playing)}">
      "{runs}"
    </span>
  } else {
    "{half.lowest()}"
  }
}

// A half-inning that wasn't played gets an X, as it does on paper.
pub fn written(runs: Runs?) -> Text { runs.map(count => "{count}") else "X" }
