// The games that are waiting on the person who is signed in.
import icons { Icon }
import locale
import ../../src/to_do { Task }
import ./game_card { StageBadge }
import ./wording

const shown_at_first = 4

pub view ToDoList(tasks: [Task]) {
  var shows_all = false
  live shown = if @shows_all { tasks.list() } else { tasks.first_items(shown_at_first).list() }

  if not tasks.is_empty() {
    <div class="card to-do">
      <h2>"Waiting on you"</h2>
      <ul>
        for task in @shown key task.game.fixture.id { <li><TaskLink task={task}/></li> }
      </ul>
      if @shown.size < tasks.size {
        <button class="link" on.click={@shows_all = true}>"Show all {tasks.size}"</button>
      }
    </div>
  }
}

view TaskLink(task: Task) {
  live fixture = task.game.fixture
  live icon = match task.need {
    :own_book => icons.pencil
    :agreement(_) => icons.handshake
    :ruling(_) => icons.gavel
    :late_books => icons.hourglass
  }

  <a href="/games/{@fixture.id}">
    <Icon name={@icon}/>
    <div>
      <strong>{request(task)}</strong>
      <small class="muted">
        "{locale.moment_date(@fixture.starts, :month_and_day)} · {wording.matchup(@fixture.teams)}"
      </small>
    </div>
    <span class="wide-only"><StageBadge game={task.game}/></span>
    <Icon name={icons.chevron_right}/>
  </a>
}

fn request(task: Task) -> Text {
  match task.need {
    :own_book => "Hand in your book"
    :agreement(score) => "Settle {wording.half_innings(score.open_count)}"
    :ruling(score) => "Rule on {wording.half_innings(score.open_count)}"
    :late_books => {
      :one_book(side) = task.game.stage else return "Neither book is in"
      "The {task.game.fixture.teams.of(side.other()).name} book isn't in"
    }
  }
}
