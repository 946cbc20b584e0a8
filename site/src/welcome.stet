// What a visitor sees: the sign-in form, beside an example of what the app does.
import ../../share/line_score { Line }
import ../../share/scoring
import ../../share/sides { Both }
import ../../src/teams { NamedTeam }
import ./scoreboard { JointBoard }
import ./sign_in { SignInForm }

const example_teams = Both {
  away: NamedTeam { id: "away", name: "Visitors" },
  home: NamedTeam { id: "home", name: "Locals" },
}

fn example_halves() -> List<scoring.Half> {
  books = Both<Line> { away: [1, 0, 0, 4, 3, 0, 0, 2, 1], home: [1, 0, 0, 4, 2, 0, 0, 2, 1] }
  scoring.lay_together(books, _ => none)
}

pub view Welcome() {
  <main class="welcome">
    <hgroup>
      <h1>"Two scorebooks," <br/> "one result."</h1>
      <p>
        "Each team hands in its own book. Only the innings that differ are left to settle, and a win that they can't change counts at once."
      </p>
    </hgroup>
    <div class="way-in"><SignInForm/></div>
    <div class="stack example">
      <JointBoard halves={example_halves()} playing={example_teams}/>
    </div>
  </main>
}
