// The schedule, with each game's result so far.
import locale
import widgets/tabs
import ../../src/account
import ../../src/games { Stage, Summary }
import ../../src/teams
import ./game_card { GameCards }
import ./layout { Shell }
import ./schedule_forms { NewGameDialog }
import ./season_dialog { SeasonDialog }

table Showing | label: Str {
  all_games   | "All"
  played      | "Played"
  upcoming    | "Upcoming"
}

table includes(showing: Showing, stage: Stage) -> Bool {
  :all_games | _         => true
  :upcoming  | :upcoming => true
  :upcoming  | _         => false
  :played    | :upcoming => false
  :played    | _         => true
}

fn is_for_team(game: Summary, team_id: Str) -> Bool {
  playing = game.fixture.teams
  team_id.is_empty() or playing.away.id == team_id or playing.home.id == team_id
}

// Groups games that are in order by the reader's day.
fn by_day(listed: [Summary]) -> Map<Text, List<Summary>> {
  var days = Map<Text, List<Summary>>()
  for game in listed {
    days.get_or_insert(locale.moment_date(game.fixture.starts, :full), []).push(game)
  }

  days
}

view GamesScreen(edit team: Text = "", edit show: Showing = :all_games) at "/games" in Shell {
  live me = await Server.account.me()
  live league = await Server.teams.list()
  live season = await Server.games.list()
  live shown = @season.filter(game => includes(@show, game.stage) and is_for_team(game, @team))
  var is_adding = false
  var is_planning = false

  <title>"Games"</title>
  <header>
    <h1>"Games"</h1>
    if @me.is_commissioner {
      if @league.size >= 2 {
        <button on.click={@is_planning = true}>"Schedule a season"</button>
      }
      <button class="primary" on.click={@is_adding = true}>"Add a game"</button>
    }
  </header>
  <div class="row filters">
    <tabs.Tabs
      id="games"
      aria-label="Games to show"
      items={Showing.all}
      selected={@show}
      on.select={@show = value}
    >
      view label(showing) { {showing.label} }
    </tabs.Tabs>
    <select class="end" aria-label="Team" value={edit @team}>
      <option value="">"All teams"</option>
      for choice in @league { <option value={choice.id}>{choice.name}</option> }
    </select>
  </div>
  <tabs.Panel id="games" class="stack days">
    if @season.is_empty() {
      <p class="empty">"No games have been scheduled yet."</p>
    } else if @shown.is_empty() {
      <p class="empty">"No games match."</p>
    }
    for day, on_that_day in by_day(@shown) {
      <div class="stack day">
        <h2>{day}</h2>
        <GameCards listed={on_that_day}/>
      </div>
    }
  </tabs.Panel>
  if @is_planning {
    <SeasonDialog league={@league} on.close={@is_planning = false}/>
  }
  if @is_adding {
    <NewGameDialog league={@league} on.close={@is_adding = false}/>
  }
}
