// The first screen has what's waiting on this person, the standings, and the games around today.
import ../../src/account
import ../../src/games { Summary }
import ../../src/standings
import ../../src/to_do
import ./game_card { GameCards }
import ./layout { Shell }
import ./standings_table { StandingsTable }
import ./to_do_list { ToDoList }

// A forfeit stays here until its start, which tells the other team not to turn up.
fn is_coming_up(game: Summary) -> Bool {
  game.stage is :upcoming | :forfeited(_) and not game.has_started
}

view HomeScreen() at "/" in Shell {
  live me = await Server.account.me()
  live ranked = await Server.standings.list()
  live season = await Server.games.list()
  live tasks = await Server.to_do.list()
  live played = @season.filter(game => not is_coming_up(game)).reversed()
  live upcoming = @season.filter(is_coming_up)

  <title>"Standings"</title>
  <ToDoList tasks={@tasks}/>
  <header>
    <hgroup>
      <h1>"Standings"</h1>
      if @me.team is some(team) {
        <p>"You keep score for {team.name}."</p>
      } else if not @me.is_commissioner {
        <p>"If you keep a team's book, ask the commissioner to make you its scorer."</p>
      }
    </hgroup>
    if @me.is_commissioner and @ranked.size < 2 {
      <a class="button primary" href="/league">"Add the teams"</a>
    } else if @me.is_commissioner and @season.is_empty() {
      <a class="button primary" href="/games">"Schedule the games"</a>
    }
  </header>
  <div class="stack"><StandingsTable ranked={@ranked} my_team_id={@me.team?.id else ""}/></div>
  <SomeGames title="Latest games" listed={@played.first_items(6)} href="/games?show=played"/>
  <SomeGames title="Coming up" listed={@upcoming.first_items(3)} href="/games?show=upcoming"/>
}

view SomeGames(title: Str, listed: [Summary], href: Href) {
  if not listed.is_empty() {
    <section>
      <header>
        <h2>{title}</h2>
        <a href={href} aria-label="{title}: see all">"See all"</a>
      </header>
      <GameCards listed={listed} with_dates={true}/>
    </section>
  }
}
