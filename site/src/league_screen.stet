// Where a commissioner manages the teams.
import avatar { Avatar }
import calls
import editing { Draft }
import icons { Icon }
import widgets/dialog
import widgets/menus
import ../../src/teams { NamedTeam }
import ./layout { Field, Shell }

view LeagueScreen() at "/league" in Shell {
  live league = await Server.teams.list()

  <title>"Teams"</title>
  <header>
    <hgroup>
      <h1>"Teams"</h1>
      <p>"Each team needs a scorer to hand in its book."</p>
    </hgroup>
    <NewTeamForm/>
  </header>
  if @league.is_empty() {
    <p class="empty">"There are no teams yet. Add the first one above."</p>
  }
  <div class="team-cards" tabindex="-1">
    for team in @league { <TeamCard team={team}/> }
  </div>
}

view NewTeamForm() {
  <form
    class="row"
    on.submit={
      _ = await Server.teams.add(form)
      form.reset()
    }
  >
    <div><input name="name" aria-label="New team" placeholder="New team" required/></div>
    <button class="primary">"Add team"</button>
  </form>
}

view TeamCard(team: NamedTeam) {
  live decision = calls.deciding_on(team)
  var is_renaming = false

  action remove() {
    skip if running

    if await dialog.confirm("Remove {team.name}?", accept: "Remove team", is_destructive: true) {
      await Server.teams.remove(@decision.seen)
    }
  }

  <article class="card stack team-card">
    <div class="row">
      <Avatar name={team.name}/>
      <h2>{team.name}</h2>
      <menus.Menu aria-label="Options for {team.name}" class="ghost icon end">
        view label() { <Icon name={icons.ellipsis}/> }
        <menus.MenuItem on.click={@is_renaming = true}>"Rename"</menus.MenuItem>
        <menus.MenuItem on.click={remove()}>"Remove"</menus.MenuItem>
      </menus.Menu>
    </div>
    if @is_renaming {
      <RenameDialog team={team} on.close={@is_renaming = false}/>
    }
  </article>
}

view RenameDialog(team: NamedTeam, on.close) {
  var draft = Draft.of(team.name)

  <dialog.Dialog aria-label="Rename {team.name}" on.close={on.close()}>
    <form
      edits={edit @draft}
      key={team.id}
      on.submit={
        await Server.teams.rename(team.id, form)
        on.close()
      }
    >
      <h2>"Rename {team.name}"</h2>
      <Field label="Team name" value={edit @draft} required autofocus/>
      <footer>
        <button type="button" on.click={on.close()}>"Cancel"</button>
        <button class="primary">"Save"</button>
      </footer>
    </form>
  </dialog.Dialog>
}
