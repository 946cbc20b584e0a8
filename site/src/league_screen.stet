// Where a commissioner manages the teams and their scorers.
import avatar { Avatar }
import calls
import editing { Draft }
import icons { Icon }
import widgets/dialog
import widgets/menus
import ../../src/account
import ../../src/scorers { Roster }
import ../../src/teams { NamedTeam }
import ./account_label { AccountName }
import ./layout { DialogButtons, Field, Shell }
import ./remaining_games_dialog { RemainingGamesDialog }
import ./scorer_dialog { ScorerDialog }

view LeagueScreen() at "/league" in Shell {
  live me = await Server.account.me()
  live league = await Server.scorers.rosters()

  <title>"Teams"</title>
  <header>
    <hgroup>
      <h1>"Teams"</h1>
      <p>"Each team needs a scorer to hand in its book."</p>
    </hgroup>
    <NewTeamForm/>
  </header>
  if @league.is_empty() {
    <p class="empty">"There are no teams yet. Add the first one above."</p>
  }
  <div class="team-cards" tabindex="-1">
    for roster in @league key roster.team.id {
      <TeamCard roster={roster} my_id={@me.id}/>
    }
  </div>
}

view NewTeamForm() {
  <form
    class="row"
    on.submit={
      _ = await Server.teams.add(form)
      form.reset()
    }
  >
    <div><input name="name" aria-label="New team" placeholder="New team" required/></div>
    <button class="primary">"Add team"</button>
  </form>
}

view TeamCard(roster: Roster, my_id: Text) {
  live decision = calls.deciding_on(roster.team)
  var is_renaming = false
  var is_forfeiting = false

  action remove() {
    skip if running

    if await dialog.confirm(
      "Remove {roster.team.name}?",
      accept: "Remove team",
      is_destructive: true,
    ) {
      await Server.teams.remove(@decision.seen)
    }
  }

  <article class="card stack team-card">
    <div class="row">
      <Avatar name={roster.team.name}/>
      <h2>{roster.team.name}</h2>
      <menus.Menu aria-label="Options for {roster.team.name}" class="ghost icon end">
        view label() { <Icon name={icons.ellipsis}/> }
        <menus.MenuItem on.click={@is_renaming = true}>"Rename"</menus.MenuItem>
        <menus.MenuItem on.click={@is_forfeiting = true}>"Forfeit remaining games"</menus.MenuItem>
        <menus.MenuItem on.click={remove()}>"Remove"</menus.MenuItem>
      </menus.Menu>
    </div>
    <ScorerList roster={roster} my_id={my_id}/>
    if @is_renaming {
      <RenameDialog team={roster.team} on.close={@is_renaming = false}/>
    }
    if @is_forfeiting {
      <RemainingGamesDialog team={roster.team} on.close={@is_forfeiting = false}/>
    }
  </article>
}

view RenameDialog(team: NamedTeam, on.close) {
  var draft = Draft.of(team.name)

  <dialog.Dialog aria-label="Rename {team.name}" on.close={on.close()}>
    <form
      edits={edit @draft}
      key={team.id}
      on.submit={
        await Server.teams.rename(team.id, form)
        on.close()
      }
    >
      <h2>"Rename {team.name}"</h2>
      <Field label="Team name" value={edit @draft} required autofocus/>
      <DialogButtons accept="Save" on.cancel={on.close()}/>
    </form>
  </dialog.Dialog>
}

view ScorerList(roster: Roster, my_id: Text) {
  var is_adding = false

  <ul class="scorers" aria-label="Scorers" tabindex="-1">
    if roster.scorers.is_empty() { <li><p class="status warning">"No scorer yet"</p></li> }
    for scorer in roster.scorers {
      <li>
        <Icon name={icons.pencil}/>
        <AccountName name={scorer.name}/>
        <button
          class="ghost icon small end"
          aria-label="Take {scorer.name} off {roster.team.name}"
          disabled={not scorer.may_release}
          on.click={await Server.scorers.release(roster.team.id, scorer.id)}
        >
          <Icon name={icons.x}/>
        </button>
      </li>
    }
  </ul>
  if roster.scorers.any(scorer => not scorer.may_release) {
    <small class="muted">
      "Your team has games, so another commissioner has to take you off it."
    </small>
  }
  <button aria-label="Add a scorer for {roster.team.name}" on.click={@is_adding = true}>
    <Icon name={icons.plus}/>"Add a scorer"
  </button>
  if @is_adding {
    <ScorerDialog roster={roster} my_id={my_id} on.close={@is_adding = false}/>
  }
}
