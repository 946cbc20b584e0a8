// The commissioners' list of accounts. For anyone else the query is refused, and they get the error
// page.
import icons { Icon }
import extra/data_table
import widgets/dialog
import widgets/menus
import ../../src/people { Person }
import ../../src/roles { Role }
import ../../src/teams { NamedTeam }
import ./account_label { AccountLabel, AccountName, Address }
import ./layout { DialogButtons, Field, Shell }
import ./notice { Notice }

view PeopleScreen() at "/people" in Shell {
  live everyone = await Server.people.list()
  live league = await Server.teams.list()
  live columns = [
    data_table.column("name", "Name", also_shows: ["email"]),
    data_table.column("team", "Scores for"),
    data_table.column("role", "Role"),
    data_table.actions_column("Options"),
  ]
  live table = data_table.table(@everyone, person => person.id, @columns, default_sort: "name")
  var is_inviting = false
  var demoted_ids: List<Text> = []
  live demoted = @everyone.filter(person => person.role is :member and @demoted_ids.has(person.id))

  fn tell_of_demoted(ids: List<Text>) {
    @demoted_ids.extend(ids)
    if not ids.is_empty() { Window.focus("demoted") }
  }

  <title>"People"</title>
  <header>
    <hgroup>
      <h1>"People"</h1>
      <p>"Anyone can join to follow the league. Only scorers hand in books."</p>
    </hgroup>
    <button class="primary" on.click={@is_inviting = true}>"Invite someone"</button>
  </header>
  if not @demoted.is_empty() { <DemotedNotice demoted={@demoted}/> }
  <data_table.DataTable table={@table} label="People">
    view cell(person, field) {
      match field {
        "name" => <div style.flex="1">
          <AccountName name={person.name}/>
          <div class="muted" style.font-size="0.9em"><Address email={person.email}/></div>
        </div>
        "role" => <RoleCell person={person}/>
        "actions" => if person.may_change {
          <PersonMenu person={person} on.demoted={tell_of_demoted(value)}/>
        }
        else => "{@table.cell_text(person, field)}"
      }
    }
  </data_table.DataTable>
  if @is_inviting {
    <InviteDialog league={@league} on.close={@is_inviting = false}/>
  }
}

view DemotedNotice(demoted: [Person]) {
  <Notice
    id="demoted"
    headline="These people are no longer invited as commissioners."
    tabindex="-1"
  >
    <p>
      "A commissioner was disabled or demoted, so they're now invited as members. If you trust them, make them commissioners again below."
    </p>
    <ul class="demoted">
      for person in demoted { <li><AccountLabel person={person}/></li> }
    </ul>
  </Notice>
}

table title_of(role: Role) -> Str {
  :member       => "Member"
  :commissioner => "Commissioner"
}

view RoleCell(person: Person) {
  <span class="row">
    {title_of(person.role)}
    if person.is_invited { <span class="badge">"Invited"</span> }
    if person.is_disabled { <span class="badge danger">"Disabled"</span> }
  </span>
}

view PersonMenu(person: Person, on.demoted: List<Text>) {
  fn set_role(role: Role) {
    ids = await Server.people.set_role(person.id, role)
    await on.demoted(ids)
  }

  fn set_disabled(is_disabled: Bool) {
    ids = await Server.people.set_disabled(person.id, is_disabled)
    await on.demoted(ids)
  }

  <menus.Menu aria-label="Options for {person.email}" class="ghost icon small">
    view label() { <Icon name={icons.ellipsis}/> }
    for role in Role.all if role != person.role {
      <menus.MenuItem on.click={await set_role(role)}>"Make a {role.name}"</menus.MenuItem>
    }
    <menus.MenuItem on.click={await set_disabled(not person.is_disabled)}>
      if person.is_disabled { "Enable account" } else { "Disable account" }
    </menus.MenuItem>
    if person.is_invited {
      <menus.MenuItem on.click={await Server.people.withdraw(person.id)}>
        "Withdraw invitation"
      </menus.MenuItem>
    }
  </menus.Menu>
}

view InviteDialog(league: [NamedTeam], on.close) {
  <dialog.Dialog aria-label="Invitation" on.close={on.close()}>
    <form
      on.submit={
        await Server.people.invite(form)
        on.close()
      }
    >
      <h2>"Invite someone"</h2>
      <Field label="Their name" name="name" required autocomplete="off" autofocus/>
      <Field label="Their email" name="email" type="email" required autocomplete="off"/>
      <label>
        "Scores for"
        <select name="team_id">
          <option value="">"No team"</option>
          for team in league { <option value={team.id}>{team.name}</option> }
        </select>
      </label>
      <label>
        "Their role"
        <select name="role">
          for role in Role.all { <option value={role}>{title_of(role)}</option> }
        </select>
      </label>
      <p class="muted">"A commissioner can demote or disable any other, including you."</p>
      <DialogButtons accept="Invite" on.cancel={on.close()}/>
    </form>
  </dialog.Dialog>
}
