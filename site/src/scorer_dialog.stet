// Where a commissioner adds a team's scorer. Anyone can join under any name, so nobody is chosen
// without their real address in view: in each choice, and again once they're picked.
import calls
import text_search
import widgets/combobox
import widgets/dialog
import ../../src/people { Person }
import ../../src/scorers { Roster }
import ./account_label { AccountLabel }
import ./layout { DialogButtons }

pub view ScorerDialog(roster: Roster, my_id: Text, on.close) {
  var typed = ""
  var chosen: Person? = none
  live everyone = Server.people.list()
  live options = (@everyone else [])
    .filter(person => person.team.is_empty() and not person.is_disabled)
    .filter(person => text_search.contains("{person.name} ({person.email})", @typed))

  // Returns false if they think better of it.
  fn assign() -> Bool {
    person_id = @chosen?.id else fail calls.invalid("Choose one of the options.", field: "scorer")
    if person_id == my_id and roster.has_games {
      is_sure = await dialog.confirm(
        "Put yourself on {roster.team.name}?",
        "This team has games. It will take another commissioner to rule on those games, or to take you off the team.",
        accept: "Put me on the team",
        decline: "Go back",
      )
      if not is_sure { return false }
    }

    await Server.scorers.assign(roster.team.id, person_id)
    true
  }

  <dialog.Dialog aria-label="A scorer for {roster.team.name}" on.close={on.close()}>
    // allow(unchecked-edit): this adds a scorer, and its field starts blank.
    <form on.submit={if await assign() { await on.close() }}>
      <h2>"A scorer for {roster.team.name}"</h2>
      <combobox.Combobox
        name="scorer"
        aria-label="Scorer"
        placeholder="Search by name or email"
        text={@typed}
        options={@options}
        no_options={if @everyone is none { "" } else { "Nobody who is free matches that." }}
        on.input={(@typed, @chosen) = (value, none)}
        on.pick={(@typed, @chosen) = (value.email, value)}
        autofocus
      >
        view row(person) { <AccountLabel person={person}/> }
      </combobox.Combobox>
      if @chosen is some(person) {
        <div class="alert" role="status"><AccountLabel person={person}/></div>
      }
      <p class="muted">
        "If they have no account yet, invite them from " <a href="/people">"People"</a> "."
      </p>
      <DialogButtons accept="Add scorer" on.cancel={on.close()}/>
    </form>
  </dialog.Dialog>
}
