// The forms with which a commissioner adds and moves a game.
import editing { Draft }
import router
import widgets/dialog
import ../../src/games { Fixture }
import ../../src/schedule { Slot }
import ../../src/teams { NamedTeam }
import ./layout { DialogButtons, Field }

pub view NewGameDialog(league: [NamedTeam], on.close) {
  <dialog.Dialog aria-label="New game" on.close={on.close()}>
    <form
      on.submit={
        id = await Server.schedule.add(form)
        router.push("/games/{id}")
      }
    >
      <h2>"Add a game"</h2>
      if league.size < 2 {
        <p class="alert warning">
          <span>"A game needs two teams. " <a href="/league">"Add them first."</a></span>
        </p>
      }
      <TeamSelect label="Away team" name="away_id" league={league}/>
      <TeamSelect label="Home team" name="home_id" league={league}/>
      <Field label="Starts" name="starts" type="datetime-local" required/>
      <Field label="Field" name="field" placeholder="Optional"/>
      <DialogButtons accept="Add game" on.cancel={on.close()}/>
    </form>
  </dialog.Dialog>
}

view TeamSelect(label: Str, league: [NamedTeam], ...select) {
  <div>
    <label>
      {label}
      <select required ...>
        <option value="">"Choose a team"</option>
        for team in league { <option value={team.id}>{team.name}</option> }
      </select>
    </label>
  </div>
}

pub view MoveDialog(fixture: Fixture, on.close) {
  var draft = Draft.of(Slot { starts: fixture.starts, field: fixture.field })

  <dialog.Dialog aria-label="Move this game" on.close={on.close()}>
    <form
      edits={edit @draft}
      key={fixture.id}
      on.submit={
        await Server.schedule.move(fixture.id, form)
        on.close()
      }
    >
      <h2>"Move this game"</h2>
      <Field label="Starts" type="datetime-local" value={edit @draft.starts} required/>
      <Field label="Field" value={edit @draft.field} placeholder="Optional"/>
      <DialogButtons accept="Save" on.cancel={on.close()}/>
    </form>
  </dialog.Dialog>
}
