// Striking a game from the standings, the notice that it has been, and restoring it.
import calls { Seen }
import locale
import widgets/dialog
import ../../src/game_details { Struck }
import ../../src/games { Fixture, Summary }
import ../../src/strikes
import ./game_card { GameCards }
import ./layout { DialogButtons, ReasonField }
import ./notice { Notice }

// It goes once the game is struck, along with the menu that opened it.
pub view StrikeDialog(seen: Seen<Summary>, on.close) {
  <dialog.Dialog aria-label="Strike this game" on.close={on.close()}>
    <form on.submit={await Server.strikes.strike(seen, form)}>
      <h2>"Strike this game?"</h2>
      <p class="muted">
        "It won't count, and its books stay as they are. You can then schedule it again, or restore it."
      </p>
      <ReasonField autofocus/>
      <DialogButtons accept="Strike game" on.cancel={on.close()}/>
    </form>
  </dialog.Dialog>
}

pub view StruckNotice(fixture: Fixture, struck: Struck, may_restore: Bool) {
  live decision = calls.deciding_on(struck.at)
  var is_asking = false

  <Notice headline="This game doesn't count.">
    <p>"{struck.name} struck it on {locale.moment_date(struck.at)}: " <q>{struck.reason}</q></p>
    if may_restore {
      <button on.click={@is_asking = true}>"Restore"</button>
    }
  </Notice>
  if @is_asking {
    <RestoreDialog
      fixture={fixture}
      on.confirm={await Server.strikes.restore(fixture.id, @decision.seen)}
      on.close={@is_asking = false}
    />
  }
}

// The app can't know which game replaced this one, so it shows each that might have.
view RestoreDialog(fixture: Fixture, on.confirm, on.close) {
  live season = Server.games.list()
  live pair = "{fixture.teams.away.name} and {fixture.teams.home.name}"

  <dialog.Dialog aria-label="Restore this game" on.close={on.close()}>
    <form on.submit={await on.confirm()}>
      <h2>"Restore this game?"</h2>
      if @season is some(season) {
        others = season.filter(
          game => game.stage is not :struck and have_same_teams(game.fixture, fixture)
        )
        if others.is_empty() {
          <p>"There's no other game between {@pair}, apart from any that are struck."</p>
        } else {
          <p>
            "These games are also between {@pair}. If one of them replaced this game, both will count."
          </p>
          <GameCards listed={others} with_dates={true}/>
        }
      } else {
        <p class="muted">"Looking for other games between {@pair}…"</p>
      }
      <DialogButtons accept="Restore game" is_ready={@season is not none} on.cancel={on.close()}/>
    </form>
  </dialog.Dialog>
}

fn have_same_teams(one: Fixture, other: Fixture) -> Bool {
  (away, home) = (one.teams.away.id, one.teams.home.id)
  playing = (other.teams.away.id, other.teams.home.id)
  playing == (away, home) or playing == (home, away)
}
