// Striking a game from the standings, and the notice that it has been.
import calls
import icons { Icon }
import locale
import widgets/dialog
import widgets/menus
import ../../src/game_details { Struck }
import ../../src/games { Summary }
import ../../src/strikes
import ./layout { DialogButtons }

pub view StrikeMenu(game: Summary) {
  live decision = calls.deciding_on(game)
  var is_asking = false

  <menus.Menu aria-label="Game options" class="icon">
    view label() { <Icon name={icons.ellipsis}/> }
    <menus.MenuItem on.click={@is_asking = true}>"Strike from the standings"</menus.MenuItem>
  </menus.Menu>
  if @is_asking {
    <dialog.Dialog aria-label="Strike this game" on.close={@is_asking = false}>
      <form on.submit={await Server.strikes.strike(@decision.seen, form)}>
        <h2>"Strike this game?"</h2>
        <p class="muted">
          "It won't count, and its books stay as they are. You can then schedule it again, or restore it."
        </p>
        <div>
          <label>
            "Why"
            <textarea
              name="reason"
              placeholder="The whole league sees this."
              required
              autofocus
            ></textarea>
          </label>
        </div>
        <DialogButtons accept="Strike game" on.cancel={@is_asking = false}/>
      </form>
    </dialog.Dialog>
  }
}

pub view StruckNotice(game_id: Text, struck: Struck, may_restore: Bool) {
  live decision = calls.deciding_on(struck.at)

  <div class="alert warning">
    <div class="stack" style.gap="0.5rem">
      <strong>"This game doesn't count."</strong>
      <p>"{struck.name} struck it on {locale.moment_date(struck.at)}: " <q>{struck.reason}</q></p>
      if may_restore {
        <button on.click={await Server.strikes.restore(game_id, @decision.seen)}>"Restore"</button>
      }
    </div>
  </div>
}
