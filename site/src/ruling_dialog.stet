// Where a commissioner rules on a half-inning, and sees beforehand what that will do.
import widgets/dialog
import ../../share/error_codes
import ../../share/line_score { Runs, half_name }
import ../../share/scoring { Half }
import ../../share/sides { Both, Side }
import ../../src/disputes { Reason }
import ../../src/teams { NamedTeam }
import ./forecast
import ./layout { DialogButtons, ReasonField }

pub view RulingDialog(
  game_id: Text,
  half: Half,
  halves: [Half],
  playing: Both<NamedTeam>,
  on.close,
) {
  var chosen: Runs? = none
  live told = @chosen.map(runs => forecast.of_settling(halves, half.number, runs, playing))

  // What they were told on choosing counts, since the line that said it can change unnoticed.
  var was_told_close = false

  fn choose(entry: Text) {
    @chosen = if entry.to_int() is some(count) { Runs.of(count) } else { none }
    @was_told_close = @told?.stays_close == true
  }

  fn rule(runs: Runs, reason: Reason) {
    await Server.disputes.rule(
      game_id,
      half.number,
      runs,
      reason,
      must_stay_close: @was_told_close,
    ) catch e {
      // Any other failure tells them nothing about the result.
      if e.code == error_codes.no_longer_close { @was_told_close = false }
      fail e
    }
  }

  <dialog.Dialog aria-label="Ruling" on.close={on.close()}>
    <form
      on.submit={
        await rule(form)
        on.close()
      }
    >
      <h2>"Rule on the {half_name(half.number)}"</h2>
      <div>
        <label>
          "Runs scored"
          <select name="runs" required autofocus on.change={choose(value)}>
            <option value="">"Choose a number"</option>
            for runs in half.lowest()..=half.highest() {
              <option value="{runs}">{choice_label(half, runs, playing)}</option>
            }
          </select>
        </label>
      </div>
      <ReasonField is_optional={true}/>
      <p class="muted" role="status">
        if @told is some(told) { "{told.sentence} " }
        "A ruling can't be undone."
      </p>
      <DialogButtons accept="Make ruling" on.cancel={on.close()}/>
    </form>
  </dialog.Dialog>
}

fn choice_label(half: Half, runs: Int, playing: Both<NamedTeam>) -> Text {
  side = Side.all.first_where(book => half.runs_in(book) == runs) else return "{runs}"
  "{runs}, as in the {playing.of(side).name} book"
}
