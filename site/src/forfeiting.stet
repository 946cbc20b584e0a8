// Forfeiting a game, the notice that it has been, and lifting that.
import calls
import locale
import widgets/dialog
import ../../share/forfeit { Against }
import ../../share/sides { Both }
import ../../src/forfeits { ForfeitReason }
import ../../src/game_details { Details, Forfeited }
import ../../src/games { Fixture }
import ../../src/teams { NamedTeam }
import ./layout { DialogButtons, ReasonField }
import ./notice { Notice }
import ./wording

pub view OverdueNotice(game: Details) {
  var is_declaring = false

  if @is_declaring {
    <ForfeitDialog game={game} on.close={@is_declaring = false}/>
  }
  if game.is_neutral_commissioner and (game.overdue.away or game.overdue.home) {
    <Notice headline={overdue_text(game.overdue, game.summary.fixture.teams)}>
      <button on.click={@is_declaring = true}>"Declare a forfeit"</button>
    </Notice>
  }
}

// It stays open whatever becomes of the game, so that the person learns why theirs wasn't saved.
pub view ForfeitDialog(game: Details, on.close) {
  live playing = game.summary.fixture.teams

  // Only a change since the question opened stops them, and the question shows the game as it is.
  live decision = calls.deciding_on(game.situation)
  var choices = game.forfeit_choices
  var chosen = if @choices.size == 1 { @choices.first() } else { none }

  fn declare(reason: ForfeitReason) {
    against = @chosen else fail calls.invalid("Choose who forfeits.")
    await Server.forfeits.declare(@decision.seen, against, reason)
  }

  <dialog.Dialog aria-label="Forfeit this game" on.close={on.close()}>
    // allow(unchecked-edit): `decision` stops a forfeit that is behind, and the fields start blank.
    <form
      on.submit={
        await declare(form)
        on.close()
      }
    >
      <h2>"Forfeit this game?"</h2>
      <p class="muted">
        "{wording.time_and_place(game.summary.fixture)}. {books_text(game.situation.books_in, @playing)}"
      </p>
      if @choices.size > 1 {
        <div>
          <label>
            "Who forfeits"
            <select value={edit @chosen} required>
              <option value="">"Choose a team"</option>
              for choice in @choices {
                <option value={choice.name}>{forfeiters(choice, @playing)}</option>
              }
            </select>
          </label>
        </div>
      }
      <ReasonField/>
      <p role="status">
        if @chosen is some(against) {
          <strong>
            "{forfeiters(against, @playing)} forfeit. {result_text(against, @playing)} "
          </strong>
        }
        "It counts at once, and only a neutral commissioner can lift it."
      </p>
      <DialogButtons accept="Forfeit game" on.cancel={on.close()}/>
    </form>
  </dialog.Dialog>
}

pub view ForfeitNotice(fixture: Fixture, forfeited: Forfeited, may_lift: Bool) {
  live decision = calls.deciding_on(forfeited.id)
  live headline = "{forfeiters(forfeited.against, fixture.teams)} forfeited."

  fn lift() {
    effect = "{@headline} That will stop counting, and the game will be just as it was."
    if await dialog.confirm("Lift this forfeit?", effect, accept: "Lift forfeit") {
      await Server.forfeits.lift(fixture.id, @decision.seen)
    }
  }

  <Notice headline="{@headline} {result_text(forfeited.against, fixture.teams)}" is_warning={false}>
    <p>
      "{forfeited.name} recorded it on {locale.date_time(forfeited.at)}: "
      <q>{forfeited.reason}</q>
    </p>
    if may_lift {
      <button on.click={await lift()}>"Lift the forfeit"</button>
    }
  </Notice>
}

fn forfeiters(against: Against, playing: Both<NamedTeam>) -> Text {
  winner = against.winner() else return "Both teams"
  playing.of(winner.other()).name
}

fn result_text(against: Against, playing: Both<NamedTeam>) -> Text {
  winner = against.winner() else return "Each takes a loss, with no runs."
  "{playing.of(winner).name} win, {against.runs(winner)}–{against.runs(winner.other())}."
}

fn overdue_text(overdue: Both<Bool>, playing: Both<NamedTeam>) -> Text {
  match (overdue.away, overdue.home) {
    (true, true) => "Both books are overdue."
    (true, false) => "The {playing.away.name} book is overdue."
    else => "The {playing.home.name} book is overdue."
  }
}

fn books_text(books_in: Both<Bool>, playing: Both<NamedTeam>) -> Text {
  match (books_in.away, books_in.home) {
    (true, true) => "Both books are in."
    (true, false) => "The {playing.away.name} book is in."
    (false, true) => "The {playing.home.name} book is in."
    (false, false) => "Neither book is in."
  }
}
