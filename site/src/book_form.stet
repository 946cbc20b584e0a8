// Where a scorer copies in their paper book.
import calls
import drafts
import editing { Draft }
import icons { Icon }
import widgets/dialog
import ../../share/line_score { Line, Runs, half_name, half_number, max_innings, total }
import ../../share/sides { Both, Side }
import ../../src/books { Turn }
import ../../src/teams { NamedTeam }
import ./book_entry { EntryBox }

// Typing is kept for one version of a book, so an abandoned try can't come back over a later one.
pub fn draft_name(turn: Turn) -> Text { "book {turn.replaces?.ms() else 0}" }

// `saved` is the book that's being corrected, or else is empty. `is_last` says that the other book
// is in.
pub view BookForm(turn: Turn, playing: Both<NamedTeam>, saved: [Runs], is_last: Bool, on.close) {
  // A draft follows the saved book, so a correction from another device comes into the boxes.
  // allow(unchecked-edit): `decision` stops a save that is behind, where an Edit would.
  var draft = Draft.of(book_entry.boxes_for(saved))
  var kept_as = draft_name(turn)
  live boxes = texts_in(@draft)
  live needed = book_entry.innings_needed(@boxes)
  var innings = @needed
  live decision = calls.deciding_on(turn)

  // An inning that has been shown stays, even if its boxes are cleared.
  task show_needed_innings {
    restart on @needed

    @innings = max(@innings, @needed)
  }

  // Returns false if the scorer wants to check again.
  fn hand_in(typed: List<EntryBox>) -> Bool {
    line = book_entry.read_line(typed.map(box => copy box.text)) catch mistake {
      fail calls.invalid(mistake.message, field: "typed[{mistake.half}].text")
    }

    is_sure = await dialog.confirm(
      score_of(line, playing),
      what_follows(is_last),
      "Hand it in",
      "Check again",
    )
    if is_sure { await Server.books.hand_in(@decision.seen, line) }
    is_sure
  }

  <form
    class="card book-form"
    edits={edit @draft}
    key={turn.game_id}
    on.submit={
      if await hand_in(form) {
        form.reset()
        await on.close()
      }
    }
  >
    <hgroup>
      <h2>"Your book for {playing.of(turn.side).name}"</h2>
      <p>"Copy the runs for both teams from your paper book. Leave blank what wasn't played."</p>
    </hgroup>
    <InningBoxes draft={edit @draft} innings={@innings} playing={playing}/>
    <drafts.Autosave name={@kept_as}/>
    <footer>
      <button
        type="button"
        class="ghost extra-inning"
        disabled={@innings >= max_innings}
        on.click={@innings += 1}
      >
        <Icon name={icons.plus}/>"Extra inning"
      </button>
      if not saved.is_empty() {
        <button
          type="button"
          on.click={
            form.reset()
            on.close()
          }
        >
          "Cancel"
        </button>
      }
      <button class="primary">"Hand in book"</button>
    </footer>
  </form>
}

fn texts_in(draft: Draft<List<EntryBox>>) -> List<Text> { draft.map(box => Text(box.text.text())) }

fn score_of(line: Line, playing: Both<NamedTeam>) -> Text {
  "{playing.away.name} {total(line, :away)}, {playing.home.name} {total(line, :home)}"
}

table what_follows(is_last: Bool) -> Str {
  true  => "Is that what your book says? The other is already in, so this opens both, and neither can be changed."
  false => "Is that what your book says? Only you can see it until the other team's is in, and you can correct it until then."
}

// The innings run across the page, as in a scorebook, or down it on a phone.
view InningBoxes(edit draft: Draft<List<EntryBox>>, innings: Int, playing: Both<NamedTeam>) {
  live so_far = book_entry.runs_so_far(texts_in(@draft))

  <div class="innings">
    <span class="heading">"Inning"</span>
    for side in Side.all {
      <span class="team">{playing.of(side).name}<small class="muted">{side.name}</small></span>
    }
    for inning in 1..=innings {
      <span class="heading">"{inning}"</span>
      for side in Side.all {
        half = half_number(inning, side)
        <div>
          <input
            aria-label="{playing.of(side).name}, {half_name(half)}"
            inputmode="numeric"
            autocomplete="off"
            value={edit @draft[half].text}
          />
        </div>
      }
    }
    <span class="heading">"Runs"</span>
    for side in Side.all {
      <output aria-label="Runs for {playing.of(side).name}">"{total(@so_far, side)}"</output>
    }
  </div>
}
