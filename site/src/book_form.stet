// Where a scorer copies in their paper book.
import calls
import icons { Icon }
import widgets/dialog
import ../../share/line_score { Line, Runs, half_name, half_number, max_innings, total }
import ../../share/sides { Both, Side }
import ../../src/books { Turn }
import ../../src/teams { NamedTeam }
import ./book_entry

// `saved` is the book that's being corrected, or else is empty. `is_last` says that the other book
// is in.
pub view BookForm(turn: Turn, playing: Both<NamedTeam>, saved: [Runs], is_last: Bool, on.close) {
  var boxes = book_entry.boxes_for(saved)
  live decision = calls.deciding_on(turn)

  fn hand_in() {
    line = book_entry.read_line(@boxes) catch mistake {
      fail calls.invalid(mistake.message, field: "half-{mistake.half}")
    }

    if await dialog.confirm(
      score_of(line, playing),
      what_follows(is_last),
      "Hand it in",
      "Check again",
    ) {
      await Server.books.hand_in(@decision.seen, line)
      await on.close()
    }
  }

  <form class="card book-form" key={turn.game_id} on.submit={await hand_in()}>
    <hgroup>
      <h2>"Your book for {playing.of(turn.side).name}"</h2>
      <p>"Copy the runs for both teams from your paper book. Leave blank what wasn't played."</p>
    </hgroup>
    <InningBoxes boxes={edit @boxes} playing={playing}/>
    <footer>
      <button
        type="button"
        class="ghost extra-inning"
        disabled={@boxes.size >= 2 * max_innings}
        on.click={@boxes.grow_by(2, "")}
      >
        <Icon name={icons.plus}/>"Extra inning"
      </button>
      if not saved.is_empty() {
        <button type="button" on.click={on.close()}>"Cancel"</button>
      }
      <button class="primary">"Hand in book"</button>
    </footer>
  </form>
}

fn score_of(line: Line, playing: Both<NamedTeam>) -> Text {
  "{playing.away.name} {total(line, :away)}, {playing.home.name} {total(line, :home)}"
}

table what_follows(is_last: Bool) -> Str {
  true  => "Is that what your book says? The other is already in, so this opens both, and neither can be changed."
  false => "Is that what your book says? Only you can see it until the other team's is in, and you can correct it until then."
}

// The innings run across the page, as in a scorebook, or down it on a phone.
view InningBoxes(edit boxes: List<Text>, playing: Both<NamedTeam>) {
  live so_far = book_entry.runs_so_far(@boxes)

  <div class="innings">
    <span class="heading">"Inning"</span>
    for side in Side.all {
      <span class="team">{playing.of(side).name}<small class="muted">{side.name}</small></span>
    }
    for inning in 1..=@boxes.size / 2 {
      <span class="heading">"{inning}"</span>
      for side in Side.all {
        half = half_number(inning, side)
        <div>
          <input
            name="half-{half}"
            aria-label="{playing.of(side).name}, {half_name(half)}"
            inputmode="numeric"
            autocomplete="off"
            value={edit @boxes[half]}
          />
        </div>
      }
    }
    <span class="heading">"Runs"</span>
    for side in Side.all {
      <output aria-label="Runs for {playing.of(side).name}">"{total(@so_far, side)}"</output>
    }
  </div>
}
