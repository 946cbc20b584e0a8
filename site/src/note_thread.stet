// The notes on one disputed half-inning.
import widgets/relative_time { RelativeTime }
import ../../share/line_score { HalfNumber, half_name }
import ../../share/sides { Both }
import ../../src/notes { ShownNote }
import ../../src/teams { NamedTeam }

pub view NoteThread(thread: [ShownNote], playing: Both<NamedTeam>) {
  if not thread.is_empty() {
    <ol class="notes" aria-label="Notes">
      for note in thread {
        <li class="note">
          <small class="muted">
            <strong class="author">
              {note.name}
              if note.side is some(side) { ", {playing.of(side).name}" }
            </strong>
            " · "
            <RelativeTime at={note.at} is_past={true}/>
          </small>
          <p>{note.text}</p>
        </li>
      }
    </ol>
  }
}

pub view NoteForm(game_id: Text, number: HalfNumber) {
  <form
    class="row note-form"
    on.submit={
      await Server.notes.add(game_id, number, form)
      form.reset()
    }
  >
    <div>
      <input
        name="text"
        aria-label="A note on the {half_name(number)}"
        placeholder="Add a note for all to see"
        autocomplete="off"
        required
      />
    </div>
    <button aria-label="Post the note on the {half_name(number)}">"Post"</button>
  </form>
}
