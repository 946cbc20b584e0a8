// A game that has both its books.
import locale
import widgets/tabs
import ../../share/sides { Both, Side }
import ../../src/game_details { Opened }
import ../../src/teams { NamedTeam }
import ./dispute_cards { DisputeCards }
import ./scoreboard { BookBoard, JointBoard }

// None stands for the two books together.
const board_choices: List<Side?> = [none, some(:away), some(:home)]

pub view ComparedBooks(game_id: Text, opened: Opened, playing: Both<NamedTeam>) {
  <Boards opened={opened} playing={playing}/>
  <DisputeCards game_id={game_id} opened={opened} playing={playing}/>
}

view Boards(opened: Opened, playing: Both<NamedTeam>) {
  var shown: Side? = none

  <div class="stack">
    <tabs.Tabs
      id="books"
      aria-label="Books"
      items={board_choices}
      selected={@shown}
      on.select={@shown = value}
    >
      view label(choice) {
        if choice is some(side) { "{playing.of(side).name} book" } else { "Both books" }
      }
    </tabs.Tabs>
    <tabs.Panel id="books" class="stack">
      if @shown is some(side) {
        book = opened.books.of(side)
        <BookBoard line={book.line} playing={playing} label="{playing.of(side).name} book"/>
        <small class="muted">
          "Handed in by {book.scorer} on {locale.date_time(book.handed_in)}."
        </small>
      } else {
        <JointBoard halves={opened.halves} playing={playing}/>
      }
    </tabs.Panel>
  </div>
}
