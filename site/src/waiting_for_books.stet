// A game that doesn't have both its books yet.
import drafts
import icons { Icon }
import widgets/relative_time { RelativeTime }
import ../../share/sides { Side }
import ../../src/game_details { Details, Sealed }
import ./book_form { BookForm }
import ./scoreboard { BookBoard }

pub view WaitingForBooks(game: Details) {
  live playing = game.summary.fixture.teams
  live own_line = game.sealed?.line
  live is_forfeited = game.forfeited is not none
  var is_correcting = game.turn is some(begun)
    and begun.replaces is not none
    and drafts.exists(book_form.draft_name(begun))

  if game.summary.stage is :upcoming {
    <p class="empty">"Each team's scorer can hand in their book once the game has started."</p>
  } else {
    <div class="columns">
      for side in Side.all {
        <Envelope
          team={@playing.of(side).name}
          book={if game.sealed?.side == side { game.sealed } else { none }}
          is_expected={not @is_forfeited}
        />
      }
    </div>
  }
  if game.turn is some(turn) and (turn.replaces is none or @is_correcting) {
    <BookForm
      turn={turn}
      playing={@playing}
      saved={@own_line else []}
      is_last={game.sealed?.side == turn.side.other()}
      on.close={@is_correcting = false}
    />
  } else if @own_line is some(line) {
    <section>
      <header>
        <hgroup>
          <h2>"Your book"</h2>
          if @is_forfeited {
            <p>"It stays sealed, so nobody else can see it."</p>
          } else {
            <p>"Nobody else can see this until the other team's is in."</p>
          }
        </hgroup>
        if game.turn is not none {
          <button on.click={@is_correcting = true}>"Correct it"</button>
        }
      </header>
      <BookBoard line={line} playing={@playing} label="Your book"/>
    </section>
  }
}

view Envelope(team: Str, book: Sealed?, is_expected: Bool) {
  <div class="envelope" class.sealed={book is not none}>
    <Icon
      name={
        if book is not none {
          icons.lock
        } else if is_expected {
          icons.hourglass
        } else {
          icons.minus
        }
      }
    />
    <div>
      <strong>"{team} book"</strong>
      <p class="muted">
        if book is some(sealed) {
          "Sealed by {sealed.scorer}, "
          <RelativeTime at={sealed.handed_in} is_past={true}/>
        } else if is_expected {
          "Not in yet"
        } else {
          "Not handed in"
        }
      </p>
    </div>
  </div>
}
