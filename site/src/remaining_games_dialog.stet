// Where a commissioner forfeits all of a team's remaining games.
import calls
import widgets/dialog
import widgets/toasts
import ../../share/forfeit
import ../../src/forfeits { ForfeitReason }
import ../../src/remaining_games { RemainingGame }
import ../../src/teams { NamedTeam }
import ./layout { DialogButtons, ReasonField }
import ./wording

pub view RemainingGamesDialog(team: NamedTeam, on.close) {
  live remaining = Server.remaining_games.list(team.id)
  live listed = (@remaining else []).filter(game => game.may_forfeit)
  live left_out = (@remaining else []).filter(game => not game.may_forfeit)

  // The list's arrival stops nobody, since it brings the button. Any later change to it does.
  live decision = calls.deciding_on(@listed.map(game => game.situation))

  fn forfeit_all(reason: ForfeitReason) {
    count = @listed.size
    await Server.remaining_games.forfeit_all(team.id, @decision.seen, reason)
    toasts.show("{team.name} forfeited {game_count(count)}.", kind: :success)
    await on.close()
  }

  <dialog.Dialog aria-label="Remaining games of {team.name}" on.close={on.close()}>
    // allow(unchecked-edit): `decision` stops a question that is behind, and the field starts blank.
    <form on.submit={await forfeit_all(form)}>
      <h2>"Forfeit the remaining games of {team.name}?"</h2>
      if @remaining is none {
        <p class="muted">"Looking for their games…"</p>
      } else if @remaining?.size == 0 {
        <p>"There are no games to forfeit."</p>
      }
      if not @left_out.is_empty() {
        <div class="alert warning">
          <div>
            <p>
              "You aren't neutral in these games, so it takes another commissioner to forfeit them."
            </p>
            <GameList label="Games left out" games={@left_out}/>
          </div>
        </div>
      }
      if not @listed.is_empty() {
        <p>
          "{team.name} will forfeit {game_count(@listed.size)}. A forfeit counts at once as a {forfeit.winning_runs}–0 win for the other team, and only a neutral commissioner can lift it."
        </p>
        <GameList label="Games to forfeit" games={@listed}/>
        <ReasonField/>
      }
      <DialogButtons
        accept={if @listed.is_empty() { none } else { "Forfeit games" }}
        on.cancel={on.close()}
      />
    </form>
  </dialog.Dialog>
}

fn game_count(count: Int) -> Text { count.with_noun("game", "games") }

view GameList(label: Str, games: [RemainingGame]) {
  <ol class="list" style.margin="0" aria-label={label}>
    for game in games key game.situation.game_id {
      <li>
        <div>
          "Against {game.opponent}"
          <small style.white-space="normal">
            {wording.when_and_where(game.situation.starts, game.situation.field)}
          </small>
        </div>
        if game.situation.books_in.of(game.side.other()) {
          <span class="badge">"One book in"</span>
        }
      </li>
    }
  </ol>
}
