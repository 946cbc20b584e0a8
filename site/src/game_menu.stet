// A game's one menu, and the questions that it opens.
import calls
import icons { Icon }
import router
import widgets/dialog
import widgets/menus
import ../../src/game_details { Details }
import ./forfeiting { ForfeitDialog }
import ./schedule_forms { MoveDialog }
import ./striking { StrikeDialog }
import ../../src/schedule

// All that the menu can hold, in order.
table Item | label: Str {
  move     | "Move"
  remove   | "Remove"
  strike   | "Strike from the standings"
  forfeit  | "Forfeit this game"
}

fn is_offered(item: Item, game: Details) -> Bool {
  match item {
    :move | :remove => game.may_reschedule
    :strike => game.may_strike
    :forfeit => not game.forfeit_choices.is_empty()
  }
}

// The key starts the menu over when a move or a strike comes or goes. That closes their dialogs,
// and nobody is stopped by a change from before their item was offered. A forfeit's dialog is
// outside it, since that stays open whatever becomes of the game.
pub view GameOptions(game: Details) {
  var is_forfeiting = false

  <GameMenu
    key={(game.may_reschedule, game.may_strike)}
    game={game}
    on.forfeit={@is_forfeiting = true}
  />
  if @is_forfeiting {
    <ForfeitDialog game={game} on.close={@is_forfeiting = false}/>
  }
}

view GameMenu(game: Details, on.forfeit) {
  live offered = Item.all.filter(item => is_offered(item, game))
  live removal = calls.deciding_on(game.summary.fixture)
  live strike = calls.deciding_on(game.summary)
  var is_moving = false
  var is_striking = false

  action remove() {
    skip if running

    if await dialog.confirm("Remove this game?", accept: "Remove game", is_destructive: true) {
      await Server.schedule.remove(@removal.seen)
      router.replace("/games")
    }
  }

  fn choose(item: Item) {
    match item {
      :move => @is_moving = true
      :remove => remove()
      :strike => @is_striking = true
      :forfeit => on.forfeit()
    }
  }

  if not @offered.is_empty() {
    <menus.Menu aria-label="Game options" class="icon">
      view label() { <Icon name={icons.ellipsis}/> }
      for item in @offered {
        <menus.MenuItem on.click={choose(item)}>{item.label}</menus.MenuItem>
      }
    </menus.Menu>
  }
  if @is_moving {
    <MoveDialog fixture={game.summary.fixture} on.close={@is_moving = false}/>
  }
  if @is_striking {
    <StrikeDialog seen={@strike.seen} on.close={@is_striking = false}/>
  }
}
