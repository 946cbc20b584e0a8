// One game, from its place on the schedule to its final score.
import widgets/menus
import ../../src/game_details { Details }
import ./compared_books { ComparedBooks }
import ./forfeiting { ForfeitDialog, ForfeitNotice, OverdueNotice }
import ./game_card { StageBadge }
import ./layout { GameMenu, Shell }
import ./schedule_forms { RescheduleMenu }
import ./striking { StrikeMenu, StruckNotice }
import ./verdict { Verdict }
import ./waiting_for_books { WaitingForBooks }
import ./wording

view GameScreen(id: Text) at "/games/{id}" in Shell {
  live game = await Server.game_details.get(id)
  live fixture = @game.summary.fixture
  live title = wording.matchup(@fixture.teams)
  var is_forfeiting = false

  <title>{@title}</title>
  <header>
    <hgroup>
      <h1>{@title}</h1>
      <p>{wording.time_and_place(@fixture)}</p>
    </hgroup>
    <StageBadge game={@game.summary}/>
    <Options game={@game} on.forfeit={@is_forfeiting = true}/>
  </header>
  if @is_forfeiting {
    <ForfeitDialog game={@game} on.close={@is_forfeiting = false}/>
  }
  <OverdueNotice game={@game} on.declare={@is_forfeiting = true}/>
  if @game.forfeited is some(forfeited) {
    <ForfeitNotice fixture={@fixture} forfeited={forfeited} may_lift={@game.may_lift}/>
  }
  if @game.struck is some(struck) {
    <StruckNotice fixture={@fixture} struck={struck} may_restore={@game.may_restore}/>
  }
  if @game.summary.stage is :compared(score) { <Verdict score={score} playing={@fixture.teams}/> }
  if @game.opened is some(opened) {
    <ComparedBooks game_id={id} opened={opened} playing={@fixture.teams}/>
  } else {
    <WaitingForBooks game={@game}/>
  }
}

// There's one menu at most, and a forfeit is its last item.
view Options(game: Details, on.forfeit) {
  live may_forfeit = not game.forfeit_choices.is_empty()

  if game.may_reschedule {
    <RescheduleMenu fixture={game.summary.fixture}>
      if @may_forfeit { <ForfeitItem on.click={on.forfeit()}/> }
    </RescheduleMenu>
  } else if game.may_strike {
    <StrikeMenu game={game.summary}>
      if @may_forfeit { <ForfeitItem on.click={on.forfeit()}/> }
    </StrikeMenu>
  } else if @may_forfeit {
    <GameMenu><ForfeitItem on.click={on.forfeit()}/></GameMenu>
  }
}

view ForfeitItem(on.click) {
  <menus.MenuItem on.click={on.click()}>"Forfeit this game"</menus.MenuItem>
}
