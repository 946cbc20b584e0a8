// One game, from its place on the schedule to its final score.
import ../../src/game_details
import ./compared_books { ComparedBooks }
import ./forfeiting { ForfeitNotice, OverdueNotice }
import ./game_card { StageBadge }
import ./game_menu { GameOptions }
import ./layout { Shell }
import ./striking { StruckNotice }
import ./verdict { Verdict }
import ./waiting_for_books { WaitingForBooks }
import ./wording

view GameScreen(id: Text) at "/games/{id}" in Shell {
  live game = await Server.game_details.get(id)
  live fixture = @game.summary.fixture
  live title = wording.matchup(@fixture.teams)

  <title>{@title}</title>
  <header>
    <hgroup>
      <h1>{@title}</h1>
      <p>{wording.time_and_place(@fixture)}</p>
    </hgroup>
    <StageBadge game={@game.summary}/>
    <GameOptions game={@game}/>
  </header>
  <OverdueNotice game={@game}/>
  if @game.forfeited is some(forfeited) {
    <ForfeitNotice fixture={@fixture} forfeited={forfeited} may_lift={@game.may_lift}/>
  }
  if @game.struck is some(struck) {
    <StruckNotice fixture={@fixture} struck={struck} may_restore={@game.may_restore}/>
  }
  if @game.summary.stage is :compared(score) { <Verdict score={score} playing={@fixture.teams}/> }
  if @game.opened is some(opened) {
    <ComparedBooks game_id={id} opened={opened} playing={@fixture.teams}/>
  } else {
    <WaitingForBooks game={@game}/>
  }
}
