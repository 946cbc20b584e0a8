// One game, from its place on the schedule to its final score.
import locale
import ../../src/game_details
import ../../src/games { Fixture }
import ./compared_books { ComparedBooks }
import ./game_card { StageBadge }
import ./layout { Shell }
import ./schedule_forms { RescheduleMenu }
import ./striking { StrikeMenu, StruckNotice }
import ./verdict { Verdict }
import ./waiting_for_books { WaitingForBooks }
import ./wording

view GameScreen(id: Text) at "/games/{id}" in Shell {
  live game = await Server.game_details.get(id)
  live fixture = @game.summary.fixture
  live title = wording.matchup(@fixture.teams)

  <title>{@title}</title>
  <header>
    <hgroup>
      <h1>{@title}</h1>
      <p>{time_and_place(@fixture)}</p>
    </hgroup>
    <StageBadge game={@game.summary}/>
    if @game.may_reschedule { <RescheduleMenu fixture={@fixture}/> }
    if @game.may_strike and @game.struck is none { <StrikeMenu game={@game.summary}/> }
  </header>
  if @game.struck is some(struck) {
    <StruckNotice fixture={@fixture} struck={struck} may_restore={@game.may_strike}/>
  }
  if @game.summary.stage is :compared(score) { <Verdict score={score} playing={@fixture.teams}/> }
  if @game.opened is some(opened) {
    <ComparedBooks game_id={id} opened={opened} playing={@fixture.teams}/>
  } else {
    <WaitingForBooks game={@game}/>
  }
}

fn time_and_place(fixture: Fixture) -> Text {
  parts = [
    locale.moment_date(fixture.starts, :full),
    locale.moment_time(fixture.starts),
    copy fixture.field,
  ]

  parts.filter(part => not part.is_blank()).join(" · ")
}
