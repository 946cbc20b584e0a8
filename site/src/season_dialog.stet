// Where a commissioner schedules a whole season, with a round of games each week.
import calls
import locale
import time
import widgets/dialog
import widgets/toasts
import ../../src/schedule { FieldName, NewGame }
import ../../src/teams { NamedTeam }
import ./layout { DialogButtons, Field }
import ./round_robin { Round }

type Minutes = Int where 0 <= it <= 1_440, "Enter from 0 to 1,440 minutes."

data Plan {
  first_day: time.Date,
  first_pitch: time.TimeOfDay,
  minutes_apart: Minutes,
  field: FieldName,
}

// Weeks are counted on the calendar, so games keep their time when the clocks change.
fn games_for(plan: Plan, league: [NamedTeam], weeks: [Round]) -> List<NewGame> {
  var season = List<NewGame>()
  for week, pairings in weeks {
    day = plan.first_day.plus_days(7 * week)
      else fail calls.invalid("That's too far ahead.", field: "first_day")
    first = locale.moment_at(day, plan.first_pitch)
      else fail calls.invalid("This device's time zone isn't known.")
    for i, pairing in pairings {
      season.push(NewGame {
        away_id: league[pairing.away].id,
        home_id: league[pairing.home].id,
        starts: first + 1m * (i * plan.minutes_apart),
        field: plan.field,
      })
    }
  }

  season
}

pub view SeasonDialog(league: [NamedTeam], on.close) {
  var is_home_and_away = false
  live weeks = round_robin.rounds(league.size, @is_home_and_away)
  live game_count = @weeks.sum(pairings => pairings.size)

  fn add_season(plan: Plan) {
    season = games_for(plan, league, @weeks)
    await Server.schedule.add_all(season)
    toasts.show("Added {season.size.with_noun("game", "games")}.", kind: :success)
    await on.close()
  }

  <dialog.Dialog aria-label="New season" on.close={on.close()}>
    <form on.submit={await add_season(form)}>
      <h2>"Schedule a season"</h2>
      <p class="muted">
        "Each team plays every other, with one round a week. You can move any game later."
      </p>
      <Field label="Opening day" name="first_day" type="date" required autofocus/>
      <Field label="First pitch" name="first_pitch" type="time" value="18:00" required/>
      <Field
        label="Minutes between starts"
        name="minutes_apart"
        inputmode="numeric"
        value="75"
        required
      />
      <Field label="Field" name="field" placeholder="Optional"/>
      <label>
        <input type="checkbox" checked={edit @is_home_and_away}/>"Play twice, home and away"
      </label>
      <p role="status">
        "That's {@game_count.with_noun("game", "games")} over {@weeks.size.with_noun("week", "weeks")}."
      </p>
      <DialogButtons accept="Add games" on.cancel={on.close()}/>
    </form>
  </dialog.Dialog>
}
