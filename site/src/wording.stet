// How a game and its score are put into words.
import locale
import ../../share/scoring { Half, Range, Score }
import ../../share/sides { Both, Side }
import ../../src/games { Fixture }
import ../../src/teams { NamedTeam }

// A range has no dash in it, since 6–7 would be read as a score.
pub fn range_text(range: Range) -> Text {
  match range.highest - range.lowest {
    0 => "{range.lowest}"
    1 => "{range.lowest} or {range.highest}"
    else => "{range.lowest} to {range.highest}"
  }
}

pub fn runs(count: Int) -> Text { count.with_noun("run", "runs") }

pub fn half_innings(count: Int) -> Text { count.with_noun("half-inning", "half-innings") }

pub fn matchup(playing: Both<NamedTeam>) -> Text { "{playing.away.name} at {playing.home.name}" }

pub fn time_and_place(fixture: Fixture) -> Text { when_and_where(fixture.starts, fixture.field) }

pub fn when_and_where(starts: Moment, field: Text) -> Text {
  parts = [locale.moment_date(starts, :full), locale.moment_time(starts), copy field]
  parts.filter(part => not part.is_blank()).join(" · ")
}

pub fn both_numbers(half: Half, playing: Both<NamedTeam>) -> Text {
  Side.all.map(side => "{half.runs_in(side)} in the {playing.of(side).name} book").join(", and ")
}

pub fn headline(score: Score, playing: Both<NamedTeam>) -> Text {
  match (score.winner(), score.is_final()) {
    (some(side), true) => "{playing.of(side).name} win, {final_runs(score, side)}"
    (some(side), false) => "{playing.of(side).name} win, whatever is settled"
    (none, true) => "A tie, {final_runs(score, :away)}"
    (none, false) => "Too close to call"
  }
}

fn final_runs(score: Score, first: Side) -> Text {
  "{score.runs.of(first).lowest}–{score.runs.of(first.other()).lowest}"
}

// Says what the standings have of this game, and why.
pub fn explanation(score: Score, playing: Both<NamedTeam>) -> Text {
  if score.is_final() { return "The result and the runs are in the standings." }
  open = half_innings(score.open_count)
  side = score.winner()
    else return "The result depends on the {open} in dispute, so it isn't in the standings yet."
  (least, most) = (score.runs.of(side).lowest, score.runs.of(side.other()).highest)
  margin = "{playing.of(side).name} scored at least {least}, and {playing.of(side.other()).name} at most {most}."
  "{margin} The win is in the standings, and the runs wait on {open}."
}
