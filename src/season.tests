// Plays generated seasons on the real server and on a plain model, and compares the standings after
// each step. The model is written from NOTES.md and README.md, and calls none of the scoring code.
import calls { Seen }
import server/scenarios { TestClient, kill, start }
import ../share/forfeit { Against }
import ../share/line_score { HalfNumber, Line, Runs }
import ../share/sides { Both, Side }
import ./books { Turn }
import ./disputes
import ./forfeits
import ./helpers/league { League, ThreeTeams, details, three_teams }
import ./helpers/requests { forfeiting, forfeiting_all, striking }
import ./main { play }
import ./record { Record }
import ./standings
import ./strikes

// With so few numbers, books often agree, games often end level, and steps often meet.
type FewRuns = Int where 0 <= it <= 2
type ShortLine = List<FewRuns> where 2 <= it.size <= 4
type FewHalves = Int where 0 <= it < 4
type TeamNumber = Int where 0 <= it < 3

type Step =
  | concede(Side, FewHalves)
  | rule(FewHalves, FewRuns)
  | strike
  | restore
  | crash
  | hand_in(Side)
  | forfeit(Side)  // by that side's scorer
  | declare(Against)
  | lift
  | quit(Side)  // That side's team forfeits all its remaining games.

type Steps = List<Step> where it.size <= 12
type FewSteps = List<Step> where it.size <= 3

// The home team is the next after the away team. Each team tries to hand in its book after the
// `early` steps, and `steps` follow.
data Plan { away: TeamNumber, books: Both<ShortLine>, early: FewSteps, steps: Steps }
type Plans = List<Plan> where 2 <= it.size <= 5

// ## The model

// `possible` has the fewest and the most runs that each half-inning can still end with.
data ModelGame {
  teams: Both<Int>,
  books: Both<ShortLine>,
  possible: List<(Int, Int)>,
  is_struck: Bool = false,
  books_in: List<Side> = [],
  forfeiters: List<Side> = [],
  is_late: Bool = true,  // It started over 24 hours ago.
}

fn model_of(plan: Plan) -> ModelGame {
  possible = List.filled_by(4, half => {
    (a, b) = (plan.books.away.get(half) else 0, plan.books.home.get(half) else 0)
    (Int(min(a, b)), Int(max(a, b)))
  })

  ModelGame {
    teams: Both { away: plan.away, home: (plan.away + 1) % 3 },
    books: plan.books,
    possible,
  }
}

fn ModelGame.conceded_runs(self, side: Side, half: Int) -> Int {
  (a, b) = (@books.away.get(half) else 0, @books.home.get(half) else 0)
  was_batting = (side, half) is (:away, 0 | 2) | (:home, 1 | 3)
  if was_batting { min(a, b) } else { max(a, b) }
}

// Takes a step in the season's last game, and returns whether it should be accepted.
fn take_step(edit season: List<ModelGame>, step: Step) -> Bool {
  last = season.size - 1
  :quit(quitter) = step else return season[last].apply(step)
  team = copy season[last].teams.of(quitter)
  for edit game in season {
    for side in Side.all {
      if game.teams.of(side) == team and not game.books_in.has(side) { _ = game.forfeit([side]) }
    }
  }

  true
}

fn ModelGame.apply(edit self, step: Step) -> Bool {
  match step {
    :concede(side, half) => @settle(half, @conceded_runs(side, half))
    :rule(half, runs) => @settle(half, runs)
    :strike =>
      not @books_in.is_empty() and @forfeiters.is_empty() and not replace(edit @is_struck, true)
    :restore => {
      @is_struck = false
      true
    }
    :crash => true
    :hand_in(side) => {
      if not @is_waiting() { return false }
      if not @books_in.has(side) { @books_in.push(side) }
      true
    }
    :forfeit(side) => @forfeit([side])
    :declare(:away) => @forfeit([:away])
    :declare(:home) => @forfeit([:home])
    :declare(:both) => @forfeit([:away, :home])
    :lift => {
      @forfeiters.clear()
      true
    }
    :quit(_) => panic("that's a step of the whole season")
  }
}

fn ModelGame.is_waiting(self) -> Bool {
  @books_in.size < 2 and not @is_struck and @forfeiters.is_empty()
}

fn ModelGame.forfeit(edit self, sides: [Side]) -> Bool {
  if not @is_waiting() { return false }
  @forfeiters.extend(sides)
  true
}

fn ModelGame.settle(edit self, half: Int, runs: Int) -> Bool {
  if @books_in.size < 2 { return false }
  (fewest, most) = @possible[half]
  if @is_struck or fewest == most or runs < fewest or runs > most { return false }
  @possible[half] = (runs, runs)
  true
}

// The lowest and highest totals of the team that bats in half-inning `first`.
fn ModelGame.totals(self, first: Int) -> (Int, Int) {
  (@possible[first].0 + @possible[first + 2].0, @possible[first].1 + @possible[first + 2].1)
}

fn expected_record(season: [ModelGame], team: Int) -> Record {
  var total = Record {}
  for game in season {
    if game.is_struck or (game.teams.away != team and game.teams.home != team) { continue }
    first = if game.teams.away == team { 0 } else { 1 }
    if game.forfeiters.has(Side.all[first]) {
      total.losses += 1
      total.forfeits += 1
      if game.forfeiters.size == 1 { total.runs_against += 7 }
    } else if game.forfeiters.size == 1 {
      total.wins += 1
      total.runs_for += 7
    }

    if game.books_in.size < 2 { continue }
    ((our_low, our_high), (their_low, their_high)) = (game.totals(first), game.totals(1 - first))
    if our_low > their_high { total.wins += 1 }
    if their_low > our_high { total.losses += 1 }
    if our_low == our_high and their_low == their_high {
      total.runs_for += our_low
      total.runs_against += their_low
      if our_low == their_low { total.ties += 1 }
    } else if our_low > their_high or their_low > our_high {
      total.runs_waiting += 1
    } else {
      total.undecided += 1
    }
  }

  total
}

fn expected_overdue(season: [ModelGame], team: Int) -> Int {
  season.count(
    game => game.is_late
      and game.is_waiting()
      and Side.all.any(side => { game.teams.of(side) == team and not game.books_in.has(side) })
  )
}

// This compares shares as fractions, where the server uses floats.
fn is_ahead(ours: Record, theirs: Record) -> Bool {
  ((our_points, our_most), (their_points, their_most)) = (share(ours), share(theirs))
  (our_points * their_most, tie_breaks(ours)) > (their_points * our_most, tie_breaks(theirs))
}

fn tie_breaks(total: Record) -> (Int, Int, Int) {
  (total.wins - total.losses, -total.forfeits, total.runs_for - total.runs_against)
}

fn share(total: Record) -> (Int, Int) {
  played = total.wins + total.losses + total.ties
  if played == 0 { (1, 2) } else { (2 * total.wins + total.ties, 2 * played) }
}

// ## The server

// Returns whether the step was accepted.
fn send(office: TestClient, sides: Both<TestClient>, id: Str, game: ModelGame, step: Step) -> Bool {
  reply = match step {
    :concede(side, half) => {
      runs = Runs(game.conceded_runs(side, half))
      sides.of(side).post_call(Server.disputes.concede(id, HalfNumber(half), runs))
    }
    :rule(half, runs) =>
      office.post_call(Server.disputes.rule(id, HalfNumber(half), Runs(runs), ""))
    :strike => office.post_call(striking(office, id))
    :restore => {
      struck_at = details(office, id).struck?.at else Moment.epoch()
      office.post_call(Server.strikes.restore(id, Seen.of(struck_at)))
    }
    :hand_in(side) => {
      turn = details(sides.of(side), id).turn else Turn { game_id: id, side, replaces: none }
      line = Line(game.books.of(side).map(runs => Runs(runs)))
      sides.of(side).post_call(Server.books.hand_in(Seen.of(turn), line))
    }
    :forfeit(side) => sides.of(side).post_call(forfeiting(office, id, forfeit.against(side)))
    :declare(against) => office.post_call(forfeiting(office, id, against))
    :lift => {
      forfeit_id = details(office, id).forfeited?.id else ""
      office.post_call(Server.forfeits.lift(id, Seen.of(forfeit_id)))
    }
    :quit(side) => {
      team = details(office, id).summary.fixture.teams.of(side)
      office.post_call(forfeiting_all(office, team.id))
    }
    :crash => {
      kill()
      start([])
      return true
    }
  }

  expect reply.status() is 200 | 400
  reply.status() == 200
}

fn expect_standings(league: League, team_ids: [Text], season: [ModelGame]) {
  expected = List.filled_by(3, team => expected_record(season, team))
  best = expected.map(total => total.wins - total.losses).max() else 0
  shown = league.ann.send(Server.standings.list())
  expect shown.size == 3
  for row in shown {
    team = team_ids.find(row.team.id) else panic("not one of the teams")
    total = expected[team]
    expect row.record == total
    expect row.overdue == expected_overdue(season, team)
    expect row.place == 1 + expected.count(other => is_ahead(other, total))
    expect row.games_behind * 2.0 == F64(best - total.wins + total.losses)
  }
}

test "the standings agree with a plain model of the season" (plans: Plans) with scenarios {
  set_time_limit(2m)
  play(() => {
    ThreeTeams { league, newts, cy } = three_teams()
    team_ids = [copy league.otters, copy league.herons, newts]
    clients = [copy league.ann, copy league.bo, cy]

    // The league starts with last night's game, which gets no books.
    last_night = model_of(Plan { ..plans[0], away: 0 })
    var season: List<ModelGame> = [ModelGame { ..last_night, is_late: false }]
    for i, plan in plans {
      game = model_of(plan)
      season.push(game)
      Both { away, home } = game.teams
      id = league.schedule(team_ids[away], team_ids[home], "02-{10 + i}T18:00")
      sides = Both { away: copy clients[away], home: copy clients[home] }
      hand_ins: List<Step> = [:hand_in(:away), :hand_in(:home)]
      for step in plan.early + hand_ins + plan.steps {
        was_accepted = send(league.office, sides, id, game, step)
        expect was_accepted == take_step(edit season, step)
        expect_standings(league, team_ids, season)
      }
    }
  })
}
