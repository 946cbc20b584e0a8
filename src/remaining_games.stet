// Forfeiting all of a team's remaining games at once, as when it quits.
import calls { Seen }
import server/backend { Staff, Tx }
import server/store
import ../share/forfeit
import ../share/sides { Side }
import ./access
import ./forfeits { ForfeitReason, Situation }
import ./roles { Role }
import ./state { Forfeit, Game, State }

// A game that the team hasn't handed in its book for, and that isn't struck or forfeited.
pub data RemainingGame {
  situation: Situation,
  side: Side,  // The team's.
  opponent: Text,
  may_forfeit: Bool,  // If not, it takes another commissioner.
}

export query list(staff: Staff, db: State, team_id: Text) -> List<RemainingGame> {
  claim succeeds and result == of_team(db, staff.id, team_id)

  of_team(db, staff.id, team_id)
}

pub fn of_team(db: State, user_id: Str, team_id: Str) -> List<RemainingGame> {
  // It has each of the team's remaining games and no other, from the earliest.
  claim every game in result { describes(db, user_id, team_id, game) }
  claim every id: Text {
    if is_remaining(db, team_id, id) {
      any game in result { game.situation.game_id == id }
    }
  }

  claim every i in 1..result.size { result[i - 1].situation.starts <= result[i].situation.starts }

  scheduled = db.games.all_with_key(it => it.team, team_id).to_list()

  // The proofs in secrecy.stet can follow a sealed book through `map`, but not `filter_map`.
  found = scheduled.map(((id, game)) => remaining(db, user_id, team_id, id, game))

  // The index misses none of the team's games.
  prove every id: Text {
    if is_remaining(db, team_id, id) {
      any (key, _) in scheduled { key == id }
    }
  }

  found.filter_map(game => game).sorted_by(game => game.situation.starts)
}

fn remaining(db: State, user_id: Str, team_id: Str, id: Str, game: Game) -> RemainingGame? {
  side = if game.team_ids.away == team_id { Side.away } else { Side.home }
  if db.has_book_from(id, side) or db.strikes.has(id) or db.forfeits.has(id) { return none }
  opponent =
    db.teams.get(game.team_ids.of(side.other())) else panic("a game's teams are in the league")
  RemainingGame {
    situation: forfeits.situation(db, id, game),
    side,
    opponent: opponent.name,
    may_forfeit: access.may_forfeit(
      db,
      user_id,
      Role.commissioner.rank(),
      id,
      forfeit.against(side),
    ),
  }
}

// `seen` has the games that the question listed.
export mutation forfeit_all(
  _: Staff,
  edit db: State,
  edit tx: Tx,
  team_id: Text,
  seen: Seen<List<Situation>>,
  reason: ForfeitReason,
) {
  spec shown = of_team(old db, (old tx).user_id, team_id).filter(game => game.may_forfeit)
  claim succeeds == (seen.value == shown.map(game => game.situation))

  // The team forfeits each listed game, or else nothing changes.
  claim if fails { identical(db, old db) }
  claim if succeeds {
    every sent in seen.value {
      db.forfeits.row(sent.game_id) is some(saved)
        and side_of(old db, team_id, sent.game_id) is some(side)
        and saved.against == forfeit.against(side)
        and saved.reason == reason
    }
  }

  // No other game changes.
  claim identical(db, State { ..old db, forfeits: db.forfeits })
  claim every id: Text {
    db.forfeits.row(id) == (old db).forfeits.row(id)
      or any sent in seen.value { sent.game_id == id }
  }

  listed = of_team(db, tx.user_id, team_id).filter(game => game.may_forfeit)
  seen.check_unchanged(
    listed.map(game => game.situation),
    message: "This team's remaining games have changed. Look at them again before you confirm.",
  )

  record(edit db.forfeits, edit tx, listed, reason)
}

// It's given just one table, so the proofs in secrecy.stet needn't follow a sealed book through it.
fn record(
  edit saved: store.Table<Text, Forfeit>,
  edit tx: Tx,
  listed: [RemainingGame],
  reason: ForfeitReason,
) {
  for game in listed {
    against = forfeit.against(game.side)
    recorded = Forfeit { id: tx.new_id(), against, reason, user_id: tx.user_id, at: tx.now }
    saved.insert(game.situation.game_id, recorded)
  }
}

// ## What the list should be

spec fn side_of(db: State, team_id: Str, game_id: Str) -> Side? {
  game = try db.games.row(game_id)
  if game.team_ids.away == team_id { return :away }
  if game.team_ids.home == team_id { :home } else { none }
}

spec fn is_remaining(db: State, team_id: Str, game_id: Str) -> Bool {
  side = side_of(db, team_id, game_id) else return false
  db.sealed.row(game_id)?.side != side
    and db.opened.row(game_id) is none
    and db.strikes.row(game_id) is none
    and db.forfeits.row(game_id) is none
}

spec fn describes(db: State, user_id: Str, team_id: Str, shown: RemainingGame) -> Bool {
  id = shown.situation.game_id
  is_remaining(db, team_id, id)
    and side_of(db, team_id, id) == shown.side
    and db.games.row(id) is some(game)
    and shown.situation == forfeits.situation(db, id, game)
    and shown.may_forfeit
      == db.allows_forfeit(user_id, Role.commissioner.rank(), id, forfeit.against(shown.side))
}
