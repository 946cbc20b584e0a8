// Forfeiting all of a team's remaining games at once, as when it quits.
import calls { Seen }
import server/backend { Staff, Tx, User }
import ../share/forfeit
import ../share/sides { Side }
import ./access
import ./forfeits { ForfeitReason, Situation }
import ./state { Forfeit, Game, State }

// A game that the team hasn't handed in its book for, and that isn't struck or forfeited.
pub data RemainingGame {
  situation: Situation,
  side: Side,  // The team's.
  opponent: Text,
  may_forfeit: Bool,  // If not, it takes another commissioner.
}

// Gives them from the earliest.
export query list(staff: Staff, db: State, team_id: Text) -> List<RemainingGame> {
  user = User.of_staff(staff)
  scheduled = db.games.all_with_key(it => it.team, team_id).to_list()

  // The proofs in secrecy.stet can follow a sealed book through `map`, but not `filter_map`.
  found = scheduled.map(((id, game)) => remaining(db, user, team_id, id, game))
  found.filter_map(game => game).sorted_by(game => game.situation.starts)
}

fn remaining(db: State, user: User, team_id: Str, id: Str, game: Game) -> RemainingGame? {
  side = if game.team_ids.away == team_id { Side.away } else { Side.home }
  if db.has_book_from(id, side) or db.strikes.has(id) or db.forfeits.has(id) { return none }
  opponent =
    db.teams.get(game.team_ids.of(side.other())) else panic("a game's teams are in the league")
  RemainingGame {
    situation: forfeits.situation(db, id, game),
    side,
    opponent: opponent.name,
    may_forfeit: access.may_forfeit(db, user, id, forfeit.against(side)),
  }
}

// `seen` has the games that the question listed.
export mutation forfeit_all(
  staff: Staff,
  edit db: State,
  edit tx: Tx,
  team_id: Text,
  seen: Seen<List<Situation>>,
  reason: ForfeitReason,
) {
  listed = list(staff, db, team_id).filter(game => game.may_forfeit)
  seen.check_unchanged(
    listed.map(game => game.situation),
    message: "This team's remaining games have changed. Look at them again before you confirm.",
  )

  for game in listed {
    against = forfeit.against(game.side)
    recorded = Forfeit { id: tx.new_id(), against, reason, user_id: tx.user_id, at: tx.now }
    db.forfeits.insert(game.situation.game_id, recorded)
  }
}
