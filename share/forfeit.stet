// The result of a game that's forfeited. The server counts it, and the page says it beforehand.
import ./sides { Side }

pub const winning_runs = 7

// Who forfeits.
pub type Against = away | home | both

pub fn against(side: Side) -> Against {
  if side is :away { :away } else { :home }
}

pub table Against.winner(self) -> Side? {
  :away => some(:home)
  :home => some(:away)
  :both => none
}

pub fn Against.runs(self, side: Side) -> Int {
  if @winner() == side { winning_runs } else { 0 }
}
