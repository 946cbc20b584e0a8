// The two sides of a game. The away team bats in the top of each inning.
pub type Side = away | home

pub fn Side.other(self) -> Side {
  claim result != self

  if self is :away { :home } else { :away }
}

// Something that each side has one of.
pub data Both<T> { away: T, home: T }

pub fn Both.of<T>(self, side: Side) -> read T {
  claim if side is :away { identical(result, @away) } else { identical(result, @home) }

  if side is :away { @away } else { @home }
}
