// The codes of the server's refusals that the page acts on.

// A settlement was said to leave a game too close to call, and it would now give it a result.
pub const no_longer_close = "no_longer_close"
