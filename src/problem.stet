// Why no card can be made, in words for the engineer who described it.
pub data Problem { message: Text }

pub fn refuse(message: Str) -> Problem { Problem { message } }
