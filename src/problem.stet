// Why no card can be made, in words for the engineer who described it.
pub data Problem { message: Text }

pub fn refuse(message: Str) -> Problem { Problem { message } }

pub fn too_little_variation(name: Str) -> Problem {
  refuse("{name} varies too little to compute with")
}

pub fn beyond_arithmetic(name: Str) -> Problem {
  refuse("{name} gets too large or too small to compute with")
}
