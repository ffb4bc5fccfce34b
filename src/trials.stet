// The record of a search: the error of every arrangement that was tried, and the best of them.
import ./arrangement { Arrangement, Demand, ReadingError }

pub type Trials {
  pub readonly errors: List<ReadingError> = [],
  pub readonly best: Arrangement? = none,
}
  // Of the arrangements tried, the one with the smallest reading error wins.
  claim match @best {
    some(winner) => every error in @errors { winner.error <= error }
    none => @errors.is_empty()
  }

pub fn Trials.new() -> Trials { Trials {} }

// Works out an arrangement's error. It takes the lead only by beating the best so far.
pub fn Trials.try_out(
  edit self,
  demand: Demand,
  order: [Size],
  take xs: List<F64>,
) -> ReadingError {
  claim identical(@errors, old @errors + [result])
  claim identical(@best, old @best) or (@best is some(winner) and winner.error == result)
  claim identical(result, Arrangement.new(demand, order, old xs).error)
  claim identical(@best, old @best)
    or identical(@best, some(Arrangement.new(demand, order, old xs)))

  candidate = Arrangement.new(demand, order, xs)
  error = candidate.error
  @errors.push(error)
  if not (@best is some(leader) and leader.error <= error) { @best = candidate }
  error
}
