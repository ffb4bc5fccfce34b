// Shortcuts from text to what's made of it, which several modules' tests share.
import ./arrangement { Demand }
import ./axis { Axis, Range }
import ./chart { Chart, lay_out }
import ./description
import ./expression { Expression, parse_equation }
import ./formula { Formula }
import ./ladder { Ladder }
import ./parts { Part }
import ./problem { Problem }

// The reason that's given for refusing the attempt, or else "accepted".
pub fn refusal_of<T>(attempt: fn() -> T fails Problem) -> Text {
  _ = attempt() catch Problem(problem) { return problem.message }
  "accepted"
}

// Reads one side of an equation.
pub fn expression_of(text: Str) -> Expression { parse_equation("y = {text}").right }

pub fn formula_of(text: Str) -> Formula { description.parse(text).formula }

// The chart is about as large as an A5 card's.
pub fn chart_of(text: Str) -> Chart { lay_out(formula_of(text), 130.0, 120.0) }

// The axis of a term in T.
pub fn part_axis(text: Str, low: F64, high: F64) -> Axis {
  range = Range { low, high }
  part = Part.new("T", expression_of(text), range, is_factor: false)
  Axis { curve: :part(Frozen.of(part)), range }
}

// What a sum of evenly divided scales asks for.
pub fn even_demand(shares: [F64], height: F64) -> Demand {
  input_ladders = shares.map(share => even_ladder(share, height))
  Demand {
    input_shares: shares,
    answer_share: 1.0,
    height,
    input_ladders,
    answer_ladder: even_ladder(1.0, height),
    constant: 0.0,
  }
}

fn even_ladder(share: F64, height: F64) -> Ladder {
  Ladder.new(Axis { curve: :power(1.0, 1.0), range: Range { low: 0.0, high: share } }, 1.0, height)
}
