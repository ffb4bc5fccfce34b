// Multiplies an expression out into a sum of terms, each of which is a product of powers.
import ./expression { Expression }
import ./problem { refuse }

// `is_under_root` is kept apart from the power, since sqrt(x^2) isn't x when x is negative.
pub data Factor { name: Text, power: F64, is_under_root: Bool = false }

// A term with no factors is a constant.
pub data Term { coefficient: F64, factors: List<Factor> }

pub fn expand(expression: Expression) -> List<Term> {
  match expression {
    :name(name) => [Term { coefficient: 1.0, factors: [Factor { name, power: 1.0 }] }]
    :number(value, _) => constant(value)
    _ if expression.names().is_empty() => constant(expression.evaluate(Map()))
    :group(inner) => expand(inner)
    :negated(inner) => multiply(constant(-1.0), expand(inner))
    :square_root(inner) => raise(expand(inner), 0.5)
    :call(function, _) => fail refuse("{function.name} can only be taken of a constant")
    :inverted(inner) => raise(expand(inner), -1.0)
    :power(base, exponent) => {
      if exponent.names() is [name, ..] { fail refuse("{name} can't be in an exponent") }
      raise(expand(base), exponent.evaluate(Map()))
    }
    :sum(parts) => parts.flat_map(part => expand(part))
    :product(parts) => {
      var terms = constant(1.0)
      for part in parts { terms = multiply(terms, expand(part)) }
      terms
    }
  }
}

fn constant(value: F64) -> List<Term> { [Term { coefficient: value, factors: [] }] }

fn multiply(left: [Term], right: [Term]) -> List<Term> {
  if left.size > 1 and right.size > 1 { fail refuse("two sums can't be multiplied on one chart") }

  left.flat_map(a => right.map(b => Term {
    coefficient: a.coefficient * b.coefficient,
    factors: a.factors + b.factors,
  }))
}

fn raise(terms: [Term], power: F64) -> List<Term> {
  [term] = terms else fail refuse(
    "a sum can't be raised to a power or divide, so move the power to the answer, as in c^2 = a^2 + b^2"
  )

  factors = term.factors.map(factor => Factor {
    name: factor.name,
    power: factor.power * power,
    is_under_root: factor.is_under_root or power != power.round(),
  })

  [Term { coefficient: term.coefficient.pow(power), factors }]
}
