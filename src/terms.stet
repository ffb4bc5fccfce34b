// Multiplies an expression out into a sum of terms, each of which is a product of factors. What's
// in one quantity and doesn't multiply out becomes a factor as it stands.
import ./expression { Expression, Function }
import ./inexact
import ./problem { refuse }

pub type Form =
  // `is_under_root` is kept apart from the power, since sqrt(x^2) isn't x when x is negative.
  | plain(power: F64, is_under_root: Bool)
  | exponential
  | other

// Nothing in `expression` is simplified, since that could hide a place where it has no value.
pub data Factor { name: Text, expression: Expression, form: Form }

// A term has one factor for each of its quantities, so one with no factors is a constant.
pub data Term { coefficient: F64, factors: List<Factor> }

// `typical` has a value for each quantity that has a range.
pub fn expand(expression: Expression, typical: Map<Text, F64>) -> List<Term> {
  match expression {
    :name(_) => whole(expression, :plain(1.0, false))
    :number(value, _) => constant(value)
    _ if expression.names().is_empty() => constant(expression.evaluate_constant())
    :group(inner) => expand(inner, typical)
    :negated(inner) => multiply(constant(-1.0), expand(inner, typical))
    :square_root(inner) => raise(inner, number(0.5), typical)
    :inverted(inner) => raise(inner, number(-1.0), typical)
    :power(base, exponent) if exponent.names().is_empty() => raise(base, exponent, typical)
    :power(_, exponent) | :call(:exp, exponent) => {
      if not is_in_one_quantity(expression) {
        fail refuse(
          "{exponent.names()[0]} can't be in an exponent of a power with another quantity"
        )
      }

      whole(expression, :exponential)
    }
    :call(_, _) if is_in_one_quantity(expression) => whole(expression, :other)
    :call(logarithm, inner) => split_logarithm(logarithm, inner, typical)
    :sum(parts) => parts.flat_map(part => expand(part, typical))
    :product(parts) => {
      // Only constants are multiplied into a sum in one quantity.
      is_scaled = parts.count(part => not part.names().is_empty()) == 1
      var terms = constant(1.0)
      for part in parts {
        terms =
          multiply(terms, if is_scaled { expand(part, typical) } else { unsplit(part, typical) })
      }

      terms
    }
  }
}

// Makes one term of all those that are in the same single quantity, where the first of them stood.
pub fn gather(terms: [Term]) -> List<Term> {
  var gathered = List<Term>(), names = Set<Text>()
  for term in terms {
    [factor] = term.factors else {
      gathered.push(term)
      continue
    }

    if names.has(factor.name) { continue }
    names.add(factor.name)
    alike = terms.filter(other => other.factors is [only] and only.name == factor.name)
    gathered.append(
      if alike.size == 1 { alike } else { whole(:sum(alike.map(Term.expression)), :other) }
    )
  }

  gathered
}

pub fn Term.expression(self) -> Expression {
  :product([number(@coefficient)] + @factors.map(factor => factor.expression))
}

fn is_in_one_quantity(expression: Expression) -> Bool { Set.of(expression.names()).size == 1 }

fn number(value: F64) -> Expression { :number(value, "{value}") }

fn constant(value: F64) -> List<Term> { [Term { coefficient: value, factors: [] }] }

fn whole(expression: Expression, form: Form) -> List<Term> {
  [Term { coefficient: 1.0, factors: [Factor { name: expression.names()[0], expression, form }] }]
}

// Multiplies out, but keeps a sum in one quantity together.
fn unsplit(expression: Expression, typical: Map<Text, F64>) -> List<Term> {
  terms = expand(expression, typical)
  if terms.size > 1 and is_in_one_quantity(expression) { whole(expression, :other) } else { terms }
}

fn multiply(left: [Term], right: [Term]) -> List<Term> {
  if left.size > 1 and right.size > 1 { fail refuse("two sums can't be multiplied on one chart") }

  left.flat_map(a => right.map(b => a.times(b)))
}

fn Term.times(self, other: Term) -> Term {
  var factors = @factors
  for factor in other.factors {
    if edit factors.first_where(each => each.name == factor.name) is some(same) {
      same.expression.multiply_by(factor.expression)
      same.form = :other
    } else {
      factors.push(factor)
    }
  }

  Term { coefficient: @coefficient * other.coefficient, factors }
}

fn raise(base: Expression, exponent: Expression, typical: Map<Text, F64>) -> List<Term> {
  [term] = unsplit(base, typical) else fail refuse(
    "a sum can't be raised to a power or divide if it has several quantities, so move the power to the answer, as in c^2 = a^2 + b^2"
  )

  power = exponent.evaluate_constant()
  is_root = power != power.round()
  raised = if is_root { term.with_sign_in_factor(typical) } else { term }
  factors = raised.factors.map(factor => Factor {
    name: factor.name,
    expression: :power(factor.expression, exponent),
    form: match factor.form {
      :plain(own, is_under_root) => :plain(own * power, is_under_root or is_root)
      :exponential | :other => factor.form
    },
  })

  [Term { coefficient: raised.coefficient.pow(power), factors }]
}

// The logarithm of a product is the sum of its factors' logarithms.
fn split_logarithm(logarithm: Function, inner: Expression, typical: Map<Text, F64>) -> List<Term> {
  [term] = expand(inner, typical)
    else fail refuse("a logarithm of several quantities has to be of their product or quotient")

  positive = term.with_sign_in_factor(typical)
  constant(logarithm.of(inexact.written(positive.coefficient)).value)
    + positive.factors.flat_map(factor => whole(:call(logarithm, factor.expression), :other))
}

// A negative coefficient has no root or logarithm, so its sign goes to a factor that's negative
// too, as ln(p) is in sqrt(-2 * T * ln(p)). If there's none, the first factor is left with no
// value.
fn Term.with_sign_in_factor(self, typical: Map<Text, F64>) -> Term {
  if not (@coefficient < 0.0) { return self }

  negative = @factors.find_where(factor => {
    typical.get(factor.name) is some(value) and factor.expression.evaluate(_ => value) < 0.0
  })

  var factors = @factors
  edit factor = factors[negative else 0]
  factor.expression = :negated(factor.expression)
  factor.form = :other
  Term { coefficient: -@coefficient, factors }
}
