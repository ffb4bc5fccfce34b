// Arithmetic as the engineer wrote it. Answers are computed from this form, so that they don't
// depend on the algebra that lays out the chart.
import math
import scan
import unicode
import ./inexact { Inexact, NegativeUnderRoot, written }
import ./numbers
import ./problem { refuse }

pub type Expression =
  | number(F64, spelling: Text)
  | name(Text)
  | group(Expression)
  | square_root(Expression)
  | call(Function, Expression)
  | negated(Expression)
  | inverted(Expression)
  | power(base: Expression, exponent: Expression)
  | sum(List<Expression>)
  | product(List<Expression>)

pub type Function = ln | log | exp

pub fn Function.of(self, value: Inexact) -> Inexact {
  match self {
    :ln => value.ln()
    :log => value.log()
    :exp => value.exp()
  }
}

pub data Equation { left: Expression, right: Expression }

const digits = ascii_set("0123456789")
const digits_and_point = ascii_set("0123456789.")

pub fn parse_equation(text: Str) -> Equation {
  var input = scan.new(text)
  {
    left = parse_sum(edit input)
    input.expect_token("=")
    right = parse_sum(edit input)
    if input.skip_to_token() is not none { fail input.error("expected +, -, *, / or ^") }
    Equation { left, right }
  } catch e {
    fail match e {
      scan.ParseError(error) => refuse("{error.message} {describe_place(text[error.offset..])}")
      TooDeep(_) => refuse("the formula is nested too deeply")
    }
  }
}

fn describe_place(rest: Str) -> Text {
  if rest.is_blank() { "at the end of the formula" } else { "at '{rest.trim()}'" }
}

fn parse_sum(edit input: scan.Scanner) -> Expression {
  var terms: List<Expression> = [parse_product(edit input)]
  loop {
    if input.eat_token("+") {
      terms.push(parse_product(edit input))
    } else if eat_minus(edit input) {
      terms.push(:negated(parse_product(edit input)))
    } else {
      return if terms is [only] { only } else { :sum(terms) }
    }
  }
}

fn parse_product(edit input: scan.Scanner) -> Expression {
  var factors: List<Expression> = [parse_power(edit input)]
  loop {
    if input.eat_token("*") or input.eat_token("×") or input.eat_token("·") {
      factors.push(parse_power(edit input))
    } else if input.eat_token("/") {
      factors.push(:inverted(parse_power(edit input)))
    } else {
      return if factors is [only] { only } else { :product(factors) }
    }
  }
}

fn parse_power(edit input: scan.Scanner) -> Expression {
  max_depth 64

  if eat_minus(edit input) { return :negated(parse_power(edit input)) }
  base = parse_atom(edit input)
  if input.eat_token("^") { :power(base, parse_power(edit input)) } else { base }
}

fn parse_atom(edit input: scan.Scanner) -> Expression {
  if input.eat_token("(") { return :group(parse_until_closed(edit input)) }
  if input.peek_byte() is some(byte) and digits_and_point.has(byte) {
    return parse_number(edit input)
  }

  word = input.eat_chars_while(c => unicode.is_letter(c) or c.is_digit() or c == '_')

  // Without a parenthesis, a function's name is a quantity's.
  if Function.from_name(word) is some(function) and input.eat_token("(") {
    return :call(function, parse_until_closed(edit input))
  }

  match word {
    "" => fail input.error("expected a number or a name")
    "pi" | "π" => :number(math.pi, "π")
    "sqrt" => {
      input.expect_token("(")
      :square_root(parse_until_closed(edit input))
    }
    else => :name(word)
  }
}

fn parse_until_closed(edit input: scan.Scanner) -> Expression {
  inner = parse_sum(edit input)
  input.expect_token(")")
  inner
}

fn parse_number(edit input: scan.Scanner) -> Expression {
  start = input.offset()
  input.skip_while(digits_and_point)
  if input.eat("e") or input.eat("E") {
    _ = input.eat("-") or input.eat("+")
    input.skip_while(digits)
  }

  spelling = input.text_since(start)
  value = numbers.parse(spelling) else fail input.error_at(start, "expected a number")
  :number(value, spelling)
}

fn eat_minus(edit input: scan.Scanner) -> Bool { input.eat_token("-") or input.eat_token("−") }

// They're borrowed, so that a walk over a formula doesn't copy it at every level.
pub fn Expression.operands(self) -> List<read Expression> {
  match self {
    :number(_, _) | :name(_) => []
    :group(inner) | :square_root(inner) | :negated(inner) | :inverted(inner) => [inner]
    :call(_, inner) => [inner]
    :power(base, exponent) => [base, exponent]
    :sum(parts) | :product(parts) => parts.map(part => part)
  }
}

// A long product stays flat, so that it doesn't nest more deeply than it was written.
pub fn Expression.multiply_by(edit self, factor: Expression) {
  if edit self is :product(factors) {
    factors.push(factor)
  } else {
    self = :product([self, factor])
  }
}

// The names from left to right, with any repeats.
pub fn Expression.names(self) -> List<Text> {
  if self is :name(name) { [name] } else { @operands().flat_map(operand => operand.names()) }
}

// What's lost in rounding, as 0.3 - 0.1 - 0.2 is, comes out as exactly zero.
pub fn Expression.evaluate(self, value_of: fn(Str) -> F64) -> F64 {
  @compute(:has_no_value, value_of).value
}

// For an expression that has no names.
pub fn Expression.evaluate_constant(self) -> F64 {
  @evaluate(_ => panic("a constant has no names"))
}

// For values in ranges over which the expression is known to have a value. Then only rounding can
// put a negative number under a root, so that counts as zero.
pub fn Expression.evaluate_charted(self, value_of: fn(Str) -> F64) -> F64 {
  @compute(:counts_as_zero, value_of).value
}

fn Expression.compute(self, negative: NegativeUnderRoot, value_of: fn(Str) -> F64) -> Inexact {
  match self {
    :number(value, _) => written(value)
    :name(name) => written(value_of(name))
    :group(inner) => inner.compute(negative, value_of)
    :square_root(inner) => inner.compute(negative, value_of).sqrt(negative)
    :call(function, inner) => function.of(inner.compute(negative, value_of))
    :negated(inner) => inner.compute(negative, value_of).negated()
    :inverted(inner) => inner.compute(negative, value_of).inverted()
    :power(base, exponent) => {
      base.compute(negative, value_of).pow(exponent.compute(negative, value_of), negative)
    }
    :sum(terms) => {
      var total = terms[0].compute(negative, value_of)
      for term in terms[1..] { total = total.plus(term.compute(negative, value_of)) }
      total.or_zero()
    }
    :product(factors) => {
      var result = factors[0].compute(negative, value_of)
      for factor in factors[1..] { result = result.times(factor.compute(negative, value_of)) }
      result
    }
  }
}

// The equation as it's printed on the card.
pub fn Equation.typeset(self) -> Text { "{@left.typeset()} = {@right.typeset()}" }

fn Expression.typeset(self) -> Text {
  match self {
    :number(_, text) | :name(text) => text
    :group(inner) => "({inner.typeset()})"
    :square_root(:name(name)) => "√{name}"
    :square_root(inner) => "√({inner.typeset()})"
    :call(function, inner) => "{function.name}({inner.typeset()})"
    :negated(inner) => "−{inner.typeset()}"
    :inverted(inner) => "/ {inner.typeset()}"
    :power(base, exponent) => {
      plain = exponent.typeset()
      base.typeset() + (numbers.superscript(plain) else "^{plain}")
    }
    :sum(terms) => {
      var text = terms[0].typeset()
      for term in terms[1..] {
        text += if term is :negated(inner) { " − {inner.typeset()}" } else { " + {term.typeset()}" }
      }

      text
    }
    :product(factors) => {
      var text = factors[0].typeset()
      for factor in factors[1..] {
        text += if factor is :inverted(_) { " " } else { " × " }
        text += factor.typeset()
      }

      text
    }
  }
}
