// Bounds on an expression in one quantity, and on its slope, over a whole stretch of values.
//
// Plain arithmetic on bounds is far too loose where terms cancel, as in T / (1 + T). So this bounds
// several derivatives, both over the stretch and at its middle, and each narrows the one before it.
import ./axis { Range }
import ./expression { Expression, Function }
import ./interval { Interval, exactly }

// With fewer, the far end of a curve such as exp(T) / (1 + exp(T)) takes too many stretches.
const terms = 8

// A Taylor series: term k bounds the kth derivative, divided by k factorial.
type Series = [Interval; terms]

pub type Enclosure { over: Series, at_middle: Series }

// `rounding` is how wide the bounds are at a single value, which no shorter stretch can improve on.
pub data Estimate { bounds: Interval, rounding: F64 }

pub fn Enclosure.value(self) -> Estimate { @estimate(0) }
pub fn Enclosure.slope(self) -> Estimate { @estimate(1) }

fn Enclosure.estimate(self, term: Int) -> Estimate {
  Estimate { bounds: @over[term], rounding: @at_middle[term].width() }
}

// The expression has to have a value all through the stretch.
pub fn enclose(expression: Expression, stretch: Range) -> Enclosure {
  values = Interval { low: stretch.low, high: stretch.high }
  middle = exactly(stretch.at(0.5))
  found = match expression {
    :number(value, _) => return constant(exactly(value))
    :name(_) => return Enclosure { over: line(values), at_middle: line(middle) }
    :group(inner) => return enclose(inner, stretch)
    :negated(inner) => enclose(inner, stretch).map(series => negated(series))
    :square_root(inner) => enclose(inner, stretch).map(series => raised(series, 0.5))
    :inverted(inner) => enclose(inner, stretch).map(series => raised(series, -1.0))
    :call(function, inner) => enclose(inner, stretch).map(series => called(function, series))
    :power(base, exponent) if exponent.names().is_empty() => {
      enclose(base, stretch).map(series => raised(series, exponent.evaluate_constant()))
    }
    :power(base, exponent) => {
      enclose(base, stretch)
        .with_each(enclose(exponent, stretch), (a, b) => { called(:exp, times(called(:ln, a), b)) })
    }
    :sum(parts) => combined(parts, stretch, plus)
    :product(parts) => combined(parts, stretch, times)
  }

  found.narrowed(values.plus(middle.negated()))
}

fn combined(parts: [Expression], stretch: Range, join: fn(Series, Series) -> Series) -> Enclosure {
  var total = enclose(parts[0], stretch)
  for part in parts[1..] { total = total.with_each(enclose(part, stretch), join) }
  total
}

fn Enclosure.map(self, change: fn(Series) -> Series) -> Enclosure {
  Enclosure { over: change(@over), at_middle: change(@at_middle) }
}

fn Enclosure.with_each(self, other: Enclosure, join: fn(Series, Series) -> Series) -> Enclosure {
  Enclosure { over: join(@over, other.over), at_middle: join(@at_middle, other.at_middle) }
}

// By the mean value theorem. `offsets` are the distances from the middle.
fn Enclosure.narrowed(self, offsets: Interval) -> Enclosure {
  var over = @over
  for k in reverse 1..terms {
    change = over[k].times(exactly(F64(k))).times(offsets)
    over[k - 1] = over[k - 1].narrowed_by(@at_middle[k - 1].plus(change))
  }

  Enclosure { over, at_middle: @at_middle }
}

fn constant(value: Interval) -> Enclosure {
  Enclosure { over: level(value), at_middle: level(value) }
}

fn level(value: Interval) -> Series {
  var series = [interval.zero; terms]
  series[0] = value
  series
}

fn line(value: Interval) -> Series {
  var series = level(value)
  series[1] = interval.one
  series
}

fn negated(series: Series) -> Series {
  var result = series
  for edit term in result { term = term.negated() }
  result
}

fn plus(a: Series, b: Series) -> Series {
  var sum = a
  for k in 0..terms { sum[k] = a[k].plus(b[k]) }
  sum
}

fn times(a: Series, b: Series) -> Series {
  var product = level(interval.zero)
  for j in 0..terms {
    if b[j].is_zero() { continue }
    for i in 0..terms - j { product[i + j] = product[i + j].plus(a[i].times(b[j])) }
  }

  product
}

fn raised(inner: Series, power: F64) -> Series {
  base = if power == power.round() { inner[0] } else { inner[0].without_negatives() }
  var outer = level(base.pow(power)), binomial = interval.one
  for k in 1..terms {
    binomial = binomial.times(exactly((power - F64(k - 1)) / F64(k)))
    if binomial.is_zero() { break }
    outer[k] = binomial.times(base.pow(power - F64(k)))
  }

  composed(outer, inner)
}

fn called(function: Function, inner: Series) -> Series {
  match function {
    :exp => {
      var outer = level(inner[0].exp())
      for k in 1..terms { outer[k] = outer[k - 1].times(exactly(1.0 / F64(k))) }
      composed(outer, inner)
    }
    :ln => {
      var outer = level(inner[0].ln())
      for k in 1..terms {
        sign = if k % 2 == 1 { 1.0 } else { -1.0 }
        outer[k] = inner[0].without_negatives().pow(-F64(k)).times(exactly(sign / F64(k)))
      }

      composed(outer, inner)
    }
    :log => times(called(:ln, inner), level(exactly(1.0 / F64(10.0).ln())))
  }
}

// The chain rule. `outer` is a function's series at the value of `inner`.
fn composed(outer: Series, inner: Series) -> Series {
  var change = inner, result = level(interval.zero)
  change[0] = interval.zero
  for k in reverse 0..terms {
    result = times(result, change)
    result[0] = outer[k]
  }

  result
}
