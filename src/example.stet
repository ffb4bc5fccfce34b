// Chooses the values of the worked example, when the engineer gives none.
import ./chart { Chart, Scale }
import ./formula { Formula }
import ./numbers
import ./problem { refuse }

// The inputs are set alternately high and low, by this part of their scales, so that the example's
// lines slant and can be told apart. It's only scaled down to keep the answer on its scale.
const offsets = [0.22, -0.14, 0.3, -0.3, 0.2]

// Returns a value for each of the formula's inputs. They're at labels wherever that can be.
pub fn choose(formula: Formula, chart: Chart) -> List<F64> {
  claim if succeeds { formula.answer_for(result) is not none }

  middle = formula.input_fraction(0.5)
  for spread in [1.0, 0.5, 0.0] {
    values = formula.inputs.map(input => {
      place = chart.scales.find_where(scale => scale.quantity.name == input.name)
        else panic("every input has a scale")
      nearest_label(chart.scales[place], middle + spread * offsets[place])
    })

    if formula.answer_for(values) is not none { return values }
  }

  // Only a small part of the inputs' ranges gives an answer, so this takes the fewest digits that
  // do.
  for digits in 1..=17 {
    values = formula.inputs.map(input => {
      exact = input.axis.value_along(middle)
      rounded = numbers.round_to_digits(exact, digits, :nearest)
      if input.axis.range.has(rounded) { rounded } else { exact }
    })

    if formula.answer_for(values) is not none { return values }
  }

  // The middle of the scale can always be reached, unless the formula can't be computed as written.
  fail refuse("no example has an answer, so write the formula with less extreme numbers")
}

fn nearest_label(scale: Scale, fraction: F64) -> F64 {
  axis = scale.quantity.axis
  level = axis.levels().at(fraction)
  scale.labels().min_by(value => (axis.curve.level(value) - level).abs())
    else panic("the ends are labeled")
}
