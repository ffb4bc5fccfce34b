import ./helpers { chart_of, formula_of }
import ./invented { Invented }
import ./problem { Problem }
import ./samples { fahrenheit, five_factors, rotor, three_terms }

test "a longer formula has a turning line for each input after the second" {
  (text, scales, turns) =
    each((fahrenheit, 2, 0), (rotor, 3, 0), (three_terms, 4, 1), (five_factors, 6, 3))
  formula = formula_of(text)
  chart = chart_of(text)
  expect chart.scales.size == scales and chart.turning_lines.size == turns
  expect chart.answer_scale().quantity.name == formula.answer.name
}

test "the scales fill the height and stay inside it, and the answer grows upward" {
  chart = chart_of(each(fahrenheit, rotor, three_terms, five_factors))
  ys = chart.scales.flat_map(scale => scale.ticks.map(tick => tick.y))
  expect ys.all(y => 0.0 <= y <= 120.0) and ys.any(y => y == 0.0 or y == 120.0)
  expect chart.answer_scale().ticks[0].y > chart.answer_scale().ticks[1].y
}

test "a lone input and its answer are back to back" {
  chart = chart_of(fahrenheit)
  expect chart.kind is :back_to_back and chart_of(rotor).kind is :separate_lines

  [celsius, answer] = chart.scales else panic("two scales")
  expect celsius.x == answer.x and not celsius.faces_right and answer.faces_right
}

test "the check on scales notices one that's missing, doubled or bare" {
  formula = formula_of(rotor)
  [a, b, c] = chart_of(rotor).scales else panic("three scales")
  expect has_one_scale_each(formula, [a, b, c])
  expect not has_one_scale_each(formula, [a, c])
  expect not has_one_scale_each(formula, [a, a, c])
  expect not has_one_scale_each(formula, [a, Scale { ..b, ticks: [] }, c])
}

test "the check on a scale notices ticks that double back or share a place" {
  var scale = copy chart_of(five_factors).scales[each(0..6)]
  expect scale.runs_one_way()

  at = each(1, 2, scale.ticks.size - 1)
  (last, next) = (scale.ticks[at - 1], scale.ticks[at])
  scale.ticks[at] = each(
    PlacedTick { ..next, y: last.y },
    PlacedTick { ..next, y: 2.0 * last.y - next.y },
    PlacedTick { ..last, y: next.y },
  )
  expect not scale.runs_one_way()
}

test "a chart that's too narrow is refused" {
  expect lay_out(formula_of(five_factors), 60.0, 120.0) fails Problem { .. }
}

test "the error doesn't depend on the order in which the formula is written" {
  set_time_limit(120s)
  described = invented.invent(each(0..40))
  errors = [described.variables, described.variables.reversed()].map(variables => {
    lay_out(formula_of(Invented { ..described, variables }.text()), 130.0, 160.0).error
  })

  // Arrangements that start out tied are tuned in the order in which they were found.
  expect errors[0].is_near(errors[1], 0.01 * errors[0])
}

test "a short scale's end labels are moved apart, though there's a tick between them" {
  ticks = [9.0, 10.0, 11.0].map(y => PlacedTick { value: y, rank: :major, is_labeled: false, y })
  expect label_heights(ticks) == [8.4, 10.0, 11.6]
}

test "an end's label is moved clear of a post's, and no other is" {
  sign = each(1.0, -1.0)
  ticks = [9.0, 10.0, 20.0, 22.0].map(y => PlacedTick {
    value: y,
    rank: :major,
    is_labeled: true,
    y: sign * y,
  })

  expect label_heights(ticks) == [6.8, 10.0, 20.0, 23.2].map(y => sign * y)
}
