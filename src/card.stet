// Puts a card together: the heading, the chart, and the text below it.
import ./accuracy { Accuracy }
import ./allowance { Allowance, Need }
import ./chart { Chart }
import ./description { Description, Paper }
import ./example
import ./formula { Formula }
import ./paragraph { Paragraph, Row, height_of, words }
import ./pointers { Pointers }
import ./problem { refuse }
import ./ruler { Reading }
import ./wording

// In millimeters. The chart has room above it for the scales' headings.
pub const margin = 7.0
const above_chart = 13.0
const below_chart = 8.0
const min_chart_side = 25.0

pub type Card {
  pub readonly paper: Paper,
  pub readonly header: List<Row>,
  pub readonly chart: Chart,
  pub readonly pointers: List<Pointers>,  // For each of the chart's scales.
  pub readonly chart_top: F64,
  pub readonly footer: List<Row>,
  pub readonly example_values: List<F64>,
  pub readonly example: Reading,
  pub readonly accuracy: Accuracy,
}

pub fn make(description: Description) -> Card {
  // No card is made unless its sample lines hit their answers within the tolerance that it states,
  // and all but exactly when the ruler is set exactly.
  claim if succeeds {
    samples_hit(description.formula, result.chart, result.accuracy)
  }

  // No two of a scale's ticks are out of order or in one place, unless it has only its ends.
  claim if succeeds {
    every scale in result.chart.scales { scale.runs_one_way() }
  }

  // That's the engineer's own tolerance, if there is one.
  claim if succeeds and description.tolerance is some(wanted) {
    identical(result.accuracy.tolerance, wanted)
  }

  // The chart is the winning arrangement, and the expected error is the winner's.
  claim if succeeds {
    chart.shows_winner(description.formula, result.chart)
      and accuracy.states_error_of(description.formula, result.chart, result.accuracy)
  }

  claim if succeeds {
    last chart.lay_out returned drawn and identical(result.chart, drawn)
  }

  // Its quantities have one scale each, and it's never held to a tolerance that it can't attain.
  claim if succeeds {
    chart.has_one_scale_each(description.formula, result.chart.scales)
  }

  claim if succeeds {
    not (result.accuracy.tolerance.amount < result.accuracy.attainable.amount)
  }

  // Every mark of a scale's quantity has its pointer on that scale.
  claim if succeeds { pointers.show_every_mark(result.chart, result.pointers) }

  // The text and the dashed lines are those of this chart, and of the same example.
  claim if succeeds {
    identical(
      result.footer,
      footer_for(description, result.chart, result.accuracy, result.example_values),
    )
      and identical(
        result.example,
        ruler.follow_exactly(result.chart, description.formula.by_name(result.example_values)),
      )
  }

  // That's the engineer's own example, if there is one.
  claim if succeeds and description.example is some(values) {
    identical(result.example_values, values)
  }

  card = fit(description)
  stated = card.accuracy
  if stated.tolerance.amount < stated.attainable.amount {
    best = accuracy.show(stated.attainable, description.formula.answer.unit)
    fail refuse("a card of this size holds only {best}, so use a larger card or narrower ranges")
  }

  // Short of a bug, this takes a formula such as (a^1e-14)^1e14, which can't be computed as
  // written.
  if not samples_hit(description.formula, card.chart, card.accuracy) {
    fail refuse("a sample line missed its answer, so write the formula with less extreme numbers")
  }

  if not card.chart.scales.all(scale => scale.runs_one_way()) {
    fail refuse("a scale's ticks are out of order, so write the formula with less extreme numbers")
  }

  card
}

pub fn samples_hit(formula: Formula, drawn: Chart, stated: Accuracy) -> Bool {
  samples = accuracy.samples(formula)
  samples.size > 0
    and samples.all(values => accuracy.hits(formula, drawn, stated.tolerance, values))
    and samples.all(values => accuracy.is_in_place(formula, drawn, values))
}

// The chart gets the room that the text leaves, but the text depends on the chart. So this starts
// with the least text that there could be, and lays the chart out again whenever some needs more.
fn fit(description: Description) -> Card {
  formula = description.formula
  paper = description.paper
  width = paper.width - 2.0 * margin
  if width < min_chart_side { fail refuse("the card is too narrow for a chart") }

  header = paragraph.wrap(
    [
      Paragraph { words: words(description.title, :title) },
      Paragraph { words: words(formula.equation.typeset(), :formula) },
    ],
    width,
  )
  chart_top = margin + height_of(header) + above_chart

  var allowance = Allowance.new()
  _ = allowance.grow([footer_need(paragraph.wrap(wording.least_text(formula), width))])
  loop {
    height = paper.height - margin - allowance.given_to(:footer) - below_chart - chart_top
    if height < min_chart_side {
      fail refuse("the text leaves no room for a chart, so use a taller card")
    }

    drawn = chart.lay_out(formula, width, height, allowance)
    if allowance.grow(drawn.label_needs(height)) { continue }

    placed = pointers.place(drawn, height)
    if allowance.grow(pointers.name_needs(drawn, placed)) { continue }

    stated = accuracy.assess(formula, drawn, description.tolerance)
    values = description.example else example.choose(formula, drawn)
    footer = footer_for(description, drawn, stated, values)
    if allowance.grow([footer_need(footer)]) { continue }

    worked = ruler.follow_exactly(drawn, formula.by_name(values))
    return Card {
      paper,
      header,
      chart: drawn,
      pointers: placed,
      chart_top,
      footer,
      example_values: values,
      example: worked,
      accuracy: stated,
    }
  }
}

fn footer_need(footer: [Row]) -> Need { Need { piece: :footer, mm: height_of(footer) } }

fn footer_for(
  description: Description,
  drawn: Chart,
  stated: Accuracy,
  values: [F64],
) -> List<Row> {
  formula = description.formula
  closing = [wording.example(formula, drawn, values)] + wording.errors(formula, stated)
  paragraph.wrap(wording.instructions(drawn) + closing, description.paper.width - 2.0 * margin)
}
