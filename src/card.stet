// Puts a card together: the heading, the chart, and the text below it.
import ./accuracy { Accuracy }
import ./chart { Chart }
import ./description { Description, Paper }
import ./example
import ./formula { Formula }
import ./paragraph { Paragraph, Row, height_of, words }
import ./problem { refuse }
import ./ruler { Reading }
import ./wording

// In millimeters. The chart has room above it for the scales' headings.
pub const margin = 7.0
const above_chart = 13.0
const below_chart = 8.0
const min_chart_side = 25.0

pub type Card {
  pub readonly paper: Paper,
  pub readonly header: List<Row>,
  pub readonly chart: Chart,
  pub readonly chart_top: F64,
  pub readonly footer: List<Row>,
  pub readonly example: Reading,
  pub readonly accuracy: Accuracy,
}

pub fn make(description: Description) -> Card {
  // No card is made unless its sample lines hit their answers within the tolerance that it states,
  // and all but exactly when the ruler is set exactly.
  claim if succeeds {
    samples_hit(description.formula, result.chart, result.accuracy)
  }

  // That's the engineer's own tolerance, if there is one.
  claim if succeeds and description.tolerance is some(wanted) {
    identical(result.accuracy.tolerance, wanted)
  }

  card = fit(description)
  stated = card.accuracy
  if stated.tolerance.amount < stated.attainable.amount {
    best = accuracy.show(stated.attainable, description.formula.answer.unit)
    fail refuse("a card of this size holds only {best}, so use a larger card or narrower ranges")
  }

  // Short of a bug, this takes a formula such as (a^1e-14)^1e14, which can't be computed as
  // written.
  if not samples_hit(description.formula, card.chart, card.accuracy) {
    fail refuse("a sample line missed its answer, so write the formula with less extreme numbers")
  }

  card
}

pub fn samples_hit(formula: Formula, drawn: Chart, stated: Accuracy) -> Bool {
  samples = accuracy.samples(formula)
  samples.size > 0
    and samples.all(values => accuracy.hits(formula, drawn, stated.tolerance, values))
    and samples.all(values => accuracy.is_in_place(formula, drawn, values))
}

// The chart gets the height that the text leaves, but the text depends on the chart. So this starts
// with the least text that there could be, and shortens the chart until both fit.
fn fit(description: Description) -> Card {
  formula = description.formula
  paper = description.paper
  width = paper.width - 2.0 * margin
  if width < min_chart_side { fail refuse("the card is too narrow for a chart") }

  header = paragraph.wrap(
    [
      Paragraph { words: words(description.title, :title) },
      Paragraph { words: words(formula.equation.typeset(), :formula) },
    ],
    width,
  )
  chart_top = margin + height_of(header) + above_chart

  var footer_height = height_of(paragraph.wrap(wording.least_text(formula), width))
  loop {
    height = paper.height - margin - footer_height - below_chart - chart_top
    if height < min_chart_side {
      fail refuse("the text leaves no room for a chart, so use a taller card")
    }

    drawn = chart.lay_out(formula, width, height)
    stated = accuracy.assess(formula, drawn, description.tolerance)
    values = description.example else example.choose(formula, drawn)
    closing = [wording.example(formula, drawn, values)] + wording.errors(formula, stated)
    footer = paragraph.wrap(wording.instructions(drawn) + closing, width)
    if height_of(footer) <= footer_height {
      worked = ruler.follow_exactly(drawn, formula.by_name(values))
      return Card {
        paper,
        header,
        chart: drawn,
        chart_top,
        footer,
        example: worked,
        accuracy: stated,
      }
    }

    footer_height = height_of(footer)
  }
}
