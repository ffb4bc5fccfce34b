// Text that's broken into rows to fit the card.
import unicode
import ./lettering { Style }

pub data Word { text: Text, style: Style }

// `number` stands before an instruction, whose rows are indented to clear it.
pub data Paragraph { words: List<Word>, number: Int? = none }

pub data Row { words: List<Word>, number: Int?, indent: F64, space_above: F64, height: F64 }

const line_spacing = 1.3
const paragraph_spacing = 0.8
const number_width = 4.5

pub fn words(text: Str, style: Style = :body) -> List<Word> {
  text.words().map(word => Word { text: word, style })
}

pub fn wrap(paragraphs: [Paragraph], width: F64) -> List<Row> {
  paragraphs.flat_map(paragraph => paragraph.rows(width))
}

pub fn height_of(rows: [Row]) -> F64 { rows.sum(row => row.space_above + row.height) }

fn Paragraph.rows(self, width: F64) -> List<Row> {
  indent = if @number is none { 0.0 } else { number_width }
  var rows = List<Row>(), used = 0.0
  for word in @words.flat_map(each => each.pieces(width - indent)) {
    word_width = word.style.width_of(word.text)
    used += word.style.width_of(" ") + word_width
    if rows.is_empty() or used > width - indent {
      number = if rows.is_empty() { @number } else { none }
      space_above = if rows.is_empty() { paragraph_spacing } else { 0.0 }
      rows.push(Row {
        words: [],
        number,
        indent,
        space_above,
        height: line_spacing * word.style.size,
      })

      used = word_width
    }

    rows[rows.size - 1].words.push(word)
  }

  rows
}

// A word is only cut if it's wider than a whole row.
fn Word.pieces(self, width: F64) -> List<Word> {
  var pieces = List<Word>(), text = ""
  for letter in unicode.graphemes(@text) {
    if not text.is_empty() and @style.width_of(text + letter) > width {
      pieces.push(Word { text, style: @style })
      text = ""
    }

    text += letter
  }

  pieces + [Word { text, style: @style }]
}

pub fn Row.text(self) -> Text { @words.map(word => word.text).join(" ") }

test "rows break at spaces, and inside a word only if they have to" {
  rows = wrap([Paragraph { words: words("aa bb cc 0123456789"), number: 1 }], 14.0)
  expect rows.map(row => row.text()) == ["aa bb", "cc", "01234", "56789"]
  expect rows.map(row => row.number) == [1, none, none, none]
  expect wrap([Paragraph { words: [] }], 14.0).is_empty()
}
