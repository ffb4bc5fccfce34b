// Draws a card as an SVG picture, whose units are millimeters.
import markup
import ./arrangement { ChartKind }
import ./card { Card, margin }
import ./chart { Chart, Scale, TurningLine, label_heights, label_offset }
import ./lettering { Style, font_family }
import ./numbers
import ./paragraph { Row, height_of }
import ./pointers { Pointer, Pointers }
import ./ruler { Point, Stroke }
import ./ticks { Rank }

const ink = "#111"
const faint_ink = "#666"
const answer_ink = "#0b4a8f"
const example_ink = "#d1491f"

const pointer_width = 1.3

table tick_length(rank: Rank) -> F64 {
  :minor  => 1.2
  :medium => 1.9
  :major  => 2.7
}

pub fn draw(made: Card) -> Text {
  (width, height) = (made.paper.width, made.paper.height)
  footer_top = height - margin - height_of(made.footer)
  picture: Html = """
    <svg xmlns="http://www.w3.org/2000/svg" width="{width}mm" height="{height}mm" viewBox="0 0 {width} {height}" font-family="{font_family}" fill="{ink}">
    <rect width="{width}" height="{height}" fill="#fff"/>
    <rect x="3" y="3" width="{mm(width - 6.0)}" height="{mm(height - 6.0)}" rx="2.5" fill="none" stroke="{faint_ink}" stroke-width="0.25"/>
    <g class="header">{draw_rows(made.header, margin - 1.0)}</g>
    {divider(margin + height_of(made.header) + 1.0, width)}
    <g class="chart" transform="translate({margin} {mm(made.chart_top)})">
    <g class="example" stroke="{example_ink}" fill="{example_ink}" stroke-width="0.22">
    {made.example.strokes.map(stroke => draw_stroke(stroke, made.chart.kind))}</g>
    {draw_lines(made.chart, made.pointers)}</g>
    {divider(footer_top - 1.5, width)}
    <g class="footer">{draw_rows(made.footer, footer_top)}</g>
    </svg>

    """
  picture.xml()
}

fn mm(length: F64) -> Text { numbers.round(length, -2, :nearest).without_exponent() }

fn divider(y: F64, width: F64) -> Html {
  """
    <line x1="{margin}" y1="{mm(y)}" x2="{mm(width - margin)}" y2="{mm(y)}" stroke="{faint_ink}" stroke-width="0.15"/>
    """
}

fn segment(from: Point, to: Point) -> Html {
  """
    <line x1="{mm(from.x)}" y1="{mm(from.y)}" x2="{mm(to.x)}" y2="{mm(to.y)}"/>
    """
}

type Anchor = start | middle | end

// `at` is on the baseline.
fn letter(content: Html, style: Style, at: Point, anchor: Anchor = :start) -> Html {
  weight = if style.is_bold { "bold" } else { "normal" }
  """
    <text class="{style.name}" x="{mm(at.x)}" y="{mm(at.y)}" font-size="{style.size}" font-weight="{weight}" text-anchor="{anchor.name}">{content}</text>

    """
}

// The baseline that centers digits on this height.
fn baseline(y: F64, style: Style) -> F64 { y + 0.35 * style.size }

fn draw_rows(rows: [Row], top: F64) -> List<Html> {
  var parts = List<Html>(), y = top
  for row in rows {
    y += row.space_above
    style = if row.words[0].style is :strong { Style.body } else { row.words[0].style }
    at = Point { x: margin, y: baseline(y + row.height / 2.0, style) }
    if row.number is some(number) { parts.push(letter("{number}.", :strong, at)) }

    var words = List<Html>()
    for word in row.words {
      if not words.is_empty() { words.push(" ") }
      words.push(
        if word.style is :strong {
          "<tspan font-weight='bold'>{word.text}</tspan>"
        } else {
          "{word.text}"
        }
      )
    }

    parts.push(letter("{words}", style, Point { ..at, x: margin + row.indent }))
    y += row.height
  }

  parts
}

fn draw_lines(drawn: Chart, pointers: [Pointers]) -> List<Html> {
  var parts = List<Html>()
  for index, line in drawn.turning_lines { parts.push(draw_turning_line(line, index + 1)) }

  // Back-to-back scales have their headings side by side.
  shared_top = match drawn.kind {
    :back_to_back =>
      some(min(top_of(drawn.scales[0], pointers[0]), top_of(drawn.scales[1], pointers[1])))
    :separate_lines => none
  }

  for index, scale in drawn.scales {
    color = if index == drawn.scales.size - 1 { answer_ink } else { ink }
    parts.push(draw_scale(scale, pointers[index], color, shared_top))
  }

  parts
}

fn draw_turning_line(line: TurningLine, number: Int) -> Html {
  badge = Point { x: line.x, y: line.top - 2.2 }
  """
    <g class="turning-line" fill="{faint_ink}">
    <g stroke="{faint_ink}" stroke-width="0.25">
    {segment(Point { x: line.x, y: line.top }, Point { x: line.x, y: line.bottom })}
    <circle cx="{mm(badge.x)}" cy="{mm(badge.y)}" r="2.2" fill="#fff"/></g>
    {letter("{number}", :strong, Point { ..badge, y: baseline(badge.y, :strong) }, :middle)}</g>

    """
}

fn draw_scale(scale: Scale, pointers: Pointers, color: Str, shared_top: F64?) -> Html {
  (first, last) = (scale.ticks[0].y, scale.ticks[scale.ticks.size - 1].y)
  outward = if scale.faces_right { 1.0 } else { -1.0 }
  anchor: Anchor = if scale.faces_right { :start } else { :end }

  var strokes = List<Html>(), labels = List<Html>()
  label_ys = label_heights(scale.ticks)
  for index, tick in scale.ticks {
    shift = if tick.is_labeled { pointers.label_shift } else { 0.0 }
    tip = Point { x: scale.x + outward * (tick_length(tick.rank) + shift), y: label_ys[index] }
    strokes.push("""
      <line data-value="{tick.value}" x1="{mm(scale.x)}" y1="{mm(tick.y)}" x2="{mm(tip.x)}" y2="{mm(tip.y)}"/>

      """)
    if tick.is_labeled {
      at = Point { x: scale.x + outward * (label_offset + shift), y: baseline(tip.y, :label) }
      labels.push(letter("{numbers.show(tick.value)}", :label, at, anchor))
    }
  }

  heading = if shared_top is some(top) {
    draw_heading(scale, Point { x: scale.x + outward * 2.0, y: top }, anchor)
  } else {
    draw_heading(scale, Point { x: scale.x, y: top_of(scale, pointers) }, :middle)
  }

  marks = pointers.items.map(pointer => draw_pointer(pointer, pointers.are_on_right, color))
  """
    <g class="scale" fill="{color}">
    {heading}<g stroke="{color}" stroke-width="0.3" stroke-linecap="square">{segment(Point { x: scale.x, y: first }, Point { x: scale.x, y: last })}</g>
    <g stroke="{color}" stroke-width="0.16">
    {strokes}</g>
    {labels}{marks}</g>

    """
}

// The name is in italics, so that it isn't taken for a label, and it keeps all of its spaces. It
// has a white ground, or else an example that uses its value would seem to strike it out.
fn draw_pointer(pointer: Pointer, is_on_right: Bool, color: Str) -> Html {
  base = pointer.leader[0]
  corners = [-0.5, 0.5].map(side => Point { ..base, y: base.y + side * pointer_width })
  anchor: Anchor = if is_on_right { :start } else { :end }
  at = Point { ..pointer.name_at, y: baseline(pointer.name_at.y, :mark) }
  (width, height) = (Style.mark.width_of(pointer.name), Style.mark.size)
  ground = Point { x: if is_on_right { at.x } else { at.x - width }, y: at.y - 0.8 * height }
  """
    <polygon class="pointer" points="{coordinates([pointer.tip] + corners)}"/>
    <polyline class="leader" points="{coordinates(pointer.leader)}" fill="none" stroke="{color}" stroke-width="0.13"/>
    <rect x="{mm(ground.x)}" y="{mm(ground.y)}" width="{mm(width)}" height="{height}" fill="#fff"/>
    <text class="mark" x="{mm(at.x)}" y="{mm(at.y)}" font-size="{Style.mark.size}" font-style="italic" text-anchor="{anchor.name}" xml:space="preserve">{pointer.name}</text>

    """
}

fn coordinates(points: [Point]) -> Text {
  points.map(point => "{mm(point.x)},{mm(point.y)}").join(" ")
}

// The heading stands above this.
fn top_of(scale: Scale, pointers: Pointers) -> F64 {
  leaders = pointers.items.flat_map(pointer => pointer.leader.map(point => point.y))
  (label_heights(scale.ticks) + leaders).min() else panic("a scale has ends")
}

fn draw_heading(scale: Scale, top: Point, anchor: Anchor) -> Html {
  quantity = scale.quantity
  lower = Point { ..top, y: top.y - 2.8 }
  if quantity.unit.is_empty() { return letter("{quantity.name}", :name, lower, anchor) }

  name = letter("{quantity.name}", :name, Point { ..top, y: lower.y - 3.6 }, anchor)
  "{name}{letter("{quantity.unit}", :unit, lower, anchor)}"
}

// Back-to-back scales are read at one point, so a short level line shows where.
table stroke_overhang(kind: ChartKind) -> F64 {
  :back_to_back   => 3.0
  :separate_lines => 0.0
}

fn draw_stroke(stroke: Stroke, kind: ChartKind) -> Html {
  reach = stroke_overhang(kind)
  line = segment(
    Point { ..stroke.from, x: stroke.from.x - reach },
    Point { ..stroke.to, x: stroke.to.x + reach },
  )
  dots: List<Html> = [stroke.from, stroke.to, stroke.crossing].map(point => dot(point))
  """
    <g stroke-dasharray="1.6 1">{line}</g>{dots}

    """
}

fn dot(at: Point) -> Html { "<circle cx='{mm(at.x)}' cy='{mm(at.y)}' r='0.45'/>" }
