// The pointers for a description's marks, and their names. A thin line, the *leader*, joins each
// pointer to its name, so that crowded names can move apart while the pointers stay in place.
import ./allowance { Need }
import ./arrangement { ChartKind }
import ./axis { Range }
import ./chart { Chart, Scale, label_heights, label_offset, widest_label }
import ./crowding
import ./lettering { Style }
import ./problem { refuse }
import ./ruler { Point }

// In millimeters.
const pointer_length = 2.0
const name_gap = 3.0      // From the middle of one name to the middle of the next.
const shortest_run = 0.6  // For a leader's slanting part, and for the level one at its end.
const text_clearance = 0.5
const leader_gap = 0.6
const label_reach = 1.3  // How far a leader stays from the middle of a label, up or down.

const squeezed_part = 0.99

// Steeper leaders would run together.
const max_slope = 1.5

// The leader starts at the pointer's base. `name_at` is the middle of the name's nearer end.
pub data Pointer { name: Text, tip: Point, leader: List<Point>, name_at: Point }

// A scale's pointers, from the lowest value to the highest.
pub data Pointers {
  items: List<Pointer> = [],
  are_on_right: Bool = false,
  width: F64 = 0.0,        // How far the names reach from the scale's line.
  label_shift: F64 = 0.0,  // How far its labels move outward, to let the leaders by.
}

// Where all of a scale's leaders bend: at one distance from its line, and each at its own height.
data Bend { offset: F64, heights: List<F64> }

// Returns the pointers of each scale, on a chart of this height.
pub fn place(drawn: Chart, height: F64) -> List<Pointers> {
  claim if succeeds { show_every_mark(drawn, result) }

  var placed = List<Pointers>()
  for scale in drawn.scales { placed.push(place_on(scale, drawn.kind, height)) }

  placed
}

// Names ask for whole millimeters, so that their room can't creep up forever.
pub fn name_needs(drawn: Chart, placed: [Pointers]) -> List<Need> {
  List.filled_by(placed.size, index => Need {
    piece: :names(drawn.scales[index].quantity.name),
    mm: placed[index].width.ceil(),
  })
}

pub spec fn show_every_mark(drawn: Chart, placed: [Pointers]) -> Bool {
  placed.size == drawn.scales.size
    and every index, scale in drawn.scales { show_marks_of(scale, placed[index]) }
}

// Each mark has one pointer, with its name. The tip is on the scale's line, at the height where a
// ruler is set exactly to its value.
spec fn show_marks_of(scale: Scale, placed: Pointers) -> Bool {
  placed.items.size == scale.quantity.marks.size and every index, mark in scale.quantity.marks {
    placed.items[index].name == mark.name
      and identical(placed.items[index].tip.x, scale.x)
      and identical(placed.items[index].tip.y, ruler.exact_height(scale, mark.value))
  }
}

// They're on the side that has no ticks. Back-to-back scales have no such side, so there they're
// among their own scale's ticks, and the leaders pass between its labels.
fn place_on(scale: Scale, kind: ChartKind, height: F64) -> Pointers {
  claim if succeeds { show_marks_of(scale, result) }

  marks = scale.quantity.marks
  if marks.is_empty() { return Pointers {} }

  is_back_to_back = kind is :back_to_back
  tips = marks.map(mark => ruler.exact_height(scale, mark.value))
  var bends: List<Bend> = [Bend { offset: pointer_length, heights: tips }], label_shift = 0.0
  if is_back_to_back {
    inner = bends[0].slant_to(between_labels(scale, tips, height))
    label_shift = max(inner.offset + text_clearance - label_offset, 0.0)
    labels_end = label_offset + label_shift + widest_label(scale.labels())
    bends.append([inner, Bend { ..inner, offset: labels_end + text_clearance }])
  }

  rows = spread(scale, tips, name_gap, Range { low: 0.0, high: height })
  outer = bends[bends.size - 1].slant_to(rows)
  bends.append([outer, Bend { ..outer, offset: outer.offset + shortest_run }])
  name_offset = outer.offset + shortest_run + text_clearance

  are_on_right = scale.faces_right == is_back_to_back
  outward = if are_on_right { 1.0 } else { -1.0 }
  items = List.filled_by(marks.size, index => Pointer {
    name: marks[index].name,
    tip: Point { x: scale.x, y: tips[index] },
    leader: bends.map(bend => Point { x: scale.x + outward * bend.offset, y: bend.heights[index] }),
    name_at: Point { x: scale.x + outward * name_offset, y: rows[index] },
  })

  width = name_offset + Style.mark.widest(marks.map(mark => mark.name))
  Pointers { items, are_on_right, width, label_shift }
}

// The leaders all slant over the same width and keep their order, so none crosses another.
fn Bend.slant_to(self, heights: [F64]) -> Bend {
  var run = shortest_run
  for index, y in @heights { run = max(run, (heights[index] - y).abs() / max_slope) }
  Bend { offset: @offset + run, heights }
}

// Heights near the tips at which leaders clear the labels and each other. The labels are squeezed
// out of the scale, the leaders are spread over what's left, and then the labels are put back. A
// sliver of each is kept, so that a leader goes around it by the nearer side.
fn between_labels(scale: Scale, tips: [F64], height: F64) -> List<F64> {
  var labels = List<F64>()
  for index, y in label_heights(scale.ticks) {
    if scale.ticks[index].is_labeled { labels.push(y) }
  }

  bounds = Range { low: squeeze(0.0, labels), high: squeeze(height, labels) }
  slivers = labels.map(y => squeeze(y, labels))
  spread(scale, tips.map(y => squeeze(y, labels)), leader_gap, bounds).map(y => {
    y + slivers.sum(sliver => (squeezed_part * label_reach).copysign(y - sliver))
  })
}

fn squeeze(y: F64, labels: [F64]) -> F64 {
  y - labels.sum(label => squeezed_part * (y - label).clamp(-label_reach, label_reach))
}

// Moves heights apart, given in the order of their values, which may run up the card or down it.
fn spread(scale: Scale, heights: [F64], gap: F64, bounds: Range) -> List<F64> {
  way = if scale.ticks[0].y <= scale.ticks[scale.ticks.size - 1].y { 1.0 } else { -1.0 }
  apart = crowding.spread(
    heights.map(y => way * y),
    gap,
    Range.between(way * bounds.low, way * bounds.high),
  ) else fail refuse("the marks on {scale.quantity.name} don't all fit, so use a taller card")
  apart.map(along => way * along)
}
