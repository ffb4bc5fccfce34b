// The pointers for a description's marks, and their names. A thin line, the *leader*, joins each
// pointer to its name, so that crowded names can move apart while the pointers stay in place.
import ./axis { Range }
import ./chart { Chart, Scale }
import ./crowding
import ./lettering { Style }
import ./problem { refuse }
import ./ruler { Point }

// In millimeters.
const pointer_length = 2.0
const name_gap = 3.0      // From the middle of one name to the middle of the next.
const shortest_run = 0.6  // For a leader's slanting part, and for the level one at its end.
const name_clearance = 0.5

// Steeper leaders would run together.
const max_slope = 1.5

// The leader starts at the pointer's base. `name_at` is the middle of the name's nearer end.
pub data Pointer { name: Text, tip: Point, leader: List<Point>, name_at: Point }

// A scale's pointers, from the lowest value to the highest. `width` is how far their names reach
// from its line.
pub data Pointers { items: List<Pointer> = [], are_on_right: Bool = false, width: F64 = 0.0 }

// Returns the pointers of each scale, on a chart of this height.
pub fn place(chart: Chart, height: F64) -> List<Pointers> {
  var placed = List<Pointers>()
  for scale in chart.scales { placed.push(place_on(scale, height)) }
  placed
}

// They're on the side that has no ticks.
fn place_on(scale: Scale, height: F64) -> Pointers {
  marks = scale.quantity.named_values
  if marks.is_empty() { return Pointers {} }

  are_on_right = not scale.faces_right
  outward = if are_on_right { 1.0 } else { -1.0 }
  tips = marks.map(mark => ruler.exact_height(scale, mark.value))
  rows = spread(scale, tips, name_gap, Range { low: 0.0, high: height })
  bend = pointer_length + run_between(tips, rows)
  name_offset = bend + shortest_run + name_clearance

  items = List.filled_by(marks.size, index => {
    leader = [
      (pointer_length, tips[index]),
      (bend, rows[index]),
      (bend + shortest_run, rows[index]),
    ]
    Pointer {
      name: marks[index].name,
      tip: Point { x: scale.x, y: tips[index] },
      leader: leader.map(((offset, y)) => Point { x: scale.x + outward * offset, y }),
      name_at: Point { x: scale.x + outward * name_offset, y: rows[index] },
    }
  })

  widest = marks.map(mark => Style.mark.width_of(mark.name)).max() else panic("there's a mark")
  Pointers { items, are_on_right, width: name_offset + widest }
}

// Moves heights apart, given in the order of their values, which may run up the card or down it.
fn spread(scale: Scale, heights: [F64], gap: F64, bounds: Range) -> List<F64> {
  way = if scale.marks[0].y <= scale.marks[scale.marks.size - 1].y { 1.0 } else { -1.0 }
  apart = crowding.spread(
    heights.map(y => way * y),
    gap,
    Range.between(way * bounds.low, way * bounds.high),
  ) else fail refuse("the marks on {scale.quantity.name} don't all fit, so use a taller card")
  apart.map(along => way * along)
}

// The width that leaders need to get from these heights to those. All of them slant over the same
// width and keep their order, so none crosses another.
fn run_between(from: [F64], to: [F64]) -> F64 {
  var run = shortest_run
  for index, y in from { run = max(run, (to[index] - y).abs() / max_slope) }
  run
}
