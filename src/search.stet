// Looks for the arrangement that reads most accurately.
//
// It tries every order of the inputs, with every left-to-right sequence of the lines, evenly
// spaced. Then it takes the most promising, and shifts their lines for as long as that helps.
import ./arrangement { Demand, line_count }
import ./trials { Trials }

// What a line needs beside it, in millimeters: for its labels, for half of its heading, and for the
// names of its marks. Labels are on the left, except on the rightmost line, and names are opposite.
// On back-to-back scales, names are beyond the labels.
pub data Room { labels: F64, heading: F64, names: F64 = 0.0 }

pub data Space { width: F64, inputs: List<Room>, answer: Room }

const turning_room = Room { labels: 0.0, heading: 2.5 }
const clearance = 2.0

// On random formulas, ten times as many finalists lowered the error by at most about 2%.
const finalists = 500

// `sequence` has the lines from left to right. `slack` shares out the spare width among the gaps
// between them.
data Layout { order: List<Size>, sequence: List<Size>, slack: List<F64> }

// There's no winner if nothing fits the space.
pub fn search(demand: Demand, space: Space) -> Trials {
  // Every arrangement whose error is worked out goes into the record.
  claim result.errors.size == Trials.try_out.calls.size
  claim never uses arrangement.Arrangement.new except [Trials.try_out]

  var trials = Trials.new()
  match demand.kind() {
    :back_to_back => if shared_line_x(space) is some(x) { _ = trials.try_out(demand, [0], [x]) }
    :separate_lines => try_layouts(edit trials, demand, space)
  }

  trials
}

// The line of back-to-back scales is in the middle, or as near it as the names allow. It's none if
// they don't fit.
fn shared_line_x(space: Space) -> F64? {
  widest = [space.inputs[0], space.answer].map(room => max(room.labels, 2.0 * room.heading))
  left = max(widest[0] + clearance, space.inputs[0].names)
  right = max(widest[1] + clearance, space.answer.names)
  fits = widest.all(width => width + clearance <= space.width / 2.0) and left + right <= space.width
  if fits {
    as_printed(max(left, min(space.width / 2.0, space.width - right)))
  } else {
    none
  }
}

fn try_layouts(edit trials: Trials, demand: Demand, space: Space) {
  count = demand.input_shares.size
  gaps = line_count(count) - 1
  slack = List.filled(gaps, 1.0 / F64(gaps))
  all_sequences = sequences(count)
  var leaders = List<(F64, Layout)>()
  for order in orders(count) {
    for sequence in all_sequences {
      layout = Layout { order, sequence, slack }
      xs = layout.positions(space) else continue
      error = trials.try_out(demand, order, xs)
      place = leaders.partition_point(leader => leader.0 <= error)
      if place < finalists {
        leaders.insert(place, (error, layout))
        leaders.truncate(finalists)
      }
    }
  }

  for (error, layout) in leaders { refine(edit trials, demand, space, layout, error) }
}

// Every order of the inputs. Swapping the first two mirrors the chart, but the labels stay on the
// left, so the lines can stand at other distances.
fn orders(count: Int) -> List<List<Size>> {
  var found: List<List<Size>> = [[]]
  for input in 0..count {
    found =
      found.flat_map(order => List.filled_by(order.size + 1, at => inserted(order, at, input)))
  }

  found
}

// Every sequence in which line 0 is left of line 1, and each crossed line is between its two.
fn sequences(count: Int) -> List<List<Size>> {
  var found: List<List<Size>> = [[0, 2, 1]]
  for step in 1..count - 1 {
    var longer = List<List<Size>>()
    for sequence in found {
      for to in 0..=sequence.size {
        with_input = inserted(sequence, to, 2 * step + 1)
        from = with_input.find(2 * step) else panic("the last step added this line")
        for at in min(from, to) + 1..=max(from, to) {
          longer.push(inserted(with_input, at, 2 * step + 2))
        }
      }
    }

    found = longer
  }

  found
}

fn inserted(items: [Size], at: Size, item: Size) -> List<Size> {
  items[..at] + [item] + items[at..]
}

// Each line's distance from the left edge of the space, or none if they don't fit.
fn Layout.positions(self, space: Space) -> List<F64>? {
  var xs = List.filled(@sequence.size, 0.0), edge = -clearance
  for column, line in @sequence {
    room = @room_of(line, space)
    with_labels = max(room.labels, room.heading)
    with_names = max(room.names, room.heading)
    is_last = column == @sequence.size - 1
    xs[line] = edge + clearance + if is_last { with_names } else { with_labels }
    edge = xs[line] + if is_last { with_labels } else { with_names }
  }

  spare = space.width - edge
  if spare < 0.0 { return none }

  var shift = 0.0
  for gap, line in @sequence[1..] {
    shift += spare * @slack[gap]
    xs[line] += shift
  }

  for edit x in xs { x = as_printed(x) }
  xs
}

// A line's magnification depends on where it stands, so that's rounded before anything is worked
// out.
fn as_printed(x: F64) -> F64 { (100.0 * x + 0.5).floor() / 100.0 }

fn Layout.room_of(self, line: Size, space: Space) -> Room {
  if line == @sequence.size - 1 { return space.answer }
  if line == 0 or line % 2 == 1 { space.inputs[@order[(line + 1) / 2]] } else { turning_room }
}

// Moves slack from one gap to another while that lowers the error, in smaller and smaller amounts.
fn refine(edit trials: Trials, demand: Demand, space: Space, start: Layout, start_error: F64) {
  var layout = start, error = start_error, amount = 0.25
  while amount > 0.001 {
    before = error
    for from in 0..start.slack.size {
      for to in 0..start.slack.size {
        if from == to or layout.slack[from] == 0.0 { continue }

        (from_slack, to_slack) = (layout.slack[from], layout.slack[to])
        part = min(amount, from_slack)
        layout.slack[from] -= part
        layout.slack[to] += part
        xs = layout.positions(space) else panic("moving slack keeps the width")
        moved_error = trials.try_out(demand, layout.order, xs)
        if moved_error < error {
          error = moved_error
        } else {
          layout.slack[from] = from_slack
          layout.slack[to] = to_slack
        }
      }
    }

    if error > 0.999 * before { amount /= 2.0 }
  }
}
