// Finds the sign of something at every value in a range, by halving the stretches where its bounds
// don't yet say. Unlike trying values, that can't step over a short stretch.
import ./axis { Range }

// `zero` is for what can't be told from zero, since it's lost in rounding.
pub type Sign = negative | zero | positive | unknown

pub data Stretch { range: Range, sign: Sign }

// A survey gives up after judging this many stretches. Most take under a hundred.
const max_stretches = 20_000

// The stretches are in order, and cover the range. But if the sign changes, they only run from a
// stretch of one sign to the next of the other, with the change narrowed down between them.
pub fn survey(range: Range, sign_over: fn(Range) -> Sign) -> List<Stretch> {
  var stretches: List<Stretch> = [Stretch { range, sign: sign_over(range) }], judged = 1
  loop {
    before = judged
    var finer = List<Stretch>()
    for stretch in stretches {
      if stretch.sign is :unknown and judged < max_stretches and cut(stretch.range) is some(at) {
        for half in [Range { ..stretch.range, high: at }, Range { ..stretch.range, low: at }] {
          add(edit finer, Stretch { range: half, sign: sign_over(half) })
          judged += 1
        }
      } else {
        add(edit finer, stretch)
      }
    }

    stretches = first_change(finer) else finer
    if judged == before { return stretches }
  }
}

// Where to halve a stretch, unless floating point has no number inside it.
pub fn cut(range: Range) -> F64? {
  if range.low < 0.0 < range.high { return 0.0 }

  // Numbers crowd so closely at zero that it would take a thousand halvings to get there.
  at = range.at(if range.low == 0.0 { 0.01 } else if range.high == 0.0 { 0.99 } else { 0.5 })
  [at, range.at(0.5)].first_where(inside => range.low < inside < range.high)
}

fn add(edit stretches: List<Stretch>, next: Stretch) {
  if next.sign is not :unknown and stretches.last()?.sign == next.sign {
    stretches[stretches.size - 1].range.high = next.range.high
  } else {
    stretches.push(next)
  }
}

fn first_change(stretches: [Stretch]) -> List<Stretch>? {
  var last_signed: Size? = none
  for index, stretch in stretches {
    if stretch.sign is :zero | :unknown { continue }
    if last_signed is some(last) and stretches[last].sign != stretch.sign {
      return copy stretches[last..=index]
    }

    last_signed = index
  }

  none
}

// The values between which the sign changes, if a survey found that it does.
pub fn change_in(stretches: [Stretch]) -> Range? {
  change = try first_change(stretches)
  Range { low: change[0].range.high, high: change[change.size - 1].range.low }
}
