// Moves things apart along a line, so that each has room and they stay in order.
import ./axis { Range }

// Neighbors that have been pushed together, and so move as one.
data Cluster { start: F64, count: Int }

// The nearest places to these rising ones that are at least `gap` apart and within the bounds. It's
// none if there are too many.
pub fn spread(wanted: [F64], gap: F64, bounds: Range) -> List<F64>? {
  if F64(wanted.size - 1) * gap > bounds.width() { return none }

  var clusters = List<Cluster>()
  for place in wanted {
    var next = Cluster { start: place, count: 1 }
    while clusters.last() is some(last) and next.start < last.start + F64(last.count) * gap {
      // They share the overlap, and the larger cluster moves less.
      overlap = last.start + F64(last.count) * gap - next.start
      count = last.count + next.count
      next = Cluster { start: last.start - overlap * F64(next.count) / F64(count), count }
      _ = clusters.pop()
    }

    clusters.push(next)
  }

  // Each leaves room inside the bounds for those before it and after it.
  places = clusters.flat_map(each => List.filled_by(each.count, k => each.start + F64(k) * gap))
  List.filled_by(places.size, index => {
    lowest = bounds.low + F64(index) * gap
    highest = bounds.high - F64(places.size - 1 - index) * gap
    max(lowest, min(places[index], highest))
  })
}
