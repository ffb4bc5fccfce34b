import ./arrangement { Arrangement }
import ./helpers { even_demand }

const room = Room { labels: 9.0, heading: 3.0 }

fn demand_for(spans: [F64]) -> Demand { even_demand(spans.map(span => span / spans.sum()), 130.0) }

fn space_for(count: Size, width: F64 = 132.0) -> Space {
  Space { width, inputs: List.filled(count, room), answer: room }
}

fn winner(spans: [F64]) -> Arrangement {
  search(demand_for(spans), space_for(spans.size)).best else panic("it fits")
}

test "every order is tried once" {
  expect orders(3).sorted() == [[0, 1, 2], [0, 2, 1], [1, 0, 2], [1, 2, 0], [2, 0, 1], [2, 1, 0]]
  expect Set.of(orders(5)).size == 120 and orders(5).size == 120
  expect orders(5).all(order => order.sorted() == [0, 1, 2, 3, 4])
}

test "the sequences are all those in which the ruler never has to reach beyond its two points" {
  var all: List<List<Size>> = [[]]
  for line in 0..7 {
    all = all.flat_map(xs => List.filled_by(xs.size + 1, at => inserted(xs, at, line)))
  }

  wanted = all.filter(sequence => {
    at = List.filled_by(7, line => sequence.find(line) else panic("it has every line"))
    at[0] < at[1] and [0, 2, 4].all(k => (at[k] < at[k + 2]) == (at[k + 2] < at[k + 1]))
  })

  expect sequences(4).sorted() == wanted.sorted()
}

test "the winner is no worse than any position of the answer between two inputs" {
  spans = [1.0, each(1.0, 2.0, 5.0, 50.0)]
  best = winner(spans)
  for x in 23..=115 {
    other = Arrangement.new(demand_for(spans), [0, 1], [9.0, 123.0, F64(x)])
    expect best.error <= other.error * 1.002
  }
}

test "the winner has the smallest error of all that were tried, and its lines are apart" {
  spans = [3.0, 1.0, 0.2, 8.0, 1.0][..each(1..6)]
  trials = search(demand_for(spans), space_for(spans.size))
  best = trials.best else panic("it fits")
  expect trials.errors.min() == best.error

  xs = best.xs.sorted_by(x => x)
  expect xs[0] >= 9.0 and xs[xs.size - 1] <= 123.001
  for i in 1..xs.size { expect xs[i] - xs[i - 1] >= 7.0 }
}

test "nothing wins where nothing fits" {
  expect search(demand_for([1.0, 1.0, 1.0]), space_for(3, width: 60.0)).best is none
  expect search(demand_for([1.0]), space_for(1, width: 20.0)).best is none
}
