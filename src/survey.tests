// What's positive, but for one sign from `bad.low` to `bad.high`.
fn sign_with(bad: Range, sign: Sign, stretch: Range) -> Sign {
  if bad.has(stretch.low) and bad.has(stretch.high) { return sign }
  if stretch.high <= bad.low or stretch.low >= bad.high { :positive } else { :unknown }
}

const range = Range { low: -5.0, high: 40.0 }

test "a change of sign is found exactly, however soon the sign changes back" {
  low = each(17.3, -1e-7, 1e-200)
  bad = Range { low, high: each(low.nextafter(40.0), low + 1e-9, 40.0) }
  expect change_in(survey(range, stretch => sign_with(bad, :negative, stretch)))
    == Range { low, high: low }
}

test "touching zero isn't a change of sign" {
  bad = Range { low: 0.0, high: 0.7 }
  found = survey(range, stretch => sign_with(bad, :zero, stretch))
  expect change_in(found) is none
  expect found == [
    Stretch { range: Range { low: -5.0, high: 0.0 }, sign: :positive },
    Stretch { range: bad, sign: :zero },
    Stretch { range: Range { low: 0.7, high: 40.0 }, sign: :positive },
  ]
}

test "a survey that gives up leaves no value out" {
  found = survey(range, _ => :unknown)
  expect found.size <= max_stretches and found.all(stretch => stretch.sign is :unknown)
  expect found[0].range.low == range.low and found[found.size - 1].range.high == range.high
  for index in 1..found.size { expect found[index - 1].range.high == found[index].range.low }
}
