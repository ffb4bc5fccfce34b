// The room that a card sets aside for the text that depends on its chart. That room shapes the
// chart in turn, so it starts small, and grows until the text fits. It never shrinks, or two charts
// could take turns forever.

// The footer takes height. A quantity's labels, and the names of its marks, take width beside its
// scale.
pub type Piece = footer | labels(quantity: Text) | names(quantity: Text)

pub data Need { piece: Piece, mm: F64 }

pub type Allowance { given: Map<Piece, F64> = Map() }

pub fn Allowance.new() -> Allowance { Allowance {} }

pub fn Allowance.given_to(self, piece: Piece) -> F64 { @given.get(piece) else 0.0 }

pub fn Allowance.has_names(self) -> Bool { @given.any((piece, _) => piece is :names(_)) }

// Returns whether any piece needed more room than it had.
pub fn Allowance.grow(edit self, needs: [Need]) -> Bool {
  var has_grown = false
  for need in needs {
    if need.mm > @given_to(need.piece) {
      @given[need.piece] = need.mm
      has_grown = true
    }
  }

  has_grown
}

test "each piece keeps the most room that it has needed" {
  var allowance = Allowance.new()
  expect allowance.grow([Need { piece: :labels("a"), mm: 5.0 }, Need { piece: :footer, mm: 9.0 }])
  expect not allowance.grow([Need { piece: :labels("a"), mm: each(4.0, 5.0) }])
  expect allowance.given_to(:labels("a")) == 5.0 and allowance.given_to(:footer) == 9.0
  expect allowance.given_to(:labels("b")) == 0.0 and allowance.given_to(:names("a")) == 0.0
}

test "an allowance has names only once they take room" {
  var allowance = Allowance.new()
  expect not allowance.grow([Need { piece: :names("a"), mm: 0.0 }]) and not allowance.has_names()
  expect allowance.grow([Need { piece: :names("a"), mm: 1.0 }]) and allowance.has_names()
}
