// Works out which codes could pass some checks, without trying them. Every check says that certain
// sets of bits have an even or an odd count of 1s, so this is Gaussian elimination, modulo 2.
import ./protocol { Check, Flaw }

// Says whether a code has an odd count of 1s among the bits of a mask.
pub data Equation { mask: u64, is_odd: Bool }

pub fn Equation.holds_of(self, code: u64) -> Bool {
  ((code & @mask).count_ones() % 2 == 1) == @is_odd
}

// The pivot is one of the equation's bits, which no later row has.
type Row { equation: Equation, pivot: u64 }

// Returns what the checks demand of the bits in `fixed`. Some code with given values for those bits
// passes the checks exactly if these equations hold of them. Fails if no code passes at all.
pub fn demands_on(fixed: u64, checks: [Check]) -> List<Equation> fails Flaw {
  var rows = List<Row>()
  for check in checks {
    for equation in equations_of(check) {
      rest = reduce(equation, rows)
      if rest.mask == 0 {
        if rest.is_odd { fail :checks_contradict }
        continue
      }

      // A row whose pivot is free demands nothing: from the last row to the first, each such pivot
      // can be set to suit its row.
      free = rest.mask & ~fixed
      rows.push(Row { equation: rest, pivot: lowest_bit(if free != 0 { free } else { rest.mask }) })
    }
  }

  rows.filter(row => row.pivot & fixed != 0).map(row => row.equation)
}

// Returns an equation that has none of the rows' pivots, and says the same wherever the rows hold.
fn reduce(equation: Equation, rows: [Row]) -> Equation {
  var rest = equation
  for row in rows {
    if rest.mask & row.pivot != 0 {
      rest = Equation {
        mask: rest.mask ^ row.equation.mask,
        is_odd: rest.is_odd != row.equation.is_odd,
      }
    }
  }

  rest
}

fn lowest_bit(mask: u64) -> u64 { u64(1) << mask.trailing_zeros() }

fn equations_of(check: Check) -> List<Equation> {
  match check {
    // Two bits differ if they have an odd count of 1s. A bit that is compared with itself cancels.
    :copied(at, from, bits) | :inverted(at, from, bits) => List.filled_by(bits, i => Equation {
      mask: (u64(1) << (at + i)) ^ (u64(1) << (from + i)),
      is_odd: check is :inverted(_, _, _),
    })
    :even_ones(mask) => [Equation { mask, is_odd: false }]
    :odd_ones(mask) => [Equation { mask, is_odd: true }]
  }
}
