// A prepared stencil as a sparse matrix A and a list b, such that applying it to f gives A f + b.
// Rows and columns count from 0, in the order of a grid's values.

part of stencil

pub data Entry<T: Scalar> { row: Int, column: Int, weight: T }

// Returns the entries of A, sorted by row and then by column, with no repeats and no zeros. They
// don't depend on the walls' numbers. Applying counts a weight that's too small for a float, but no
// entry could, so that's refused with `weight_too_small`.
pub fn Prepared.matrix(self) -> List<Entry<T>> fails Problem {
  claim if succeeds { are_in_order(result) }

  sweeps = @straight_sweeps()
  var sweep_of_row = List.filled(@plan.whole.count(), 0)
  for at, sweep in sweeps { sweep.part.fill(edit sweep_of_row, @plan.whole, at) }

  var entries = List<Entry<T>>()
  for row, at in sweep_of_row {
    invariant are_in_order(entries)

    sweep = sweeps[at]
    for tap, (index, factors) in sweep.taps {
      invariant if entries.last() is some(last) {
        if tap == 0 {
          last.row < row
        } else {
          last.row == row and last.column == sweep.taps[tap - 1].0 + row - sweep.first
        }
      }

      weight = factors.as_one_number() else fail :weight_too_small
      entries.push(Entry { row, column: index + (row - sweep.first), weight })
    }
  }

  entries
}

// Cuts the passes along every ring, so that each tap stays at one distance from its point.
fn Prepared.straight_sweeps(self) -> List<Sweep<T>> {
  claim every sweep in result { sweep.is_in_order() }

  var sweeps = @plan.passes.map(pass => pass.sweep)
  for ring in @plan.rings {
    sweeps = sweeps.flat_map(sweep => ring.stretches.map(stretch => sweep.turned_to(stretch, ring)))
  }

  sweeps
}

// Returns b, which is what the walls add to each point.
pub fn Prepared.constants(self) -> List<T> { @plan.constants() }

// Whether the entries are sorted by row and then by column, with no repeats.
pub spec fn are_in_order<T: Scalar>(entries: [Entry<T>]) -> Bool {
  every at in 1..entries.size {
    (before, after) = (entries[at - 1], entries[at])
    before.row < after.row or (before.row == after.row and before.column < after.column)
  }
}
