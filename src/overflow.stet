// Products of large numbers can overflow even if their sum wouldn't. So where a pass has had a
// large sample or weight, each point that came out infinite or NaN is summed again exactly.

part of stencil

// Counting, unlike a search, is done a vector at a time.
simd fn has_large<T: Scalar>(samples: [T]) -> Bool {
  samples.count(sample => sample.is_large()) > 0
}

// This needs the exact weights, since even a weight's rounding error may overflow.
fn Pass.mend(self, from_walls: Fraction, rings: [Ring], input: Grid<T>, edit output: Grid<T>) {
  suspects = @sweep.suspects(input, output)
  if suspects.is_empty() { return }

  sum = ExactSum.new(from_walls, @exact_weights.map(weight => weight.value))
  for (point, shift) in suspects {
    samples = @sweep.taps.map(((index, _)) => {
      input.values[index + shift - rings.sum(ring => ring.overshoot(index, point))]
    })

    if T.rounded_once(sum, samples) is some(value) { output.values[point] = value }
  }
}

// Returns the index of each point that may have overflowed, and how far its samples are from the
// first point's.
fn Sweep.suspects(self, input: Grid<T>, output: Grid<T>) -> List<(Int, Int)> {
  var suspects = List<(Int, Int)>()
  input_rows = @part.rows_in(input.region)
  for row, output_row in @part.rows_in(output.region) {
    for step in 0..@part.row_size() {
      point = @first + output_row + step
      if output.values[point].may_have_overflowed() {
        suspects.push((point, input_rows[row] + step))
      }
    }
  }

  suspects
}
