// Running weights over a grid's rows, and round the axes that wrap.
//
// Each point adds up its samples in the order of their indexes, so that it rounds just as its row
// of the matrix does.

part of stencil

// Fills in one part of an output. It uses only sizes and indexes, so it suits any grids of the
// shapes that it was made for, wherever they start.
type Sweep<T: Scalar> {
  part: Region,
  // The index of the part's first point in the output.
  first: Int,
  taps: List<Tap<T>>,
}

// Each tap has the index of the sample that it reads for the part's first point.
type Tap<T: Scalar> = (Int, Weight<T>)

// The part has to cover the whole of each ring. A wide stencil has too many combinations of
// stretches to keep, so the taps for each are found as it's reached.
fn Sweep.run(self, rings: [Ring], input: Grid<T>, edit output: Grid<T>) {
  ring = rings.first() else return @run_straight(input, edit output)
  if ring.axis == @part.spans.size - 1 { return @run_round_rows(ring, input, edit output) }
  for stretch in ring.stretches {
    // allow(may-not-terminate): each call takes one ring, and no grid has more than 56.
    @turned_to(stretch, ring).run(rings[1..], input, edit output)
  }
}

fn Sweep.run_straight(self, input: Grid<T>, edit output: Grid<T>) {
  size = @part.row_size()
  input_rows = @part.rows_in(input.region)
  for row, output_row in @part.rows_in(output.region) {
    edit sums = output.values[@first + output_row..@first + output_row + size]
    samples = input.values[input_rows[row]..]
    for pair in @taps.chunks(2) {
      (index, weight) = pair[0]
      if pair is [_, (next_index, next)] {
        weight.add_with(
          next,
          edit sums,
          samples[index..index + size],
          samples[next_index..next_index + size],
        )
      } else {
        weight.add_products(edit sums, samples[index..index + size])
      }
    }
  }
}

// Stretches would cut the rows into single points, so here each tap takes a row in two pieces. The
// piece that has come round reads the earlier samples, so it goes first.
fn Sweep.run_round_rows(self, ring: Ring, input: Grid<T>, edit output: Grid<T>) {
  size = ring.size
  laps = ring.laps(@taps)
  for row in @part.rows_in(output.region) {
    edit sums = output.values[@first + row..@first + row + size]
    for (lap, taps) in laps {
      samples = input.values[lap.start + row..lap.start + row + size]
      for (index, weight) in taps {
        seam = lap.seam(index)
        if seam < size {
          weight.add_products(edit sums[seam..], samples[..size - seam])
        }
      }

      for (index, weight) in taps {
        seam = lap.seam(index)
        weight.add_products(edit sums[..seam], samples[size - seam..])
      }
    }
  }
}

// Narrows a sweep from the whole of a ring to one stretch.
fn Sweep.turned_to(self, stretch: Span, ring: Ring) -> Sweep<T> {
  claim if @is_in_order() { result.is_in_order() }

  distance = stretch.start * ring.stride
  var part = copy @part
  part.spans[ring.axis] = stretch
  Sweep { part, first: @first + distance, taps: ring.turned(@taps, distance) }
}

// Returns the index of each point whose sum is wanted, and its shift, which is how far its samples
// would be from the first point's if no axis wrapped.
fn Sweep.points_where(
  self,
  input: Grid<T>,
  output: Grid<T>,
  is_wanted: fn(T) -> Bool,
) -> List<(Int, Int)> {
  var points = List<(Int, Int)>()
  input_rows = @part.rows_in(input.region)
  for row, output_row in @part.rows_in(output.region) {
    start = @first + output_row
    for step, sum in output.values[start..start + @part.row_size()] {
      if is_wanted(sum) { points.push((start + step, input_rows[row] + step)) }
    }
  }

  points
}

// Returns the sample that each tap reads for one point.
fn Sweep.samples_for(self, point: Int, shift: Int, rings: [Ring], input: Grid<T>) -> List<T> {
  var indexes = @taps.map(tap => tap.0 + shift)
  for ring in rings {
    distance = ring.distance_to(point)
    for at, (tap, _) in @taps {
      if distance >= ring.lap_of(tap).seam(tap) { indexes[at] -= ring.lap_size() }
    }
  }

  indexes.map(index => input.values[index])
}

// Whether each tap reads a later sample than the one before it.
spec fn Sweep.is_in_order(self) -> Bool { are_rising(@taps) }

spec fn are_rising<T: Scalar>(taps: [Tap<T>]) -> Bool {
  every at in 1..taps.size { taps[at - 1].0 < taps[at].0 }
}
