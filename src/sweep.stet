// Running weights over a grid's rows, and round the axes that wrap.
//
// Each point adds up its samples in the order of their indexes, so that it rounds just as its row
// of the matrix does.

part of stencil

// Fills in one part of an output. It uses only sizes and indexes, so it suits any grids of the
// shapes that it was made for, wherever they start.
type Sweep<T: Scalar> {
  part: Region,
  // The index of the part's first point in the output.
  first: Int,
  taps: List<Tap<T>>,
}

// Each tap has the index of the sample that it reads for the part's first point.
type Tap<T: Scalar> = (Int, Weight<T>)

// An axis that wraps. A step along it adds `stride` to an index. No tap comes round to the first
// sample in the middle of a stretch.
data Ring { axis: Int, size: Int, stride: Int, stretches: List<Span> }
  where size >= 2 and stride >= 1

// An axis of one point needs no ring, since every tap stays on that point.
fn Stencil.rings(self, axes: [Axis]) -> List<Ring> {
  // An empty grid's other sizes may be too large to multiply.
  if axes.any(along => along.size == 0) { return [] }

  var rings = List<Ring>(), stride = 1
  for axis, Axis { size, low, .. } in reverse axes {
    if low is :wrap and size > 1 {
      seams = @terms().map(term => (size - term.offset[axis].floor_mod(size)) % size)
      stretches = spans_from(Set.of([0] + seams).keys().sorted(), size)
      rings.insert(0, Ring { axis, size, stride, stretches })
    }

    stride *= size
  }

  rings
}

// A lap is a run of indexes that goes round the ring once.
fn Ring.lap_size(self) -> Int { @size * @stride }

fn Ring.lap_start(self, index: Int) -> Int { index - index.floor_mod(@lap_size()) }

// Returns a whole lap if the tap with this index has come round at this point, and otherwise 0.
fn Ring.overshoot(self, tap: Int, point: Int) -> Int {
  steps = tap % @lap_size() / @stride + point % @lap_size() / @stride
  if steps >= @size { @lap_size() } else { 0 }
}

// The part has to cover the whole of each ring. A wide stencil has too many combinations of
// stretches to keep, so the taps for each are found as it's reached.
fn Sweep.run(self, rings: [Ring], input: Grid<T>, edit output: Grid<T>) {
  ring = rings.first() else return @run_straight(input, edit output)
  if ring.axis == @part.spans.size - 1 { return @run_round_rows(ring, input, edit output) }
  for stretch in ring.stretches {
    // allow(may-not-terminate): each call takes one ring, and no grid has more than 56.
    @turned_to(stretch, ring).run(rings[1..], input, edit output)
  }
}

fn Sweep.run_straight(self, input: Grid<T>, edit output: Grid<T>) {
  size = @part.row_size()
  input_rows = @part.rows_in(input.region)
  for row, output_row in @part.rows_in(output.region) {
    edit sums = output.values[@first + output_row..@first + output_row + size]
    samples = input.values[input_rows[row]..]
    for pair in @taps.chunks(2) {
      (index, weight) = pair[0]
      if pair is [_, (next_index, next)] {
        weight.add_with(
          next,
          edit sums,
          samples[index..index + size],
          samples[next_index..next_index + size],
        )
      } else {
        weight.add_products(edit sums, samples[index..index + size])
      }
    }
  }
}

// Stretches would cut the rows into single points, so here each tap takes a row in two pieces. The
// piece that has come round reads the earlier samples, so it goes first.
fn Sweep.run_round_rows(self, ring: Ring, input: Grid<T>, edit output: Grid<T>) {
  size = ring.size
  laps = @taps.chunks_by(tap => ring.lap_start(tap.0))
  starts = laps.map(lap => ring.lap_start(lap[0].0))
  for row in @part.rows_in(output.region) {
    edit sums = output.values[@first + row..@first + row + size]
    for at, lap in laps {
      samples = input.values[starts[at] + row..starts[at] + row + size]
      for (index, weight) in lap {
        step = index - starts[at]
        if step > 0 {
          weight.add_products(edit sums[size - step..], samples[..step])
        }
      }

      for (index, weight) in lap {
        step = index - starts[at]
        weight.add_products(edit sums[..size - step], samples[step..])
      }
    }
  }
}

// Narrows a sweep from the whole of a ring to one stretch.
fn Sweep.turned_to(self, stretch: Span, ring: Ring) -> Sweep<T> {
  claim if @is_in_order() { result.is_in_order() }

  distance = stretch.start * ring.stride
  var part = copy @part
  part.spans[ring.axis] = stretch
  Sweep { part, first: @first + distance, taps: ring.turned(@taps, distance) }
}

// Moves each tap round its lap, and keeps them in order.
fn Ring.turned<T: Scalar>(self, taps: [Tap<T>], distance: Int) -> List<Tap<T>> {
  require 0 <= distance < @lap_size()
  claim if are_rising(taps) { are_rising(result) }

  var turned = List<Tap<T>>(), rest = taps
  turned.reserve(taps.size)
  while rest.first() is some((first, _)) {
    invariant if are_rising(taps) { are_rising(turned) and are_rising(rest) }
    invariant if are_rising(taps) and turned.size > 0 and rest.size > 0 {
      turned[turned.size - 1].0 < @lap_start(rest[0].0)
    }

    end = @lap_start(first) + @lap_size()
    lap = rest[..rest.partition_point(tap => tap.0 < end)]
    seam = lap.partition_point(tap => tap.0 + distance < end)
    push_moved(edit turned, lap[seam..], distance - @lap_size())
    push_moved(edit turned, lap[..seam], distance)
    rest = rest[lap.size..]
    prove if rest.size > 0 { end <= @lap_start(rest[0].0) }
  }

  turned
}

fn push_moved<T: Scalar>(edit taps: List<Tap<T>>, moved: [Tap<T>], distance: Int) {
  claim taps.size == (old taps).size + moved.size
  claim every at, tap in old taps { taps[at].0 == tap.0 }
  claim every at in (old taps).size..taps.size {
    taps[at].0 == moved[at - (old taps).size].0 + distance
  }

  for (index, weight) in moved { taps.push((index + distance, weight)) }
}

// Whether each tap reads a later sample than the one before it.
spec fn Sweep.is_in_order(self) -> Bool { are_rising(@taps) }

spec fn are_rising<T: Scalar>(taps: [Tap<T>]) -> Bool {
  every at in 1..taps.size { taps[at - 1].0 < taps[at].0 }
}
