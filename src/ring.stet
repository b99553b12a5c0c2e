// Axes that wrap.

part of stencil

// An axis that wraps. A step along it adds `stride` to an index. No tap comes round to the first
// sample in the middle of a stretch.
data Ring { axis: Int, size: Int, stride: Int, stretches: List<Span> } where stride >= 1

fn Stencil.ring(self, whole: Region, axis: Int) -> Ring {
  size = whole.spans[axis].size()

  // No tap moves along a ring of one point, and an empty grid's sizes may be too large to multiply.
  if size == 1 or whole.is_empty() { return Ring { axis, size, stride: 1, stretches: [] } }

  seams = @terms().map(term => (size - term.offset[axis].floor_mod(size)) % size)
  stretches = spans_from(Set.of([0] + seams).keys().sorted(), size)
  Ring { axis, size, stride: whole.stride(axis), stretches }
}

// Returns the rings that a sweep has to go round.
fn rings_of(axes: [Axis]) -> List<Ring> {
  axes.filter_map(along => if along is :ring(ring) and ring.size > 1 { ring } else { none })
}

// A lap is a run of indexes that goes round the ring once.
fn Ring.lap_size(self) -> Int { @size * @stride }

fn Ring.lap_start(self, index: Int) -> Int { index - index.floor_mod(@lap_size()) }

// Returns a whole lap if the tap with this index has come round at this point, and otherwise 0.
fn Ring.overshoot(self, tap: Int, point: Int) -> Int {
  steps = tap % @lap_size() / @stride + point % @lap_size() / @stride
  if steps >= @size { @lap_size() } else { 0 }
}

// Moves each tap round its lap, and keeps them in order.
fn Ring.turned<T: Scalar>(self, taps: [Tap<T>], distance: Int) -> List<Tap<T>> {
  require 0 <= distance < @lap_size()
  claim if are_rising(taps) { are_rising(result) }

  var turned = List<Tap<T>>(), rest = taps
  turned.reserve(taps.size)
  while rest.first() is some((first, _)) {
    invariant if are_rising(taps) { are_rising(turned) and are_rising(rest) }
    invariant if are_rising(taps) and turned.size > 0 and rest.size > 0 {
      turned[turned.size - 1].0 < @lap_start(rest[0].0)
    }

    end = @lap_start(first) + @lap_size()
    lap = rest[..rest.partition_point(tap => tap.0 < end)]
    seam = lap.partition_point(tap => tap.0 + distance < end)
    push_moved(edit turned, lap[seam..], distance - @lap_size())
    push_moved(edit turned, lap[..seam], distance)
    rest = rest[lap.size..]
    prove if rest.size > 0 { end <= @lap_start(rest[0].0) }
  }

  turned
}

fn push_moved<T: Scalar>(edit taps: List<Tap<T>>, moved: [Tap<T>], distance: Int) {
  claim taps.size == (old taps).size + moved.size
  claim every at, tap in old taps { taps[at].0 == tap.0 }
  claim every at in (old taps).size..taps.size {
    taps[at].0 == moved[at - (old taps).size].0 + distance
  }

  for (index, weight) in moved { taps.push((index + distance, weight)) }
}
