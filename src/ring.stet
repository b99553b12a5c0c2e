// Axes that wrap.
//
// As a sweep moves along a ring, each tap moves with it until it reaches its seam. There it comes
// round, from the end of its lap to the start. `Lap.seam` alone says where that is, so applying,
// the matrix and the sums that overflow all read the same samples.

part of stencil

// A step along the axis adds `stride` to an index. The stretches are the spans between the seams,
// so within one, no tap comes round. A ring that no tap can move along uses neither.
data Ring { axis: Int, size: Int, stride: Int, stretches: List<Span> }
  where stride >= 1 and (size >= 2 or stretches.is_empty())

// A run of indexes that goes round a ring once, from `start` up to but not including `end`.
data Lap { start: Int, end: Int }

// A tap that starts at this index of the lap has come round once it has moved this far.
fn Lap.seam(self, tap: Int) -> Int { @end - tap }

fn Stencil.ring(self, whole: Region, axis: Int) -> Ring {
  size = whole.spans[axis].size()

  // No tap moves along a ring of one point, and an empty grid's sizes may be too large to multiply.
  if size == 1 or whole.is_empty() { return Ring { axis, size, stride: 1, stretches: [] } }

  // Taken alone, the axis is a single lap.
  lap = Lap { start: 0, end: size }
  seams = @terms().map(term => lap.seam(term.offset[axis].floor_mod(size)))
  stretches = spans_from(Set.of([0] + seams).keys().filter(seam => seam < size).sorted(), size)
  Ring { axis, size, stride: whole.stride(axis), stretches }
}

// Returns the rings that a sweep has to go round.
fn rings_of(axes: [Axis]) -> List<Ring> {
  axes.filter_map(along => if along is :ring(ring) and ring.size > 1 { ring } else { none })
}

fn Ring.lap_size(self) -> Int { @size * @stride }

fn Ring.lap_start(self, index: Int) -> Int { index - index.floor_mod(@lap_size()) }

fn Ring.lap_of(self, index: Int) -> Lap {
  start = @lap_start(index)
  Lap { start, end: start + @lap_size() }
}

// Groups taps that are in order by the lap that they read.
fn Ring.laps<T: Scalar>(self, taps: [Tap<T>]) -> List<(Lap, [Tap<T>])> {
  var laps = List<(Lap, [Tap<T>])>(), rest = taps
  while rest.first() is some((first, _)) {
    lap = @lap_of(first)
    count = rest.find_where(tap => tap.0 >= lap.end) else rest.size
    laps.push((lap, rest[..count]))
    rest = rest[count..]
  }

  laps
}

// Returns how far the point with this index is from the start of the ring, in indexes.
fn Ring.distance_to(self, point: Int) -> Int { point % @lap_size() - point % @stride }

// Moves each tap round its lap, and keeps them in order.
fn Ring.turned<T: Scalar>(self, taps: [Tap<T>], distance: Int) -> List<Tap<T>> {
  require 0 <= distance < @lap_size()
  claim if are_rising(taps) { are_rising(result) }

  var turned = List<Tap<T>>(), rest = taps
  turned.reserve(taps.size)
  while rest.first() is some((first, _)) {
    invariant if are_rising(taps) { are_rising(turned) and are_rising(rest) }
    invariant if are_rising(taps) and turned.size > 0 and rest.size > 0 {
      turned[turned.size - 1].0 < @lap_start(rest[0].0)
    }

    lap = @lap_of(first)
    in_lap = rest[..rest.partition_point(tap => tap.0 < lap.end)]
    straight = in_lap.partition_point(tap => distance < lap.seam(tap.0))
    push_moved(edit turned, in_lap[straight..], distance - @lap_size())
    push_moved(edit turned, in_lap[..straight], distance)
    rest = rest[in_lap.size..]
    prove if rest.size > 0 { lap.end <= @lap_start(rest[0].0) }
  }

  turned
}

fn push_moved<T: Scalar>(edit taps: List<Tap<T>>, moved: [Tap<T>], distance: Int) {
  claim taps.size == (old taps).size + moved.size
  claim every at, tap in old taps { taps[at].0 == tap.0 }
  claim every at in (old taps).size..taps.size {
    taps[at].0 == moved[at - (old taps).size].0 + distance
  }

  for (index, weight) in moved { taps.push((index + distance, weight)) }
}
