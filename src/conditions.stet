// Boundary conditions, which add known samples outside a grid.
//
// The enlarged grid is never built. Each sample that's added comes from one in the grid, a wall's
// number or both, so its weight is moved there when the stencil is prepared.

part of stencil

// What lies beyond the ends of one axis. If it wraps, f[i + n] is f[i]. Of two sides, the low one
// comes first.
pub type Condition<T: Scalar> = wrap | sides(Side<T>, Side<T>)

pub type Side<T: Scalar> =
  // Adds no samples.
  | free
  // The wall is one step outside the grid, and the sample there is this value.
  | value(T)
  // The wall is at the edge point, and beyond it is the grid's mirror image, tilted to have this
  // slope. On both sides, it's the slope toward higher coordinates.
  | slope(T)

// A condition and a side, without their numbers. The passes depend only on these.
type ConditionKind = wrap | sides(Border, Border)
type Border = free | value | slope

fn kinds_of<T: Scalar>(shape: [Int], conditions: [Condition<T>]) -> List<ConditionKind>
    fails Problem {
  check_dimensions(shape.size, conditions.size)
  conditions.map(condition => match condition {
    :wrap => ConditionKind.wrap
    :sides(low, high) => :sides(low.border(), high.border())
  })
}

fn Side.border(self) -> Border {
  match self {
    :free => :free
    :value(_) => :value
    :slope(_) => :slope
  }
}

fn Side.number(self) -> T? {
  match self {
    :free => none
    :value(number) | :slope(number) => number
  }
}

type End = low | high
data Wall { axis: Int, end: End }

// Returns the exact number at each side that has one.
fn wall_numbers<T: Scalar>(conditions: [Condition<T>]) -> Map<Wall, Fraction> fails Problem {
  claim fails == conditions.any(condition => not condition.is_finite())

  var numbers = Map<Wall, Fraction>()
  for axis, condition in conditions {
    :sides(low, high) = condition else continue
    for end in End.all {
      number = (if end is :low { low } else { high }).number() else continue
      numbers[Wall { axis, end }] = number.exact() else fail :not_finite
    }
  }

  numbers
}

// One axis of an enlarged grid. The grid's own points are 0 to size - 1.
type Axis = ring(Ring) | segment(Segment)

// An axis that has two ends.
data Segment { size: Int, low: Border, high: Border }

fn Stencil.axes(self, whole: Region, kinds: [ConditionKind]) -> List<Axis> {
  List.filled_by(kinds.size, axis => match kinds[axis] {
    :wrap => Axis.ring(@ring(whole, axis))
    :sides(low, high) => :segment(Segment { size: whole.spans[axis].size(), low, high })
  })
}

fn Axis.size(self) -> Int {
  match self {
    :ring(ring) => ring.size
    :segment(segment) => segment.size
  }
}

fn Axis.room_at(self, point: Int) -> Room {
  :segment(segment) = self else return Room {}
  Room {
    before: segment.room_toward(segment.low, point),
    after: segment.room_toward(segment.high, segment.size - 1 - point),
  }
}

// `inside` is how many of the grid's own points lie that way.
fn Segment.room_toward(self, border: Border, inside: Size) -> Size {
  match border {
    :free => inside
    :value => inside + 1
    :slope => inside + @size - 1
  }
}

// Where a sample of the enlarged axis comes from.
type Source =
  | point(Int)
  | value(End)
  // The sample at a point, plus the wall's slope times the distance from that point.
  | mirror(Int, End)

// Finds the sample that's a step away from a point. The step has to be in the point's room.
fn Axis.source(self, point: Int, step: Int) -> Source {
  spec n = @size()
  spec i = point + step

  require 0 <= point < @size()
  claim if self is :ring(_) { result is :point(at) and at == i.floor_mod(n) }
  claim if self is :segment(_) and 0 <= i < n { result is :point(at) and at == i }
  claim if self is :segment(Segment { low: :value, .. }) and i < 0 { result is :value(:low) }
  claim if self is :segment(Segment { low: :slope, .. }) and i < 0 {
    result is :mirror(at, :low) and at == -i
  }

  claim if self is :segment(Segment { high, .. }) and i >= n {
    (if high is :value { result is :value(:high) })
      and if high is :slope { result is :mirror(at, :high) and (n - 1) - at == i - (n - 1) }
  }

  // A step that's in the room never reads outside the grid, or beyond a fixed value.
  claim if @room_at(point) returns room and room.has(step) {
    match result {
      :point(at) | :mirror(at, _) => 0 <= at < n
      :value(_) => i == -1 or i == n
    }
  }

  match self {
    :ring(ring) => :point((point + step.floor_mod(ring.size)) % ring.size)
    :segment(segment) => segment.source(point + step)
  }
}

fn Segment.source(self, target: Int) -> Source {
  if 0 <= target < @size { return :point(target) }

  (end, border, edge) = if target < 0 { (End.low, @low, 0) } else { (End.high, @high, @size - 1) }
  match border {
    :value => :value(end)
    :slope => :mirror(2 * edge - target, end)
    :free => panic("a version stays in its room")
  }
}

// What a stencil's weights come to at one point, in terms of the grid's own samples, by their
// indexes, and the walls' numbers.
type Placed { on_samples: Map<Int, Fraction> = Map(), on_walls: Map<Wall, Fraction> = Map() }

fn Stencil.placed_at(self, point: [Int], axes: [Axis], h: Fraction) -> Placed fails Problem {
  var placed = Placed {}
  for (offset, weight) in @weights_at(h) { placed.add(weight, point, offset, axes, h) }
  placed
}

fn Placed.add(edit self, weight: Fraction, point: [Int], offset: [Int], axes: [Axis], h: Fraction) {
  // Each axis extends what the earlier ones left, so a sample is traced back from the last one.
  var index = 0, stride = 1
  for axis, along in reverse axes {
    match along.source(point[axis], offset[axis]) {
      :point(source) => index += stride * source
      :mirror(source, end) => {
        index += stride * source
        distance = h.mul(Fraction(point[axis] + offset[axis] - source))
        add_weight(edit @on_walls, Wall { axis, end }, weight.mul(distance))
      }
      :value(end) => {
        add_weight(edit @on_walls, Wall { axis, end }, weight)
        return
      }
    }

    stride *= along.size()
  }

  add_weight(edit @on_samples, index, weight)
}

// Returns the weights on the samples that haven't canceled, sorted by index.
fn Placed.taps(self) -> List<(Int, Fraction)> {
  claim every at in 1..result.size { result[at - 1].0 < result[at].0 }

  indexes = @on_samples.keys().filter(index => not @on_samples[index].is_zero()).sorted()
  prove every at in 1..indexes.size { indexes[at - 1] != indexes[at] }
  indexes.map(index => (index, @on_samples[index]))
}

fn add_weight<K: Key + Copy + Owned>(edit totals: Map<K, Fraction>, key: K, weight: Fraction) {
  totals[key] = if totals.get(key) is some(earlier) { earlier.add(weight) } else { weight }
}

// Whether each value or slope is finite.
pub spec fn Condition.is_finite(self) -> Bool {
  if self is :sides(low, high) { low.is_finite() and high.is_finite() }
}

pub spec fn Side.is_finite(self) -> Bool {
  match self {
    :free => true
    :value(number) | :slope(number) => number.exact() is not none
  }
}
