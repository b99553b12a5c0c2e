// Boundary conditions, which add known samples outside a grid.
//
// The enlarged grid is never built. Each sample that's added comes from one in the grid, so its
// weight is moved there when the stencil is prepared.

part of stencil

// What lies beyond the ends of one axis. If it wraps, f[i + n] is f[i]. Of two sides, the low one
// comes first.
pub type Condition<T: Scalar> = wrap | sides(Side<T>, Side<T>)

// A free side adds no samples.
pub type Side<T: Scalar> = free

// What a side does with the samples beyond it.
type Border = wrap | free

// One axis of an enlarged grid. The grid's own points are 0 to size - 1.
data Axis { size: Int, low: Border, high: Border }

fn axes_of<T: Scalar>(shape: [Int], conditions: [Condition<T>]) -> List<Axis> fails Problem {
  check_dimensions(shape.size, conditions.size)
  List.filled_by(shape.size, axis => match conditions[axis] {
    :wrap => Axis { size: shape[axis], low: :wrap, high: :wrap }
    :sides(_, _) => Axis { size: shape[axis], low: :free, high: :free }
  })
}

fn Axis.room_at(self, point: Int) -> Room {
  Room { before: @room_toward(@low, point), after: @room_toward(@high, @size - 1 - point) }
}

// `inside` is how many of the grid's own points lie that way.
fn Axis.room_toward(self, border: Border, inside: Size) -> Size? {
  match border {
    :wrap => none
    :free => inside
  }
}

// Returns the point whose sample is a step away from this one. The step has to be in its room.
fn Axis.source(self, point: Int, step: Int) -> Int {
  if @low is :wrap { (point + step.floor_mod(@size)) % @size } else { point + step }
}

// Returns the total weight on each of the grid's own samples, by its index, when the weights are
// placed at a point. It's sorted, and has no zeros.
fn placed(weights: [(List<Int>, Fraction)], point: [Int], axes: [Axis]) -> List<(Int, Fraction)> {
  var totals = Map<Int, Fraction>()
  for (offset, weight) in weights {
    var index = 0, stride = 1
    for at, axis in reverse axes {
      index += stride * axis.source(point[at], offset[at])
      stride *= axis.size
    }

    add_weight(edit totals, index, weight)
  }

  totals.keys().sorted().map(index => (index, totals[index])).filter(tap => not tap.1.is_zero())
}

fn add_weight(edit totals: Map<Int, Fraction>, key: Int, weight: Fraction) {
  totals[key] = if totals.get(key) is some(earlier) { earlier.add(weight) } else { weight }
}
