// One-sided versions of a stencil, for the edges of a grid.
//
// Each sample beyond an edge is replaced by extrapolating a polynomial through the nearest samples
// inside. It goes through just enough of them that its error shrinks as fast as the stencil's own,
// or as fast as the caller asks.

part of stencil

// How many grid points there are on each side of a point, along one axis. None means that there's
// no edge on that side, so `Room { before: 0 }` is the first point of a long axis.
pub data Room { before: Size? = none, after: Size? = none }

pub fn Room.has(self, step: Int) -> Bool {
  not (@before is some(before) and step < -before) and not (@after is some(after) and step > after)
}

// Returns a stencil that stays within the room on each axis, and approximates the same derivative
// at least as accurately. If this one's series starts at h^p, the two also have the same terms
// before h^(p + edge_order). It fails with `too_few_points` if there's no such stencil.
pub fn Stencil.one_sided(self, rooms: [Room], edge_order: Accuracy = 1) -> Stencil fails Problem {
  claim if succeeds { result.dimensions() == rooms.size }
  claim if succeeds {
    every term in result.terms() { is_inside(term.offset, rooms) }
  }

  claim if rooms.size == @dimensions()
      and every term in @terms() { is_inside(term.offset, rooms) } {
    succeeds and identical(result, self)
  }

  claim if succeeds and @analyze() returns original and original.error is some(error) {
    result.is_accurate(original.derivative, original.h_power, error.order)
  }

  claim if succeeds and @analyze() returns original {
    result.agrees_before(self, original.h_power + edge_order)
  }

  check_dimensions(@dimensions(), rooms.size)
  if @fits(rooms) { return self }

  analysis = @analyze()
  accuracy = analysis.accuracy() else panic("an exact stencil reads only its center, so it fits")
  wanted = max(edge_order, accuracy)
  @check_rooms(rooms.map(room => [room]), analysis.h_power, wanted)

  error_power = i128(analysis.h_power) + wanted
  folded = @folded_into(rooms, error_power)
  if not folded.fits(rooms) { panic("extrapolation reads only inside the room") }
  folded.check_accuracy(analysis.derivative, analysis.h_power, accuracy)
  if edge_order <= accuracy {
    proof same_start_agrees(folded, self, analysis.h_power, analysis.derivative, error_power)
  } else if folded.first_difference(self) < error_power {
    panic("extrapolation keeps all that the room allows")
  }

  folded
}

// Returns the first power of h at which the series of two different stencils differ.
fn Stencil.first_difference(self, other: Stencil) -> Int fails Problem {
  claim if succeeds { @agrees_before(other, result) }

  difference = @sub(other)
  first = difference.analyze().h_power
  prove every h_power: Int {
    every orders: List<Int> {
      if h_power < first {
        @series(h_power, orders).is_same(other.series(h_power, orders))
      }
    }
  } by {
    no_difference_is_same_series(self, other, difference, h_power, orders)
  }

  first
}

fn Stencil.fits(self, rooms: [Room]) -> Bool {
  proved require @dimensions() == rooms.size
  claim result == every term in @terms() { is_inside(term.offset, rooms) }

  for term in @terms() {
    for axis, step in term.offset {
      if not rooms[axis].has(step) { return false }
    }
  }

  true
}

// Fails unless each room can keep the wanted order. There's a list of rooms for each axis. This
// derives no version, so a refusal is quick however high the order is.
fn Stencil.check_rooms(self, rooms: [List<Room>], h_power: Int, wanted: Int) fails Problem {
  terms = @terms()
  var lost = i128(h_power) + wanted
  for axis, along_axis in rooms {
    for room in along_axis { lost = first_lost_power(terms, axis, room, lost) }
  }

  best = lost - h_power
  if best < wanted {
    fail :too_few_points(Shortfall { wanted, best: if best >= 1 { Int(best) } else { none } })
  }
}

// Returns the first power of h that no stencil in the room can keep, or `limit` if that's lower.
//
// Every stencil in the room gives 0 on a polynomial that's zero at each of the room's steps, and
// can match the terms on anything else. So what's lost first is the lowest such polynomial on which
// a layer doesn't give 0. They're all multiples of `vanishing_at`, whose degree is `points`.
fn first_lost_power(terms: [Term], axis: Int, room: Room, limit: i128) -> i128 {
  Room { before: some(before), after: some(after) } = room else return limit
  points = before + after + 1
  outside = terms.filter(term => not room.has(term.offset[axis]))

  var lost = limit
  for over_h, layer in outside.group_by(term => term.over_h) {
    if i128(points) - over_h >= lost { continue }

    weighted = layer.map(term => Term {
      ..term,
      weight: term.weight.mul(vanishing_at(term.offset[axis], before, after)),
    })

    lost = min(lost, i128(points) + leading_degree(weighted) - over_h)
  }

  lost
}

// Returns the product of an outside step's distances from the n steps of the room, over n!. That's
// a binomial coefficient, which has few factors even if the room is long.
fn vanishing_at(step: Int, before: Size, after: Size) -> Fraction {
  points = before + after + 1
  gap = if step < 0 { -(step + before + 1) } else { step - after - 1 }
  var product = Integer.from_int(if step < 0 and points % 2 == 1 { -1 } else { 1 })
  for count in 1..=min(points, gap) {
    factor = Integer.from_int(max(points, gap)).add_int(count)
    product = integers.divide_exactly(product.mul(factor), Integer.from_int(count))
  }

  Fraction.from_integers(product, integers.one)
}

// Returns the lowest degree of a polynomial on which the layer doesn't give 0.
fn leading_degree(layer: [Term]) -> Int {
  weights = weights_of(layer[0].offset.size, layer)
  (taylor.first_part(weights) else panic("weights that aren't zero have a series")).degree
}

// If the room allows, this leaves the stencil's series as it was below h^error_power.
fn Stencil.folded_into(self, rooms: [Room], error_power: i128) -> Stencil fails Problem {
  claim if succeeds { result.dimensions() == @dimensions() }

  var folded = copy self
  for axis, room in rooms {
    var terms = List<Term>()
    for (step, _), slice in folded.terms().group_by(term => (term.offset[axis], term.over_h)) {
      terms += if room.has(step) { slice } else { extrapolated(slice, axis, room, error_power) }
    }

    folded = from_terms(@dimensions(), terms)
  }

  folded
}

// A slice is the terms that have the same step along the axis, and the same power of h.
fn extrapolated(slice: [Term], axis: Int, room: Room, error_power: i128) -> List<Term>
    fails Problem {
  outside = slice[0].offset[axis]
  nodes = room.steps_nearest(outside, nodes_needed(slice, axis, error_power))

  nodes.flat_map(node => {
    share = lagrange_weight(node, nodes, outside)
    slice.map(term => Term { ..term.moved_to(node, axis), weight: term.weight.mul(share) })
  })
}

fn Term.moved_to(self, step: Int, axis: Int) -> Term {
  var moved = copy self
  moved.offset[axis] = step
  moved
}

// Extrapolating from n nodes errs by h^n. Dividing by h makes that worse, and any differences that
// the slice takes along the other axes make it better.
fn nodes_needed(slice: [Term], axis: Int, error_power: i128) -> Size fails Problem {
  across = slice.map(term => term.moved_to(0, axis))
  shortfall = error_power + slice[0].over_h - leading_degree(across)

  // A slice that's already as small as the error can simply be left out.
  Size.of(max(shortfall, 0)) else fail :out_of_range
}

// Returns the `count` steps that are nearest to one outside the room, or all if there are fewer.
fn Room.steps_nearest(self, outside: Int, count: Size) -> List<Int> {
  edge = (if outside < 0 { @before } else { @after }) else panic("the step is beyond an edge")
  List.filled_by(count, inward => outside.sign() * (edge - inward)).filter(step => @has(step))
}

// Returns how much the sample at `node` counts, when the polynomial through all the nodes is
// evaluated at `target`.
fn lagrange_weight(node: Int, nodes: [Int], target: Int) -> Fraction {
  var numerator = integers.one, denominator = integers.one
  for other in nodes {
    if other == node { continue }
    numerator = numerator.mul(Integer.from_int(target).sub_int(other))
    denominator = denominator.mul_int(node - other)
  }

  Fraction.from_integers(numerator, denominator)
}

// Whether the two series have exactly the same terms before h^limit.
pub spec fn Stencil.agrees_before(self, other: Stencil, limit: Int) -> Bool {
  every h_power: Int {
    every orders: List<Int> {
      if h_power < limit {
        @series(h_power, orders).is_same(other.series(h_power, orders))
      }
    }
  }
}

pub spec fn is_inside(offset: [Int], rooms: [Room]) -> Bool {
  offset.size == rooms.size and every axis, room in rooms {
    (if room.before is some(before) { offset[axis] + before >= 0 })
      and (if room.after is some(after) { offset[axis] <= after })
  }
}
