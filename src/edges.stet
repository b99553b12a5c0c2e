// One-sided versions of a stencil, for the edges of a grid.
//
// Each sample beyond an edge is replaced by extrapolating a polynomial through the nearest samples
// inside. It goes through just enough of them that its error shrinks as fast as the stencil's own.

part of stencil

// How many grid points there are on each side of a point, along one axis. None means that there's
// no edge on that side, so `Room { before: 0 }` is the first point of a long axis.
pub data Room { before: Size? = none, after: Size? = none }

pub fn Room.has(self, step: Int) -> Bool {
  not (@before is some(before) and step < -before) and not (@after is some(after) and step > after)
}

// Returns a stencil that stays within the room on each axis, and approximates the same derivative
// at least as accurately. It fails with `too_few_points` if there's no such stencil.
pub fn Stencil.one_sided(self, rooms: [Room]) -> Stencil fails Problem {
  claim if succeeds { result.dimensions() == rooms.size }
  claim if succeeds {
    every term in result.terms() { is_inside(term.offset, rooms) }
  }

  claim if rooms.size == @dimensions()
      and every term in @terms() { is_inside(term.offset, rooms) } {
    succeeds and identical(result, self)
  }

  claim if succeeds and @analyze() returns original and original.error is some(error) {
    result.is_accurate(original.derivative, original.h_power, error.order)
  }

  check_dimensions(@dimensions(), rooms.size)
  if @fits(rooms) { return self }

  analysis = @analyze()
  accuracy = analysis.accuracy() else panic("an exact stencil reads only its center, so it fits")
  folded = @folded_into(rooms, analysis.h_power + accuracy)
  if not folded.fits(rooms) { panic("extrapolation reads only inside the room") }
  folded.check_accuracy(analysis.derivative, analysis.h_power, accuracy)
  folded
}

fn Stencil.fits(self, rooms: [Room]) -> Bool {
  proved require @dimensions() == rooms.size
  claim result == every term in @terms() { is_inside(term.offset, rooms) }

  for term in @terms() {
    for axis, step in term.offset {
      if not rooms[axis].has(step) { return false }
    }
  }

  true
}

// If the room allows, this leaves the stencil's series as it was below h^error_power.
fn Stencil.folded_into(self, rooms: [Room], error_power: Int) -> Stencil {
  claim result.dimensions() == @dimensions()

  var folded = copy self
  for axis, room in rooms {
    var terms = List<Term>()
    for (step, _), slice in folded.terms().group_by(term => (term.offset[axis], term.over_h)) {
      terms += if room.has(step) { slice } else { extrapolated(slice, axis, room, error_power) }
    }

    folded = from_terms(@dimensions(), terms)
  }

  folded
}

// A slice is the terms that have the same step along the axis, and the same power of h.
fn extrapolated(slice: [Term], axis: Int, room: Room, error_power: Int) -> List<Term> {
  outside = slice[0].offset[axis]
  nodes = room.steps_nearest(outside, nodes_needed(slice, axis, error_power))

  nodes.flat_map(node => {
    share = lagrange_weight(node, nodes, outside)
    slice.map(term => Term { ..term.moved_to(node, axis), weight: term.weight.mul(share) })
  })
}

fn Term.moved_to(self, step: Int, axis: Int) -> Term {
  var moved = copy self
  moved.offset[axis] = step
  moved
}

// Extrapolating from n nodes errs by h^n. Dividing by h makes that worse, and any differences that
// the slice takes along the other axes make it better.
fn nodes_needed(slice: [Term], axis: Int, error_power: Int) -> Size {
  across = weights_of(slice[0].offset.size, slice.map(term => term.moved_to(0, axis)))
  leading = taylor.first_part(across) else panic("weights that aren't zero have a series")
  shortfall = i128(error_power) + slice[0].over_h - leading.degree

  // A slice that's already as small as the error can simply be left out.
  if shortfall <= 0 { 0 } else { Int(shortfall) }
}

// Returns the `count` steps that are nearest to one outside the room, or all if there are fewer.
fn Room.steps_nearest(self, outside: Int, count: Size) -> List<Int> {
  edge = (if outside < 0 { @before } else { @after }) else panic("the step is beyond an edge")
  List.filled_by(count, inward => outside.sign() * (edge - inward)).filter(step => @has(step))
}

// Returns how much the sample at `node` counts, when the polynomial through all the nodes is
// evaluated at `target`.
fn lagrange_weight(node: Int, nodes: [Int], target: Int) -> Fraction {
  var numerator = integers.one, denominator = integers.one
  for other in nodes {
    if other == node { continue }
    numerator = numerator.mul(Integer.from_int(target).sub_int(other))
    denominator = denominator.mul_int(node - other)
  }

  Fraction.from_integers(numerator, denominator)
}

pub spec fn is_inside(offset: [Int], rooms: [Room]) -> Bool {
  offset.size == rooms.size and every axis, room in rooms {
    (if room.before is some(before) { offset[axis] + before >= 0 })
      and (if room.after is some(after) { offset[axis] <= after })
  }
}
