// Why the package refused a call.
pub type Problem =
  // There was no point, or no coordinate, to tell the number of dimensions from.
  | no_dimensions
  | dimensions_differ(Int, Int)
  | no_such_axis(Int)
  | negative_order
  // Every weight is zero, so there's no derivative to speak of.
  | zero_stencil
  | zero_derivative
  // No weights on the available points reach the wanted accuracy.
  | too_few_points(Shortfall)
  | bad_shape
  // The shape that a stencil was prepared for, and the shape of the grid that it was given.
  | shapes_differ(List<Int>, List<Int>)
  // This axis was given another kind of condition than it was prepared with.
  | condition_differs(Int)
  | bad_spacing
  // A float was infinite or NaN, or a fraction was too large to become one.
  | not_finite
  // An entry of a matrix would lose digits as a float, or become zero.
  | weight_too_small
  // An offset, an order or a power of h doesn't fit in an Int.
  | out_of_range
  // This number of decimal places is negative, or more than `most_places`.
  | bad_places(Int)

pub const most_places = 100

// `best` is the highest accuracy that the points allow, if they can approximate the derivative at
// all.
pub data Shortfall { wanted: Int, best: Int? }

pub Problem is Shown {
  fn text(self) -> Text {
    match self {
      :no_dimensions => "at least one point, with at least one coordinate, is needed"
      :dimensions_differ(expected, found) =>
        "expected {expected.with_noun("dimension", "dimensions")}, but found {found}"
      :no_such_axis(axis) => "there is no axis {axis}"
      :negative_order => "the order of a derivative can't be negative"
      :zero_stencil => "a stencil whose weights are all zero approximates no derivative"
      :zero_derivative => "a derivative whose coefficients are all zero has no order of accuracy"
      :too_few_points(Shortfall { wanted, best: some(best) }) =>
        "too few points for accuracy {wanted}: these reach only {best}"
      :too_few_points(Shortfall { wanted, best: none }) =>
        "too few points for accuracy {wanted}: these can't approximate the derivative at all"
      :bad_shape => "a grid's sizes can't be negative, and have to multiply to its number of values"
      :shapes_differ(expected, found) => "expected a grid of shape {expected}, but found {found}"
      :condition_differs(axis) => "axis {axis} was prepared with another kind of condition"
      :bad_spacing => "the spacing has to be positive and finite"
      :not_finite => "a number isn't finite as a float"
      :weight_too_small => "a weight of the matrix is too small for a float"
      :out_of_range => "an offset, an order or a power of h is too large"
      :bad_places(places) => "expected 0 to {most_places} decimal places, but found {places}"
    }
  }
}

pub fn check_dimensions(expected: Int, found: Int) fails Problem {
  if found != expected { fail :dimensions_differ(expected, found) }
}
