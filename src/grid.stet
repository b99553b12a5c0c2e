// Grids of samples.

part of stencil

// Holds a value at each point of a box. In `values`, the last axis varies fastest.
pub type Grid<T: Scalar> { region: Region, pub readonly values: List<T> }

pub Grid is Equal

// `shape` is the number of points along each axis. The first point is the origin.
pub fn Grid.new(shape: [Int], take values: List<T>) -> Grid<T> fails Problem {
  region = Region.of_shape(shape)
  if values.size != region.count() { fail :bad_shape }
  Grid { region, values }
}

pub fn Grid.sampled(shape: [Int], value_at: fn([Int]) -> T) -> Grid<T> fails Problem {
  region = Region.of_shape(shape)
  Grid { values: List.filled_by(region.count(), index => value_at(region.point_at(index))), region }
}

pub fn Grid.shape(self) -> List<Int> { @region.spans.map(span => span.size()) }

// Returns the coordinates of the first point.
pub fn Grid.first(self) -> List<Int> { @region.first() }

// Returns none if the point isn't in the grid.
pub fn Grid.get(self, point: [Int]) -> T? { @values[try @region.index_of(point)] }
