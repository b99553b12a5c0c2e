// Boxes of grid points, and where each point is kept in a flat list. The last axis varies fastest.

import ./problem { Problem }

// The coordinates from `start` up to, but not including, `end`.
pub data Span { start: Int, end: Int } where start <= end

pub fn Span.size(self) -> Int { @end - @start }

// Returns the coordinates from which every step from `lowest` to `highest` lands in the span.
pub fn Span.centers(self, lowest: Int, highest: Int) -> Span fails Problem {
  start = @start.checked_sub(lowest) else fail :out_of_range
  end = @end.checked_sub(highest) else fail :out_of_range
  Span { start, end: max(start, end) }
}

pub data Region { spans: List<Span> } where spans.size >= 1

// Returns the region that starts at the origin, with this many points along each axis.
pub fn Region.of_shape(shape: [Int]) -> Region fails Problem {
  if shape.is_empty() { fail :no_dimensions }
  if shape.any(size => size < 0) { fail :bad_shape }

  var count = if shape.has(0) { 0 } else { 1 }
  for size in shape { count = count.checked_mul(size) else fail :bad_shape }
  if count > Size.max_items() { fail :bad_shape }

  Region { spans: shape.map(size => Span { start: 0, end: size }) }
}

// An empty region's other sizes may be too large to multiply.
pub fn Region.is_empty(self) -> Bool { @spans.any(span => span.size() == 0) }

pub fn Region.count(self) -> Int {
  if @is_empty() { return 0 }

  var count = 1
  for span in @spans { count *= span.size() }
  count
}

pub fn Region.index_of(self, point: [Int]) -> Int? {
  if point.size != @spans.size or @is_empty() { return none }

  var index = 0
  for axis, span in @spans {
    if not (span.start <= point[axis] < span.end) { return none }
    index = index * span.size() + (point[axis] - span.start)
  }

  index
}

pub fn Region.point_at(self, index: Int) -> List<Int> {
  var point = @first(), rest = index
  for axis, span in reverse @spans {
    point[axis] += rest % span.size()
    rest /= span.size()
  }

  point
}

pub fn Region.first(self) -> List<Int> { @spans.map(span => span.start) }

// Returns what a step along the axis adds to an index. The region mustn't be empty.
pub fn Region.stride(self, axis: Int) -> Int {
  var stride = 1
  for span in @spans[axis + 1..] { stride *= span.size() }
  stride
}

// A row is a run of points along the last axis.
pub fn Region.row_size(self) -> Int { @spans[@spans.size - 1].size() }

// Returns how far each of this region's rows is from its first, in the list for `whole`.
pub fn Region.rows_in(self, whole: Region) -> List<Int> {
  var rows: List<Int> = [0]
  for axis, span in @spans[..@spans.size - 1] {
    stride = whole.spans[axis + 1].size()
    rows = rows.flat_map(row => List.filled_by(span.size(), step => (row + step) * stride))
  }

  rows
}

// Sets the item for each of this region's points, in the list for `whole`. It mustn't be empty.
pub fn Region.fill<Item: Owned + Copy>(self, edit items: [Item], whole: Region, item: Item) {
  first = whole.index_of(@first()) else panic("the region is part of the whole")
  for row in @rows_in(whole) {
    for step in 0..@row_size() { items[first + row + step] = item }
  }
}
