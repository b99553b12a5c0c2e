// Cutting a grid into parts, each of which needs only one version of a stencil.

part of stencil

// A span of an axis that can share one pass, and the room at its first point.
data Zone { span: Span, room: Room }

// Each choice of one zone from every axis is a part.
type Parts { zones: List<List<Zone>>, choices: Region }

fn Stencil.parts(self, axes: [Axis], edge_order: Accuracy) -> Parts fails Problem {
  zones = List.filled_by(@dimensions(), axis => @zones(axis, axes[axis]))
  @check_zones(zones, edge_order)
  Parts { choices: Region.of_shape(zones.map(along_axis => along_axis.size)), zones }
}

fn Parts.count(self) -> Int { @choices.count() }

// Returns a part, and its room along each axis. The parts aren't listed ahead, since there may be
// very many, and a grid that's too small is often refused at the first.
fn Parts.get(self, index: Int) -> (Region, List<Room>) {
  choice = @choices.point_at(index)
  chosen = List.filled_by(@zones.size, axis => @zones[axis][choice[axis]])
  (Region { spans: chosen.map(zone => zone.span) }, chosen.map(zone => zone.room))
}

// An axis that wraps has the same room everywhere, so it's one zone.
fn Stencil.zones(self, axis: Int, along: Axis) -> List<Zone> {
  starts = if along is :ring(_) { [0].list() } else { @starts_between_edges(axis, along.size()) }
  spans_from(starts, along.size()).map(span => Zone { span, room: along.room_at(span.start) })
}

// Each span ends where the next one starts, and the last at `end`.
fn spans_from(starts: [Int], end: Int) -> List<Span> {
  List.filled_by(starts.size, at => Span { start: starts[at], end: starts.get(at + 1) else end })
}

// Each point near an edge is a zone of its own, and all those between make up one more.
fn Stencil.starts_between_edges(self, axis: Int, size: Int) -> List<Int> {
  (lowest, highest) = @reach(axis)
  var starts = List<Int>(), start = 0
  while start < size {
    starts.push(start)
    inside = Room { before: start, after: size - start - 1 }
    start = if inside.has(lowest) and inside.has(highest) {
      size - max(highest, 0)
    } else {
      start + 1
    }
  }

  starts
}

// A caller whose edge order is refused may ask for `best` instead, so every zone has to be able to
// keep that. The stencil's own accuracy can't be lowered, and is left for `one_sided` to refuse.
fn Stencil.check_zones(self, zones: [List<Zone>], edge_order: Accuracy) fails Problem {
  if edge_order == 1 or @is_zero() { return }

  analysis = @analyze()
  if analysis.accuracy() is some(accuracy) and edge_order > accuracy {
    rooms = zones.map(along_axis => along_axis.map(zone => zone.room))
    @check_rooms(rooms, analysis.h_power, edge_order)
  }
}
