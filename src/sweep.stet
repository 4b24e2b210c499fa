// Moves a line across some segments from left to right, and stops wherever one starts, ends or
// crosses another (the Bentley-Ottmann algorithm). For n segments and k crossings, that takes about
// (n + k) log n steps, however they lie.
//
// The line leans a little, so that it meets points in their order, by x and then by y. A vertical
// segment is then like any other: it's the steepest, and what's to its right is "below" it.
import ./column { Column, Level }
import ./geometry { Point, Side, side }
import ./segments { Crossing, Segment, crossing, meeting }

// It's a corner if any segment ends there, even if others cross there too.
pub type Place = corner(Point) | crossing(Crossing)

// Segments are named by their indexes.
pub data Stop {
  place: read Place,
  through: [Size],  // all that have this place on them, in rising order
  leaving: [Size],  // those that go on from here, from the bottom up
  below: Size?,     // the nearest that passes below
}

type Sweep {
  segments: List<Segment>,  // Each runs forward.
  column: Column,
  crossings: Heap<Crossing>,  // those ahead that are known so far, some more than once
}

// Calls `visit` once for each stop, in order, for as long as it returns true. `block_size` only
// affects the speed.
pub fn sweep(segments: [Segment], block_size: Size = 256, visit: fn(Stop) -> Bool) {
  var state = Sweep {
    segments: segments.map(segment => segment.forward()),
    column: Column.new(block_size),
    crossings: Heap<Crossing>(),
  }

  var ends = List<(Point, Size)>()
  for id, segment in segments { ends.extend([(segment.from, id), (segment.to, id)]) }
  ends.sort_by(end => end.0)

  for group in ends.chunks_by(end => end.0) {
    corner = group[0].0
    while state.next_crossing_before(corner) is some(spot) {
      if not state.stop_at(:crossing(spot), [], visit) { return }
    }

    starting = group.map(end => end.1).filter(id => state.segments[id].from == corner)
    if not state.stop_at(:corner(corner), starting, visit) { return }
  }
}

fn is_earlier(a: Crossing, b: Crossing) -> Bool { a.compare(b) < 0 }

// Takes the next crossing off the heap, unless it's past the corner. If it's at the corner, the
// corner's own stop deals with it.
fn Sweep.next_crossing_before(edit self, corner: Point) -> Crossing? {
  order = (try @crossings.peek()).compare(Crossing.at(corner))
  if order > 0 { return none }

  next = try @crossings.pop(is_earlier)
  while @crossings.peek() is some(other) and other.compare(next) == 0 { @crossings.pop(is_earlier) }
  if order < 0 { next } else { none }
}

fn Sweep.stop_at(edit self, place: Place, starting: [Size], visit: fn(Stop) -> Bool) -> Bool {
  run = @column.find(id => level(@segments[id], place))
  through = (@column.members(run) + starting).sorted()
  var leaving = through.filter(id => not (place is :corner(corner) and @segments[id].to == corner))
  leaving.sort_with((lower, upper) => ends_above(@segments[upper], @segments[lower]))
  below = @column.below(run)
  above = @column.above(run)
  @column.replace(run, leaving)

  // Two segments are neighbors just before they cross, so only new neighbors need a look.
  @watch(below, leaving.first() else above)
  @watch(leaving.last(), above)
  visit(Stop { place, through, leaving, below })
}

fn Sweep.watch(edit self, below: Size?, above: Size?) {
  lower = @segments[below else return]
  upper = @segments[above else return]

  // If the lower one stays lower, any crossing of theirs is behind the line.
  if ends_above(lower, upper) and meeting(lower, upper) is :crossing {
    @crossings.push(crossing(lower, upper), is_earlier)
  }
}

fn ends_above(segment: Segment, other: Segment) -> Bool {
  side(other.from, other.to, segment.to) is :left
}

fn level(segment: Segment, place: Place) -> Level {
  seen: Side = match place {
    :corner(corner) => side(segment.from, segment.to, corner)
    :crossing(spot) => spot.side_of(segment)
  }

  match seen {
    :left => :below
    :on_line => :through
    :right => :above
  }
}
