// On a small circle around a point, each pass of a ring through that point is a chord. There may be
// very many, so the pairs that matter are found without trying every pair. A search ends as
// soon as it has found more pairs than there's `room` for.
import ./geometry { Point, side }

// The ends are places on the circle, numbered in order around it.
pub data Chord { low: Size, high: Size }

pub Chord is Ordered

pub fn Chord.surrounds(self, place: Size) -> Bool { @low < place < @high }

fn Chord.shares_end_with(self, other: Chord) -> Bool {
  @low == other.low or @low == other.high or @high == other.low or @high == other.high
}

// Each path comes from one point, goes through the center and leaves for another. Ends that lie in
// one direction get the same place.
pub fn chords_around(center: Point, paths: [(Point, Point)]) -> List<Chord> {
  var ends = List<(Point, Size)>()
  for index, (from, to) in paths { ends.extend([(from, index), (to, index)]) }
  ends.sort_with((a, b) => comes_before(center, a.0, b.0))

  var chords = List.filled(paths.size, Chord { low: 0, high: 0 }), place: Size = 0
  for at, (end, index) in ends {
    if at > 0 and comes_before(center, ends[at - 1].0, end) { place += 1 }

    // After a chord's second turn here, it has both of its own places.
    chords[index] = Chord { low: chords[index].high, high: place }
  }

  chords
}

// Orders the directions from the center counterclockwise, ending with straight down.
fn comes_before(center: Point, a: Point, b: Point) -> Bool {
  if (center < a) != (center < b) { return center < a }
  side(center, a, b) is :left
}

// Returns the indexes of each two chords that cross inside the circle, the lower index first.
pub fn crossing_pairs(chords: [Chord], room: Int) -> List<(Size, Size)> {
  var order: List<Size> = List.filled_by(chords.size, index => index)
  order.sort_by(index => (chords[index].low, -chords[index].high))

  // `open` has the chords that have begun and not ended. The last is the next to end.
  var pairs = List<(Size, Size)>(), open = List<Size>()
  for index in order {
    Chord { low, high } = chords[index]
    while open.last() is some(last) and chords[last].high <= low { _ = open.pop() }

    ending_inside = open.partition_point(other => chords[other].high >= high)
    for other in open[ending_inside..] {
      pairs.push(in_order(index, other))
      if pairs.size > room { return pairs }
    }

    open.insert(ending_inside, index)
  }

  pairs
}

// Returns each two of these indexes whose chords share no end, the lower index first.
pub fn separate_pairs(chords: [Chord], indexes: [Size], room: Int) -> List<(Size, Size)> {
  var pairs = List<(Size, Size)>(), done: Size = 0
  sorted = indexes.sorted_by(index => chords[index])
  for alike in sorted.chunks_by(index => chords[index]) {
    for index in alike {
      for other in sorted[..done] {
        if chords[index].shares_end_with(chords[other]) { continue }
        pairs.push(in_order(index, other))
        if pairs.size > room { return pairs }
      }
    }

    done += alike.size
  }

  pairs
}

fn in_order(a: Size, b: Size) -> (Size, Size) { (min(a, b), max(a, b)) }
