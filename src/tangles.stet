// Finds the tangles, which are the faults where edges meet. Two rings may touch at a point, but
// edges may not cross or overlap, and a ring may not touch itself. The edges are those of tidied
// rings, one ring after another.
//
// The faults at one spot can grow as the square of its edges. So each search here is told how many
// there's `room` for, and ends as soon as it has found more than that. The only pairs that it tries
// in vain are about as many as the overlaps that were found before.
import ./apart { edges_are_apart }
import ./chords { Chord, chords_around, crossing_pairs, separate_pairs }
import ./faults { Edge, Fault, Kind }
import ./geometry { Point }
import ./segments { Crossing, meeting }
import ./sweep { Stop }

// One trip of a ring through a point. If the point is inside an edge, both edges are that one.
data Pass { arrives: Edge, leaves: Edge }

// Whether nothing is here but a corner's own two edges, which meet nowhere else.
pub fn is_lone_corner(stop: Stop) -> Bool { stop.place is :corner(_) and stop.through.size == 2 }

// The sweep is only tested, so what it says is checked before a fault is made of it.
fn is_on_its_edges(edges: [Edge], stop: Stop) -> Bool {
  if any at in 1..stop.through.size { stop.through[at - 1] >= stop.through[at] } { return false }

  match stop.place {
    :corner(point) => stop.through.all(id => edges[id].segment.contains(point))
    :crossing(spot) => spot.divisor.sign() > 0
      and stop.through.all(id => spot.side_of(edges[id].segment) is :on_line)
  }
}

// Within a ring, each edge starts where the one before it ends.
pub spec fn are_chained(edges: [Edge]) -> Bool {
  every id in 1..edges.size {
    edges[id - 1].ring != edges[id].ring or edges[id - 1].segment.to == edges[id].segment.from
  }
}

pub spec fn are_tangles_among(faults: [Fault], edges: [Edge]) -> Bool {
  every fault in faults { fault.kind.is_tangle() and fault.is_among(edges) }
}

pub fn tangles_at(edges: [Edge], stop: Stop, room: Int) -> List<Fault> {
  proved require are_chained(edges)
  require is_lone_corner(stop) or is_on_its_edges(edges, stop)
  claim if edges_are_apart(edges) { result.is_empty() }
  claim are_tangles_among(result, edges)

  if is_lone_corner(stop) { return [] }

  match stop.place {
    :crossing(spot) => crossings(edges, stop.through, spot, room)
    :corner(point) => {
      found = overlaps(edges, stop.leaving, point, room)
      if found.size > room { return found }
      found + corner_faults(edges, stop.through, point, room - found.size)
    }
  }
}

fn crossing_kind(a: Edge, b: Edge) -> Kind {
  if a.ring == b.ring { :self_crossing } else { :rings_cross }
}

fn crossings(edges: [Edge], through: [Size], spot: Crossing, room: Int) -> List<Fault> {
  proved require spot.divisor.value() > 0
  proved require every id in through { id < edges.size and spot.is_on_line_of(edges[id].segment) }
  claim if edges_are_apart(edges) { result.is_empty() }
  claim are_tangles_among(result, edges)

  var faults = List<Fault>()
  for at, first in through {
    for second in through[at + 1..] {
      (a, b) = (edges[first], edges[second])
      if meeting(a.segment, b.segment) is :crossing {
        proof segments.where_lines_cross(a.segment, b.segment, spot)
        proof apart.crossing_is_not_clear(a.segment, b.segment, spot, a.ring == b.ring)
        faults.push(Fault { kind: crossing_kind(a, b), location: :crossing(spot), edges: [a, b] })
        if faults.size > room { return faults }
      }
    }
  }

  faults
}

// Returns the overlaps that begin at the point. Edges that leave in one direction are neighbors.
fn overlaps(edges: [Edge], leaving: [Size], point: Point, room: Int) -> List<Fault> {
  claim if edges_are_apart(edges) { result.is_empty() }
  claim are_tangles_among(result, edges)

  // Of two edges whose overlap begins here, at least one starts here.
  starting = leaving.filter(id => edges[id].segment.forward().from == point)
  var faults = List<Fault>(), started: Size = 0
  for at, first in leaving {
    starts_here = starting.get(started) == first
    if starts_here { started += 1 }

    for second in if starts_here { leaving[at + 1..] } else { starting[started..] } {
      if first == second { panic("the sweep lists an edge once") }

      (a, b) = (edges[first], edges[second])
      :overlap(stretch) = meeting(a.segment, b.segment) else break
      proof apart.overlap_is_not_clear(a.segment, b.segment, stretch, a.ring == b.ring)
      faults.push(Fault { kind: :overlap, location: :stretch(stretch), edges: [a, b] })
      if faults.size > room { return faults }
    }
  }

  faults
}

spec fn are_through(edges: [Edge], through: [Size], point: Point) -> Bool {
  (every id in through { id < edges.size and edges[id].segment.has_point(point) })
    and every at in 1..through.size { through[at - 1] < through[at] }
}

spec fn Pass.is_through(self, edges: [Edge], point: Point) -> Bool {
  edges.has(@arrives)
    and @arrives.segment.has_point(point)
    and edges.has(@leaves)
    and @leaves.segment.has_point(point)
}

fn corner_faults(edges: [Edge], through: [Size], point: Point, room: Int) -> List<Fault> {
  proved require are_chained(edges) and are_through(edges, through, point)
  claim if edges_are_apart(edges) { result.is_empty() }
  claim are_tangles_among(result, edges)

  var faults = List<Fault>()
  passes = passes_through(edges, through, point)
  if passes.size < 2 { return faults }

  paths = passes.map(pass => (pass.arrives.segment.from, pass.leaves.segment.to))
  chords = chords_around(point, paths)
  for (first, second) in faulty_pairs(passes, chords, room) {
    (a, b) = (passes[first], passes[second])
    kind = pass_fault(a, b, chords[first], chords[second])
    var named: List<Edge> = [a.arrives, a.leaves, b.arrives, b.leaves]
    named.dedup()

    // This step makes the proof much quicker.
    prove every edge in named { edges.has(edge) and edge.segment.has_point(point) }
    faults.push(Fault { kind, location: :point(point), edges: named })
  }

  faults
}

// Returns, in order, the pairs of passes that cross, and those of one ring that only touch. Passes
// that share a direction are left out, since they're reported as an overlap.
fn faulty_pairs(passes: [Pass], chords: [Chord], room: Int) -> List<(Size, Size)> {
  var pairs = List<(Size, Size)>()
  indexes: List<Size> = List.filled_by(passes.size, index => index)
  for of_ring in indexes.chunks_by(index => passes[index].leaves.ring) {
    if of_ring.size > 1 {
      pairs.append(separate_pairs(chords, of_ring, room - pairs.size))
    }

    if pairs.size > room { break }
  }

  // This may find the same pairs again, so it gets all of the room.
  pairs.append(crossing_pairs(chords, room))
  pairs.sort()
  pairs.dedup()
  pairs
}

fn passes_through(edges: [Edge], through: [Size], point: Point) -> List<Pass> {
  proved require are_chained(edges) and are_through(edges, through, point)
  claim every pass in result { pass.is_through(edges, point) }
  claim if edges_are_apart(edges) { result.size <= 1 }

  var passes = List<Pass>()
  spec var latest: Size = 0
  for at, id in through {
    // A second pass would meet the one that began at `latest`, so edges that are apart have one.
    invariant if edges_are_apart(edges) { passes.size <= 1 }
    invariant passes.is_empty() or (latest < at and edges[through[latest]].segment.to != point)

    leaves = edges[id]
    if leaves.segment.to == point { continue }

    arrives = if leaves.segment.from != point {
      id
    } else if id > 0 and edges[id - 1].ring == leaves.ring {
      id - 1
    } else {
      // The ring starts here, so its last edge ends here.
      through[through.partition_point(other => edges[other].ring <= leaves.ring) - 1]
    }

    prove passes.is_empty() or not edges_are_apart(edges) by {
      if not passes.is_empty() { apart.at_shared_point(edges, through[latest], id, point) }
    }

    spec latest = at
    passes.push(Pass { arrives: edges[arrives], leaves })
  }

  passes
}

fn pass_fault(a: Pass, b: Pass, of_a: Chord, of_b: Chord) -> Kind {
  if of_a.surrounds(of_b.low) == of_a.surrounds(of_b.high) { return :self_touch }
  crossing_kind(a.leaves, b.leaves)
}
