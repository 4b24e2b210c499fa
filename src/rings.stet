// What becomes of one ring when it's tidied, and the faults that show in its list of corners.
import big { Integer }
import ./area { shoelace, twice_signed_area }
import ./faults { Edge, Fault, needs_guesswork }
import ./geometry { Point }
import ./ground { Spot, winding }
import ./segments { Segment }
import ./shapes { Shape }
import ./tidy { Outline, ends_at_start, is_only_trip, is_spike, is_tidy, tidy }

// Only a ring that has an outline takes part in the later checks. Its area is negative if it runs
// clockwise.
pub type TidiedRing = open | collapsed | outlined(outline: Outline, twice_area: Integer)

// The ring, as it's written, lists its first corner again as its last. Otherwise it's open.
pub spec fn is_closed(points: [Point]) -> Bool { points.size >= 2 and ends_at_start(points) }

pub spec fn is_closed_and_tidy(points: [Point]) -> Bool { is_closed(points) and is_tidy(points) }

// What each case says of the ring as it's written.
pub spec fn TidiedRing.comes_from(self, written: [Point]) -> Bool {
  match self {
    :open => not is_closed(written)
    :collapsed => is_closed(written)
      and not is_tidy(written)
      and (every spot: Spot { winding(written, spot) == 0 })
      and (written.size == 3 or every tip in 0..written.size { not is_only_trip(written, tip) })
    :outlined(outline, twice_area) => is_closed(written)
      and is_closed(outline.points)
      and outline.is_result_of_tidying(written)
      and outline.is_numbered_as_in(written)
      and twice_area.value() == shoelace(outline.points)
  }
}

pub spec fn TidiedRing.has_edge(self, edge: Edge) -> Bool {
  self is :outlined(outline, _) and outline.has_edge(edge)
}

pub spec fn are_rings_of(shape: Shape, tidied: [TidiedRing]) -> Bool {
  tidied.size == shape.rings.size
    and every index, ring in tidied { ring.comes_from(shape.rings[index].points) }
}

pub fn tidy_ring(written: [Point]) -> TidiedRing {
  claim result.comes_from(written)
  claim if result is :outlined(outline, _) { outline == tidy(written) }
  claim if result is :collapsed { tidy(written).points.size == 1 }

  if written.size < 2 or written[0] != written[written.size - 1] { return :open }

  outline = tidy(written)
  if outline.points.size == 1 { return :collapsed }

  twice_area = twice_signed_area(outline.points)
  :outlined(outline, twice_area)
}

// `ring` is the ring's index in its shape.
pub fn ring_faults(ring: Size, written: [Point], tidied: TidiedRing) -> List<Fault> {
  require written.size > 0
  proved require tidied.comes_from(written)
  claim result.is_empty() == is_closed_and_tidy(written)
  claim needs_guesswork(result) == (tidied is :open)
  claim every fault in result { fault.kind.is_harmless or fault.kind is :open_ring }
  claim every fault in result { fault.is_in_ring(ring, written) }

  match tidied {
    :open => [open_ring_fault(ring, written)]
    :collapsed => {
      edge = written_edge(ring, written, 0)
      [Fault { kind: :collapsed_ring, location: :point(written[0]), edges: [edge] }]
    }
    :outlined(outline, _) => {
      if outline.points == written { return [] }
      repeats_and_spikes(List.filled_by(written.size - 1, at => written_edge(ring, written, at)))
    }
  }
}

// The edge that leaves the corner at this index.
fn written_edge(ring: Size, written: [Point], at: Size) -> Edge {
  segment = Segment { from: written[at], to: written[at + 1] }
  Edge { ring, from_corner: at + 1, to_corner: at + 2, segment }
}

// Names the edges at the ring's loose ends.
fn open_ring_fault(ring: Size, written: [Point]) -> Fault {
  gap = Segment { from: written[written.size - 1], to: written[0] }
  if written.size == 1 {
    // A ring of one corner has no edge, so that corner stands for one.
    edge = Edge { ring, from_corner: 1, to_corner: 1, segment: gap }
    return Fault { kind: :open_ring, location: :point(written[0]), edges: [edge] }
  }

  var edges: List<Edge> = [written_edge(ring, written, 0)]
  if written.size > 2 { edges.push(written_edge(ring, written, written.size - 2)) }
  Fault { kind: :open_ring, location: :stretch(gap), edges }
}

// A spike is reported once, at its tip, however many corners lead out to it.
fn repeats_and_spikes(edges: [Edge]) -> List<Fault> {
  proved require every at in 1..edges.size { edges[at - 1].segment.to == edges[at].segment.from }
  proved require edges.size > 0 and edges[edges.size - 1].segment.to == edges[0].segment.from
  claim every fault in result { fault.kind.is_harmless and fault.is_among(edges) }
  claim if result.is_empty() {
    (every edge in edges { edge.segment.from != edge.segment.to })
      and not is_spike(
        edges[edges.size - 1].segment.from,
        edges[0].segment.from,
        edges[0].segment.to,
      )
      and every at in 1..edges.size {
        not is_spike(edges[at - 1].segment.from, edges[at].segment.from, edges[at].segment.to)
      }
  }

  var faults = List<Fault>()
  var previous = edges.last_where(edge => edge.segment.from != edge.segment.to)
    else panic("a ring that hasn't collapsed has an edge with a length")
  spec last_move = previous
  spec last_index = edges.find_last_where(edge => edge.segment.from != edge.segment.to) else 0
  prove every at in last_index..edges.size { edges[at].segment.to == previous.segment.to }
  for index, edge in edges {
    invariant edges.has(previous)
      and (index == edges.size or previous.segment.to == edges[index].segment.from)
    invariant if faults.is_empty() {
      previous == (if index == 0 { last_move } else { edges[index - 1] }) and every at in 0..index {
        before = if at == 0 { last_move } else { edges[at - 1] }
        Segment { from, to } = edges[at].segment
        from != to and not is_spike(before.segment.from, from, to)
      }
    }

    Segment { from, to } = edge.segment
    if from == to {
      faults.push(Fault { kind: :repeated_corner, location: :point(from), edges: [edge] })
      continue
    }

    if is_spike(previous.segment.from, from, to) {
      faults.push(Fault { kind: :spike, location: :point(from), edges: [previous, edge] })
    }

    previous = edge
  }

  faults
}
