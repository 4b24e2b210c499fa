// The faults that show in one ring's list of corners.
import ./faults { Edge, Fault, needs_guesswork, tangle_count }
import ./geometry { Point }
import ./segments { Segment }
import ./tidy { Outline, ends_at_start, is_spike, is_tidy, tidy }

// The ring, as it's written, lists its first corner again as its last. Otherwise it's open.
pub spec fn is_closed(points: [Point]) -> Bool { points.size >= 2 and ends_at_start(points) }

// The ring isn't open, and has no repeated corner and no spike.
pub spec fn is_closed_and_tidy(points: [Point]) -> Bool { is_closed(points) and is_tidy(points) }

// Returns the tidied ring, or none if it's open.
pub fn check_ring(ring: Size, points: [Point], edit faults: List<Fault>) -> Outline? {
  require points.size > 0
  claim (result is not none) == is_closed(points)
  claim if result is some(outline) { outline.is_result_of_tidying(points) }

  claim needs_guesswork(faults) == (result is none or needs_guesswork(old faults))
  claim tangle_count(faults) == tangle_count(old faults)
  claim faults.is_empty() == ((old faults).is_empty() and is_closed_and_tidy(points))
  claim if result is some(outline) {
    outline.is_numbered_as_in(points) and outline == tidy(points)
  }

  claim (old faults).is_prefix_of(faults)
  claim every at in (old faults).size..faults.size { faults[at].is_in_ring(ring, points) }

  (first, last) = (points[0], points[points.size - 1])
  if points.size == 1 {
    // A ring of one corner has no edge, so that corner stands for one.
    edge = Edge { ring, from_corner: 1, to_corner: 1, segment: Segment { from: first, to: first } }
    faults.push(Fault { kind: :open_ring, location: :point(first), edges: [edge] })
    return none
  }

  edges = Outline { points, numbers: List.filled_by(points.size, at => at + 1) }.edges(ring)
  if first != last {
    faults.push(Fault {
      kind: :open_ring,
      location: :stretch(Segment { from: last, to: first }),
      edges: if edges.size == 1 { edges } else { [edges[0], edges[edges.size - 1]] },
    })

    return none
  }

  outline = tidy(points)
  if outline.is_collapsed() {
    faults.push(Fault { kind: :collapsed_ring, location: :point(first), edges: [edges[0]] })
  } else if outline.points != points {
    faults.append(repeats_and_spikes(edges))
  }

  outline
}

// A spike is reported once, at its tip, however many corners lead out to it.
fn repeats_and_spikes(edges: [Edge]) -> List<Fault> {
  proved require every at in 1..edges.size { edges[at - 1].segment.to == edges[at].segment.from }
  proved require edges.size > 0 and edges[edges.size - 1].segment.to == edges[0].segment.from
  claim every fault in result { fault.kind.is_harmless and fault.is_among(edges) }
  claim if result.is_empty() {
    (every edge in edges { edge.segment.from != edge.segment.to })
      and not is_spike(
        edges[edges.size - 1].segment.from,
        edges[0].segment.from,
        edges[0].segment.to,
      )
      and every at in 1..edges.size {
        not is_spike(edges[at - 1].segment.from, edges[at].segment.from, edges[at].segment.to)
      }
  }

  var faults = List<Fault>()
  var previous = edges.last_where(edge => edge.segment.from != edge.segment.to)
    else panic("a ring that hasn't collapsed has an edge with a length")
  spec last_move = previous
  spec last_index = edges.find_last_where(edge => edge.segment.from != edge.segment.to) else 0
  prove every at in last_index..edges.size { edges[at].segment.to == previous.segment.to }
  for index, edge in edges {
    invariant edges.has(previous)
      and (index == edges.size or previous.segment.to == edges[index].segment.from)
    invariant if faults.is_empty() {
      previous == (if index == 0 { last_move } else { edges[index - 1] }) and every at in 0..index {
        before = if at == 0 { last_move } else { edges[at - 1] }
        Segment { from, to } = edges[at].segment
        from != to and not is_spike(before.segment.from, from, to)
      }
    }

    Segment { from, to } = edge.segment
    if from == to {
      faults.push(Fault { kind: :repeated_corner, location: :point(from), edges: [edge] })
      continue
    }

    if is_spike(previous.segment.from, from, to) {
      faults.push(Fault { kind: :spike, location: :point(from), edges: [previous, edge] })
    }

    previous = edge
  }

  faults
}
