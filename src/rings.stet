// The faults that show in one ring's list of corners.
import ./faults { Edge, Fault, needs_guesswork }
import ./geometry { Point }
import ./segments { Segment }
import ./tidy { Outline, is_closed, is_spike, tidy }

// Returns the tidied ring, or none if it's open.
pub fn check_ring(ring: Size, points: [Point], edit faults: List<Fault>) -> Outline? {
  require points.size > 0
  claim (result is not none) == is_closed(points)
  claim if result is some(outline) { outline.is_tidied(points) }

  claim if result is none or needs_guesswork(old faults) { needs_guesswork(faults) }

  (first, last) = (points[0], points[points.size - 1])
  edges = Outline { points, numbers: List.filled_by(points.size, at => at + 1) }.edges(ring)
  if first != last {
    faults.push(Fault {
      kind: :open_ring,
      location: :stretch(Segment { from: last, to: first }),
      edges: if edges.size == 1 { edges } else { [edges[0], edges[edges.size - 1]] },
    })

    return none
  }

  outline = tidy(points)
  if outline.is_collapsed() {
    // A ring of one corner has no edge, so that corner stands for one.
    corner = Edge {
      ring,
      from_corner: 1,
      to_corner: 1,
      segment: Segment { from: first, to: first },
    }

    edge = edges.first() else corner
    faults.push(Fault { kind: :collapsed_ring, location: :point(first), edges: [edge] })
  } else if outline.points.size < points.size {
    faults.append(repeats_and_spikes(edges))
  }

  outline
}

// A spike is reported once, at its tip, however many corners lead out to it.
fn repeats_and_spikes(edges: [Edge]) -> List<Fault> {
  var faults = List<Fault>()
  var previous = edges.last_where(edge => edge.segment.from != edge.segment.to)
    else panic("a ring that hasn't collapsed has an edge with a length")
  for edge in edges {
    Segment { from, to } = edge.segment
    if from == to {
      faults.push(Fault { kind: :repeated_corner, location: :point(from), edges: [edge] })
      continue
    }

    if is_spike(previous.segment.from, from, to) {
      faults.push(Fault { kind: :spike, location: :point(from), edges: [previous, edge] })
    }

    previous = edge
  }

  faults
}
