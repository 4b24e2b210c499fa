// Gathers what one sweep across a shape's edges finds.
import ./apart { edges_are_apart, rings_are_apart }
import ./faults { Edge, Fault }
import ./nesting { Nesting }
import ./pinches { Touch }
import ./rings { TidiedRing, are_rings_of, is_closed }
import ./shapes { Role, Shape }
import ./sweep { sweep }
import ./tangles { are_chained, are_tangles_among, is_lone_corner, tangles_at }

// How many tangles to list for a shape.
pub type TangleLimit = Int where it >= 1

pub data Survey {
  tangles: List<Fault>,
  has_more_tangles: Bool,
  nesting: Nesting,
  touches: List<Touch>,
}

pub fn survey(shape: Shape, tidied: [TidiedRing], max_tangles: TangleLimit) -> Survey {
  proved require are_rings_of(shape, tidied)
  claim result.nesting.labels == shape.rings.map(ring => ring.label) and result.nesting.is_in(shape)
  claim every fault in result.tangles { fault.kind.is_tangle() and fault.is_in(shape) }
  claim result.tangles.size <= max_tangles
  claim if result.has_more_tangles { result.tangles.size == max_tangles }
  claim if rings_are_apart(tidied) { result.tangles.is_empty() and result.touches.is_empty() }
  claim every touch in result.touches { touch.is_in(shape) }

  edges = all_edges(tidied)
  prove every edge in edges { edge.is_in(shape) }
  survey_edges(edges, shape.rings.map(ring => ring.label), max_tangles)
}

// The sweep ends as soon as it has found more than `max_tangles` tangles.
fn survey_edges(edges: [Edge], labels: [Role?], max_tangles: TangleLimit) -> Survey {
  proved require are_chained(edges)
  claim result.nesting.labels == labels and result.nesting.is_among(edges)
  claim are_tangles_among(result.tangles, edges) and result.tangles.size <= max_tangles
  claim if result.has_more_tangles { result.tangles.size == max_tangles }
  claim if edges_are_apart(edges) { result.tangles.is_empty() and result.touches.is_empty() }
  claim every touch in result.touches { touch.is_among(edges) }

  var tangles = List<Fault>(), nesting = Nesting.new(labels), touches = List<Touch>()
  sweep(edges.map(edge => edge.segment), stop => {
    invariant if edges_are_apart(edges) { tangles.is_empty() and touches.is_empty() }
    invariant are_tangles_among(tangles, edges) and nesting.is_among(edges)
    invariant every touch in touches { touch.is_among(edges) }

    tangles.append(tangles_at(edges, stop, max_tangles - tangles.size))
    nesting.visit(edges, stop)

    // Touches are only needed for finding cuts, which aren't checked in a tangled shape.
    if tangles.is_empty() and stop.place is :corner(point) and not is_lone_corner(stop) {
      (first, last) = (stop.through[0], stop.through[stop.through.size - 1])
      if edges[first].ring != edges[last].ring {
        proof apart.at_shared_point(edges, first, last, point)
        touch = Touch { point, edges: stop.through.map(id => edges[id]) }

        // This step makes the proof much quicker.
        prove touch.is_among(edges)
        touches.push(touch)
      }
    }

    tangles.size <= max_tangles
  })

  has_more_tangles = tangles.size > max_tangles
  if has_more_tangles { tangles.truncate(max_tangles) }
  Survey { tangles, has_more_tangles, nesting, touches }
}

fn all_edges(tidied: [TidiedRing]) -> List<Edge> {
  proved require every ring in tidied {
    if ring is :outlined(outline, _) { is_closed(outline.points) }
  }

  claim are_chained(result)
  claim result.is_empty() == every ring in tidied { ring is :open | :collapsed }
  claim if rings_are_apart(tidied) { edges_are_apart(result) }
  claim every edge in result { edge.ring < tidied.size and tidied[edge.ring].has_edge(edge) }

  var edges = List<Edge>()
  for index, ring in tidied {
    invariant if rings_are_apart(tidied) { edges_are_apart(edges) }
    invariant every edge in edges { edge.ring < index and tidied[edge.ring].has_edge(edge) }

    if ring is :outlined(outline, _) { edges.append(outline.edges(index)) }
  }

  edges
}
