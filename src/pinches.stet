// Finds where holes cut a shell's ground into pieces. Link each ring to the points where it touches
// the other rings of the same shell. A cycle of those links fences some ground off from the rest.
import ./cycles { links_on_cycles }
import ./faults { Edge, Fault }
import ./geometry { Point }
import ./nesting { Nesting }
import ./shapes { Shape }

// A point where rings meet, and their edges there, ring by ring.
pub data Touch { point: Point, edges: List<Edge> }

pub spec fn Touch.is_among(self, edges: [Edge]) -> Bool {
  every edge in @edges { edges.has(edge) and edge.segment.has_point(@point) }
}

pub spec fn Touch.is_in(self, shape: Shape) -> Bool {
  every edge in @edges { edge.is_in(shape) and edge.segment.has_point(@point) }
}

// There are some of these edges, and each is in a touch at the point.
pub spec fn meet_at(touches: [Touch], point: Point, edges: [Edge]) -> Bool {
  not edges.is_empty() and every edge in edges {
    any touch in touches { touch.point == point and touch.edges.has(edge) }
  }
}

// Returns a fault for each point on such a fence. No edges may cross or overlap.
pub fn pinch_faults(touches: [Touch], nesting: Nesting) -> List<Fault> {
  claim if touches.is_empty() { result.is_empty() }
  claim every fault in result { fault.kind is :pinch }
  claim every fault in result {
    fault.location is :point(point) and meet_at(touches, point, fault.edges)
  }

  // Different shells may touch as often as they like, so each gets its own node for a point.
  var points = List<Point>(), links = List<(Size, Size)>(), link_edges = List<List<Edge>>()
  ring_count = nesting.placements.size
  for touch in touches {
    invariant link_edges.size == links.size and every link, (_, node) in links {
      ring_count <= node < ring_count + points.size
        and meet_at(touches, points[node - ring_count], link_edges[link])
    }

    by_shell = touch.edges.sorted_by(edge => nesting.shell_of(edge.ring))
    for of_shell in by_shell.chunks_by(edge => nesting.shell_of(edge.ring)) {
      points.push(touch.point)
      for of_ring in of_shell.chunks_by(edge => edge.ring) {
        links.push((of_ring[0].ring, ring_count + points.size - 1))
        link_edges.push(of_ring)
      }
    }
  }

  var fences = Map<Size, List<Edge>>()
  for link, is_on_cycle in links_on_cycles(ring_count + points.size, links) {
    invariant every node, edges in fences {
      ring_count <= node < ring_count + points.size
        and meet_at(touches, points[node - ring_count], edges)
    }

    if is_on_cycle {
      fences.get_or_insert(links[link].1, []).extend(link_edges[link])
    }
  }

  fences.map((node, edges) => Fault {
    kind: :pinch,
    location: :point(points[node - ring_count]),
    edges,
  })
}
