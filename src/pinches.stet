// Finds where holes cut a shell's ground into pieces. Link each ring to the points where it touches
// the other rings of the same shell. A cycle of those links fences some ground off from the rest.
import ./cycles { links_on_cycles }
import ./faults { Edge, Fault }
import ./geometry { Point }
import ./nesting { Nesting }

// A point where rings meet, and their edges there, ring by ring.
pub data Touch { point: Point, edges: List<Edge> }

// Returns a fault for each point on such a fence. No edges may cross or overlap.
pub fn pinch_faults(touches: [Touch], nesting: Nesting) -> List<Fault> {
  claim every fault in result { fault.kind is :pinch }

  // Different shells may touch as often as they like, so each gets its own node for a point.
  var points = List<Point>(), links = List<(Size, Size)>(), link_edges = List<List<Edge>>()
  ring_count = nesting.placements.size
  for touch in touches {
    by_shell = touch.edges.sorted_by(edge => nesting.shell_of(edge.ring))
    for of_shell in by_shell.chunks_by(edge => nesting.shell_of(edge.ring)) {
      for of_ring in of_shell.chunks_by(edge => edge.ring) {
        links.push((of_ring[0].ring, ring_count + points.size))
        link_edges.push(of_ring)
      }

      points.push(touch.point)
    }
  }

  var fences = Map<Size, List<Edge>>()
  for link, is_on_cycle in links_on_cycles(ring_count + points.size, links) {
    if is_on_cycle {
      fences.get_or_insert(links[link].1, []).extend(link_edges[link])
    }
  }

  fences.map((node, edges) => Fault {
    kind: :pinch,
    location: :point(points[node - ring_count]),
    edges,
  })
}
