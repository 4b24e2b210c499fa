// Finds the links of an undirected graph that lie on a cycle (Tarjan's search for bridges).

data Neighbor { node: Size, link: Size }

// A node on the search's current path. `lowest` is the least depth that its subtree links back to.
data Frame { node: Size, entered_by: Size?, lowest: Size }

pub fn links_on_cycles(node_count: Size, links: [(Size, Size)]) -> List<Bool> {
  var unvisited = List.filled_by(node_count, _ => List<Neighbor>())
  for link, (a, b) in links {
    unvisited[a].push(Neighbor { node: b, link })
    unvisited[b].push(Neighbor { node: a, link })
  }

  var is_on_cycle = List.filled(links.size, true)
  var depths: List<Size?> = List.filled_by(node_count, _ => none)
  var path = List<Frame>()
  for root in 0..node_count {
    if depths[root] is not none { continue }

    depths[root] = 0
    path.push(Frame { node: root, entered_by: none, lowest: 0 })
    while path.pop() is some(frame) {
      if unvisited[frame.node].pop() is some(next) {
        path.push(frame)
        if next.link == frame.entered_by { continue }
        if depths[next.node] is some(depth) {
          path[path.size - 1].lowest = min(frame.lowest, depth)
        } else {
          depths[next.node] = path.size
          path.push(Frame { node: next.node, entered_by: next.link, lowest: path.size })
        }
      } else if frame.entered_by is some(link) {
        is_on_cycle[link] = frame.lowest < path.size
        edit parent = path[path.size - 1]
        parent.lowest = min(parent.lowest, frame.lowest)
      }
    }
  }

  is_on_cycle
}
