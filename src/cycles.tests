import graph { UnionFind }

type Node = Size where it < 8

test "a link is on a cycle if its ends are joined without it" (pairs: List<(Node, Node)>) {
  links = pairs.map(((a, b)) => (Size(a), Size(b)))
  for link, is_on_cycle in links_on_cycles(8, links) {
    var joined = UnionFind.new()
    for other, (a, b) in links {
      if other != link { _ = joined.union(a, b) }
    }

    expect is_on_cycle == (joined.find(links[link].0) == joined.find(links[link].1))
  }
}
