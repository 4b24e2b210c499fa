// Works out which ring is around which, from what lies just below each ring when the sweep first
// meets it, and so which are shells and holes. The answers only mean something if no edges cross or
// overlap.
import big { Integer }
import ./faults { Edge, Fault, Kind }
import ./rings { TidiedRing }
import ./shapes { Ring, Role, Shape }
import ./sweep { Stop }

pub data Placement {
  parent: Size?,     // the innermost ring around this one
  role: Role,        // what it counts as
  first_edge: Edge,  // the lower of the two at its leftmost corner
}

// Each ring has a placement once the sweep has met it, so a ring with no edges has none.
pub type Nesting { pub readonly labels: List<Role?>, pub readonly placements: List<Placement?> }
  // A ring counts as what its label says, or else as what belongs where it lies.
  claim @labels.size == @placements.size and every ring, found in @placements {
    if found is some(placement) {
      is_placed(placement.parent, @placements)
        and placement.role == (@labels[ring] else role_inside(placement.parent, @placements))
    }
  }

spec fn is_placed(parent: Size?, placements: [Placement?]) -> Bool {
  ring = parent else return true
  ring < placements.size and placements[ring] is not none
}

// What belongs directly in a shell is a hole, and what belongs anywhere else is a shell.
fn role_inside(parent: Size?, placements: [Placement?]) -> Role {
  if parent is some(ring) and placements[ring]?.role == :shell { :hole } else { :shell }
}

// A ring is a hole if the ring around it is a shell, and otherwise it's a shell.
pub spec fn roles_alternate(placements: [Placement?]) -> Bool {
  every found in placements {
    if found is some(placement) {
      if placement.parent is some(parent) {
        parent < placements.size
          and placements[parent] is some(around)
          and around.role != placement.role
      } else {
        placement.role is :shell
      }
    }
  }
}

pub spec fn Nesting.is_among(self, edges: [Edge]) -> Bool {
  every found in @placements {
    if found is some(placement) { edges.has(placement.first_edge) }
  }
}

pub spec fn Nesting.is_in(self, shape: Shape) -> Bool {
  @placements.size == shape.rings.size and every found in @placements {
    if found is some(placement) { placement.first_edge.is_in(shape) }
  }
}

pub fn Nesting.new(labels: [Role?]) -> Nesting {
  Nesting { labels, placements: List.filled_by(labels.size, _ => none) }
}

pub fn Nesting.visit(edit self, edges: [Edge], stop: Stop) {
  claim if (old self).is_among(edges) { @is_among(edges) }

  for at, id in stop.leaving {
    edge = edges[id]
    if @placements[edge.ring] is not none { continue }

    below: Size? = if at > 0 { stop.leaving[at - 1] } else { stop.below }
    parent = if below is some(other) { @ring_above(edges[other]) } else { none }
    role = @labels[edge.ring] else role_inside(parent, @placements)
    @placements[edge.ring] = Placement { parent, role, first_edge: edge }
  }
}

// Returns the ring if it's a shell, or else the shell that it's a hole in. No hole may be stray.
pub fn Nesting.shell_of(self, ring: Size) -> Size {
  placement = @placement(ring)
  if placement.role is :shell { return ring }
  placement.parent else panic("a hole is inside a shell")
}

fn Nesting.placement(self, ring: Size) -> Placement {
  @placements[ring] else panic("the sweep has met this ring")
}

// Returns the innermost ring around the ground that's just above an edge. A ring's inside is above
// its first edge, and so is above all of its edges that run the same way as that one.
fn Nesting.ring_above(self, edge: Edge) -> Size? {
  placement = @placement(edge.ring)
  if runs_forward(edge) == runs_forward(placement.first_edge) {
    edge.ring
  } else {
    placement.parent
  }
}

fn runs_forward(edge: Edge) -> Bool { edge.segment.from < edge.segment.to }

// A shell should run counterclockwise, and a hole clockwise.
pub spec fn runs_right_way(placement: Placement?, twice_area: Int) -> Bool {
  found = placement else return true
  if found.role is :shell { twice_area >= 0 } else { twice_area <= 0 }
}

pub spec fn is_as_labeled(placement: Placement?, label: Role?) -> Bool {
  placement is none or label is none or label == placement?.role
}

// The ring is one of a polygon's holes, but lies directly in the shell of another polygon.
fn is_in_other_shell(placement: Placement, ring: Ring, rings: [Ring]) -> Bool {
  parent = placement.parent else return false
  ring.origin.unit is :polygon
    and ring.label == :hole
    and rings[parent].label == :shell
    and rings[parent].origin != ring.origin
}

// The ring lies where its label and its polygon say that it should.
pub spec fn Nesting.is_as_stated(self, ring: Size, rings: [Ring]) -> Bool {
  placement = @placements[ring] else return true
  placement.role == role_inside(placement.parent, @placements)
    and not is_in_other_shell(placement, rings[ring], rings)
}

pub spec fn Nesting.is_all_as_stated(self, rings: [Ring]) -> Bool {
  every ring in 0..@placements.size { @is_as_stated(ring, rings) }
}

pub fn Placement.is_backward(self, twice_area: Integer) -> Bool {
  twice_area.sign() == if @role is :shell { -1 } else { 1 }
}

// The fault is at its spot, and names only rings' first edges.
pub spec fn Nesting.has_edges_of(self, fault: Fault) -> Bool {
  fault.is_at_its_spot() and every edge in fault.edges {
    any found in @placements { found?.first_edge == edge }
  }
}

// Compares a ring's label and its polygon with the ring directly around it.
pub fn Nesting.label_fault(self, ring: Size, rings: [Ring]) -> Fault? {
  proved require rings.size == @placements.size
  claim (result is none) == @is_as_stated(ring, rings)
  claim if result is some(fault) {
    fault.kind is :stray_hole | :nested_shell and @has_edges_of(fault)
  }

  placement = try @placements[ring]
  if placement.role == role_inside(placement.parent, @placements)
      and not is_in_other_shell(placement, rings[ring], rings) {
    return none
  }

  var fault = placement.fault(if placement.role is :hole { :stray_hole } else { :nested_shell })
  if placement.parent is some(parent) { fault.edges.push(@placement(parent).first_edge) }
  fault
}

pub spec fn Nesting.needs_no_reversing(self, ring: Size, tidied: TidiedRing) -> Bool {
  :outlined(_, twice_area) = tidied else return true
  runs_right_way(@placements[ring], twice_area.value())
}

pub fn Nesting.direction_fault(self, ring: Size, tidied: TidiedRing) -> Fault? {
  claim (result is none) == @needs_no_reversing(ring, tidied)
  claim if result is some(fault) { fault.kind is :wrong_direction and @has_edges_of(fault) }

  placement = try @placements[ring]
  :outlined(_, twice_area) = tidied else return none
  if placement.is_backward(twice_area) { placement.fault(:wrong_direction) } else { none }
}

// A fault in a whole ring is at its leftmost corner.
fn Placement.fault(self, kind: Kind) -> Fault {
  Fault { kind, location: :point(@first_edge.segment.forward().from), edges: [@first_edge] }
}
