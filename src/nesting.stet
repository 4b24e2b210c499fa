// Works out which rings are shells and which are holes, from what lies just below each ring when
// the sweep first meets it. The answers only mean something if no edges cross or overlap.
import big { Integer }
import ./faults { Edge, Fault, Kind }
import ./shapes { Ring, Role }
import ./sweep { Stop }

pub data Placement {
  parent: Size?,  // the innermost ring around this one
  role: Role,
  first_edge: Edge,  // the lower of the two at its leftmost corner
}

// Each ring has a placement once the sweep has met it, so a ring with no edges has none.
pub type Nesting { pub readonly placements: List<Placement?> }
  claim roles_alternate(@placements)

// A ring is a hole if the ring around it is a shell, and otherwise it's a shell.
pub spec fn roles_alternate(placements: [Placement?]) -> Bool {
  every found in placements {
    if found is some(placement) {
      if placement.parent is some(parent) {
        parent < placements.size
          and placements[parent] is some(around)
          and around.role != placement.role
      } else {
        placement.role is :shell
      }
    }
  }
}

pub spec fn Nesting.is_among(self, edges: [Edge]) -> Bool {
  every found in @placements {
    if found is some(placement) { edges.has(placement.first_edge) }
  }
}

pub fn Nesting.new(ring_count: Size) -> Nesting {
  Nesting { placements: List.filled_by(ring_count, _ => none) }
}

pub fn Nesting.visit(edit self, edges: [Edge], stop: Stop) {
  claim if (old self).is_among(edges) { @is_among(edges) }

  for at, id in stop.leaving {
    edge = edges[id]
    if @placements[edge.ring] is not none { continue }

    below: Size? = if at > 0 { stop.leaving[at - 1] } else { stop.below }
    parent = if below is some(other) { @ring_above(edges[other]) } else { none }
    role: Role = if parent is some(ring) and @placement(ring).role is :shell {
      :hole
    } else {
      :shell
    }

    @placements[edge.ring] = Placement { parent, role, first_edge: edge }
  }
}

// Returns the ring if it's a shell, or else the shell that it's a hole in.
pub fn Nesting.shell_of(self, ring: Size) -> Size {
  placement = @placement(ring)
  if placement.role is :shell { return ring }
  placement.parent else panic("a hole is inside a shell")
}

fn Nesting.placement(self, ring: Size) -> Placement {
  @placements[ring] else panic("the sweep has met this ring")
}

// Returns the innermost ring around the ground that's just above an edge. A ring's inside is above
// its first edge, and so is above all of its edges that run the same way as that one.
fn Nesting.ring_above(self, edge: Edge) -> Size? {
  placement = @placement(edge.ring)
  if runs_forward(edge) == runs_forward(placement.first_edge) {
    edge.ring
  } else {
    placement.parent
  }
}

fn runs_forward(edge: Edge) -> Bool { edge.segment.from < edge.segment.to }

// A shell should run counterclockwise, and a hole clockwise.
pub spec fn runs_right_way(placement: Placement?, twice_area: Int) -> Bool {
  found = placement else return true
  if found.role is :shell { twice_area >= 0 } else { twice_area <= 0 }
}

pub spec fn is_as_labeled(placement: Placement?, label: Role?) -> Bool {
  placement is none or label is none or label == placement?.role
}

// The ring is one of a polygon's holes, but lies directly in the shell of another polygon.
pub fn is_in_other_shell(placement: Placement?, ring: Ring, rings: [Ring]) -> Bool {
  parent = placement?.parent else return false
  ring.origin.unit is :polygon
    and ring.label == :hole
    and rings[parent].label == :shell
    and rings[parent].origin != ring.origin
}

// The ring lies where its label and its polygon say that it should.
pub spec fn Nesting.is_as_stated(self, ring: Size, rings: [Ring]) -> Bool {
  is_as_labeled(@placements[ring], rings[ring].label)
    and not is_in_other_shell(@placements[ring], rings[ring], rings)
}

pub fn Placement.is_backward(self, twice_area: Integer) -> Bool {
  twice_area.sign() == if @role is :shell { -1 } else { 1 }
}

// Compares a ring's place with its label and its polygon, and if those agree, with its direction.
pub fn Nesting.role_fault(self, ring: Size, rings: [Ring], twice_area: Integer) -> Fault? {
  proved require rings.size == @placements.size
  claim (result is none)
    == (@is_as_stated(ring, rings) and runs_right_way(@placements[ring], twice_area.value()))
  claim if result is some(fault) {
    fault.kind.is_harmless == @is_as_stated(ring, rings) and not fault.kind.is_tangle()
  }

  claim if result is some(fault) {
    fault.is_at_its_spot() and every edge in fault.edges {
      any found in @placements { found?.first_edge == edge }
    }
  }

  placement = try @placements[ring]
  corner = placement.first_edge.segment.forward().from
  var edges: List<Edge> = [placement.first_edge]
  if rings[ring].label is some(stated)
      and (stated != placement.role or is_in_other_shell(placement, rings[ring], rings)) {
    if placement.parent is some(parent) { edges.push(@placement(parent).first_edge) }
    kind: Kind = if stated is :hole { :stray_hole } else { :nested_shell }
    return Fault { kind, location: :point(corner), edges }
  }

  if not placement.is_backward(twice_area) { return none }
  Fault { kind: :wrong_direction, location: :point(corner), edges }
}
