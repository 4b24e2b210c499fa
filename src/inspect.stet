// Finds a shape's faults.
import ./contacts { contact_faults }
import ./faults { Edge, Fault }
import ./rings { check_ring }
import ./shapes { Shape }
import ./sweep { sweep }
import ./tidy { Outline }

pub type Verdict = sound | repairable | rejected

pub data Inspection { faults: List<Fault> }

pub fn Inspection.verdict(self) -> Verdict {
  if needs_guesswork(@faults) {
    :rejected
  } else if @faults.is_empty() {
    :sound
  } else {
    :repairable
  }
}

fn needs_guesswork(faults: [Fault]) -> Bool { faults.any(fault => not fault.kind.is_harmless) }

pub fn inspect(shape: Shape) -> Inspection {
  var faults = List<Fault>(), outlines = List<Outline>()
  for index, ring in shape.rings {
    // An open ring takes no part in the later checks.
    outlines.push(check_ring(index, ring.points, edit faults)
      else Outline { points: [], numbers: [] })
  }

  var edges = List<Edge>()
  for index, outline in outlines { edges.append(outline.edges(index)) }
  sweep(edges.map(edge => edge.segment), stop => faults.append(contact_faults(edges, stop)))

  if not needs_guesswork(faults) and edges.is_empty() {
    faults.push(Fault { kind: :empty_shape, location: :whole_shape, edges: [] })
  }

  Inspection { faults }
}
