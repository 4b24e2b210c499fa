// Makes the repaired copy of a GeoJSON file, by replacing a few spans of its text.
import ./geojson { Collection, RingSpans, ShapeSpans }
import ./inspect { Inspection }
import ./repair { RepairedShape }
import ./spans { Span }

data Edit { span: Span, replacement: List<u8> }

// `collection` was read from `text`, and each of its shapes has its inspection.
pub fn repaired_copy(text: [u8], collection: Collection, inspections: [Inspection]) -> List<u8> {
  require inspections.size == collection.shapes.size

  var edits = List<Edit>()
  for index, spans in collection.spans {
    edits.append(match inspections[index].repaired {
      some(repaired) => repair_edits(text, spans, repaired)
      none => rejection_edits(text, spans)
    })
  }

  edits.sort_by(each => each.span.from)
  edited(text, edits)
}

// The edits are in order, and don't overlap.
fn edited(text: [u8], edits: [Edit]) -> List<u8> {
  var out = List<u8>(), done: Size = 0
  for each in edits {
    out.extend(text[done..each.span.from])
    out.extend(each.replacement)
    done = each.span.end
  }

  out.extend(text[done..])
  out
}

fn rejection_edits(text: [u8], spans: ShapeSpans) -> List<Edit> {
  geometry = spans.geometry.of(text)
  earlier = spans.rejected_geometry else {
    replacement = concat([`null, "rejected_geometry": `, geometry])
    return [Edit { span: spans.geometry, replacement }]
  }

  [
    Edit { span: spans.geometry, replacement: copy "null".bytes },
    Edit { span: earlier, replacement: geometry },
  ]
}

// A shape that's accepted keeps a ring, so a Polygon's one list of rings is never removed.
fn repair_edits(text: [u8], spans: ShapeSpans, repaired: RepairedShape) -> List<Edit> {
  var edits = List<Edit>(), is_emptied = List<Bool>(), first_ring: Size = 0
  for polygon in spans.polygons {
    rings = repaired.rings[first_ring..first_ring + polygon.rings.size]
    first_ring += rings.size

    is_emptied.push(not rings.is_empty() and rings.all(ring => ring is :dropped))
    if is_emptied.last() == true { continue }

    edits.append(removals(polygon.rings.map(ring => ring.whole), at => rings[at] is :dropped))
    for at, ring in rings {
      if ring is :rewritten(sound) {
        edits.append(ring_edits(text, polygon.rings[at], sound.outline.numbers))
      }
    }
  }

  edits + removals(spans.polygons.map(polygon => polygon.whole), at => is_emptied[at])
}

// Puts the positions that have these numbers in the ring's first places, and removes the others.
fn ring_edits(text: [u8], ring: RingSpans, numbers: [Size]) -> List<Edit> {
  moves = List.filled_by(numbers.size, at => {
    Edit { span: ring.positions[at], replacement: ring.positions[numbers[at] - 1].of(text) }
  })

  moves + removals(ring.positions, at => at >= numbers.size)
}

// Removes some of an array's items, but not all. Each takes the comma before it, or if no item is
// kept before it, the one after.
fn removals(items: [Span], is_removed: fn(Size) -> Bool) -> List<Edit> {
  var edits = List<Edit>(), has_kept_one = false
  for at, item in items {
    if not is_removed(at) {
      has_kept_one = true
    } else if has_kept_one {
      edits.push(Edit { span: Span { from: items[at - 1].end, end: item.end }, replacement: [] })
    } else {
      edits.push(Edit { span: Span { from: item.from, end: items[at + 1].from }, replacement: [] })
    }
  }

  edits
}
