import random
import ./grid { Grid }
import ./helpers { segment }

fn place_text(place: Place) -> Text {
  match place {
    :corner(corner) => "{corner}"
    :crossing(spot) => Grid {}.crossing_text(spot)
  }
}

fn lies_on(point: Point, segment: Segment) -> Bool {
  side(segment.from, segment.to, point) is :on_line
    and segment.forward().from <= point <= segment.forward().to
}

// Tries every end against every segment, and every pair of segments.
fn stops_by_brute_force(segments: [Segment]) -> Map<Text, Set<Size>> {
  var stops = Map<Text, Set<Size>>()
  for id, segment in segments {
    for other in segments {
      for end in [other.from, other.to] {
        if lies_on(end, segment) { stops.get_or_insert("{end}", Set()).extend([id]) }
      }

      if meeting(segment, other) is :crossing {
        stops.get_or_insert(place_text(:crossing(crossing(segment, other))), Set()).extend([id])
      }
    }
  }

  stops
}

// A small grid makes many segments vertical, overlapping or through one spot. The widest step takes
// the grid to the ends of the range.
test "the sweep stops once at every end and crossing, with all the segments that are there" {
  reach = each(1, 2, 4, 50)
  step = each(1, Int.max_value() / reach)
  var rng = random.new(reach)
  for round in 0..100 {
    values = List.filled_by(4 * (round % 20), _ => (rng.below(2 * reach + 1) - reach) * step)
    segments = values.chunks(4)
      .map(v => Segment { from: Point { x: v[0], y: v[1] }, to: Point { x: v[2], y: v[3] } })
      .filter(segment => segment.from != segment.to)

    var stops = Map<Text, Set<Size>>()
    sweep(segments, block_size: 1, stop => {
      expect not stops.has(place_text(stop.place))
      stops[place_text(stop.place)] = Set.of(stop.through)
      true
    })

    expect stops == stops_by_brute_force(segments)
  }
}

test "the sweep ends when it's told to, at a corner or at a crossing" {
  segments = [segment("0 0, 4 4"), segment("0 4, 4 0")]
  count = each(1..=5)
  var places = List<Text>()
  sweep(segments, stop => {
    places.push(place_text(stop.place))
    places.size < count
  })

  expect places.join(", ") == ["0 0", "0 4", "2 2", "4 0", "4 4"][..count].join(", ")
}
