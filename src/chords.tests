import random
import ./helpers { high_limit, point }

test "places go counterclockwise, and ends in one direction share one" {
  paths = [("1 9", "3 0"), ("0 1", "2 2"), ("1 -4", "7 7"), ("1 2", "1 0")]
  expect chords_around(point("1 1"), paths.map(((from, to)) => (point(from), point(to)))) == [
    Chord { low: 0, high: 2 },
    Chord { low: 1, high: 3 },
    Chord { low: 1, high: 4 },
    Chord { low: 2, high: 4 },
  ]
}

fn every_pair_where(chords: [Chord], is_wanted: fn(Chord, Chord) -> Bool) -> List<(Size, Size)> {
  var pairs = List<(Size, Size)>()
  for first, a in chords {
    for second, b in chords {
      if first < second and is_wanted(a, b) { pairs.push((first, second)) }
    }
  }

  pairs
}

// A search finds all of the pairs, or else just one more than there's room for.
fn expect_some_of(found: [(Size, Size)], all: [(Size, Size)], room: Int) {
  expect found.sorted() == all.filter(pair => found.has(pair))
  expect found.size == if all.size > room { room + 1 } else { all.size }
}

// With few places, many chords share one end or both.
test "the pairs are those that trying every pair finds" {
  places = each(1, 3, 6, 40)
  var rng = random.new(places)
  for round in 0..200 {
    chords = List.filled_by(round % 25, _ => {
      low = rng.below(places)
      Chord { low, high: low + 1 + rng.below(places - low) }
    })

    crossing = every_pair_where(chords, (a, b) => {
      a.low < b.low < a.high < b.high or b.low < a.low < b.high < a.high
    })

    separate = every_pair_where(chords, (a, b) => Set.of([a.low, a.high, b.low, b.high]).size == 4)
    indexes: List<Size> = List.filled_by(chords.size, index => index)
    for room in [0, 1, 7, high_limit] {
      expect_some_of(crossing_pairs(chords, room), crossing, room)
      expect_some_of(separate_pairs(chords, indexes, room), separate, room)
    }
  }
}
