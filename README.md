# polycheck

polycheck checks imported polygons before they can break later calculations. It finds broken rings,
stray holes and pinched interiors, and names the exact spot of each fault. It gives exact areas, and
writes a copy with the harmless faults repaired. A shape that would need guesswork is rejected.

## A first run
Build the program with `stet build`, which writes tmp/main. Put this in fields.txt:

    shape farm
      ring 0 0, 10 0, 10 10, 0 10, 0 0
      ring 2 2, 2 5, 5 2, 2 2
    shape barn
      ring 0 0, 9 0, 4 0, 0 4, 0 0
    shape bow tie
      ring 0 0, 5 5, 5 0, 0 5, 0 0

Then run:

    tmp/main fields.txt --repaired fixed.txt --areas areas.csv --faults faults.csv

It prints this report:

    farm (line 1): sound, area 95.5
      ring 1: shell, area 100
      ring 2: hole in ring 1, area 4.5
    barn (line 4): repairable, area 8
      ring 1: shell, area 8
      harmless: spike at (9 0)
        ring 1 (line 5), corners 1-2: (0 0) to (9 0)
        ring 1 (line 5), corners 2-3: (9 0) to (4 0)
    bow tie (line 6): rejected
      fatal: self-crossing at (5/2 5/2)
        ring 1 (line 7), corners 1-2: (0 0) to (5 5)
        ring 1 (line 7), corners 3-4: (5 0) to (0 5)
      other faults may show once these are mended
    3 shapes: 1 sound, 1 repairable, 1 rejected

Each option writes a file, replacing any of that name, and may be left out. The copy, fixed.txt, has
the faulty rings rewritten. Rejected shapes and collapsed rings are turned into comments:

    shape farm
      ring 0 0, 10 0, 10 10, 0 10, 0 0
      ring 2 2, 2 5, 5 2, 2 2
    shape barn
      ring 0 0, 4 0, 0 4, 0 0
    # rejected: shape bow tie
    # rejected:   ring 0 0, 5 5, 5 0, 0 5, 0 0

To bring a rejected shape back, mend it and take `# rejected:` off its `shape` line and its rings. A
file is refused if it has a ring under a `shape` line that's still marked.

areas.csv has a row for each shape that wasn't rejected:

    shape,line,area,twice_area
    farm,1,95.5,191
    barn,4,8,16

faults.csv has the report's faults, in order, for a map to plot. The `spot` is exact, while `x` and
`y` place a marker at the nearest point that a corner could have:

    shape,line,severity,fault,x,y,spot
    barn,4,harmless,spike,9,0,at (9 0)
    bow tie,6,fatal,self-crossing,3,3,at (5/2 5/2)
    bow tie,6,,other faults may show once these are mended,,,

| Exit code | Meaning |
|-|-|
| 0 | Every shape is sound, or is sound in the repaired copy. |
| 1 | A shape was rejected, or there are harmless faults and no copy was asked for. |
| 2 | The command line or the file is wrong. |
| 3 | An output couldn't be written. |

## The line format
`shape NAME` begins a shape, and each `ring` line below it lists corners as `x y`, ending with the
first again. Corners are whole numbers that fit in 64 bits with a sign, and y grows upward. Blank
lines and lines that begin with `#` are skipped.

A ring inside an odd number of others is a hole, and any other is a shell. So a shape may have
several shells, and islands in its holes. Its ground is what lies inside an odd number of its rings.
If your source says which a ring is, label it `shell` or `hole` in place of `ring`, and that's checked.

## GeoJSON
With `--geojson`, the file and its copy are FeatureCollections. Put this in map.geojson:

    {"type": "FeatureCollection", "features": [
      {"type": "Feature", "properties": {"name": "yard"}, "geometry":
        {"type": "Polygon", "coordinates": [[[0, 0], [0, 0.3], [0.4, 0], [0, 0]]]}}
    ]}

Then run:

    tmp/main map.geojson --geojson --decimals 1 --repaired fixed.geojson

It turns the ring around in the copy, and prints:

    yard (feature 1): repairable, area 6
      ring 1: shell, area 6
      harmless: wrong direction at (0 0)
        ring 1 (polygon 1), corners 3-4: (0.4 0) to (0 0)
    1 shape: 0 sound, 1 repairable, 0 rejected

`--decimals N` sets a grid of N decimal places, from 0, the default, to 18. The file is refused unless
each x and y is a whole number of grid steps that fits in 64 bits with a sign. Spots are in the file's
units, but **areas count the grid's squares,** which is why the yard's is 6 and not 0.06.

Each Polygon or MultiPolygon is one shape. A polygon's first ring is labeled a shell, and the others
holes. A feature whose geometry is null, points or lines is skipped, and heights aren't checked.

In the copy, faulty rings are rewritten or removed. A rejected feature's `geometry` becomes null, and
the old one goes into its `rejected_geometry`, replacing any that it had. Every other byte is kept.

## The faults
| Fault | What it is | What happens |
|-|-|-|
| repeated corner | A corner comes twice in a row. | One is dropped. |
| spike | The ring goes out and straight back, with no width. | It's cut off. |
| collapsed ring | Nothing is left of it without its spikes. | It's dropped. |
| wrong direction | A shell runs clockwise, or a hole counterclockwise. | It's reversed. |

Those four are harmless. Any of these rejects the shape:

| Fault | What it is |
|-|-|
| open ring | It doesn't end where it starts, or lists only one corner. |
| self-crossing, rings cross | Edges cross, or pass through each other at a corner. |
| ring touches itself | It meets itself at a point, without crossing. |
| edges overlap | Two edges share a stretch. |
| stray hole | A `hole` isn't directly in a shell, or in GeoJSON, in its own polygon's. |
| shell inside a shell | A `shell` is directly in a shell. |
| holes cut the shape apart | Rings that touch fence some of a shell's ground off. |
| no ring encloses any ground | The shape has no rings, or only collapsed ones. |

Different rings may otherwise touch at points.

Crossings, self-touches and overlaps are called tangles. Only a shape's first 100 are listed, from
left to right, and `--max-tangles N` changes that. An open ring, a tangle or a wrong label can also
hide other faults. Whenever a list may be incomplete, its last line says so.

## Limits
- Shapes lie on a plane, so one across the 180th meridian gets the wrong area and may be reversed.
- No `--decimals` fits a file with both 0.30000000000000004 and 100. The first needs 17 places, and
  with those the second is out of range.
- Checking a repaired copy ends with 0, even if shapes were rejected from it.
- The tables keep names exactly, so a spreadsheet may run one that begins with `=` as a formula.
- A file that's cut short between lines, or where a ring happens to be closed, looks whole. The rings
  after the cut are lost with no warning, so an area may be wrong.
- One shape of a million corners takes about 2 seconds and 300 to 550 MB, and 50,000 features of 20
  corners take about 3 seconds. The limit on tangles is per shape, so a file of many tangled shapes
  takes longer: 50,000 rings of 20 random corners take 6 to 10 seconds, and larger numbers take more.
  With a high limit, listing a million crossings takes about 7 seconds, or 11 with `--faults`.

## What's proved
These hold for every input, unless the program stops with a panic. Apart from the last two, they're
about a shape after it's read and before it's written out. They go by the tangles, cuts and nesting
that were found, and those searches aren't proved (see the next section).

- A repair never changes a shape's ground, moves a corner or makes a new one.
- A repaired ring is closed, has no spike or repeated corner, and runs the right way. A ring that's
  already like that is kept as it is, and an accepted shape is sound exactly when all its rings are kept.
- If a ring's only fault is one trip from a corner to a spot and straight back, it loses just that
  trip, provided that it doesn't start at the trip's tip.
- A shape's area is that of its repaired shells less that of its holes, with no rounding, so twice
  the area is a whole number.
- In an accepted shape, a ring that stays is a hole exactly when the ring around it is a shell, and it
  agrees with its label. In GeoJSON, a hole is directly in its own polygon's shell.
- A shape is rejected exactly when a fatal fault was found, and always if a ring is open.
- A shape is accepted if its rings are closed and have no labels, at least one hasn't collapsed, and
  none meets itself or another once its spikes and repeated corners are out.
- No more tangles are listed than the limit, and only a rejected shape that has reached it is said to
  have more.
- Every fault but "no ring encloses any ground" names edges by their true corner numbers, and its spot
  is on them. A wrong label may also name an edge of the ring around it, and an open ring's spot is
  the gap between its ends. A crossing between corners, or an overlap, is just what two edges share.
- A marker is at its fault's spot, or at the first of its two ends. Only a crossing is rounded, to the
  nearest grid step, with a tie going to the greater number, and never beyond the ends of its edges.
- The copy and the tables are saved only after the system has said that their paths don't lead to the
  input, and no other file is saved. The report goes wherever the shell sends it.
- A GeoJSON x or y that's accepted has exactly the value that Stet's JSON library defines for it.

The proofs rely on three things that are checked on every run, with a panic if one is false. Edges
that are said to meet pass through that spot, no edge is compared with itself, and each ring that
stays in an accepted shape was found to be a shell or a hole.

## What's only tested
- **Finding every tangle and cut, and which ring is around which.** So it isn't proved that an accepted
  shape is free of those faults, or that its shells, holes and area are the true ones. Over 9,000
  random shapes are compared with a separate, plain model, which also checks each fault's kind and
  which labels are blamed. 1,200 more are stretched to the ends of the range.
- **Accepting a good shape whose rings touch or have labels,** which includes all of GeoJSON. The same
  model checks that.
- **Reading both formats, and writing the report, the copy, the tables and the exit code.** 350 random
  files have to get exactly the expected outputs. Their copies have to keep every shape, be sound,
  and be unchanged by a second repair. 30,000 damaged texts are compared with Stet's JSON library.
- **Listing the first tangles, and saying when a list may be incomplete.** 300 random shapes are run
  with 13 limits, which mustn't change anything else. Nine kinds of fault are planted in 100 more.
- **Which listing of a corner stays, and so which height, and a trip at a ring's start.** 100 random
  rings each get a trip from every corner to every spot of a grid.
- **Saving safely.** A link to the input has to count as the input, and a crash has to leave the old
  copy or the new one.

NOTES.md has the finer rules, and AGENTS.md has a map of the code.
