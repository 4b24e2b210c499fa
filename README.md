# polycheck

Checks polygons for broken rings, stray holes and pinched interiors. It names the exact spot of each
fault, gives exact areas, and writes a copy with the harmless faults repaired.

Build it with `stet build`, which writes tmp/main. Here that program is called `polycheck`.

## Running it
Put this in fields.txt:

    shape farm
      ring 0 0, 10 0, 10 10, 0 10, 0 0
      ring 2 2, 2 5, 5 2, 2 2
    shape barn
      ring 0 0, 9 0, 4 0, 0 4, 0 0
    shape bow tie
      ring 0 0, 5 5, 5 0, 0 5, 0 0

Then `polycheck fields.txt --repaired fixed.txt --areas areas.csv` prints:

    farm (line 1): sound, area 95.5
      ring 1: shell, area 100
      ring 2: hole in ring 1, area 4.5
    barn (line 4): repairable, area 8
      ring 1: shell, area 8
      harmless: spike at (9 0)
        ring 1 (line 5), corners 1-2: (0 0) to (9 0)
        ring 1 (line 5), corners 2-3: (9 0) to (4 0)
    bow tie (line 6): rejected
      fatal: self-crossing at (5/2 5/2)
        ring 1 (line 7), corners 1-2: (0 0) to (5 5)
        ring 1 (line 7), corners 3-4: (5 0) to (0 5)
      other faults may show once these are mended
    3 shapes: 1 sound, 1 repairable, 1 rejected

Any option may be left out.
- `--repaired` writes the same lines, with the faulty rings rewritten. Rejected shapes and collapsed
  rings are turned into comments.
- `--areas` writes the columns `shape,line,area,twice_area` for each shape that wasn't rejected.
- `--faults` writes the faults as a table that a map can plot (see below).
- `--max-tangles N` lists up to N of each shape's tangles (see below), in place of 100. N is a whole
  number from 1 up that fits in 64 bits with a sign.
- `--geojson` reads and writes GeoJSON in place of lines, and `--decimals N` lets its corners have
  up to N decimal places (see below).

| Exit code | Meaning |
|-|-|
| 0 | Every shape is sound, or is sound in the repaired copy |
| 1 | A shape was rejected, or there are harmless faults and no copy was asked for |
| 2 | The command line or the file is wrong |
| 3 | An output couldn't be written |

## The file
It's UTF-8 text. `shape NAME` begins a shape, and each `ring` line below it lists corners as `x y`,
ending with the first again. Corners are whole numbers of up to 64 bits, and y grows upward. Blank
lines and lines that begin with `#` are skipped. A line may end in LF, CR LF or CR.

To bring a rejected shape back in the copy, take `# rejected:` off its `shape` line as well as its
rings. If the nearest `shape` line above a ring still has that mark, however it's indented, the run
ends with 2 and writes nothing.

A file that's cut short between lines can't be told from a whole one. The rings after the cut are
lost with no warning, so an area may be wrong. A cut within a ring's line is noticed, unless what's
left of the ring happens to be closed.

A ring inside an odd number of others is a hole, and any other is a shell, so a shape may have
several shells, and islands in its holes. If your source says which a ring is, write `shell` or
`hole` in place of `ring`, and that's checked.

Each label is judged by the ring directly around it, which counts as what its own label says. Without
a label, a ring counts as a hole if the ring directly around it counts as a shell, and otherwise as a
shell.

## GeoJSON
With `--geojson`, the file is a FeatureCollection, and so is the repaired copy:

    polycheck map.geojson --geojson --decimals 7 --repaired fixed.geojson

Features are numbered from 1, and each Polygon or MultiPolygon is one shape. It's named by its `name`
property if that's a nonempty string, else by its `id`, else `unnamed`. A feature whose geometry is
null, points or lines is skipped, and the summary then ends like `; 2 skipped`.

Rings are numbered through the whole shape. Each polygon's first ring is labeled a shell, and the
others holes. The report says `(feature 3)` and `ring 4 (polygon 2)` where it would give a line, and
each table's `line` column is `feature`.

`--decimals N` puts corners on a grid of N decimal places, from 0, the default, to 18. Numbers are
read exactly, and each x and y must be a whole number of grid steps that fits in 64 bits with a sign.
Heights play no part in the checks. **Areas count the grid's squares,** so with `--decimals 2` a
square of side 1 has the area 10000. Spots and edges are in the file's units: a plain decimal on the
grid, and otherwise a fraction, as in `(0.05 1/40)`.

The copy keeps every byte, apart from these:
- A rewritten ring is made of its own positions, each spelled as it was, and ends with its first.
- A collapsed ring is removed, and so is a polygon that this leaves empty.
- A rejected feature's `geometry` becomes null, and the old one goes into its `rejected_geometry`,
  replacing any that it had.

These end the run with 2 before anything is written, and the message names the feature at fault:
- broken JSON, or anything but a FeatureCollection of Features
- a member that the program needs, given twice in one object
- a GeometryCollection, or an unknown geometry type
- a shape whose coordinates are nested wrongly, or a ring with no positions
- a corner that's off the grid or out of range

50,000 features of 20 corners each take about 3 seconds and 210 MB.

## The faults
| Fault | What it is | Repair |
|-|-|-|
| repeated corner | The same corner twice in a row | One is dropped |
| spike | The ring goes out and straight back, with no width | It's cut off |
| collapsed ring | Nothing is left of it without its spikes | It's dropped |
| wrong direction | A shell runs clockwise, or a hole counterclockwise | It's reversed |
| open ring | It doesn't end where it starts, or lists only one corner | Rejected |
| self-crossing, rings cross | Edges cross, or pass through each other at a corner | Rejected |
| ring touches itself | It meets itself at a point, without crossing | Rejected |
| edges overlap | Two edges share a stretch | Rejected |
| stray hole | A `hole` isn't directly in a shell, or in GeoJSON, in its own polygon's | Rejected |
| shell inside a shell | A `shell` is directly in a shell | Rejected |
| holes cut the shape apart | Rings that touch fence some of a shell's ground off | Rejected |
| no ring encloses any ground | The shape has no rings, or only collapsed ones | Rejected |

Different rings may otherwise touch at points.

When a ring goes from a corner to one spot and straight back, only that trip goes, even along the
ring's own edge, and the corner's first listing stays. All such trips go first, with any that this
uncovers. Any other doubling back has one rule: going around from the ring's start, each corner
where it turns straight back is dropped, until there's none. So `0 0, 4 0, 7 0, 1 0, 9 0` becomes `0
0, 1 0, 9 0`. The report has a spike wherever the written ring turns straight back, even at a corner
that stays.

Self-crossings, rings that cross, rings that touch themselves and overlaps are called tangles. A
ring of 3,000 corners in the wrong order can have a million, so only a shape's first 100 are listed,
from left to right. If it has more, its entry ends with `more tangles not listed (see
--max-tangles)`. Other faults don't count toward the limit.

Some faults hide others. An open ring is only reported as open. Labels, directions and cuts aren't
checked while a shape has an open ring or a tangle, and nor are directions and cuts while it has a
stray hole or a shell inside a shell. Such a shape's entry ends with `other faults may show once
these are mended`, unless it already says that there are more tangles.

A million corners take about 2 seconds and 300 to 550 MB, however tangled they are. 100,000 rings
that touch at one point take under a second. With a high limit, a million crossings take about
7 seconds and 600 MB to list.

## The table of faults
`polycheck fields.txt --faults faults.csv` writes a row for each fault in the report, in the same
order, and replaces any file of that name:

    shape,line,severity,fault,x,y,spot
    barn,4,harmless,spike,9,0,at (9 0)
    bow tie,6,fatal,self-crossing,3,3,at (5/2 5/2)
    bow tie,6,,other faults may show once these are mended,,,

`severity`, `fault` and `spot` are the report's words, so the spot is exact. `x` and `y` place a
marker there, or at the first of its two ends. Each is taken to the nearest grid step, with a tie
going to the greater number, and is a plain decimal in the file's units. A fault with no spot leaves
the last three columns empty.

If a shape's entry says that other faults may show, or that it has more tangles, so does its last
row, with no severity or marker:

    star,1,,more tangles not listed (see --max-tangles),,,

A million crossings take about 4 seconds longer with the table.

## What's proved
These hold for every input, unless the program stops with a panic. Apart from those under Files,
they're about a shape after it has been read, and about its faults, rings and areas before they're
written out. The report's words, the tables, the copy and the exit code are only tested.

Two searches are only tested as well: finding every crossing, overlap and cut, and finding which
ring is around which. So it isn't proved that an accepted shape is free of those faults, or that its
shells, holes and area are the true ones. The rules below go by what those searches found.

**Repairs**
- A repair never changes a shape's ground, which is the spots that are inside an odd number of its
  rings. Each repaired ring is closed, and goes around every spot as often as the original did,
  apart from its direction.
- A repair never moves a corner or makes a new one. If a ring lists a corner twice, which listing is
  kept, and so which height, is only tested.
- If a ring would need no repair but for one trip from a corner to a spot and straight back, its
  repair is exactly the ring without that trip. Where the ring starts at the trip's tip, that's only
  tested.
- A repaired ring has no spike or repeated corner, and runs the right way for a shell or a hole. A
  ring that's already like that is kept as it is. So a second repair changes no ring, if it accepts
  the shape and finds the same shells and holes.
- An accepted shape has no faults exactly when none of its rings was changed or has collapsed.

**Areas**
- A shape's area is that of its repaired shells, less that of its holes. Each is worked out by the
  shoelace formula with no rounding, so twice the area is a whole number.
- In an accepted shape, a ring is a hole exactly when the ring around it is a shell. Each ring
  that's labeled a shell or a hole is one, unless it has collapsed.
- In an accepted GeoJSON shape, the ring around a hole is its own polygon's shell, and hasn't
  collapsed.

**Rejections**
- A shape is rejected exactly when a fatal fault was found. It always is if a ring is open, or lists
  only one corner.
- A shape is accepted if its rings are closed and have no labels, at least one hasn't collapsed, and
  none meets itself or another once its spikes and repeated corners are out. That a good shape is
  accepted when its rings touch or have labels is only tested. **That includes all of GeoJSON,**
  where every ring has a label.
- No more tangles are listed than the limit. A shape is said to have more only if it's rejected and
  just that many are listed. That it really has more, and is said to whenever it does, is only
  tested.

**Spots**
- Every fault but "no ring encloses any ground" names an edge. A named edge's ends are the corners
  with those numbers in the file.
- A fault at a point is on every edge that it names, except that a stray hole or a shell inside a
  shell also names an edge of the ring around it. A crossing away from any corner is the one spot
  that its two edges share, and an overlap's stretch is exactly what its two edges share.
- Every fault that has a spot gets a marker, at that spot or at the first of its two ends. Only a
  crossing away from any corner is rounded. Its marker is within half a grid step in x and in y,
  with a tie going to the greater number, and neither x nor y is beyond the ends of an edge that
  crosses there.

**Files**
- The copy and the tables are saved only after the system has said that their paths don't lead to
  the input, and the program saves no other file. That doesn't cover the report, which goes wherever
  the shell sends it.
- A GeoJSON x or y is never rounded: if it's accepted, it has exactly the value that Stet's JSON
  library defines for it. Finding the number in the file, and that every number on the grid and in
  range is accepted, are only tested.

## What's checked as it runs
The search for where edges meet, called the sweep, isn't proved. The proofs above rely on it for
three things, which are checked on every run. If one were false, the program would stop with a panic
before writing anything.
- Where it says that edges meet, other than just a corner's own two, the spot is on each of them, or
  for a crossing, on each one's line.
- No edge is compared with itself.
- In an accepted shape, every ring that hasn't collapsed was given a role.

## What's only tested
- That every fault is found, and is of the right kind, that a pinch really cuts the shape, and which
  ring is around which. 8,500 random shapes on a small grid, many with several faults, are compared
  with a separate, plain model: the whole list of faults, each with its spot and its edges there,
  and each ring's role and area. 1,200 more are turned and stretched to the ends of the range, and
  the sweep is compared with a search that tries every pair.
- Which labels are blamed in a rejected shape. 900 of those random shapes are nested rings with any
  labels, or in any polygons.
- Which listings stay when a trip is taken out, and that only the trip goes when the ring starts at
  its tip. 100 random rings each get a trip from every corner to every spot of a grid.
- That the tangles listed are the first, that a list is complete or says that it isn't, and that the
  limit changes no verdict, area, copy, table of areas or exit code. 300 random shapes are run with
  13 limits and compared with their full reports. Eight kinds of badly tangled shape, each of about
  100,000 corners, are timed.
- That an entry says when its faults may hide others. Nine kinds of fault are each planted in 100
  random shapes, whose entries have to name the fault or say that they're incomplete.
- Reading the file, and writing the report, the tables and the copy. So it's tested that the written
  copy has the same ground, that no shape goes missing from it, and that repairing a whole repaired
  file changes nothing. 150 random files that mix sound, repairable and rejected shapes are run, and
  their reports, copies, tables and exit codes have to match exactly.
- That a ring under a shape that's marked rejected never joins another shape. 1,000 copies get some
  of their lines back, and each ring has to be in the shape that it came from, or be refused.
- Reading GeoJSON, and writing its report, tables and copy. So it's tested that the copy is valid
  JSON, keeps every other byte, holds only sound shapes and isn't changed by a second repair, and
  that the report rounds no corner. 200 random files, with mixed spacing, spelling and order, have to
  get their exact copies, and the reports that their rings get in the line format. 1,000 random
  shapes, some with holes in the wrong polygon, are compared with the model. 30,000 damaged texts
  have to be accepted just when Stet's JSON library accepts them.
- That the table of faults has every fault in the report, in order, with its exact spot and its
  marker, and says when a list may be incomplete. For those 350 random files, and at each of the 13
  limits, it has to match a table that's worked out separately from the report's words.
- That a link to the input counts as the input, and that a crash leaves the old copy or the new one.
