# Notes

## Open questions about the spec
None.

## Rules that must always hold
1. A repair never changes which ground a shape encloses. A ring that's sound but for one trip to a
   spot and straight back is repaired to exactly the ring without that trip.
2. A shape that would need guesswork, such as one with a ring of one listed corner, is rejected. It
   gets no area, and its offending edges are named, whatever the limit on tangles.
3. Every area is exact, and twice it is a whole number. No corner is ever rounded, in the checks, the
   report or the copy.
4. Every shape left in a repaired file is sound, and repairing that file changes nothing.
5. A fault is given at its exact spot, in both the report and the table of faults, and a sound shape
   is never said to have one. A marker is within half a grid step of its point, in x and in y.
6. A list of faults is either complete or says that it isn't. The limit on tangles never changes a
   verdict, an area, the copy, the table of areas or the exit code.
7. The input file is never written over.
8. No shape goes missing from the copy, and a ring under a shape that's marked rejected never becomes
   part of another shape. A GeoJSON copy is valid JSON, with every feature in its place and its
   properties untouched.
9. A feature gets the verdict, faults and area that its labeled rings get in the line format, counted
   in grid steps, unless a hole lies in another polygon's shell.

## Other rules

### Faults and repairs
- Each label is judged by the ring directly around it, which counts as what its own label says.
  Without a label, a ring counts as a hole if the ring directly around it counts as a shell, and
  otherwise as a shell. A ring's direction never decides its role.
- An open ring is only reported as open. Labels, directions and cuts aren't checked while a shape has
  an open ring or a tangle, and nor are directions and cuts while it has a wrong label.
- Trips from a corner to one spot and straight back go first, even along the ring's own edge, with
  any that this uncovers. Then, going around from the ring's start, each corner where it turns
  straight back is dropped, until there's none. So `0 0, 4 0, 7 0, 1 0, 9 0` becomes `0 0, 1 0, 9 0`.
- A corner in the middle of a straight edge isn't a fault, and is kept.
- Spikes are cut off before edges are compared, so a spike that crosses something is still harmless.
- Where a ring lists a corner twice in a row, or comes back to it from a trip, the first listing is
  kept, with any height. In `a, b, a, b`, either could be the tip, so the first listing of each stays.
- A ring that's only turned around starts where it did.
- A ring that lists a single spot twice or more is collapsed. A collapsed ring is dropped whatever its
  label and wherever it lies, and its spikes and repeats aren't reported.

### The report
- Names needn't differ. The line's or feature's number tells shapes apart, and is the same in the
  repaired copy.
- The report shows a name's control characters as U+FFFD. The tables and the copy keep names exactly.
- An edge is named by its corners' numbers in the file. They aren't neighbors if a spike or a
  repeated corner lay between them.
- A ring of one listed corner is an `open ring at` that corner, and names corners 1-1.
- A spike is reported once, at its tip, wherever the written ring turns straight back, even at a
  corner that stays.
- A fault in a whole ring's role or direction is reported at its leftmost corner, the lowest if
  there are several. A wrong label also names the leftmost edge of the ring around it, if there is
  one. A cut is reported at each of its pinch points.
- An overlap takes its place among the tangles by its left end. Where the limit falls among several
  that begin at one spot, any of those may be listed, but they're the same on every run. Tangles that
  aren't listed cost no time or memory.
- Two passes through a point that share a stretch from there are reported only as an overlap.
- A list that the limit cut short ends with `more tangles not listed (see --max-tangles)`, in place
  of `other faults may show once these are mended`. Only tangles count toward the limit.
- In the table of faults, either of those is a row with no severity. Such a row, and a fault with no
  spot, leave the last three columns empty.
- Areas and crossing points have no limit on their size.

### Files and options
- Input that's refused, such as a line with a fractional corner, ends the run with 2 before anything
  is written.
- A line may end in LF, CR LF or CR, and keeps its ending and its indent in the copy.
- A marked `shape` line is `# rejected:`, spelled just so, and then the word `shape`, with any blanks
  before either.
- A file in either format is UTF-8. A byte-order mark at its start is allowed, and is kept in the copy.
- `--max-tangles` takes a whole number from 1 up that fits in 64 bits with a sign.
- If an option is given twice, only the last counts.
- An output that names the input, or another output, ends the run with 2. The copy is written first,
  then the areas, then the faults. If two name one new file, the earlier has been written by then.
- If the shell sends the report to a file that an option also names, that output replaces the report.

### GeoJSON
- A feature needs its `type` and its `geometry`, even if that's null. Its `properties` may be missing.
- A file is refused for broken JSON, anything but a FeatureCollection of Features, a
  GeometryCollection, an unknown geometry type, wrongly nested coordinates or a ring with no
  positions. A refusal names the feature at fault.
- A shape is named by its `name` property if that's a nonempty string, else by its `id`, else
  `unnamed`. An `id` counts if it's a string, even an empty one, or a number, which is shown as it's
  spelled. In a name, an escape for half a surrogate pair is read as U+FFFD.
- Features are numbered from 1, and rings through the whole shape. Each table's `line` column is
  `feature`. If features were skipped, the summary ends like `; 2 skipped`.
- A number in a spot, an edge or a marker is a plain decimal if it's on the grid, and otherwise a
  fraction, as in `(0.05 1/40)`.
- The members that mustn't be given twice are each `type`, `features` and `geometry`, and in a shape,
  `coordinates`, `properties`, `name`, `id` and `rejected_geometry`. Names are compared once their
  escapes are decoded.
- A position is two or more numbers, and nothing else.
- The coordinates of points and lines aren't checked. They only have to be valid JSON.
- A `bbox` is kept as it was, so after a repair it may be larger than the shape.
- A polygon that has no rings to begin with takes a number, isn't a fault, and stays in the copy.
- A hole whose own shell has collapsed is always stray, unless it has collapsed too.
- A rewritten ring is made of its own positions, each spelled as it was, and ends with its first. It
  keeps the spacing between as many positions as it still has.
- A polygon is removed if all its rings have collapsed. Whatever is removed takes one comma with it,
  and the spacing around that.
- A new `rejected_geometry` comes straight after `geometry`. A feature that isn't rejected keeps any
  that it has.
