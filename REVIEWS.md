# Reviews

## 2027-01-06, at e300013: no bug found

**What I tried,** with the built program:
- 20,000 random shapes, each as lines and as GeoJSON, against an exact judge that I wrote for the
  review. They had touching and nested rings, spikes, cuts, corners near the 64-bit limits, and 1, 7
  or 18 decimals. Verdicts, areas, crossing points and markers agreed, each table of faults matched
  its report, and a second repair changed nothing.
- 26 large or awkward files, such as 100,000 nested rings, 125,000 holes that touch, 500,000 shapes
  and properties nested a million deep. The slowest took 4.3 seconds, and the largest about 530 MB.
- Odd numbers (huge exponents, `-0`, the ends of the range), odd names, mixed line endings, a
  collection inside a feature's properties, and one collection after another.
- Outputs that are links to the input or to each other, pipes, a full disk for the report, and a
  file that's replaced during the run.

**For the owner to decide.** README.md or NOTES.md allows each of the first five, and the last comes
from the shell. So I don't count them as bugs, but they could hurt a user. The worst is first.

1. **A file in the line format that's cut short can give a wrong area, and end with 0.** This has
   the area 339.5:

       shape a
       ring 0 0, 20 0, 20 20, 0 20, 0 0
       ring 1 1, 1 12, 12 1, 1 1

   Without its last line, it's sound with the area 400. Cut after `ring 1 1, 1 1`, its hole is a
   harmless collapsed ring, and the area is 400 again. An empty file also ends with 0, and
   `--repaired` then empties an earlier copy. Should a file be able to mark its end, and should one
   with no shapes be refused?
2. **A tangle or an open ring hides other faults, and the list doesn't say so.**

       shape a
       shell 0 0, 5 5, 5 0, 0 5, 0 0
       hole 20 20, 20 25, 25 20, 20 20

   The report and the table have only the self-crossing. The stray hole at (20 20) shows once that's
   mended. NOTES.md allows this under "Other rules", but its rule 9 says that a list is complete or
   says that it isn't, and README.md says "Other faults are all listed". Should the shape's entry
   say that some checks were left out?
3. **The copy loses an earlier `rejected_geometry`.** If someone puts a mended `geometry` into a
   repaired copy and it's rejected again, the next copy has their attempt in place of the original.
   The report doesn't mention it. Should the original be kept?
4. **A repair can lose a height.** The ring `[0,0,1],[5,0,2],[5,0,9],[0,5,3],[0,0,7]` becomes
   `[0,0,1],[5,0,2],[0,5,3],[0,0,1]`, and the report has only a harmless repeated corner. Is that
   still harmless when the heights differ?
5. **A name can be a formula.** `shape =1+1` goes into both tables as `=1+1`. Names come from
   imported data, and a spreadsheet may run them. NOTES.md warns of it, but README.md doesn't.
6. **The report goes wherever the shell sends it.** `polycheck f >> f` adds the report to the input,
   which then can't be read. With `polycheck f > f` the shell empties the file, and the run ends
   with 0. With `--repaired /dev/stdout`, the report follows the copy, so piping that into
   `polycheck /dev/stdin` ends with 2.

## 2027-01-06, at b87cd3f: two small bugs

Each breaks a rule in NOTES.md. Neither changes a verdict, an area or a shape's ground.

**Bug 1. Where a ring doubles back along its own edge, the copy loses corners and heights that it
should keep.** With `--geojson --repaired`, take a Polygon that has this ring:

    [[0,0,1],[4,0,50],[9,0,2],[1,0,3],[9,0,4],[0,5,5],[0,0,1]]

- The right answer is `[[0,0,1],[4,0,50],[9,0,2],[0,5,5],[0,0,1]]`. NOTES.md says that where a ring
  comes back to a corner from a spike, "the first listing is kept, with its height", and that a
  corner in the middle of a straight edge is kept.
- The program ends with 0, and writes `[[0,0,1],[1,0,3],[9,0,4],[0,5,5],[0,0,1]]`. (9 0) has its
  second height, (4 0) and its height of 50 are gone, and (1 0) stays, though the report calls it a
  spike. Listed the other way round, the ring keeps (4 0) and the first listing of (9 0).
- The line format loses such corners too. `ring 0 0, 2 0, 4 0, 6 0, 9 0, 1 0, 9 0, 0 5, 0 0` becomes
  `ring 0 0, 1 0, 9 0, 0 5, 0 0`.

**Bug 2. A hole whose shell has collapsed isn't reported if it lies in another hole.** With
`--geojson --faults`, take a Polygon that has these rings:

    [[[0,0],[0,0]], [[10,10],[10,30],[30,10],[10,10]], [[12,12],[12,15],[15,12],[12,12]]]

- The right answer has stray holes at (10 10) and at (12 12). NOTES.md says that a hole "whose own
  shell has collapsed is always stray", and its rule 9 that a list is complete or says that it isn't.
- The report and the table have only the collapsed ring and the stray hole at (10 10).

**What I tried,** with the built program. Only the first of these found a bug.
- Wrong labels inside one another, and rings with heights that go back and forth along an edge.
- 150 lattices of up to several thousand touching holes and islands, sheared, stretched and
  shuffled. Each pinch point agreed with a flood fill, and each accepted area with the known one.
- 25 shapes of 200 or 700 triangles on a narrow grid, with no limit on tangles. Their 500,988
  overlaps and crossings of two edges agreed with a search of every pair, in spots and in edges.
- 114,000 numbers spelled from known values, at each `--decimals` from 0 to 18, and 57,000 awkward
  names. All came back exactly from the table of faults.
- 11 files of about a million corners, such as 250,000 copies of a ring, a spike 500,000 corners
  long and 200,000 holes between two points. Nine took 1.2 seconds or less. For the others, see 4.
- 35 command lines, with closed and inherited descriptors, `/dev/stdin`, paths such as `f/.`, names
  that aren't UTF-8, and options that are repeated or lack a value.

**For the owner to decide.** These could be what's wanted, but could hurt a user. The worst is first.

1. **Mending a rejected shape in the copy can change its neighbor.** If the ring is brought back but
   its `shape` line isn't, it joins the shape above. Here `a` goes from 400 to 392 with only a
   harmless wrong direction, and a run with `--repaired` ends with 0. Should that ring be refused?

       shape a
       ring 0 0, 20 0, 20 20, 0 20, 0 0
       # rejected: shape b
       ring 1 1, 5 1, 1 5, 1 1

2. **A shape across the 180th meridian is "repaired".** `[[179,0],[-179,0],[-179,1],[179,1],[179,0]]`
   gets the area 358, where its author meant 2. It's reversed as a harmless wrong direction, and the
   run ends with 0. That's right on a plane, but README.md doesn't warn of it.
3. **One wrong label turns round the faults of the rings inside it,** since nesting decides roles.
   This ring 3 is called a "shell inside a shell", though it's a proper island. Labeled `hole` and
   reversed, it gets no fault, though it's directly inside another hole. Likewise, if one polygon of
   a MultiPolygon lies in another, its own good hole is called stray.

       shape a
       shell 0 0, 5 0, 0 5, 0 0
       hole 10 10, 10 30, 30 10, 10 10
       shell 12 12, 15 12, 12 15, 12 12

4. **README.md's "about 2 seconds and 300 to 550 MB, however tangled they are" is for one shape.**
   The limit is per shape, so a million corners in 50,000 random rings of 20 took 10 seconds and
   620 MB. In 31,250 rings of 32, with 63-bit corners, they took 22 seconds and printed 1.4 GB. With
   `--faults`, that was 30 seconds and 1.7 GB of memory. Should a whole file have a limit?
5. **Some longitudes fit no `--decimals`.** A file that has both `0.30000000000000004` and `100`, as
   a program that prints floats may write, is off the grid at 16 and out of range at 17. No shape is
   checked, and the message has the same words for both, so it doesn't say which way to go.
6. **A copy that holds rejected shapes passes.** Checking it ends with 0 and an empty table of
   faults. In GeoJSON they count as skipped, as points do, and in the line format they aren't counted.
