# Reviews

## 2027-01-06, at e300013: no bug found

**What I tried,** with the built program:
- 20,000 random shapes, each as lines and as GeoJSON, against an exact judge that I wrote for the
  review. They had touching and nested rings, spikes, cuts, corners near the 64-bit limits, and 1, 7
  or 18 decimals. Verdicts, areas, crossing points and markers agreed, each table of faults matched
  its report, and a second repair changed nothing.
- 26 large or awkward files, such as 100,000 nested rings, 125,000 holes that touch, 500,000 shapes
  and properties nested a million deep. The slowest took 4.3 seconds, and the largest about 530 MB.
- Odd numbers (huge exponents, `-0`, the ends of the range), odd names, mixed line endings, a
  collection inside a feature's properties, and one collection after another.
- Outputs that are links to the input or to each other, pipes, a full disk for the report, and a
  file that's replaced during the run.

**For the owner to decide.** README.md or NOTES.md allows each of the first five, and the last comes
from the shell. So I don't count them as bugs, but they could hurt a user. The worst is first.

1. **A file in the line format that's cut short can give a wrong area, and end with 0.** This has
   the area 339.5:

       shape a
       ring 0 0, 20 0, 20 20, 0 20, 0 0
       ring 1 1, 1 12, 12 1, 1 1

   Without its last line, it's sound with the area 400. Cut after `ring 1 1, 1 1`, its hole is a
   harmless collapsed ring, and the area is 400 again. An empty file also ends with 0, and
   `--repaired` then empties an earlier copy. Should a file be able to mark its end, and should one
   with no shapes be refused?
2. **A tangle or an open ring hides other faults, and the list doesn't say so.**

       shape a
       shell 0 0, 5 5, 5 0, 0 5, 0 0
       hole 20 20, 20 25, 25 20, 20 20

   The report and the table have only the self-crossing. The stray hole at (20 20) shows once that's
   mended. NOTES.md allows this under "Other rules", but its rule 9 says that a list is complete or
   says that it isn't, and README.md says "Other faults are all listed". Should the shape's entry
   say that some checks were left out?
3. **The copy loses an earlier `rejected_geometry`.** If someone puts a mended `geometry` into a
   repaired copy and it's rejected again, the next copy has their attempt in place of the original.
   The report doesn't mention it. Should the original be kept?
4. **A repair can lose a height.** The ring `[0,0,1],[5,0,2],[5,0,9],[0,5,3],[0,0,7]` becomes
   `[0,0,1],[5,0,2],[0,5,3],[0,0,1]`, and the report has only a harmless repeated corner. Is that
   still harmless when the heights differ?
5. **A name can be a formula.** `shape =1+1` goes into both tables as `=1+1`. Names come from
   imported data, and a spreadsheet may run them. NOTES.md warns of it, but README.md doesn't.
6. **The report goes wherever the shell sends it.** `polycheck f >> f` adds the report to the input,
   which then can't be read. With `polycheck f > f` the shell empties the file, and the run ends
   with 0. With `--repaired /dev/stdout`, the report follows the copy, so piping that into
   `polycheck /dev/stdin` ends with 2.
