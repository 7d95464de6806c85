# Notes

## Rules that must always hold
1. Adding a full turn to any angle changes nothing.
2. The order of the rows changes no number, and none of the lines about the room. Those are the
   lines that say whether a preference turns with the pattern, allow for the room, or warn that the
   bees favor part of it.
3. A heading is measured from the pattern. So turning one flight's pattern and exit together may
   change the lines about the room, and the report from the room, but nothing else. Turning every
   pattern and exit by one angle doesn't change the lines about the room either.
4. The sample size is the number of bees. A bee that repeats all its flights gains no weight, and
   makes no result more certain. The kind of preference, the counts at the ends of a line, the sign
   test and the lines about the room all stay the same. Only the cautions about flights per bee may
   come or go.
5. Renaming a bee never changes which kind of preference a treatment has.
6. When the headings show no significant preference, no mean direction is reported, not even one
   that allows for the room. Nor is a shift to or from that treatment.
7. Bees that fly both ways along a line are found to prefer that line. Their flights don't cancel.
8. Only a two-ended preference gets a line about ends. Its two counts add up to the number of bees,
   before rounding.
9. A shuffle moves whole bees. None is split, lost or copied, and each treatment keeps its size.
10. No flight is dropped or guessed at. Every line after the header that isn't blank becomes exactly
    one flight, or the table is refused. A row that can't be read stops the run, and is named.
11. If all a treatment's flights have one exit, its preference is never said to turn with the
    pattern. If they all have one heading, it's never said to favor part of the room.
12. The lines about the room change no verdict or comparison.
13. `--from room` gives the report that the table would give if every pattern were 0, but for its
    first sentence and the lines about the room. It refuses the same tables as `--from pattern`.
14. `--shifts` only adds lines at the end of the report. Without it, the report has no shifts.
15. A shift is never more than 180° either way, or 90° for lines.

## Other rules
- An angle that's halfway between two millionths of a degree rounds up as it's read.
- Names of bees and columns ignore case, as those of treatments do, and all three ignore the spaces
  around them. A treatment that's spelled in several ways is shown in one of them.
- A row whose cells are all blank is passed over, whatever its length, even above the header, unless
  it has the table's separator inside quotes. Any other row has to have as many cells as the header.
- A lone CR inside quotes counts as a line break, so it's refused.
- The header has to name each of the four columns just once. Other columns may share a name.
- Treatments are listed in order of name.
- A p is judged before it's rounded for printing, so a printed 0.0500 may be on either side of the
  level 0.05.
- At the level 0.05, a preference takes four bees.
- If a model's mean length is within a billionth of 1, its concentration and log-likelihood are
  shown as "infinite".
- If a significant preference's arc can't exclude the directions at right angles to the mean (45°
  from it, for a line), the mean is given and the arc is "too wide to determine".
- A flight is at right angles to a line if it's exactly 90° from the mean heading, with both in
  whole millionths of a degree. The printed mean, which is rounded to a tenth, plays no part.
- In "Of the 1,000 bees that favor an end", the number has commas, as it does in a title.
- The angle between a link's mean and the usual mean is rounded to a millionth of a degree before
  it's compared with 90°. A link's mean is zero if it's shorter than a billionth, as a bee's is.
- A rose has twelve sectors, centered on 0°, 30° and so on. A heading on a border goes to the
  sector that follows it. Each rose is scaled to its own largest petal.
- In a caution, a mean number of flights that's halfway between two tenths rounds up.
- If there are too few shuffles for any pair of treatments to be significant, the report says so,
  unless every split has been tried already.
- A shift subtracts the means in whole millionths of a degree, and is then rounded to a tenth, with
  a half going away from zero. So it may be a tenth off the difference of the printed means.
- A shift that rounds to zero has no sign. One that rounds to 180.0° either way, or to 90.0° for
  lines, has a plus sign.
