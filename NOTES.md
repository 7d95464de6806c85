# Notes

## Open questions about the spec
- **May a pair with too few bees be called different?** It may, if `--shuffles` is below its number
  of splits, since a sampled p can fall under the smallest exact one. Three bees against three can
  get p = 0.05 from 19 shuffles. "Too few bees" only replaces "not significant", so that verdict
  stays.
- **Should one busy bee be able to remove a caution?** It can, since the caution goes by the mean.
  Two bees that flew 1 and 19 times get none beside bees that flew ten times each. A median or the
  fewest flights would catch that.

The owner has settled these, which stay as built. README.md gives each under "Limits".
- An arc doesn't allow for being shown only after a significant test.
- A bee in two treatments is refused.
- The two-ended model has equal ends.
- Angles are taken as exact, even if they were recorded by sector.
- The pattern's angle is taken as written.

## Rules that must always hold
1. Adding a full turn to any angle changes nothing.
2. A heading is measured from the pattern, so turning the pattern and the exit together changes
   nothing.
3. The sample size is the number of bees. A bee that repeats its flights gains no weight, and makes
   no result more certain. Only the cautions about flights per bee may come or go.
4. When the headings show no significant preference, no mean direction is reported.
5. Bees that fly both ways along a line are found to prefer that line. Their flights don't cancel.
6. A shuffle moves whole bees. None is split, lost or copied, and each treatment keeps its size.
7. No flight is dropped or guessed at. A row that can't be read stops the run, and is named.
8. The counts at the two ends of a line add up to the number of bees, before rounding. A bee that
   repeats all its flights changes neither those counts nor the sign test.
9. A treatment with no two-ended preference gets no line about ends.

## Other rules
- Angles are rounded to the nearest millionth of a degree as they're read, and a half rounds up.
- Names of bees, treatments and columns ignore case and the spaces around them. A treatment that's
  spelled in several ways is shown in one of them.
- A row whose cells are all blank is passed over, whatever its length, even above the header. Any
  other row has to have as many cells as the header.
- A quoted cell may have several lines. But if that hides a line that looks like another flight,
  with the header's number of cells and a number for an angle, the table is refused. Ditto marks do
  that.
- The header has to name each of the four columns just once. Other columns may share a name.
- Treatments are listed in order of name. The order of the rows changes no number.
- A p that equals the level is significant. It's judged before it's rounded for printing, so a
  printed 0.0500 may be on either side of the level 0.05.
- A lone bee has p = 1, so it never shows a preference, and never differs from another treatment.
  At the level 0.05, a preference takes four bees.
- If a model's mean length is within a billionth of 1, its concentration and log-likelihood are
  shown as "infinite". If both models' are, the single direction is chosen.
- If a significant preference's arc can't exclude the directions at right angles to the mean (45°
  from it, for a line), the mean is given and the arc is "too wide to determine".
- A flight is at right angles to a line if it's exactly 90° from the mean heading, with both in
  whole millionths of a degree. The printed mean, which is rounded to a tenth, plays no part.
- A rose has twelve sectors, centered on 0°, 30° and so on. A heading on a border goes to the
  sector that follows it. Each rose is scaled to its own largest petal.
- In a caution, a mean number of flights that's halfway between two tenths rounds up.
- If there are too few shuffles for any pair of treatments to be significant, the report says so,
  unless every split has been tried already.
