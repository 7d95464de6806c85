# Notes

## Open questions about the spec
- **Should an arc allow for being shown only after a significant test?** It doesn't. Its level is a
  share of all experiments, as is usual, so when a preference is weak and seldom detected, many of
  the arcs that are shown miss the true mean (README.md has figures). Allowing for that would take
  another method, with much wider arcs for results that are barely significant.
- **May one bee fly in several treatments?** Whole bees are shuffled between treatments, so each
  bee has to belong to one. A file that has a bee in two is refused, since it can't be told whether
  that's one bee tested twice, which needs a paired test, or two bees with one name.
- **Does the pattern have a front and a back?** Polarized light at 10° looks the same as at 190°.
  The pattern's angle is taken as written, so those two give opposite headings. That makes no
  difference to the two-ended model, but a single direction means something only if the pattern's
  angle is always measured at the same end. If the pattern is only ever set between 0° and 180°,
  bees that ignore it and leave toward one side of the room show a single direction too.
- **Which two-ended model is meant?** This is the von Mises distribution of doubled angles, whose
  two ends are opposite and equally likely. It isn't a mixture with ends of different weights. So 19
  bees that fly close to 0° and one that flies to 180° are reported as two-ended, since that model
  has the higher likelihood. A mixture, or a test that both ends are used, would say otherwise.
- **Are exits ever recorded by sector?** Angles are taken as exact. Bees that all have the same
  angle get an arc of no width, and four bees that pick among four exits at random show a preference
  13% of the time. Allowing for that would take the sectors' width as an option.

## Rules that must always hold
1. Adding a full turn to any angle changes nothing.
2. A heading is measured from the pattern, so turning the pattern and the exit together changes
   nothing.
3. The sample size is the number of bees. A bee that repeats its flights gains no weight, and makes
   no result more certain. Only the cautions about flights per bee may come or go.
4. When the headings show no significant preference, no mean direction is reported.
5. Bees that fly both ways along a line are found to prefer that line. Their flights don't cancel.
6. A shuffle moves whole bees. None is split, lost or copied, and each treatment keeps its size.
7. No flight is dropped or guessed at. A row that can't be read stops the run, and is named.
8. The counts at the two ends of a line add up to the number of bees, before rounding. A bee that
   repeats all its flights changes neither those counts nor the sign test.
9. A treatment with no two-ended preference gets no line about ends.

## Other rules
- Angles are rounded to the nearest millionth of a degree as they're read, and a half rounds up.
- Names of bees, treatments and columns ignore case and the spaces around them. A treatment that's
  spelled in several ways is shown in one of them.
- A row whose cells are all blank is passed over, whatever its length, even above the header. Any
  other row has to have as many cells as the header.
- A quoted cell may have several lines. But if that hides a line that looks like another flight,
  with the header's number of cells and a number for an angle, the table is refused. Ditto marks do
  that.
- The header has to name each of the four columns just once. Other columns may share a name.
- Treatments are listed in order of name. The order of the rows changes no number.
- A p that equals the level is significant. It's judged before it's rounded for printing, so a
  printed 0.0500 may be on either side of the level 0.05.
- A lone bee has p = 1, so it never shows a preference, and never differs from another treatment.
  At the level 0.05, a preference takes four bees.
- If a model's mean length is within a billionth of 1, its concentration and log-likelihood are
  shown as "infinite". If both models' are, the single direction is chosen.
- If a significant preference's arc can't exclude the directions at right angles to the mean (45°
  from it, for a line), the mean is given and the arc is "too wide to determine".
- A flight is at right angles to a line if it's exactly 90° from the mean heading, with both in whole
  millionths of a degree. The printed mean, which is rounded to a tenth, plays no part.
- A rose has twelve sectors, centered on 0°, 30° and so on. A heading on a border goes to the
  sector that follows it. Each rose is scaled to its own largest petal.
- In a caution, a mean number of flights that's halfway between two tenths rounds up.
- If there are too few shuffles for any pair of treatments to be significant, the report says so,
  unless every split has been tried already.
