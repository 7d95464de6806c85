# Reviews

## 2027-01-07, at c2ade7e: one bug

### What was tried
- 10,000 random tables against a separate version in Python, at three levels and from both origins:
  fits, verdicts, means, arcs, ends, both checks on the room, exact comparisons and shifts. All
  agreed. Full turns, the order of the rows and turning the arena changed nothing.
- 240 shifts on and a microdegree either side of 0°, a half and the limit. All were right.
- Odd tables: stray quotes, other line endings, a second header, decimal commas, names that look
  alike, huge exponents, a file cut short, and the report piped back in. Extreme options too.
- A million flights by 20,000 bees took 4 s, and 100 treatments of 20 bees took 10 s.

### Bug: two ditto marks still swallow a flight, if one of their rows has a quoted comma
```
bee,treatment,pattern,exit,note
a,uv,0,10,
",uv,0,200,
",uv,0,20,"slow, tired"
b,uv,0,15,
c,uv,0,5,
```
**The right answer** is to refuse the table and name line 3. Rule 7 in NOTES.md says that no flight
is dropped, and its "Other rules" refuse a quoted cell that hides a line like another flight. The
table is refused if the note is just `tired`. With `a` for the dittos, it's 3 bees, 5 flights and
"No significant preference."

**The program** exits with 0 and warns of nothing. It loses the flight at 200°, counts a bee that
doesn't exist, and so finds a preference:
```
uv: n = 4 bees (4 flights)
  Single-direction preference. Mean heading: 12.5°.
```
It also happens with dittos in a column that's ignored. This gives `n = 2 bees (2 flights)`:
```
bee,treatment,pattern,exit,note,sky
a,uv,0,10,,clear
b,uv,0,20,"slow, tired","
c,uv,0,200,,"
```

### For the owner to decide
These follow README.md and NOTES.md, but could mislead. The limits that are settled aren't repeated.
1. **Should a bee named `"` be refused?** A spreadsheet saves a ditto mark as `""""`, and the message
   about joined rows suggests writing that. All such rows then become one extra bee. In one
   treatment, bees a, b and c at 10°, 15° and 5°, each followed by a ditto row (20°, 12°, 8°), give
   `n = 4 bees` and a preference, which three bees can't have. A name with an invisible character,
   such as U+200B, is an extra bee too.
2. **Should a shift say when most bees have reversed?** Take 19 bees near 0° and one at 180°, against
   19 near 180°. The pair differs (p = 0.0001), but the one stray makes the number to quote
   `0.0° (as lines)`, and not 180°. Only the earlier "Most bees favor 0.0°" shows it.
3. **Should "too few bees" allow for Holm's correction?** Three treatments of four bees can never
   differ at 0.05. Tight groups at 0°, 120° and 240° get "not significant" for every pair (adjusted
   p = 0.0857), with no hint that nothing else was possible.
4. **Should "Allowing for the room" carry a caution if the patterns don't go all round?** With
   patterns from 0° to 135°, and flights that veer three tenths of the way to a spot, its 95% arc
   held the true heading in 68 of 1,000 runs. The caution about the room did come each time.
5. **Should "turns with the pattern" say that it's no second proof?** Of 4,000 experiments with bees
   that flew at random, 203 showed a preference, and 181 of those got that line as well.
6. **Should a pair with no shift get a line?** It's left out silently, even if it's called different.
   This is the open question in NOTES.md.

Two small things: "the file isn't UTF-8 text" names no line, though one Latin-1 `°` in a note causes
it. And in 5 of the 10,000 tables, a bee that repeated its flights moved the last digits of a
concentration above 500,000, or turned a mean length of 0.062 into 0.063. No verdict changed.

## 2027-01-07, at 00eb1ee: two new bugs

This review looked where the last one didn't. The bug above is still there.

### What was tried
- 8,000 tables recorded by sector, with 2 to 16 exits, so full of ties. In each, one bee repeated
  its flights, one was renamed, and the arena was turned. Only three exits gave trouble (bug 1).
- 2,000 roses, read back from the text. The legends were right, the petals had about the right
  areas, and each M was within 3° of its mean.
- 300 sampled p-values, with various seeds, against trying every split. They differed only by chance.
  Three like treatments were called different in 36 of 1,000 runs.
- 20,000 tables with stray quotes, in any column order and with all four separators (bug 2).
- Misspelled and repeated options, two files, a folder, links, a slow pipe, closed input and output,
  UTF-16, and the same rows twice. All were read properly or refused.
- 16,000 columns, 1,000 treatments of one bee, and 200,000 bees at the level 5e-324 each took a
  second or less. Two treatments of 50,000 bees took 16 s.

### Bug 1: with three exits, a repeated flight or a bee's name changes the verdict and the mean
```
bee,treatment,pattern,exit
a,uv,0,90
b,uv,0,90
c,uv,0,90
d,uv,0,90
e,uv,0,90
f,uv,0,210
```
Run that, and then run it with the last row written three times.

**The right answer** is the same report both times, but for the count of flights. That's rule 3 in
NOTES.md, and README.md says that repeats change no result.

**The program** prints the same table of models both times, in which the two models fit equally
well, but gives these verdicts, with no warning:
```
uv: n = 6 bees (6 flights)
  Two-ended preference. Mean headings: 84.6° and 264.6°.
  95% confidence arc: 50.9° to 94.6°, and 230.9° to 274.6°.
```
```
uv: n = 6 bees (8 flights)
  Single-direction preference. Mean heading: 100.9°.
  95% confidence arc: 80.8° to 168.2°.
```
- Add six `blue` bees at 330°, and `--shifts` gives `-65.4° (as lines)` for the first table and
  `+130.9°` for the second.
- Names do it too. With bees a to e at 120° and f at 240°, it's a single direction at 130.9°. If the
  bee at 240° is a, and the others are b to f, it's a line at 114.6° and 294.6°.
- It takes headings that are 120° apart, as in a Y-maze, and there it's common. In 1,000 simulated
  experiments, 12 bees flew four times and took the pattern's arm 70% of the time. Writing every row
  three times changed the verdict in 49.

### Bug 2: ditto marks lose a flight in other ways, with no quoted comma
**The right answer** to both tables below is to refuse them and name the line, by rule 7. The program
exits with 0 and warns of nothing. README.md's warning covers neither.

**A row that's all dittos is passed over, if the separator is a tab.** Here → stands for a tab:
```
bee→treatment→pattern→exit
a→uv→0→10
a→uv→0→100
"→"→"→"
```
That gives `n = 1 bee (2 flights)` and a mean length of 0.707. With the row written out, it's 3
flights and 0.745. With commas, the table is refused at line 4.

**Dittos hide a row that has too few or too many cells.** Line 3 leaves off its empty note:
```
bee,treatment,pattern,exit,note
a,uv,0,10,
",uv,0,200
",uv,0,20,tired
b,uv,0,15,
c,uv,0,5,
```
That gives `n = 4 bees (4 flights)` and a preference at 12.5°, from three bees and five flights. With
`a` for the dittos, it's refused at line 3. The same false report comes if line 3 is
`",uv,0,200,slow, tired`.

### For the owner to decide
These follow README.md and NOTES.md, but could mislead. The six questions above still stand.
1. **Which model should win an exact tie, and should the report mention it?** NOTES.md settles it
   only for infinite fits. Whoever fixes bug 1 needs an answer, since headings that are all 120°
   apart always tie.
2. **Should "Most bees favor" need most of the bees?** Of 20 bees that flew twice, 14 went once each
   way, and 6 went to 0° both times. The report says `Most bees favor 0.0° (p = 0.0313)`, though by
   its own rule only 6 of the 20 do.
3. **Should treatments that differ only in case be merged without a word?** Genotypes `Aa` and `aa`,
   with eight bees each near 0° and near 180°, become `Aa: n = 16 bees`, with a two-ended preference
   and no comparison.
4. **Should angles that look like radians get a caution?** Twelve bees spread evenly from 0 to 2π
   get a single direction at 2.9°, with p < 0.0001.
5. **Should README.md warn against codes for a missing exit?** Full turns change nothing, so `-999`
   is a flight to 81°. Twelve evenly spread bees with one such row each prefer 81.0° (p = 0.0026).
