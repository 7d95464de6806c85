# Reviews

## 2027-01-07, at c2ade7e: one bug

### What was tried
- 10,000 random tables against a separate version in Python, at three levels and from both origins:
  fits, verdicts, means, arcs, ends, both checks on the room, exact comparisons and shifts. All
  agreed. Full turns, the order of the rows and turning the arena changed nothing.
- 240 shifts on and a microdegree either side of 0°, a half and the limit. All were right.
- Odd tables: stray quotes, other line endings, a second header, decimal commas, names that look
  alike, huge exponents, a file cut short, and the report piped back in. Extreme options too.
- A million flights by 20,000 bees took 4 s, and 100 treatments of 20 bees took 10 s.

### Bug: two ditto marks still swallow a flight, if one of their rows has a quoted comma
```
bee,treatment,pattern,exit,note
a,uv,0,10,
",uv,0,200,
",uv,0,20,"slow, tired"
b,uv,0,15,
c,uv,0,5,
```
**The right answer** is to refuse the table and name line 3. Rule 7 in NOTES.md says that no flight
is dropped, and its "Other rules" refuse a quoted cell that hides a line like another flight. The
table is refused if the note is just `tired`. With `a` for the dittos, it's 3 bees, 5 flights and
"No significant preference."

**The program** exits with 0 and warns of nothing. It loses the flight at 200°, counts a bee that
doesn't exist, and so finds a preference:
```
uv: n = 4 bees (4 flights)
  Single-direction preference. Mean heading: 12.5°.
```
It also happens with dittos in a column that's ignored. This gives `n = 2 bees (2 flights)`:
```
bee,treatment,pattern,exit,note,sky
a,uv,0,10,,clear
b,uv,0,20,"slow, tired","
c,uv,0,200,,"
```

### For the owner to decide
These follow README.md and NOTES.md, but could mislead. The limits that are settled aren't repeated.
1. **Should a bee named `"` be refused?** A spreadsheet saves a ditto mark as `""""`, and the message
   about joined rows suggests writing that. All such rows then become one extra bee. In one
   treatment, bees a, b and c at 10°, 15° and 5°, each followed by a ditto row (20°, 12°, 8°), give
   `n = 4 bees` and a preference, which three bees can't have. A name with an invisible character,
   such as U+200B, is an extra bee too.
2. **Should a shift say when most bees have reversed?** Take 19 bees near 0° and one at 180°, against
   19 near 180°. The pair differs (p = 0.0001), but the one stray makes the number to quote
   `0.0° (as lines)`, and not 180°. Only the earlier "Most bees favor 0.0°" shows it.
3. **Should "too few bees" allow for Holm's correction?** Three treatments of four bees can never
   differ at 0.05. Tight groups at 0°, 120° and 240° get "not significant" for every pair (adjusted
   p = 0.0857), with no hint that nothing else was possible.
4. **Should "Allowing for the room" carry a caution if the patterns don't go all round?** With
   patterns from 0° to 135°, and flights that veer three tenths of the way to a spot, its 95% arc
   held the true heading in 68 of 1,000 runs. The caution about the room did come each time.
5. **Should "turns with the pattern" say that it's no second proof?** Of 4,000 experiments with bees
   that flew at random, 203 showed a preference, and 181 of those got that line as well.
6. **Should a pair with no shift get a line?** It's left out silently, even if it's called different.
   This is the open question in NOTES.md.

Two small things: "the file isn't UTF-8 text" names no line, though one Latin-1 `°` in a note causes
it. And in 5 of the 10,000 tables, a bee that repeated its flights moved the last digits of a
concentration above 500,000, or turned a mean length of 0.062 into 0.063. No verdict changed.
