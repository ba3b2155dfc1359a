# Reviews

## 2027-01-06, after `put_in`
**No bug was found.**

### What was tried
All of it was through a separate program that added the package with `stet add`.
- 3,000 random palettes, with ten steps each of growing, adding, putting in and resuming, against a
  model in Python that shares only the simulation's matrices. They had repeats, many ties, ratios and
  least distances that are met exactly, and distances that depend on order or are infinite or -0.
  Every colour, refusal, closest pair and number remaining agreed.
- Empty and used-up pools, ratios of 1, 21 and NaN, and growing by 2^56.
- The README's four samples, and its counts of how many colours fit.
- All 16.7 million colours, with a least distance of 0.1: 32 s to start, 2 s to grow by 3, and 4 s for
  `remaining()`.

### For the owner to decide
These are known gaps that could hurt a user, worst first. The background is white, the ratio is 3, the
deficiencies are protanopia, deuteranopia and tritanopia, and the least distance is 0.1, unless stated.

1. **With a least distance, `put_in` soon refuses nearly every colour.** This is NOTES.md's open
   question. Of the default candidates that have the contrast and aren't chosen, `:too_close` refuses
   65% after 3 picks, 95% after 6, and all of them once the palette has run out, at 10. By then it
   also refuses the ticket's own #188038, #800020, #d93025 and #1a73e8. The ticket gives no such
   refusal, and wants a late team's kit taken even when the palette has run out. But the earlier ticket
   says that no pick is ever too close to another of your colours, so this isn't counted as a bug.
   A caller can get round it by starting again from `colors()` and the refused colour.
2. **It can refuse a colour as "closer to a pick" when nothing was ever picked.** Start from #0066cc,
   or put it into an empty palette, and #1a73e8 is refused. In the other order, both are accepted.
   That's because a colour of your own counts as a pick if `add()` would have picked it, which is hard
   to foresee. Accepting the colours in 1 would end this too.
3. **Colours that all look black pass the least distance.** With the pool #000000, #0d0d0d, #0066cc,
   all three are picked, and the two blacks are reported as 0.159 apart, though their contrast is 1.08.
   The default candidates leave such colours out, but your own pool or put-in colours may not.
4. **Contrast can be well under the ratio with a deficiency.** On #121212, with no least distance, the
   fifth pick is #bb2222, which has 2.1 with protanopia. The earlier ticket settled this.
5. **`remaining()` is slow with a large pool and a tiny least distance,** as that ticket allows. At
   0.0001, it took 5 s for 32,768 candidates and 50 s for 140,608.

## 2027-01-06, a second look
**One bug was found.**

### Bug: a program that uses the package can't be released
- **Input.** With stet 20270105-b000e3838, make a project by `stet new app tool`, and delete test/ and
  the files in src/. Add the package by `stet add PATH local/palette`, save the README's first sample
  as src/main.stet, and run `stet release`.
- **Right answer.** It releases out/main. SPEC.md asks for "a package that other programs import", and
  `stet release` is how they ship. With a `main` that doesn't import the package, that project releases.
- **What happened.** It exits with 1 and builds nothing. It reports three errors in
  deps/local.palette/, and says "Its author needs to fix it":
  ```
  palette.stet:295:11: error: unproved: This index may be out of range, and `must only panic explicitly` covers it. … Also at 439:12.
  palette.stet:527:33: error: unproved: This call may not satisfy a `require` clause, and `must only panic explicitly` covers it.
  ```
  All four of the README's samples fail that way. So does the first, at other lines, with the package
  as it was before each of the last two tickets (6689079 and a05dc3d).
- **Other checks don't show it.** The package's own `stet release` passes. So do the caller's
  `stet build`, `stet prove --thorough` and `stet prove deps`, and the built samples answer rightly.
- **One caller's release stopped with another error:** "palette.stet:91: not proved: `Palette.reserve`
  couldn't be proved to preserve it. The search reached its limit". It had a function that grows a
  default palette by 8, called both for a `const` and from `main`. It also had a palette with its own
  distance, on which it called `grow`, `put_in`, `colors` and `remaining`. That failed in three fresh
  projects out of three.

### What else was tried
No wrong answer came of any of it.
- The simulations, whose matrices the last review shared, against Brettel's construction worked out
  afresh in Python, on 300,000 random colours. About 0.1% differed by one level in 255, and none by
  more. Contrast and Oklab agreed too.
- How many of all 16.7 million colours meet 3, 4.5, 7 and 21, on four backgrounds, against WCAG's
  formula to 50 digits. All 16 counts agreed. Every colour also survives being printed and parsed.
- "The same answers as today, as quickly": 1,000 random palettes and a pool of a million, against the
  two earlier versions above. The answers were identical, and the times within the machine's noise.
- Distances that hold a table, are scaled by 1e-300 to 1e300, or panic. Six tasks growing copies of
  one palette, and a palette made at build time.
- Using up the whole default pool, and 64,000 reserved colours (5 s), or starting or put-in ones (55 s).
- The README's figures for memory: the full pool took 3.1 GB, and 5.9 GB with a least distance.

### For the owner to decide
The five gaps above still stand. These are new, with the same settings unless stated.

6. **On a mid-tone background at 4.5, the default candidates give only black.** That's so for every
   grey from #777777 to #8d8d8d, and for #228b22, even with no least distance. On #808080, a pool of
   all `#rgb` colours gives three. The README warns of this, but its example is a ratio of 15.
7. **The default candidates can be nearly black with protanopia,** so gap 3 reaches them too. At a
   ratio of 7, the second and third picks are #000000 and #660000, which is seen as #261f02. They're
   reported as 0.245 apart, though their contrast is then 1.28.
8. **A colour that's put in can look just like a reserved one, and nothing says so.** Reserve #cc0000,
   grow by 2, and put in #cc0001. It's accepted, and the closest pair is 0.327 apart.
9. **`while palette.remaining() > 0` is slow with a small least distance,** even with the default
   candidates. At 0.001, growing by one in that loop took 69 s for 1,636 colours, where
   `grow(remaining())` took 0.1 s.
