# Reviews

## 2027-01-06, after `put_in`
**No bug was found.**

### What was tried
All of it was through a separate program that added the package with `stet add`.
- 3,000 random palettes, with ten steps each of growing, adding, putting in and resuming, against a
  model in Python that shares only the simulation's matrices. They had repeats, many ties, ratios and
  least distances that are met exactly, and distances that depend on order or are infinite or -0.
  Every colour, refusal, closest pair and number remaining agreed.
- Empty and used-up pools, ratios of 1, 21 and NaN, and growing by 2^56.
- The README's four samples, and its counts of how many colours fit.
- All 16.7 million colours, with a least distance of 0.1: 32 s to start, 2 s to grow by 3, and 4 s for
  `remaining()`.

### For the owner to decide
These are known gaps that could hurt a user, worst first. The background is white, the ratio is 3, the
deficiencies are protanopia, deuteranopia and tritanopia, and the least distance is 0.1, unless stated.

1. **With a least distance, `put_in` soon refuses nearly every colour.** This is NOTES.md's open
   question. Of the default candidates that have the contrast and aren't chosen, `:too_close` refuses
   65% after 3 picks, 95% after 6, and all of them once the palette has run out, at 10. By then it
   also refuses the ticket's own #188038, #800020, #d93025 and #1a73e8. The ticket gives no such
   refusal, and wants a late team's kit taken even when the palette has run out. But the earlier ticket
   says that no pick is ever too close to another of your colours, so this isn't counted as a bug.
   A caller can get round it by starting again from `colors()` and the refused colour.
2. **It can refuse a colour as "closer to a pick" when nothing was ever picked.** Start from #0066cc,
   or put it into an empty palette, and #1a73e8 is refused. In the other order, both are accepted.
   That's because a colour of your own counts as a pick if `add()` would have picked it, which is hard
   to foresee. Accepting the colours in 1 would end this too.
3. **Colours that all look black pass the least distance.** With the pool #000000, #0d0d0d, #0066cc,
   all three are picked, and the two blacks are reported as 0.159 apart, though their contrast is 1.08.
   The default candidates leave such colours out, but your own pool or put-in colours may not.
4. **Contrast can be well under the ratio with a deficiency.** On #121212, with no least distance, the
   fifth pick is #bb2222, which has 2.1 with protanopia. The earlier ticket settled this.
5. **`remaining()` is slow with a large pool and a tiny least distance,** as that ticket allows. At
   0.0001, it took 5 s for 32,768 candidates and 50 s for 140,608.
