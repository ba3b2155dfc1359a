# Notes

## Open questions
- **Is a candidate still "suitable" if someone sees it as a colour that's already chosen?** The spec
  sets no least distance, so here it is. Such a candidate is picked only when nothing better is left,
  and the closest pair then shows a distance of 0. With achromatopsia, a pool of red and `#7f7f7f`
  gives both. The default candidates get there at the 82nd colour, on white at 4.5 with every
  deficiency. The alternative is `RanOut`, at 0 or at a least distance that the caller gives.
- **Should colours be kept apart from the background by distance, as well as by contrast?** The spec
  measures each pick against chosen colours only, so here the background counts only for contrast. On
  white at a ratio of 1, with the three dichromacies, the third default colour is white. The
  alternative is to treat the background as already chosen, which would change existing palettes.
- **Should the contrast also hold under each simulated deficiency?** The spec asks for it "exactly as
  returned", so here it's measured on the returned colour, for ordinary vision. On `#121212` at 3,
  with the three dichromacies, the fifth default colour is `#bb2222`, which has 2.1 with protanopia.
  On black at 4.5, a candidate can have as little as 2.75. The alternative is to require the ratio for
  every viewer, which would leave fewer candidates and change existing palettes.

## Rules that must always hold
1. Every colour that I get has the contrast that I asked for, exactly as I get it.
2. My colours never change: asking for five and then three more gives the same as asking for eight.
3. Each new colour is the candidate farthest from its nearest chosen colour, for whichever of my
   viewers finds that pair most alike. Of those that tie, it's the first in my pool.
4. I never get the same colour twice, or one that wasn't in my pool.
5. I'm told when the suitable candidates run out, and only then, and my palette stays as it was.
6. No two of my colours are closer, for any of my viewers, than the pair reported as the closest.
7. A valid request gets its colours or `RanOut`, and never a panic, unless my own distance function
   panics.

## Other rules
- If several pairs are closest, the report names the one that was completed first, and then the one
  with the earliest colour.
- If several visions tie for a pair, it names the first of ordinary, protanopia, deuteranopia,
  tritanopia and achromatopsia. The order of the caller's list, and any repeats in it, don't matter.
- A colour that's repeated in the pool counts once, at its first position.
- A translucent candidate is refused even if it's too faint to be picked. The refusal names the first.
- A simulated colour is clipped to sRGB and rounded to 8 bits before it's compared. It keeps its alpha.
- `contrast_ratio` ignores alpha.
