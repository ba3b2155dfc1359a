# Notes

## Rules that must always hold
1. Every colour in my palette has the contrast that I asked for, exactly as I get it. That's as WCAG
   measures it, for ordinary vision.
2. My colours never change: my starting colours come first, in my order, and asking for five and then
   three more gives the same as asking for eight.
3. Each pick is the candidate in my pool that's farthest from its nearest chosen or reserved colour,
   for whichever of my viewers finds that pair most alike. Of those that tie, it's the first.
4. I never get a reserved colour, or the same colour twice. So one that I've started from or put in is
   never picked, even if it's in my pool.
5. A valid request gets its colours, or `RanOut` exactly when too few suitable candidates remain, and
   then my palette stays as it was. It never panics, unless my own distance function does. The number
   remaining is exactly how many more single additions would succeed.
6. No two of my colours are closer, for any of my viewers, than the pair reported as the closest. That
   covers my starting colours and those that I put in, and not the reserved ones.
7. No pick is ever closer than my least distance to another of my colours or to a reserved one, for
   any of my viewers. Exactly that far is enough, and starting colours are exempt.
8. If I save a palette's colours and start from them, with the other settings the same, it carries on
   exactly as the original would: the same picks, closest pair and number remaining.
9. When I put a colour in, either it's now the palette's last, exactly as I gave it, or I'm told why
   not and nothing has changed.
10. A program that uses the package rightly can be released, whatever its calls, settings and
    distance, even if it makes a palette at build time. It then gives its ordinary build's answers.

## Other rules
- If several pairs are closest, the report names the one that was completed first, and then the one
  with the earliest colour.
- If several visions tie for a pair, it names the first of ordinary, protanopia, deuteranopia,
  tritanopia and achromatopsia. The order of the caller's list, and any repeats in it, don't matter.
- A colour that's repeated in the pool counts once, at its first position.
- A translucent candidate is refused even if it's too faint to be picked. The refusal names the first.
- A simulated colour is clipped to sRGB and rounded to 8 bits before it's compared.
- `contrast_ratio` ignores alpha.
- A least distance of -0 is the same as 0. An infinite one is accepted, and only an infinite distance
  meets it.
