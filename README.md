# palette
A Stet package that chooses colours for things that people must tell apart, such as a chart's series
or a game's teams. They stay far apart under simulated colour-vision deficiencies, meet a contrast
ratio against your background, and keep their places as the palette grows.

Add it with `stet add PATH/TO/THIS/FOLDER local/palette`.

```stet
import colors
import local/palette { Palette }

fn main() {
  white = colors.rgb(255, 255, 255)
  var series = Palette.new(white, 3.0, [:protanopia, :deuteranopia, :tritanopia])
  series.grow(3)
  Console.print("{series.colors()}")  // [#0066cc, #000000, #ee6600]
  Console.print("{series.add()}")  // #771100

  if series.closest_pair() is some(pair) {
    Console.print("{pair.earlier} and {pair.later} are most alike, with {pair.vision.name}")
  }
}
```

demo/main.stet is a longer example.

| Call | What it does |
|-|-|
| `Palette.new(background, min_contrast, deficiencies, candidates, distance)` | Starts an empty palette. The last two are optional. It fails with `SetupError` if the ratio isn't from 1 to 21, or if a colour is translucent. |
| `grow(count)` | Adds that many colours. If too few suitable candidates remain, it fails with `RanOut` and adds none. |
| `add()` | Adds one colour and returns it, or fails with `RanOut`. |
| `colors()` | Returns the colours, in the order that they were chosen. |
| `remaining()` | Says how many more can be added. |
| `closest_pair()` | Returns the positions of the two most alike colours, their distance, and the vision that sees them so. It's none until there are two. |
| `contrast_ratio(a, b)` | Returns the WCAG 2 contrast ratio. WCAG asks for 3 in graphics, and 4.5 in text. |
| `vision.simulate(color)` | Returns roughly how a colour looks with that `Vision`. |

The deficiencies are `:protanopia`, `:deuteranopia`, `:tritanopia` and `:achromatopsia`. Ordinary
vision is always allowed for.

## Your own candidates or distance
Put the colour that you want first at the front of the pool. A distance function is a named function
that returns a `Distance`, which is a float that isn't negative or NaN. (It panics if it tries to
return one that is.) It's called for each kind of vision, with two colours as that vision sees them,
the earlier chosen first. Each has its `color`, and its `lightness`, `a` and `b` in Oklab.

```stet
import colors
import local/palette { Appearance, Distance, Palette }

fn lightness_only(a: Appearance, b: Appearance) -> Distance { (a.lightness - b.lightness).abs() }

fn main() {
  kits = [colors.rgb(200, 0, 0), colors.rgb(0, 120, 0), colors.rgb(0, 0, 90)]
  var teams = Palette.new(colors.rgb(255, 255, 255), 4.5, [:deuteranopia], kits, lightness_only)
  teams.grow(2)
  Console.print("{teams.colors()}")  // [#c80000, #00005a]
}
```

To keep the default candidates, leave them out and write `distance: lightness_only`.

## How it chooses
- **Each pick** is the candidate farthest from its nearest chosen colour, by whichever vision makes
  the pair most alike. That's greedy, so it may miss the best possible palette. No distance is too
  small to be picked, so look at `closest_pair()` if you ask for many colours.
- **Contrast** is for ordinary vision, and may be lower with a deficiency. On `#121212`, `#bb2222`
  meets a ratio of 3, but has 2.1 with protanopia. Only contrast keeps colours from the background,
  so at a ratio of 1 the background itself can be picked.
- **Ties** go to the earlier candidate. So the first colour is the first with enough contrast.
- **Distance** is a straight line in Oklab, where black and white are 1 apart.
- **The simulations** are Brettel, Viénot and Mollon's (1997), and for achromatopsia the grey of the
  same luminance. They're approximations, and only of each deficiency's complete form.
- **The default candidates** are the 3,973 colours that can be written as `#rgb` and have an Oklab
  lightness of at least 0.3, or are black. They're in order of distance from `#0066cc`. If your ratio
  only allows very dark colours, as 15 does on white, that leaves just black, so pass your own pool.

A dozen colours from the default candidates take 10 to 20 ms. Time and memory grow with the pool:
with all 16.7 million sRGB colours and every deficiency, they took up to a minute, and 3 GB.

## What's proved
- Every colour comes from your pool, appears once, and meets the ratio by `contrast_ratio`, exactly as
  it's returned.
- Growing never changes an earlier colour, and two steps give the same colours as one.
- Each pick is the farthest from its nearest chosen colour, of all the candidates in your pool that
  have enough contrast and aren't chosen yet. Of several that are as far, it's the first in your pool.
- `Palette.new` fails exactly when the ratio is out of range or a colour is translucent.
- Growing fails exactly when too few of the colours with enough contrast remain. It then changes
  nothing, and `RanOut` says how many were wanted and how many remain.
- The closest pair is a real pair at the reported distance under the reported vision, and no pair is
  closer under any vision that was allowed for.
- A valid request gets its colours or `RanOut`. It doesn't hang or panic, unless the distance
  function does (see below).
- `vision.simulate` keeps a colour's alpha.

proved.stet states the main rules in terms of the calls that you make.

### Where the proofs stop
- **The default distance checks on every call that it isn't NaN,** and panics if it is. That's the one
  call of `panic` that `stet add` reports. It's proved to need an Oklab coordinate that's infinite or
  NaN, as in an `Appearance` that you build by hand. That no real colour has one is only tested, but
  on all 16.7 million of them.
- **Your own distance function could panic or hang.** The proofs are for the default distance, and
  for one that's looked up in an arbitrary table, which stands in for any function that returns.
- They don't cover running out of memory.
- They use `contrast_ratio`, `vision.simulate`, the conversion to an `Appearance` and the Oklab
  distance as they are, so they'd still hold if one of those formulas were wrong.

### What's only tested
- **The formulas.** Contrast is compared with WCAG's formula, and Oklab's coordinates and distance
  with published figures. The simulations are compared with the paper's construction on all 4,096
  `#rgb` colours, but not with another program's.
- **The default candidates:** exactly which they are, their order, and the first eight picks on
  white, grey and dark backgrounds.
- Which pair and vision are reported in a tie, and which value a `SetupError` names.

The tests also compare whole palettes with a slow model that checks every pair.
