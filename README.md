# palette
This Stet package chooses colours for things that people must tell apart, such as a chart's series or a
game's teams. The colours stay far apart under simulated colour-vision deficiencies, meet a contrast
ratio against your background, and keep their places as the palette grows.

## Getting started
In an empty folder, start a program and add the package. Write the path of the folder that holds this
README in place of `PATH/TO/PALETTE`.

```sh
stet new . tool empty
stet add PATH/TO/PALETTE local/palette
```

Replace src/main.stet with this program. It asks for colours that have a contrast of 3 against white,
for people with any of three deficiencies.

```stet
import colors
import local/palette { Palette }

fn main() {
  white = colors.rgb(255, 255, 255)
  var series = Palette.new(white, 3.0, [:protanopia, :deuteranopia, :tritanopia])
  series.grow(3)
  Console.print("{series.colors()}")  // [#0066cc, #000000, #ee6600]
  Console.print("{series.add()}")  // #771100

  if series.closest_pair() is some(pair) {
    Console.print("{pair.earlier} and {pair.later} are most alike, with {pair.vision.name}")
    // 0 and 3 are most alike, with tritanopia
  }
}
```

Then `stet run` prints these lines. In the other samples on this page, the comments show the output.

```text
[#0066cc, #000000, #ee6600]
#771100
0 and 3 are most alike, with tritanopia
```

Before you rely on a palette, read [what to watch for](#what-to-watch-for).

## How it chooses
A palette has a *pool* of *candidates*, which is a default one unless you give your own. A *pick* is a
colour that the package chose from that pool. A palette can also hold *your own* colours, which you
start it from or put in later. Both kinds count as *chosen*.

Your *viewers* are people with ordinary vision, and with each deficiency that you name. The
deficiencies are `:protanopia`, `:deuteranopia`, `:tritanopia` and `:achromatopsia`. Two colours are
only as far apart as they look to the viewer who finds them most alike.

- **Each pick is the candidate that's farthest from its nearest chosen colour,** of those that have
  enough contrast. That's greedy, so it may miss the best possible palette.
- **Ties go to the earlier candidate.** So when there's no colour to measure from yet, the first pick
  is the first candidate with enough contrast.
- **The default distance is a straight line in Oklab,** a colour space in which black and white are 1
  apart.
- **The default candidates are the 3,973 colours** that can be written as `#rgb` and have an Oklab
  lightness of at least 0.3, or are black. They're in order of distance from `#0066cc`.
- **The simulations are approximations,** and only of each deficiency's complete form. They're
  Brettel, Viénot and Mollon's (1997), and for achromatopsia the grey of the same luminance.

## The calls
| Call | What it does |
|-|-|
| `Palette.new(background, min_contrast, deficiencies, candidates, distance, starting, reserved, min_distance)` | Starts a palette, or fails with a [`SetupError`](#setup-errors). The last five are optional [settings](#settings). |
| `grow(count)` | Adds that many picks. If too few suitable candidates remain, it fails with `RanOut` and adds none. |
| `add()` | Adds one pick and returns it, or fails with `RanOut`. |
| `put_in(color)` | Puts a colour of your own at the end, or fails with a [`Refusal`](#refusals-of-a-colour-thats-put-in) and changes nothing. |
| `colors()` | Returns the starting colours, and then the others in the order that they were picked or put in. |
| `remaining()` | Says exactly how many more calls of `add()` would succeed. It [can be slow](#asking-how-many-remain-can-be-slow), so don't call it before each one. |
| `closest_pair()` | Returns the positions of the two most alike colours, their distance, and the vision that sees them so. It's none until there are two. |
| `contrast_ratio(a, b)` | Returns the WCAG 2 contrast ratio. WCAG asks for 3 in graphics, and 4.5 in text. |
| `vision.simulate(color)` | Returns roughly how a colour looks with that `Vision`. |

## Settings
The optional settings of `Palette.new` work in any combination.

### Starting colours, reserved colours and a least distance
- **`starting`** gives the palette's first colours, in your order. They needn't be in the pool, and
  they count as chosen, for picks and for the closest pair. To carry on with a saved palette, start
  from its `colors()`, with the other settings the same.
- **`reserved`** lists colours that mean something else, such as text or warnings. They're never
  picked, and aren't in `colors()` or the closest pair, but picks are measured from them as if they'd
  been chosen first. They need no contrast, may repeat, and may include the background.
- **`min_distance`** is the *least distance*, which is how near a pick may come to any colour in the
  palette or any reserved one. Starting colours are exempt. When no candidate is that far away, the
  palette has run out, though a cleverer choice might have fitted more.

The least distance is 0 unless you give it, and then even a colour that looks the same as another can
be picked. **With the default distance, begin with 0.1,** and lower it if you need more colours. On
white at a ratio of 3, with the three deficiencies below and no other settings, 0.1 leaves room for 10
colours, and 0.05 for 25. If you add achromatopsia, that's 5 and 8.

```stet
import colors
import local/palette { Palette }

fn main() {
  brand = [colors.rgb(0x1a, 0x73, 0xe8), colors.rgb(0xd9, 0x30, 0x25), colors.rgb(0x18, 0x80, 0x38)]
  text = colors.rgb(0, 0, 0)
  var series = Palette.new(
    colors.rgb(255, 255, 255),
    3.0,
    [:protanopia, :deuteranopia, :tritanopia],
    starting: brand,
    reserved: [text],
    min_distance: 0.1,
  )

  Console.print("{series.remaining()}")  // 5
  series.grow(2)
  Console.print("{series.colors()}")  // [#1a73e8, #d93025, #188038, #440066, #aa88aa]
}
```

### Your own candidates or distance
`candidates` is your own pool, and `distance` is your own way to measure.

A distance function is a named function that returns a `Distance`, which is a float that isn't
negative or NaN. (It panics if it tries to return one that is.) It's called for each kind of vision,
with two colours as that vision sees them, the reserved or earlier chosen first. Each has its `color`,
and its `lightness`, `a` and `b` in Oklab. A least distance is on your function's scale.

```stet
import colors
import local/palette { Appearance, Distance, Palette }

fn lightness_only(a: Appearance, b: Appearance) -> Distance { (a.lightness - b.lightness).abs() }

fn main() {
  kits = [colors.rgb(200, 0, 0), colors.rgb(0, 120, 0), colors.rgb(0, 0, 90)]
  var teams = Palette.new(colors.rgb(255, 255, 255), 4.5, [:deuteranopia], kits, lightness_only)
  teams.grow(2)
  Console.print("{teams.colors()}")  // [#c80000, #00005a]
}
```

To keep the default candidates, leave them out and write `distance: lightness_only`.

## Putting in a colour as the palette grows
If you only learn of a colour later, put it in. You can do that any number of times, whether the
palette is empty, is growing or has run out.

```stet
import colors
import local/palette { Palette }

fn main() {
  var teams = Palette.new(colors.rgb(255, 255, 255), 3.0, [:protanopia, :deuteranopia, :tritanopia])
  teams.grow(3)
  teams.put_in(colors.rgb(0x18, 0x80, 0x38))
  teams.grow(2)
  Console.print("{teams.colors()}")  // [#0066cc, #000000, #ee6600, #188038, #332255, #aa88bb]

  teams.put_in(colors.rgb(0xfb, 0xbc, 0x04)) catch refusal {
    Console.print("{refusal}")  // the colour #fbbc04 lacks the contrast
  }
}
```

The colour goes last, exactly as you gave it, and needn't be in the pool. From then on it counts as
chosen: it's never picked, and later picks, the closest pair and `remaining()` take it into account.

## What's refused
### Setup errors
`Palette.new` fails with a `SetupError`, which gives the reason and the value, for the first of these
that applies.

1. A ratio that isn't from 1 to 21 is `:contrast_out_of_range`. Then come `:translucent_background`
   and `:translucent_candidate`.
2. A least distance that's negative or NaN is `:distance_out_of_range`.
3. The first reserved colour that isn't opaque is `:translucent_reserved_color`.
4. The first starting colour that's at fault gets the first that fits of `:translucent_starting_color`,
   `:faint_starting_color` (it lacks the contrast), `:repeated_starting_color` and
   `:reserved_starting_color`.

### Refusals of a colour that's put in
`put_in` fails with a `Refusal`, which gives the colour, and the first of these reasons that fits:
`:translucent`, `:faint` (it lacks the contrast), `:repeated` (it's in the palette already), `:reserved`
and `:too_close`.

**`:too_close` only happens with a least distance,** when the colour is closer than that to a
*protected* colour. Every pick is protected, since no pick may be that close to another of your
colours. One of your own is protected too if it's the very colour that `add()` would have picked in
its place, and the refusal's message then calls it a pick. Saved colours don't say which were picks,
so that's how a palette that's started from them refuses the same colours as the original.

A colour may be close to your other colours, and to reserved ones. The closest pair leaves out reserved
colours, so nothing tells you that yours looks just like one of those.

## What to watch for
### A colour that's put in is often too close
**With a least distance, `:too_close` is common.** On white at a ratio of 3, with the three deficiencies
below and a least distance of 0.1, 65% of the suitable default candidates get it after three picks, and
95% after six. To use your colour anyway, start again from the saved colours with yours at the end, and
the other settings the same.

```stet
import colors { Color }
import local/palette { Palette }

fn start_from(saved: [Color]) -> Palette {
  Palette.new(
    colors.rgb(255, 255, 255),
    3.0,
    [:protanopia, :deuteranopia, :tritanopia],
    starting: saved,
    min_distance: 0.1,
  )
}

fn main() {
  var teams = start_from([])
  teams.grow(3)

  kit = colors.rgb(0x18, 0x80, 0x38)
  teams.put_in(kit) catch :too_close(_) { teams = start_from(teams.colors() + [kit]) }
  Console.print("{teams.colors()}")  // [#0066cc, #000000, #ee6600, #188038]

  if teams.closest_pair() is some(pair) {
    Console.print("{pair.earlier} and {pair.later} are {pair.distance.to_fixed(4)} apart")
    // 0 and 3 are 0.0341 apart
  }
}
```

**The price is that your colour may then be closer than the least distance to an earlier one,** as the
closest pair will show. Here it's 0.0341 from the blue, with tritanopia. Later picks still keep the
least distance from both.

### Very dark colours count as farther apart than they look
**The default distance overstates how different very dark colours look, so neither the least distance
nor the closest pair protects you there.** `#000033` has a contrast of 1.05 with black, and yet counts
as 0.15 from it. From the 216 web-safe colours, a least distance of 0.1 gives nine that include
`#000000`, `#330000` and `#000033`.

So leave such colours out of your pool. This keeps only black, and the candidates with a contrast of at
least 1.5 against black.

```stet
import colors { Color }
import local/palette { Palette, contrast_ratio }

fn main() {
  levels: List<u8> = [0, 51, 102, 153, 204, 255]
  var web_safe = List<Color>()
  for red in levels {
    for green in levels {
      for blue in levels { web_safe.push(colors.rgb(red, green, blue)) }
    }
  }

  black = colors.rgb(0, 0, 0)
  pool = web_safe.filter(color => color == black or contrast_ratio(color, black) >= 1.5)
  Console.print("{pool.size}")  // 209

  white = colors.rgb(255, 255, 255)
  var series = Palette.new(
    white, 3.0, [:protanopia, :deuteranopia, :tritanopia], pool, min_distance: 0.1,
  )
  series.grow(series.remaining())
  Console.print("{series.colors()}")
  // [#000000, #999933, #333366, #3366cc, #993300, #660000, #3399cc, #996666]
}
```

**That includes colours that are only very dark with a deficiency,** which this filter and the default
candidates both let through. With protanopia, the default candidate `#660000` looks like `#261f02`.
That has a contrast of 1.28 with black, and yet counts as 0.25 from it. To find such colours, take the
contrast of `vision.simulate(color)` for each of your viewers.

### Contrast is for ordinary vision
Contrast may be lower with a deficiency. On `#121212`, `#bb2222` meets a ratio of 3, but has 2.1 with
protanopia. You can measure that by giving `contrast_ratio` both colours from `vision.simulate`.

### The background itself can be picked
Only contrast keeps colours from the background, so at a ratio of 1 it can be picked. To prevent that,
reserve it.

### The default candidates can come down to black
If your ratio only allows very dark colours, as 15 does on white, the default candidates leave just
black. **A mid-tone background at 4.5 can leave just black too,** as `#808080` does. In either case,
pass your own pool.

### Asking how many remain can be slow
With a least distance, one pick can rule out many candidates. So `remaining()` then has to make all of
the picks on a copy of the palette, and takes as long as they would. `add()` and `grow(count)` try no
more picks than you ask for.

**So don't ask for `remaining()` before each addition.** With the default candidates and a least
distance of 0.001, filling a palette that way takes about a minute. Ask once and grow by that many, or
add until it runs out. Either takes a fraction of a second.

```stet
import colors
import local/palette { Palette }

fn main() {
  white = colors.rgb(255, 255, 255)
  empty = Palette.new(white, 3.0, [:protanopia, :deuteranopia, :tritanopia], min_distance: 0.001)

  var at_once = copy empty
  at_once.grow(at_once.remaining())
  Console.print("{at_once.colors().size}")  // 1636

  var one_by_one = copy empty
  loop {
    _ = one_by_one.add() catch _ { break }
  }

  Console.print("{one_by_one.colors().size}")  // 1636
}
```

### A large pool takes time and memory
A dozen colours from the default candidates take 10 to 20 ms. Time and memory grow with the pool:
with all 16.7 million sRGB colours and every deficiency, they took up to a minute, and 3 GB. Each
starting, reserved or put-in colour costs about as much as a pick. With a least distance, `grow` and
`remaining` work on a copy, which doubles the memory while they run.

## Releasing your program
Run `stet release` as usual. You can make a palette at build time too, for a `const`.

If your program has claims of its own, its release proves some of the package's again for your
distance functions, which takes about half a minute the first time.

Code that uses a palette can say `must only panic explicitly`. **A program that says `must not panic`
can't be released,** even with your own distance, because that line refuses
[the default distance's check for NaN](#where-the-proofs-stop).

## What's proved
Stet's prover checks these rules for every input, within the limits that are listed after them.

- Your starting colours come first, in your order, and every pick comes from your pool. Each colour
  appears once, isn't reserved, and meets the ratio by `contrast_ratio`, exactly as it's returned.
- Growing never changes an earlier colour, and two steps give the same colours as one.
- Each pick is the farthest from its nearest chosen or reserved colour, of all the candidates in your
  pool that have enough contrast and aren't reserved or chosen yet. Of several that are as far, it's
  the first in your pool.
- No pick is closer than the least distance to a reserved colour or another of the palette's, even
  one that's put in later. Your own colours may be closer to each other, or to a reserved one.
- `put_in` either adds your colour at the end, exactly as you gave it, or fails and changes nothing.
- `put_in` fails exactly when the colour is translucent, lacks the contrast, is in the palette already,
  is reserved, or is closer than the least distance to a protected colour.
- A colour that you've put in keeps its place and is never picked, whatever calls follow.
- Starting from a palette's colours, with the other settings the same, is never refused, and gives a
  palette that's the same in every way, whatever was picked or put in.
- `Palette.new` fails exactly when one of the [setup errors](#setup-errors) applies.
- `add` fails exactly when every candidate is chosen, reserved, short of the contrast or too close.
  `remaining()` is exactly how many more calls of it would succeed.
- Growing fails exactly when you ask for more than that. It then changes nothing, and `RanOut` says how
  many were wanted and how many remain.
- The closest pair is two of the palette's colours, at the reported distance with the reported vision,
  and no two are closer.
- Starting a palette, growing it and putting a colour in never hang or panic, unless the distance
  function does (see below).
- `vision.simulate` keeps a colour's alpha.

### Where the proofs stop
- **The default distance checks on every call that it isn't NaN,** and panics if it is. That's the one
  call of `panic` that `stet add` reports. It's proved to need an Oklab coordinate that's infinite or
  NaN, as in an `Appearance` that you build by hand. That no real colour has one is only tested, but
  on all 16.7 million of them.
- **Your own distance function could panic or hang.** The proofs stand in for it with a table that
  may give any distance for any two colours, so they cover any function that returns.
- **If your distance depends on the order of its colours,** the rules hold only with the reserved or
  earlier colour first. The other way round, a pair may be closer than reported, or than the least
  distance.
- The proofs don't cover running out of memory.
- They use `contrast_ratio`, `vision.simulate`, the conversion to an `Appearance` and the Oklab
  distance as they are, so they'd still hold if one of those formulas were wrong.

### What's only tested
- **The formulas are only tested.** Contrast is compared with WCAG's formula, and Oklab's coordinates
  and distance with published figures. The simulations are compared with the paper's construction on
  all 4,096 `#rgb` colours, but not with another program's.
- Tests check exactly which the default candidates are, their order, and the first eight picks on
  white, grey and dark backgrounds.
- Tests check which pair and vision are reported in a tie, and which reason and value a `SetupError` or
  a `Refusal` names.
- A test checks that with a least distance, starting and growing by a few don't take as long as
  `remaining()`.
- **Releasing a program that uses the package is only tested.** Scripts release each sample on this
  page, palettes that are made at build time, and a program with claims of its own. They check that
  each then prints the same as its ordinary build.

The tests also compare whole palettes with a slow model that checks every pair.

## Where things are
| Path | What it holds |
|-|-|
| palette.stet | The public types and calls, with their claims. |
| parts/ | The rest of that module: the machinery of choosing, the definitions that the claims use, and the lemmas. |
| internals/ | Private modules for contrast, simulation, distance, the pool, the default candidates and the refusals. |
| proved.stet | The main rules, stated in terms of the calls that you make. |
| proofs/found/ | What the prover saved from its long searches. |
| palette.tests, and the other .tests files beside a module | That module's own tests. |
| tests/ | Stet tests that use only the public calls, with their shared fixtures and the slow model. |
| test/ | Shell scripts that add the package to other programs and release them. |
| demo/ | A longer example, which `stet run demo/main.stet` runs. |
| SPEC.md and NOTES.md | The brief, the rules that must always hold, and the small rules that this page leaves out. |

There are both test/ and tests/ because Stet looks for scripts in the first, and runs them only with
`--scripts`, while a library's further .tests files go in the second. To check a change, run
`stet prove --thorough` and then `stet test --thorough --scripts`.
