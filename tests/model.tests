// Compares the package with a slow model, written from the spec's words. The model keeps nothing
// between picks. It shares only the simulation and the conversion to Oklab, which have tests of
// their own.

import colors { Color }
import palette {
  Appearance, ClosestPair, Distance, Palette, RanOut, Refusal, Vision, contrast_ratio,
  default_candidates,
}
import random
import ../internals/helpers { Rgb }

// coarse ties often, lopsided depends on the order of its colours, unbounded can be infinite, and
// signed depends on each Oklab coordinate itself, and not just on the differences.
type Measure = oklab | coarse | lopsided | unbounded | signed

fn measure_by(measure: Measure, x: Appearance, y: Appearance) -> Distance {
  match measure {
    :oklab => {
      parts = [x.lightness - y.lightness, x.a - y.a, x.b - y.b]
      (parts[0] * parts[0] + parts[1] * parts[1] + parts[2] * parts[2]).sqrt()
    }
    :coarse => F64((Int(x.color.green()) - y.color.green()).abs() / 64)
    :lopsided => F64(2 * Int(x.color.red()) + y.color.blue())
    :unbounded => if x.color.blue() == y.color.blue() { 1.0 } else { F64.infinity() }
    :signed => (x.lightness + 2.0 * x.a + 3.0 * x.b + y.lightness - y.a - 2.0 * y.b).abs()
  }
}

type Tenths = Int where 10 <= it <= 50
type Spacing = Int where 0 <= it <= 4

data Request {
  background: Rgb,
  contrast: Tenths,
  deficiencies: List<Vision>,
  candidates: List<Rgb>,
  measure: Measure,
  starting: List<Rgb> = [],
  reserved: List<Rgb> = [],
  spacing: Spacing = 0,
}

fn colors_of(list: [Rgb]) -> List<Color> { list.map(rgb => rgb.color()) }

fn Request.min_contrast(self) -> F64 { F64(@contrast) / 10.0 }

// A least distance on the measure's own scale. Those that give whole numbers can meet it exactly.
fn Request.min_distance(self) -> F64 {
  F64(@spacing) * match @measure {
    :oklab | :signed => 0.04
    :coarse | :unbounded => 1.0
    :lopsided => 64.0
  }
}

fn Request.start(self) -> Palette {
  background = @background.color()
  candidates = colors_of(@candidates)
  starting = colors_of(@starting)
  reserved = colors_of(@reserved)
  if @measure is :oklab {
    Palette.new(
      background,
      @min_contrast(),
      @deficiencies,
      candidates,
      starting: starting,
      reserved: reserved,
      min_distance: @min_distance(),
    )
  } else {
    Palette.new(
      background,
      @min_contrast(),
      @deficiencies,
      candidates,
      measure_by(@measure, _, _),
      starting,
      reserved,
      @min_distance(),
    )
  }
}

fn wcag_luminance(color: Color) -> F64 {
  parts = [color.red(), color.green(), color.blue()].map(channel => {
    fraction = F64(channel) / 255.0
    if fraction <= 0.04045 { fraction / 12.92 } else { ((fraction + 0.055) / 1.055).pow(2.4) }
  })

  0.2126 * parts[0] + 0.7152 * parts[1] + 0.0722 * parts[2]
}

// The proofs take contrast_ratio on trust, and a small error would let a faint colour through.
test "contrast follows WCAG's formula, at every level of each channel" (background: Rgb) {
  back = wcag_luminance(background.color()) + 0.05
  for n in 0..256 {
    level = u8(n)
    for color in [colors.rgb(level, 0, 0), colors.rgb(0, level, 0), colors.rgb(0, 0, level)] {
      front = wcag_luminance(color) + 0.05
      expect contrast_ratio(color, background.color())
        .is_near(max(front / back, back / front), 1e-12)
    }
  }
}

fn Request.has_contrast(self, color: Color) -> Bool {
  front = wcag_luminance(color) + 0.05
  back = wcag_luminance(@background.color()) + 0.05
  front / back >= @min_contrast() or back / front >= @min_contrast()
}

fn Request.visions(self) -> List<Vision> {
  Vision.all.filter(vision => vision is :ordinary or @deficiencies.has(vision))
}

fn seen(color: Color, vision: Vision) -> Appearance {
  simulated = vision.simulate(color)
  (lightness, a, b) = simulated.to_oklab()
  Appearance { color: simulated, lightness, a, b }
}

fn Request.distance(self, earlier: Color, later: Color, vision: Vision) -> F64 {
  measure_by(@measure, seen(earlier, vision), seen(later, vision))
}

fn Request.distance_to_nearest(self, chosen: [Color], color: Color) -> F64 {
  distances = chosen.flat_map(other => @visions().map(vision => @distance(other, color, vision)))
  distances.min() else F64.infinity()
}

// Returns the starting colours, and then the picks in their order, up to a limit.
fn Request.first_picks(self, limit: Size) -> List<Color> {
  var chosen = colors_of(@starting)
  while chosen.size < limit {
    in_use = colors_of(@reserved) + chosen
    var best: Color? = none, best_distance = -1.0
    for rgb in @candidates {
      color = rgb.color()
      if in_use.has(color) or not @has_contrast(color) { continue }
      distance = @distance_to_nearest(in_use, color)
      if distance >= @min_distance() and distance > best_distance {
        best = color
        best_distance = distance
      }
    }

    pick = best else break
    chosen.push(pick)
  }

  chosen
}

fn Request.check_every_pair(self, chosen: [Color]) -> ClosestPair? {
  var pairs = List<ClosestPair>()
  for later, color in chosen {
    for earlier in 0..later {
      for vision in @visions() {
        distance = @distance(chosen[earlier], color, vision)
        pairs.push(ClosestPair { earlier, later, distance, vision })
      }
    }
  }

  pairs.sorted_by(pair => pair.distance).first()
}

type Count = Int where 0 <= it <= 6

fn compare(request: Request, counts: [Count]) {
  picks = request.first_picks(request.starting.size + request.candidates.size)
  var palette = request.start(), size = request.starting.size
  for count in [0] + counts {
    if size + count <= picks.size {
      palette.grow(count)
      size += count
    } else {
      expect palette.grow(count) fails RanOut { wanted: count, remaining: picks.size - size }
    }

    expect palette.colors() == picks[..size]
    expect palette.remaining() == picks.size - size
    expect palette.closest_pair() == request.check_every_pair(picks[..size])
  }

  for pick in picks[size..] { expect palette.add() == pick }
  expect palette.closest_pair() == request.check_every_pair(picks)
}

test "a palette agrees with the model, however it's grown" (request: Request, counts: List<Count>) {
  compare(Request { ..request, starting: [], reserved: [], spacing: 0 }, counts)
}

// Generated starting colours are seldom all valid, or in the pool. This keeps those that are valid,
// and adds about half of them and of the reserved colours to the pool.
fn Request.made_valid(self) -> Request {
  starting =
    Set.of(@starting).keys().filter(rgb => @has_contrast(rgb.color()) and not @reserved.has(rgb))
  candidates = @candidates + (starting + @reserved).filter(rgb => rgb.green % 2 == 0)
  Request { ..self, candidates, starting }
}

test "it agrees when it's fitted around other colours" (request: Request, counts: List<Count>) {
  compare(request.made_valid(), counts)
}

fn rgb_of(color: Color) -> Rgb {
  Rgb { red: color.red(), green: color.green(), blue: color.blue() }
}

test "a palette that's started from another's colours carries on as it would" (
  generated: Request,
  count: Count,
) {
  request = generated.made_valid()
  var original = request.start()
  original.grow(min(count, original.remaining()))

  var resumed = Request { ..request, starting: original.colors().map(rgb_of) }.start()
  loop {
    expect resumed.colors() == original.colors()
    expect resumed.closest_pair() == original.closest_pair()
    expect resumed.remaining() == original.remaining()
    if original.remaining() == 0 { break }
    expect resumed.add() == original.add()
  }
}

// The same request, once it has these colours.
fn Request.starting_from(self, chosen: [Color]) -> Request {
  Request { ..self, starting: chosen.map(rgb_of) }
}

fn Request.refusal(self, chosen: [Color], color: Color) -> Refusal? {
  if color.alpha() < 255 { return :translucent(color) }
  if not @has_contrast(color) { return :faint(color) }
  if chosen.has(color) { return :repeated(color) }
  if colors_of(@reserved).has(color) { return :reserved(color) }

  for at, earlier in chosen {
    if @distance_to_nearest([earlier], color) >= @min_distance() { continue }
    is_pick = @starting_from(chosen[..at]).first_picks(at + 1) == chosen[..=at]
    if is_pick { return :too_close(color) }
  }

  none
}

// A generated colour is seldom one that the palette knows, or near one. So known takes a candidate,
// a reserved colour or a chosen one, and near takes a chosen one and changes it a little.
type Own = new(Rgb) | translucent(Rgb) | known(u8) | near(u8)
type Step = grow(Count) | put_in(Own) | resume
type Steps = List<Step> where it.size <= 24

fn Request.own_color(self, chosen: [Color], own: Own) -> Color? {
  match own {
    :new(rgb) => rgb.color()
    :translucent(rgb) => rgb.color().with_alpha(254)
    :known(n) => {
      known = colors_of(@candidates + @reserved) + chosen
      if known.is_empty() { none } else { known[n % known.size] }
    }
    :near(n) => {
      if chosen.is_empty() { return none }
      rgb = rgb_of(chosen[n % chosen.size])
      Rgb { ..rgb, red: rgb.red ^ 1 }.color()
    }
  }
}

fn compare_steps(request: Request, steps: [Step]) {
  var palette = request.start(), chosen = colors_of(request.starting), picked_at = List<Int>()
  var all = request.first_picks(chosen.size + request.candidates.size)
  for step in steps {
    match step {
      :grow(count) if chosen.size + count > all.size => {
        remaining = all.size - chosen.size
        expect palette.grow(count) fails RanOut { wanted: count, remaining }
      }
      :grow(count) => {
        palette.grow(count)
        for at in chosen.size..chosen.size + count { picked_at.push(at) }
        chosen = copy all[..chosen.size + count]
      }
      :put_in(own) => {
        color = request.own_color(chosen, own) else continue
        if request.refusal(chosen, color) is some(expected) {
          expect palette.put_in(color) fails Refusal(reason) and reason == expected
        } else {
          palette.put_in(color)
          chosen.push(color)
          all = request.starting_from(chosen).first_picks(chosen.size + request.candidates.size)
        }
      }
      :resume => palette = request.starting_from(palette.colors()).start()
    }

    expect palette.colors() == chosen
    expect palette.remaining() == all.size - chosen.size
    expect palette.closest_pair() == request.check_every_pair(chosen)
  }

  // Whatever the refusals are, nothing that came later may be too close to a real pick.
  for at in picked_at {
    for later in chosen[at + 1..] {
      expect request.distance_to_nearest([chosen[at]], later) >= request.min_distance()
    }
  }
}

test "it agrees when colours are put in, and when it's resumed" (request: Request, steps: Steps) {
  set_time_limit(120s)
  compare_steps(request.made_valid(), steps)
}

// Generated pools are small, and lean toward dark colours.
test "it agrees on a pool of 40 random colours" {
  var rng = random.new(each(1, 2))
  candidates = List.filled_by(40, _ => {
    Rgb { red: u8(rng.below(256)), green: u8(rng.below(256)), blue: u8(rng.below(256)) }
  })

  request = Request {
    background: Rgb { red: 250, green: 245, blue: 235 },
    contrast: 20,
    deficiencies: [:tritanopia, :protanopia, :deuteranopia],
    candidates,
    measure: each(Measure.all),
  }

  compare(request, [5, 3, 0, 6])

  fitted = Request { ..request, starting: candidates[..6], reserved: candidates[5..8] }
  compare(fitted.made_valid(), [5, 3, 0, 6])
  compare(Request { ..fitted, spacing: 1 }.made_valid(), [5, 3, 0, 6])

  var steps = List<Step>()
  for _ in 0..4 {
    steps.extend([:put_in(:known(u8(rng.below(40)))), :grow(1), :resume])
    steps.push(:put_in(:near(u8(rng.below(256)))))
  }

  compare_steps(Request { ..fitted, spacing: each(0, 1) }.made_valid(), steps)
}

test "it agrees on the default candidates, on light, dark and grey backgrounds" {
  level: u8 = each(255, 18, 119)
  request = Request {
    background: Rgb { red: level, green: level, blue: level },
    contrast: 30,
    deficiencies: [:protanopia, :deuteranopia, :tritanopia],
    candidates: default_candidates.map(rgb_of),
    measure: :oklab,
  }

  var palette = Palette.new(request.background.color(), 3.0, request.deficiencies)
  palette.grow(8)
  expect palette.colors() == request.first_picks(8)
  expect palette.closest_pair() == request.check_every_pair(palette.colors())
}
