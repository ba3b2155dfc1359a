// Compares the package with the slow model in model.tests.

import colors { Color }
import palette { Palette, RanOut, Refusal, contrast_ratio, default_candidates }
import random
import ../internals/helpers { Rgb }
import ./fixtures { dichromacies }
import ./model { Measure, Request, colors_of, measure_by, rgb_of, wcag_luminance }

// Generating the inputs.

type Count = Int where 0 <= it <= 6
type Step = grow(Count) | put_in(Own) | resume
type Steps = List<Step> where it.size <= 24

fn growing_by(counts: [Count]) -> List<Step> { counts.map(count => Step.grow(count)) }

// A generated colour is seldom one that the palette knows, or near one. So known takes a candidate,
// a reserved colour or a chosen one, and near takes a chosen one and changes it a little.
type Own = new(Rgb) | translucent(Rgb) | known(u8) | near(u8)

fn Request.own_color(self, chosen: [Color], own: Own) -> Color? {
  match own {
    :new(rgb) => rgb.color()
    :translucent(rgb) => rgb.color().with_alpha(254)
    :known(n) => {
      known = colors_of(@candidates + @reserved) + chosen
      if known.is_empty() { none } else { known[n % known.size] }
    }
    :near(n) => {
      if chosen.is_empty() { return none }
      rgb = rgb_of(chosen[n % chosen.size])
      Rgb { ..rgb, red: rgb.red ^ 1 }.color()
    }
  }
}

// Generated starting colours are seldom all valid, or in the pool. This keeps those that are valid,
// and adds about half of them and of the reserved colours to the pool.
fn Request.made_valid(self) -> Request {
  starting =
    Set.of(@starting).keys().filter(rgb => @has_contrast(rgb.color()) and not @reserved.has(rgb))
  candidates = @candidates + (starting + @reserved).filter(rgb => rgb.green % 2 == 0)
  Request { ..self, candidates, starting }
}

// Running the package beside the model.

fn Request.start(self) -> Palette {
  background = @background.color()
  candidates = colors_of(@candidates)
  starting = colors_of(@starting)
  reserved = colors_of(@reserved)
  if @measure is :oklab {
    Palette.new(
      background,
      @min_contrast(),
      @deficiencies,
      candidates,
      starting: starting,
      reserved: reserved,
      min_distance: @min_distance(),
    )
  } else {
    Palette.new(
      background,
      @min_contrast(),
      @deficiencies,
      candidates,
      measure_by(@measure, _, _),
      starting,
      reserved,
      @min_distance(),
    )
  }
}

// Takes a palette and the model through the same steps, and then adds colours until they run out.
fn compare(request: Request, steps: [Step]) {
  var palette = request.start(), chosen = colors_of(request.starting), picked_at = List<Int>()
  var all = request.all_colors()

  // Growing by 0 first checks the palette as it starts.
  for step in [Step.grow(0)] + steps {
    match step {
      :grow(count) if chosen.size + count > all.size => {
        remaining = all.size - chosen.size
        expect palette.grow(count) fails RanOut { wanted: count, remaining }
      }
      :grow(count) => {
        palette.grow(count)
        for at in chosen.size..chosen.size + count { picked_at.push(at) }
        chosen = copy all[..chosen.size + count]
      }
      :put_in(own) => {
        color = request.own_color(chosen, own) else continue
        if request.refusal(chosen, color) is some(expected) {
          expect palette.put_in(color) fails Refusal(reason) and reason == expected
        } else {
          palette.put_in(color)
          chosen.push(color)
          all = request.starting_from(chosen).all_colors()
        }
      }
      :resume => palette = request.starting_from(palette.colors()).start()
    }

    expect palette.colors() == chosen
    expect palette.remaining() == all.size - chosen.size
    expect palette.closest_pair() == request.check_every_pair(chosen)
  }

  // Whatever the refusals are, nothing that came later may be too close to a pick.
  for at in picked_at {
    for later in chosen[at + 1..] {
      expect request.distance_to_nearest([chosen[at]], later) >= request.min_distance()
    }
  }

  for pick in all[chosen.size..] { expect palette.add() == pick }
  expect palette.closest_pair() == request.check_every_pair(all)
}

// The tests.

// The proofs take contrast_ratio on trust, and a small error would let a faint colour through.
test "contrast follows WCAG's formula, at every level of each channel" (background: Rgb) {
  back = wcag_luminance(background.color()) + 0.05
  for n in 0..256 {
    level = u8(n)
    for color in [colors.rgb(level, 0, 0), colors.rgb(0, level, 0), colors.rgb(0, 0, level)] {
      front = wcag_luminance(color) + 0.05
      expect contrast_ratio(color, background.color())
        .is_near(max(front / back, back / front), 1e-12)
    }
  }
}

test "a palette agrees with the model, however it's grown" (request: Request, counts: List<Count>) {
  compare(Request { ..request, starting: [], reserved: [], spacing: 0 }, growing_by(counts))
}

test "a palette agrees when it's fitted around other colours" (
  request: Request,
  counts: List<Count>,
) {
  compare(request.made_valid(), growing_by(counts))
}

test "a palette agrees when colours are put in, and when it's resumed" (
  request: Request,
  steps: Steps,
) {
  set_time_limit(120s)
  compare(request.made_valid(), steps)
}

// Generated pools are small, and lean toward dark colours.
test "a palette agrees on a pool of 40 random colours" {
  var rng = random.new(each(1, 2))
  candidates = List.filled_by(40, _ => {
    Rgb { red: u8(rng.below(256)), green: u8(rng.below(256)), blue: u8(rng.below(256)) }
  })

  request = Request {
    background: Rgb { red: 250, green: 245, blue: 235 },
    contrast: 20,
    deficiencies: [:tritanopia, :protanopia, :deuteranopia],
    candidates,
    measure: each(Measure.all),
  }

  growing = growing_by([5, 3, 0, 6])
  compare(request, growing)

  fitted = Request { ..request, starting: candidates[..6], reserved: candidates[5..8] }
  compare(fitted.made_valid(), growing)
  compare(Request { ..fitted, spacing: 1 }.made_valid(), growing)

  var steps = List<Step>()
  for _ in 0..4 {
    steps.extend([:put_in(:known(u8(rng.below(40)))), :grow(1), :resume])
    steps.push(:put_in(:near(u8(rng.below(256)))))
  }

  compare(Request { ..fitted, spacing: each(0, 1) }.made_valid(), steps)
}

test "a palette agrees on the default candidates, on light, dark and grey backgrounds" {
  level: u8 = each(255, 18, 119)
  request = Request {
    background: Rgb { red: level, green: level, blue: level },
    contrast: 30,
    deficiencies: dichromacies,
    candidates: default_candidates.map(rgb_of),
    measure: :oklab,
  }

  var palette = Palette.new(request.background.color(), 3.0, request.deficiencies)
  palette.grow(8)
  expect palette.colors() == request.first_colors(8)
  expect palette.closest_pair() == request.check_every_pair(palette.colors())
}

test "a palette that's started from another's colours carries on as it would" (
  generated: Request,
  count: Count,
) {
  request = generated.made_valid()
  var original = request.start()
  original.grow(min(count, original.remaining()))

  var resumed = request.starting_from(original.colors()).start()
  loop {
    expect resumed.colors() == original.colors()
    expect resumed.closest_pair() == original.closest_pair()
    expect resumed.remaining() == original.remaining()
    if original.remaining() == 0 { break }
    expect resumed.add() == original.add()
  }
}
