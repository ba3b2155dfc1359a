// A slow model of the package, written from the spec's words, which against_model.tests compares it
// with. The model keeps nothing between picks. It shares only the simulation and the conversion to
// Oklab, which have tests of their own.

import colors { Color }
import palette { Appearance, ClosestPair, Distance, Refusal, Vision }
import ../internals/helpers { Rgb }

// What a caller asks for, in a form that tests can generate.
pub data Request {
  background: Rgb,
  contrast: Tenths,
  deficiencies: List<Vision>,
  candidates: List<Rgb>,
  measure: Measure,
  starting: List<Rgb> = [],
  reserved: List<Rgb> = [],
  spacing: Spacing = 0,
}

pub type Tenths = Int where 10 <= it <= 50
pub type Spacing = Int where 0 <= it <= 4

// coarse ties often, lopsided depends on the order of its colours, unbounded can be infinite, and
// signed depends on each Oklab coordinate itself, and not just on the differences.
pub type Measure = oklab | coarse | lopsided | unbounded | signed

pub fn measure_by(measure: Measure, x: Appearance, y: Appearance) -> Distance {
  match measure {
    :oklab => {
      parts = [x.lightness - y.lightness, x.a - y.a, x.b - y.b]
      (parts[0] * parts[0] + parts[1] * parts[1] + parts[2] * parts[2]).sqrt()
    }
    :coarse => F64((Int(x.color.green()) - y.color.green()).abs() / 64)
    :lopsided => F64(2 * Int(x.color.red()) + y.color.blue())
    :unbounded => if x.color.blue() == y.color.blue() { 1.0 } else { F64.infinity() }
    :signed => (x.lightness + 2.0 * x.a + 3.0 * x.b + y.lightness - y.a - 2.0 * y.b).abs()
  }
}

pub fn colors_of(list: [Rgb]) -> List<Color> { list.map(rgb => rgb.color()) }

pub fn rgb_of(color: Color) -> Rgb {
  Rgb { red: color.red(), green: color.green(), blue: color.blue() }
}

pub fn Request.min_contrast(self) -> F64 { F64(@contrast) / 10.0 }

// A least distance on the measure's own scale. Those that give whole numbers can meet it exactly.
pub fn Request.min_distance(self) -> F64 {
  F64(@spacing) * match @measure {
    :oklab | :signed => 0.04
    :coarse | :unbounded => 1.0
    :lopsided => 64.0
  }
}

// The same request, once it has these colours.
pub fn Request.starting_from(self, chosen: [Color]) -> Request {
  Request { ..self, starting: chosen.map(rgb_of) }
}

pub fn wcag_luminance(color: Color) -> F64 {
  parts = [color.red(), color.green(), color.blue()].map(channel => {
    fraction = F64(channel) / 255.0
    if fraction <= 0.04045 { fraction / 12.92 } else { ((fraction + 0.055) / 1.055).pow(2.4) }
  })

  0.2126 * parts[0] + 0.7152 * parts[1] + 0.0722 * parts[2]
}

pub fn Request.has_contrast(self, color: Color) -> Bool {
  front = wcag_luminance(color) + 0.05
  back = wcag_luminance(@background.color()) + 0.05
  front / back >= @min_contrast() or back / front >= @min_contrast()
}

fn Request.visions(self) -> List<Vision> {
  Vision.all.filter(vision => vision is :ordinary or @deficiencies.has(vision))
}

fn seen(color: Color, vision: Vision) -> Appearance {
  simulated = vision.simulate(color)
  (lightness, a, b) = simulated.to_oklab()
  Appearance { color: simulated, lightness, a, b }
}

fn Request.distance(self, earlier: Color, later: Color, vision: Vision) -> F64 {
  measure_by(@measure, seen(earlier, vision), seen(later, vision))
}

pub fn Request.distance_to_nearest(self, chosen: [Color], color: Color) -> F64 {
  distances = chosen.flat_map(other => @visions().map(vision => @distance(other, color, vision)))
  distances.min() else F64.infinity()
}

// Returns the starting colours, and then the picks in their order, up to a limit.
pub fn Request.first_colors(self, limit: Size) -> List<Color> {
  var chosen = colors_of(@starting)
  while chosen.size < limit {
    in_use = colors_of(@reserved) + chosen
    var best: Color? = none, best_distance = -1.0
    for rgb in @candidates {
      color = rgb.color()
      if in_use.has(color) or not @has_contrast(color) { continue }
      distance = @distance_to_nearest(in_use, color)
      if distance >= @min_distance() and distance > best_distance {
        best = color
        best_distance = distance
      }
    }

    pick = best else break
    chosen.push(pick)
  }

  chosen
}

// Returns the starting colours, and then every pick until the candidates run out.
pub fn Request.all_colors(self) -> List<Color> { @first_colors(@starting.size + @candidates.size) }

pub fn Request.check_every_pair(self, chosen: [Color]) -> ClosestPair? {
  var pairs = List<ClosestPair>()
  for later, color in chosen {
    for earlier in 0..later {
      for vision in @visions() {
        distance = @distance(chosen[earlier], color, vision)
        pairs.push(ClosestPair { earlier, later, distance, vision })
      }
    }
  }

  pairs.sorted_by(pair => pair.distance).first()
}

pub fn Request.refusal(self, chosen: [Color], color: Color) -> Refusal? {
  if color.alpha() < 255 { return :translucent(color) }
  if not @has_contrast(color) { return :faint(color) }
  if chosen.has(color) { return :repeated(color) }
  if colors_of(@reserved).has(color) { return :reserved(color) }

  for at, earlier in chosen {
    if @distance_to_nearest([earlier], color) >= @min_distance() { continue }
    would_be_picked = @starting_from(chosen[..at]).first_colors(at + 1) == chosen[..=at]
    if would_be_picked { return :too_close(color) }
  }

  none
}
