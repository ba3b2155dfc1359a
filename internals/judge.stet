// Judges how far apart two colours are, by the vision that makes them most alike.

import colors { Color }
import ./vision { Vision }

// A colour as one kind of vision sees it, in sRGB and in Oklab.
pub data Appearance { color: Color, lightness: F64, a: F64, b: F64 }

pub fn Appearance.of(color: Color) -> Appearance {
  (lightness, a, b) = color.to_oklab()
  Appearance { color, lightness, a, b }
}

// This rules out NaN, with which no candidate would be the farthest.
pub type Distance = F64 where it >= 0.0

pub fn Appearance.oklab_distance(self, other: Appearance) -> Distance {
  lightness = @lightness - other.lightness
  a = @a - other.a
  b = @b - other.b
  Distance.of((lightness * lightness + a * a + b * b).sqrt()) else outside_oklab(self, other)
}

// No colour has such a coordinate, but the prover can't follow Oklab's cube roots. So this is the
// one panic that the proofs allow, and a test tries every colour that a palette can hold.
//
// If this were `pub`, every caller's release would have to prove its `proved require`, and with it
// the claims on Palette.
fn outside_oklab(first: Appearance, second: Appearance) -> never {
  proved require not (first.is_finite() and second.is_finite())

  panic("an appearance has a coordinate that's infinite or NaN")
}

fn Appearance.is_finite(self) -> Bool {
  @lightness.is_finite() and @a.is_finite() and @b.is_finite()
}

// A colour with its appearances, which cost far more to work out than to compare.
pub type Swatch { pub readonly color: Color, appearances: [Appearance; 5] }
  claim every vision: Vision {
    identical(@appearances[Int(vision)], Appearance.of(vision.simulate(@color)))
  }

pub fn Swatch.of(color: Color) -> Swatch {
  claim result.color == color

  var appearances = [Appearance.of(color); 5]
  for vision in Vision.all {
    appearances[Int(vision)] = Appearance.of(vision.simulate(color))
  }

  Swatch { color, appearances }
}

pub fn Swatch.seen_with(self, vision: Vision) -> Appearance { @appearances[Int(vision)] }

// How far apart two colours are for the vision that finds them most alike.
pub data Gap { distance: Distance, vision: Vision }

pub type Judge {
  pub readonly deficiencies: List<Vision>,
  measure: fn(Appearance, Appearance) -> Distance,
}

pub fn Judge.new(
  deficiencies: [Vision],
  take measure: fn(Appearance, Appearance) -> Distance,
) -> Judge {
  claim every vision: Vision {
    result.allows_for(vision) == (vision == :ordinary or deficiencies.has(vision))
  }

  // They're put in a fixed order, so that the caller's order doesn't decide ties.
  Judge {
    deficiencies: Vision.all.filter(vision => vision != :ordinary and deficiencies.has(vision)),
    measure,
  }
}

pub spec fn Judge.allows_for(self, vision: Vision) -> Bool {
  vision == :ordinary or @deficiencies.has(vision)
}

fn Judge.distance(self, earlier: Swatch, later: Swatch, vision: Vision) -> Distance {
  claim result == @color_distance(earlier.color, later.color, vision)

  @measure(earlier.seen_with(vision), later.seen_with(vision))
}

// The same distance, worked out from nothing but the colours.
pub spec fn Judge.color_distance(self, earlier: Color, later: Color, vision: Vision) -> F64 {
  first = Appearance.of(vision.simulate(earlier))
  second = Appearance.of(vision.simulate(later))
  @known_distance(first, second) else 0.0
}

// This is only for the claims. To a proof it's none if the distance function panics or hangs, so
// color_distance always has a value. Without that, each claim that names a distance has to be taken
// apart whenever it's used, and a caller's release may give up on it (test/own_claims.sh).
fn Judge.known_distance(self, earlier: Appearance, later: Appearance) -> Distance? {
  @measure(earlier, later)
}

// Whether two colours are at least this far apart with every vision that's allowed for.
pub spec fn Judge.are_apart(self, earlier: Color, later: Color, least: F64) -> Bool {
  every vision: Vision {
    if @allows_for(vision) { least <= @color_distance(earlier, later, vision) }
  }
}

// Of visions that tie, this names the first in Vision's order.
pub fn Judge.gap(self, earlier: Swatch, later: Swatch) -> Gap {
  claim @allows_for(result.vision)
  claim result.distance == @color_distance(earlier.color, later.color, result.vision)
  claim @are_apart(earlier.color, later.color, result.distance)

  var least = Gap { distance: @distance(earlier, later, :ordinary), vision: :ordinary }
  for done, vision in @deficiencies {
    // The prover can find these by itself, but only after a long search.
    invariant @allows_for(least.vision)
    invariant least.distance <= @color_distance(earlier.color, later.color, :ordinary)
    invariant every seen in @deficiencies[..done] {
      least.distance <= @color_distance(earlier.color, later.color, seen)
    }

    distance = @distance(earlier, later, vision)
    if distance < least.distance { least = Gap { distance, vision } }
  }

  least
}
