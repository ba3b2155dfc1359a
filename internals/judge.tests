import colors
import ./helpers { Rgb, css }

fn gap_between(a: Str, b: Str, deficiencies: [Vision]) -> Gap {
  Judge.new(deficiencies, Appearance.oklab_distance).gap(Swatch.of(css(a)), Swatch.of(css(b)))
}

// A caller's distance function reads these, and a distance alone wouldn't show a wrong sign.
test "an appearance has its colour's published Oklab coordinates" {
  (name, lightness, a, b) = each(
    ("red", 0.62796, 0.22486, 0.12585),
    ("lime", 0.86644, -0.23389, 0.17950),
    ("blue", 0.45201, -0.03246, -0.31153),
  )

  appearance = Appearance.of(css(name))
  expect appearance.color == css(name)
  expect appearance.lightness.is_near(lightness, 0.0001)
  expect appearance.a.is_near(a, 0.0001)
  expect appearance.b.is_near(b, 0.0001)
}

test "Oklab distances agree with the published coordinates" {
  expect gap_between("black", "white", []).distance.is_near(1.0, 0.0001)

  // Red is at (0.62796, 0.22486, 0.12585), and blue at (0.45201, -0.03246, -0.31153).
  expect gap_between("red", "blue", []).distance.is_near(0.5371, 0.0001)
}

test "a red and a green are far apart, unless deuteranopia is allowed for" {
  expect gap_between("#d62728", "#2ca02c", []).distance > 0.3

  gap = gap_between("#d62728", "#2ca02c", [:protanopia, :deuteranopia, :tritanopia])
  expect gap.vision == :deuteranopia and gap.distance < 0.05
}

test "ordinary vision always counts, and wins a tie" {
  expect gap_between("black", "white", [:achromatopsia, :protanopia]).vision == :ordinary
}

// Finds no difference unless the first colour is pure red, which only ordinary vision sees.
fn only_red_differs(a: Appearance, _b: Appearance) -> Distance {
  if a.color == css("red") { 1.0 } else { 0.0 }
}

test "the order of the deficiencies doesn't decide a tie" {
  judge = Judge.new([:achromatopsia, :protanopia, :achromatopsia], only_red_differs)
  gap = judge.gap(Swatch.of(css("red")), Swatch.of(css("blue")))
  expect gap == Gap { distance: 0.0, vision: :protanopia }
}

test "a colour is at no distance from itself" (rgb: Rgb, deficiencies: List<Vision>) {
  swatch = Swatch.of(rgb.color())
  expect Judge.new(deficiencies, Appearance.oklab_distance).gap(swatch, swatch).distance == 0.0
}

// This stands in for the one step that the proofs of no panics leave out.
test "every opaque colour has finite Oklab coordinates" {
  set_time_limit(120s)

  var count = 0
  for red in 0..256 {
    for green in 0..256 {
      for blue in 0..256 {
        if Appearance.of(colors.rgb(u8(red), u8(green), u8(blue))).is_finite() { count += 1 }
      }
    }
  }

  expect count == 1 << 24
}
