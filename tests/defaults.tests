// Checks the default candidates against what the README says of them.

import colors { Color }
import palette { Palette, Vision, contrast_ratio, default_candidates }
import ../internals/helpers { css, short_hex_colors }
import ./fixtures { dichromacies }

fn distance_from_medium_blue(color: Color) -> F64 {
  (lightness, a, b) = color.to_oklab()
  (blue_lightness, blue_a, blue_b) = css("#0066cc").to_oklab()
  ((lightness - blue_lightness).powi(2) + (a - blue_a).powi(2) + (b - blue_b).powi(2)).sqrt()
}

test "they're black, and each #rgb colour with a lightness of at least 0.3" {
  offered = Set.of(default_candidates)
  for color in short_hex_colors() {
    expect offered.has(color) == (color.to_oklab().0 >= 0.3 or color == css("black"))
  }

  // So there's nothing else, and nothing is repeated.
  expect short_hex_colors().count(color => offered.has(color)) == 3973
  expect default_candidates.size == 3973
}

test "they're in order of distance from #0066cc, with no ties" {
  expect default_candidates[0] == css("#0066cc")

  distances = default_candidates.map(distance_from_medium_blue)
  for at in 1..distances.size { expect distances[at - 1] < distances[at] }
}

test "a palette that's given no candidates can use all of them that have the contrast" {
  background = css(each("white", "black", "#777"))
  min_contrast = each(1.0, 3.0, 4.5)
  expect Palette.new(background, min_contrast, []).remaining()
    == default_candidates.count(color => contrast_ratio(color, background) >= min_contrast)
}

fn first_eight(background: Str, min_contrast: F64, deficiencies: [Vision]) -> Text {
  var palette = Palette.new(css(background), min_contrast, deficiencies)
  palette.grow(8)
  palette.colors().map(color => "{color}").join(" ")
}

// Callers expect these to stay the same between versions. demo/main.tests pins one on white.
test "the palettes on dark and grey backgrounds don't change" {
  expect first_eight("#121212", 3.0, dichromacies)
    == "#0066cc #ffffff #ff7722 #77bbff #bb2222 #aa7799 #ffcc66 #bbaa99"
  expect first_eight("#777", 3.0, dichromacies)
    == "#001199 #ffff99 #000000 #00eeff #551122 #ccddaa #aaffee #441166"
  expect first_eight("black", 4.5, Vision.all)
    == "#0077cc #ffffff #eeaa55 #0099ff #ddddaa #ddeeff #bb66aa #77aadd"
}
