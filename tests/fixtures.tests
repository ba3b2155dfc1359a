// The settings, palettes and distance functions that the tests of the public calls share.

import colors { Color }
import palette { Appearance, Distance, Palette, Vision }
import ../internals/helpers { css }

pub const dichromacies: List<Vision> = [:protanopia, :deuteranopia, :tritanopia]
pub const white = colors.rgb(255, 255, 255)
pub const brand = "#1a73e8 #d93025 #188038"

pub fn list_of(names: Str) -> List<Color> { names.words().map(css) }

// Starts a palette with the default candidates, at a ratio of 3, for the three dichromacies.
pub fn on_white(starting: Str = "", reserved: Str = "", min_distance: F64 = 0.0) -> Palette {
  Palette.new(
    white,
    3.0,
    dichromacies,
    starting: list_of(starting),
    reserved: list_of(reserved),
    min_distance: min_distance,
  )
}

pub fn closest_in_words(palette: Palette) -> Text {
  pair = palette.closest_pair() else return "none"
  "{pair.earlier} and {pair.later} at {pair.distance.to_fixed(4)} with {pair.vision.name}"
}

pub fn always_zero(_a: Appearance, _b: Appearance) -> Distance { 0.0 }

pub fn red_difference(a: Appearance, b: Appearance) -> Distance {
  F64((Int(a.color.red()) - b.color.red()).abs())
}

// A distance that depends on the order of its colours.
pub fn rise_in_red(a: Appearance, b: Appearance) -> Distance {
  F64(max(Int(b.color.red()) - a.color.red(), 0))
}
