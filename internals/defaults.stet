// Builds the candidates that a palette uses unless it's given others.

import colors { Color }
import ./judge { Appearance }

// Oklab puts the darkest colours much farther apart than they look on a screen, so a palette would
// fill up with what all seem to be black.
const least_lightness = 0.3

// Returns the colours that can be written as #rgb, apart from those that are nearly black.
//
// They're in order of distance from a medium blue, so that a palette starts with that, or with the
// most similar colour that its background allows.
pub fn default_candidates() -> List<Color> {
  var grid = List<Appearance>()
  for red in 0..=255 by 0x11 {
    for green in 0..=255 by 0x11 {
      for blue in 0..=255 by 0x11 {
        grid.push(Appearance.of(colors.rgb(u8(red), u8(green), u8(blue))))
      }
    }
  }

  black = colors.rgb(0, 0, 0)
  grid.retain(point => point.lightness >= least_lightness or point.color == black)

  medium_blue = Appearance.of(colors.rgb(0x00, 0x66, 0xcc))
  grid.sort_by(point => point.oklab_distance(medium_blue))
  grid.map(point => point.color)
}
