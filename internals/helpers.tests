// Ways for any test to write or generate colours.

import colors { Color }

pub fn css(text: Str) -> Color { colors.parse(text) else panic("a test misspelled a colour") }

// Tests generate these, since they can't generate a Color.
pub data Rgb { red: u8, green: u8, blue: u8 }

pub fn Rgb.color(self) -> Color { colors.rgb(@red, @green, @blue) }

// Returns the 4,096 colours that can be written as #rgb.
pub fn short_hex_colors() -> List<Color> { List.filled_by(4096, n => css("#{n.hex(3)}")) }
