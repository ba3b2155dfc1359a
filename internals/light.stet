// Colours as amounts of light, and the contrast between them.

import colors { Color }

// Amounts of red, green and blue light. Each is from 0 to 1 in a colour that a screen can show.
pub type Light = [F64; 3]

pub fn light_of(color: Color) -> Light {
  [channel_light(color.red()), channel_light(color.green()), channel_light(color.blue())]
}

fn channel_light(channel: u8) -> F64 { colors.srgb_to_linear(F64(channel) / 255.0) }

// Returns the relative luminance that WCAG 2 defines, from 0 for black to 1 for white.
pub fn luminance(light: Light) -> F64 { 0.2126 * light[0] + 0.7152 * light[1] + 0.0722 * light[2] }

// Returns the nearest colour that a screen can show, channel by channel.
pub fn color_of(light: Light) -> Color {
  colors.rgb(light_channel(light[0]), light_channel(light[1]), light_channel(light[2]))
}

fn light_channel(amount: F64) -> u8 {
  u8((colors.linear_to_srgb(amount) * 255.0).round().to_int_clamped(0, 255))
}

pub fn contrast_ratio(a: Color, b: Color) -> F64 {
  first = luminance(light_of(a))
  second = luminance(light_of(b))
  (max(first, second) + 0.05) / (min(first, second) + 0.05)
}
