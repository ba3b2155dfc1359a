import colors
import ./helpers { Rgb, css, short_hex_colors }

test "ordinary vision changes nothing" (rgb: Rgb, alpha: u8) {
  color = rgb.color().with_alpha(alpha)
  expect Vision.ordinary.simulate(color) == color
}

test "every vision keeps a colour's alpha, which doesn't affect the rest" (rgb: Rgb, alpha: u8) {
  for vision in Vision.all {
    opaque = vision.simulate(rgb.color())
    expect opaque.alpha() == 255
    expect vision.simulate(rgb.color().with_alpha(alpha)) == opaque.with_alpha(alpha)
  }
}

test "every grey looks the same to everyone" {
  for level in 0..256 {
    grey = colors.rgb(u8(level), u8(level), u8(level))
    expect Vision.all.all(vision => vision.simulate(grey) == grey)
  }
}

test "achromatopsia sees the grey of the same luminance" {
  expect Vision.achromatopsia.simulate(css("red")) == css("#7f7f7f")
  expect Vision.achromatopsia.simulate(css("lime")) == css("#dcdcdc")
  expect Vision.achromatopsia.simulate(css("blue")) == css("#4c4c4c")
}

test "achromatopsia sees no hue in any colour" {
  for color in short_hex_colors() {
    seen = Vision.achromatopsia.simulate(color)
    expect seen.red() == seen.green() and seen.green() == seen.blue()
    expect is_nearest_level(seen.red(), luminance(light_of(color)))
  }
}

// Whether an 8-bit level is the nearest to an amount of light, or to the end that it's beyond. The
// margin is for the matrices, which have five decimal places.
fn is_nearest_level(level: u8, amount: F64) -> Bool {
  margin = 0.0001
  (level == 0 or amount + margin >= colors.srgb_to_linear((F64(level) - 0.5) / 255.0))
    and (level == 255 or amount - margin <= colors.srgb_to_linear((F64(level) + 0.5) / 255.0))
}

// The paper's construction, in terms of cones, checks the matrices without using them.

// Smith and Pokorny's long, medium and short cones, for linear sRGB.
const cone_weights: [Light; 3] = [
  [0.1788596, 0.4399712, 0.0359658],
  [0.0338039, 0.2751524, 0.0362063],
  [0.0003109, 0.0019166, 0.0152809],
]

test "a dichromat's two remaining cones can't tell a colour from its simulation" (rgb: Rgb) {
  light = light_of(rgb.color())
  for (vision, missing) in [(Vision.protanopia, 0), (:deuteranopia, 1), (:tritanopia, 2)] {
    seen = vision.simulate_light(light)
    for cone, weights in cone_weights {
      if cone != missing {
        expect dot(weights, seen).is_near(dot(weights, light), 0.00002)
      }
    }
  }
}

// Pure wavelengths, from the CIE 1931 observer. They lie outside what a screen can show.
const light_475nm: Light = [-0.23203, 0.11680, 1.08646]
const light_485nm: Light = [-0.37965, 0.28705, 0.62014]
const light_575nm: Light = [1.32209, 0.90077, -0.13798]
const light_660nm: Light = [0.44059, -0.04539, -0.00327]

test "a dichromat sees the paper's two anchor wavelengths as everyone does" {
  anchors = [
    (Vision.protanopia, [light_475nm, light_575nm]),
    (Vision.deuteranopia, [light_475nm, light_575nm]),
    (Vision.tritanopia, [light_485nm, light_660nm]),
  ]

  for (vision, lights) in anchors {
    for light in lights {
      seen = vision.simulate_light(light)
      for channel in 0..3 { expect seen[channel].is_near(light[channel], 0.0001) }
    }
  }
}

// Returns a cone's response to a light, where white gives 1.
fn response(cone: Light, light: Light) -> F64 { dot(cone, light) / dot(cone, [1.0; 3]) }

// Returns how far a light is from grey for someone with these two cones, and to which side.
fn tint(cones: [Light; 2], light: Light) -> F64 {
  response(cones[0], light) - response(cones[1], light)
}

// Returns the mix of white and one anchor that two cones can't tell from the light. Only one of the
// anchors can give that without a negative amount of itself.
fn matching_mix(light: Light, cones: [Light; 2], anchors: [Light; 2]) -> Light {
  anchor = if tint(cones, light) * tint(cones, anchors[0]) >= 0.0 { anchors[0] } else { anchors[1] }
  amount = tint(cones, light) / tint(cones, anchor)
  white = response(cones[0], light) - amount * response(cones[0], anchor)
  [white + amount * anchor[0], white + amount * anchor[1], white + amount * anchor[2]]
}

test "a simulated colour is the paper's mix, clipped to sRGB and rounded" {
  [long, medium, short] = cone_weights
  dichromats = [
    (Vision.protanopia, [medium, short], [light_475nm, light_575nm]),
    (Vision.deuteranopia, [long, short], [light_475nm, light_575nm]),
    (Vision.tritanopia, [long, medium], [light_485nm, light_660nm]),
  ]

  for (vision, cones, anchors) in dichromats {
    for color in short_hex_colors() {
      mix = matching_mix(light_of(color), cones, anchors)
      seen = vision.simulate(color)
      for channel, level in [seen.red(), seen.green(), seen.blue()] {
        expect is_nearest_level(level, mix[channel])
      }
    }
  }
}

test "the two half-planes meet, so that similar colours stay similar" {
  for model in [without_long_cones, without_medium_cones, without_short_cones] {
    // This light is on the dividing plane, and isn't a grey.
    light = [model.divider[1], -model.divider[0], 0.0]
    for row in 0..3 {
      expect dot(model.above[row], light).is_near(dot(model.below[row], light), 0.0001)
    }
  }
}
