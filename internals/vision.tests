import colors
import ./helpers { Rgb, css }

test "ordinary vision changes nothing" (rgb: Rgb, alpha: u8) {
  color = rgb.color().with_alpha(alpha)
  expect Vision.ordinary.simulate(color) == color
}

test "every grey looks the same to everyone" {
  for level in 0..256 {
    grey = colors.rgb(u8(level), u8(level), u8(level))
    expect Vision.all.all(vision => vision.simulate(grey) == grey)
  }
}

test "achromatopsia sees the grey of the same luminance" {
  expect Vision.achromatopsia.simulate(css("red")) == css("#7f7f7f")
  expect Vision.achromatopsia.simulate(css("lime")) == css("#dcdcdc")
  expect Vision.achromatopsia.simulate(css("blue")) == css("#4c4c4c")
}

// The paper's construction, in terms of cones, checks the matrices without using them.

// Smith and Pokorny's long, medium and short cones, for linear sRGB.
const cone_weights: [Light; 3] = [
  [0.1788596, 0.4399712, 0.0359658],
  [0.0338039, 0.2751524, 0.0362063],
  [0.0003109, 0.0019166, 0.0152809],
]

test "a dichromat's two remaining cones can't tell a colour from its simulation" (rgb: Rgb) {
  light = light_of(rgb.color())
  for (vision, missing) in [(Vision.protanopia, 0), (:deuteranopia, 1), (:tritanopia, 2)] {
    seen = vision.simulate_light(light)
    for cone, weights in cone_weights {
      if cone != missing {
        expect dot(weights, seen).is_near(dot(weights, light), 0.00002)
      }
    }
  }
}

// Pure wavelengths, from the CIE 1931 observer. They lie outside what a screen can show.
const light_475nm: Light = [-0.23203, 0.11680, 1.08646]
const light_485nm: Light = [-0.37965, 0.28705, 0.62014]
const light_575nm: Light = [1.32209, 0.90077, -0.13798]
const light_660nm: Light = [0.44059, -0.04539, -0.00327]

test "a dichromat sees the paper's two anchor wavelengths as everyone does" {
  anchors = [
    (Vision.protanopia, [light_475nm, light_575nm]),
    (Vision.deuteranopia, [light_475nm, light_575nm]),
    (Vision.tritanopia, [light_485nm, light_660nm]),
  ]

  for (vision, lights) in anchors {
    for light in lights {
      seen = vision.simulate_light(light)
      for channel in 0..3 { expect seen[channel].is_near(light[channel], 0.0001) }
    }
  }
}

test "the two half-planes meet, so that similar colours stay similar" {
  for model in [without_long_cones, without_medium_cones, without_short_cones] {
    // This light is on the dividing plane, and isn't a grey.
    light = [model.divider[1], -model.divider[0], 0.0]
    for row in 0..3 {
      expect dot(model.above[row], light).is_near(dot(model.below[row], light), 0.0001)
    }
  }
}
