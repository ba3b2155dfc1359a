// Simulates colour-vision deficiencies.
//
// The three dichromacies follow Brettel, Viénot and Mollon, "Computerized simulation of color
// appearance for dichromats" (1997). Unlike models with one matrix, it also suits tritanopia. The
// numbers are that model's for linear sRGB, with Smith and Pokorny's cones and white as neutral.

import colors { Color }
import ./light { Light, color_of, light_of, luminance }

// Protanopia, deuteranopia and tritanopia lack the cones for long, medium and short wavelengths.
// Achromatopsia sees no hue at all.
pub type Vision = ordinary | protanopia | deuteranopia | tritanopia | achromatopsia

// Returns roughly how a colour looks with this vision. Its alpha stays the same.
pub fn Vision.simulate(self, color: Color) -> Color {
  claim never panics
  claim result.alpha() == color.alpha()

  color_of(@simulate_light(light_of(color))).with_alpha(color.alpha())
}

fn Vision.simulate_light(self, light: Light) -> Light {
  match self {
    :ordinary => light
    :protanopia => without_long_cones.project(light)
    :deuteranopia => without_medium_cones.project(light)
    :tritanopia => without_short_cones.project(light)
    :achromatopsia => [luminance(light); 3]
  }
}

// A dichromat's colours lie on two half-planes that meet at the greys. Each matrix projects onto
// one of them, and divider is the normal of the plane that says which applies.
type Dichromacy { divider: Light, above: [Light; 3], below: [Light; 3] }

fn Dichromacy.project(self, light: Light) -> Light {
  matrix = if dot(@divider, light) >= 0.0 { @above } else { @below }
  [dot(matrix[0], light), dot(matrix[1], light), dot(matrix[2], light)]
}

fn dot(a: Light, b: Light) -> F64 { a[0] * b[0] + a[1] * b[1] + a[2] * b[2] }

const without_long_cones = Dichromacy {
  divider: [0.10442, 0.89558, -1.00000],
  above: [[0.14510, 1.20165, -0.34675], [0.10447, 0.85316, 0.04237], [0.00429, -0.00603, 1.00174]],
  below: [[0.14115, 1.16782, -0.30897], [0.10495, 0.85730, 0.03776], [0.00431, -0.00586, 1.00155]],
}

const without_medium_cones = Dichromacy {
  divider: [-0.31228, -0.68772, 1.00000],
  above: [[0.36198, 0.86755, -0.22953], [0.26099, 0.64512, 0.09389], [-0.01975, 0.02686, 0.99289]],
  below: [[0.37009, 0.88540, -0.25549], [0.25767, 0.63782, 0.10451], [-0.01950, 0.02741, 0.99209]],
}

const without_short_cones = Dichromacy {
  divider: [1.00000, -0.71481, -0.28519],
  above: [[1.01354, 0.14268, -0.15622], [-0.01181, 0.87561, 0.13619], [0.07707, 0.81208, 0.11085]],
  below: [[0.93337, 0.19999, -0.13336], [0.05809, 0.82565, 0.11626], [-0.37923, 1.13825, 0.24098]],
}
