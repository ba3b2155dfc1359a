// Chooses colours for things that people must tell apart, such as a chart's series or a game's
// teams.

pub module

import colors { Color }
import ./internals/light
import ./internals/vision

// Ordinary vision, or a deficiency. `vision.simulate(color)` shows how a colour looks with it.
pub type Vision = vision.Vision

// Returns the WCAG 2 contrast ratio of two colours, in either order. It goes from 1, for equal
// luminance, to 21, for black and white. Alpha is ignored.
pub fn contrast_ratio(a: Color, b: Color) -> F64 { light.contrast_ratio(a, b) }
