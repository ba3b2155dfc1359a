// What a palette refuses: bad settings, and colours of the caller's own that it can't hold.

import colors { Color }
import ./judge { Distance }
import ./light { contrast_ratio }

pub type SetupError =
  | contrast_out_of_range(F64)
  | translucent_background(Color)
  | translucent_candidate(Color)
  | distance_out_of_range(F64)
  | translucent_reserved_color(Color)
  | translucent_starting_color(Color)
  | faint_starting_color(Color)
  | repeated_starting_color(Color)
  | reserved_starting_color(Color)

SetupError is Shown {
  fn text(self) -> Text {
    match self {
      :contrast_out_of_range(ratio) => "a contrast ratio goes from 1 to 21, so it can't be {ratio}"
      :translucent_background(color) => "the background {color} isn't opaque"
      :translucent_candidate(color) => "the candidate {color} isn't opaque"
      :distance_out_of_range(distance) => "a least distance is 0 or more, so it can't be {distance}"
      :translucent_reserved_color(color) => "the reserved colour {color} isn't opaque"
      :translucent_starting_color(color) => "the starting colour {color} isn't opaque"
      :faint_starting_color(color) => "the starting colour {color} lacks the contrast"
      :repeated_starting_color(color) => "the starting colour {color} is repeated"
      :reserved_starting_color(color) => "the starting colour {color} is reserved"
    }
  }
}

pub type Refusal =
  | translucent(Color)
  | faint(Color)
  | repeated(Color)
  | reserved(Color)
  | too_close(Color)

Refusal is Shown {
  fn text(self) -> Text {
    match self {
      :translucent(color) => "the colour {color} isn't opaque"
      :faint(color) => "the colour {color} lacks the contrast"
      :repeated(color) => "the colour {color} is in the palette already"
      :reserved(color) => "the colour {color} is reserved"
      :too_close(color) => "the colour {color} is closer to a pick than the least distance"
    }
  }
}

// Makes every check of `Palette.new`, in the order that decides which error a caller gets. Returns
// the least distance, which is then known to be a Distance.
pub fn check_setup(
  background: Color,
  min_contrast: F64,
  candidates: [Color],
  starting: [Color],
  reserved: [Color],
  min_distance: F64,
) -> Distance fails SetupError {
  claim succeeds
    == is_valid_setup(background, min_contrast, candidates, starting, reserved, min_distance)
  claim if succeeds { identical(result, min_distance) }

  if not (1.0 <= min_contrast <= 21.0) { fail :contrast_out_of_range(min_contrast) }
  if is_translucent(background) { fail :translucent_background(background) }
  if candidates.first_where(is_translucent) is some(color) { fail :translucent_candidate(color) }
  least = Distance.of(min_distance) else fail :distance_out_of_range(min_distance)
  if reserved.first_where(is_translucent) is some(color) { fail :translucent_reserved_color(color) }

  for at, color in starting {
    fault = find_fault(color, background, min_contrast, reserved, () => starting[..at].has(color))
    if fault is some(found) { fail found.as_setup_error(color) }
  }

  least
}

// Why a palette can't hold one of the caller's own colours, whether it's a starting colour or one
// that's put in.
pub type Fault = translucent | faint | repeated | reserved

// Returns the first fault that fits. is_repeated is a search, so it's only called if it's needed.
pub fn find_fault(
  color: Color,
  background: Color,
  min_contrast: F64,
  reserved: [Color],
  is_repeated: fn() -> Bool,
) -> Fault? {
  if is_translucent(color) { return :translucent }
  if not (contrast_ratio(color, background) >= min_contrast) { return :faint }
  if is_repeated() { return :repeated }
  if reserved.has(color) { return :reserved }

  none
}

fn Fault.as_setup_error(self, color: Color) -> SetupError {
  match self {
    :translucent => :translucent_starting_color(color)
    :faint => :faint_starting_color(color)
    :repeated => :repeated_starting_color(color)
    :reserved => :reserved_starting_color(color)
  }
}

pub fn Fault.as_refusal(self, color: Color) -> Refusal {
  match self {
    :translucent => :translucent(color)
    :faint => :faint(color)
    :repeated => :repeated(color)
    :reserved => :reserved(color)
  }
}

// A translucent colour's contrast depends on what's behind it, so none could be promised.
fn is_translucent(color: Color) -> Bool { color.alpha() != 255 }

// What `Palette.new` accepts. This checks the code above, so it calls none of it.
pub spec fn is_valid_setup(
  background: Color,
  min_contrast: F64,
  candidates: [Color],
  starting: [Color],
  reserved: [Color],
  min_distance: F64,
) -> Bool {
  1.0 <= min_contrast <= 21.0
    and background.alpha() == 255
    and (every color in candidates { color.alpha() == 255 })
    and min_distance >= 0.0
    and (every color in reserved { color.alpha() == 255 })
    and every at, color in starting {
      color.alpha() == 255
        and contrast_ratio(color, background) >= min_contrast
        and (every earlier in 0..at { starting[earlier] != color })
        and not reserved.has(color)
    }
}
