// Decides which colours a palette may use.

import colors { Color }
import ./light { contrast_ratio }

pub type SetupError =
  | contrast_out_of_range(F64)
  | translucent_background(Color)
  | translucent_candidate(Color)
  | distance_out_of_range(F64)
  | translucent_reserved_color(Color)
  | translucent_starting_color(Color)
  | faint_starting_color(Color)
  | repeated_starting_color(Color)
  | reserved_starting_color(Color)

SetupError is Shown {
  fn text(self) -> Text {
    match self {
      :contrast_out_of_range(ratio) => "a contrast ratio goes from 1 to 21, so it can't be {ratio}"
      :translucent_background(color) => "the background {color} isn't opaque"
      :translucent_candidate(color) => "the candidate {color} isn't opaque"
      :distance_out_of_range(distance) => "a least distance is 0 or more, so it can't be {distance}"
      :translucent_reserved_color(color) => "the reserved colour {color} isn't opaque"
      :translucent_starting_color(color) => "the starting colour {color} isn't opaque"
      :faint_starting_color(color) => "the starting colour {color} lacks the contrast"
      :repeated_starting_color(color) => "the starting colour {color} is repeated"
      :reserved_starting_color(color) => "the starting colour {color} is reserved"
    }
  }
}

// Returns the candidates that have enough contrast, in order, leaving out any repeats.
pub fn suitable(candidates: [Color], background: Color, min_contrast: F64) -> List<Color> {
  claim succeeds == is_valid_setup(candidates, background, min_contrast)
  claim if succeeds {
    every color: Color {
      result.has(color)
        == (candidates.has(color) and contrast_ratio(color, background) >= min_contrast)
    }
  }

  claim if succeeds {
    every i in 0..result.size {
      every j in 0..i { result[i] != result[j] }
    }
  }

  claim if succeeds {
    every i in 0..result.size {
      every j in 0..i {
        position(candidates, result[j]) < position(candidates, result[i])
      }
    }
  }

  if not (1.0 <= min_contrast <= 21.0) { fail SetupError.contrast_out_of_range(min_contrast) }

  // A translucent colour's contrast depends on what's behind it, so none could be promised.
  if background.alpha() != 255 { fail SetupError.translucent_background(background) }
  if candidates.first_where(color => color.alpha() != 255) is some(color) {
    fail SetupError.translucent_candidate(color)
  }

  proof filter_keeps_order(candidates, color => contrast_ratio(color, background) >= min_contrast)
  without_repeats(candidates.filter(color => contrast_ratio(color, background) >= min_contrast))
}

fn without_repeats(list: [Color]) -> List<Color> {
  claim every color: Color { result.has(color) == list.has(color) }
  claim every i in 0..result.size {
    every j in 0..i { position(list, result[j]) < position(list, result[i]) }
  }

  Set.of(list).keys()
}

// Returns where a colour first appears, or the list's size if it doesn't.
pub spec fn position(list: [Color], color: Color) -> Int { list.find(color) else list.size }

proof fn filter_keeps_order(all: [Color], keeps: fn(Color) -> Bool) {
  claim every a in all.filter(keeps) {
    every b in all.filter(keeps) {
      if position(all.filter(keeps), a) < position(all.filter(keeps), b) {
        position(all, a) < position(all, b)
      }
    }
  }
}

pub spec fn is_valid_setup(candidates: [Color], background: Color, min_contrast: F64) -> Bool {
  1.0 <= min_contrast <= 21.0
    and background.alpha() == 255
    and every color in candidates { color.alpha() == 255 }
}

pub fn check_reserved(reserved: [Color]) {
  claim succeeds == every color in reserved { color.alpha() == 255 }

  if reserved.first_where(color => color.alpha() != 255) is some(color) {
    fail SetupError.translucent_reserved_color(color)
  }
}

// Refuses the first starting colour that a palette can't hold.
pub fn check_starting(starting: [Color], reserved: [Color], background: Color, min_contrast: F64) {
  claim succeeds == is_valid_start(starting, reserved, background, min_contrast)

  for at, color in starting {
    if color.alpha() != 255 { fail SetupError.translucent_starting_color(color) }
    if not (contrast_ratio(color, background) >= min_contrast) {
      fail SetupError.faint_starting_color(color)
    }

    if starting[..at].has(color) { fail SetupError.repeated_starting_color(color) }
    if reserved.has(color) { fail SetupError.reserved_starting_color(color) }
  }
}

pub spec fn is_valid_start(
  starting: [Color],
  reserved: [Color],
  background: Color,
  min_contrast: F64,
) -> Bool {
  every at, color in starting {
    color.alpha() == 255
      and contrast_ratio(color, background) >= min_contrast
      and (every earlier in 0..at { starting[earlier] != color })
      and not reserved.has(color)
  }
}
