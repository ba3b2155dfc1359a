// Finds the candidates in a caller's pool that have enough contrast.

import colors { Color }
import ./light { contrast_ratio }

// Returns the candidates that have enough contrast, in order, leaving out any repeats.
pub fn suitable(candidates: [Color], background: Color, min_contrast: F64) -> List<Color> {
  claim every color: Color {
    result.has(color)
      == (candidates.has(color) and contrast_ratio(color, background) >= min_contrast)
  }

  claim every i in 0..result.size {
    every j in 0..i { result[i] != result[j] }
  }

  claim every i in 0..result.size {
    every j in 0..i {
      position(candidates, result[j]) < position(candidates, result[i])
    }
  }

  proof filter_keeps_order(candidates, color => contrast_ratio(color, background) >= min_contrast)
  without_repeats(candidates.filter(color => contrast_ratio(color, background) >= min_contrast))
}

fn without_repeats(list: [Color]) -> List<Color> {
  claim every color: Color { result.has(color) == list.has(color) }
  claim every i in 0..result.size {
    every j in 0..i { position(list, result[j]) < position(list, result[i]) }
  }

  Set.of(list).keys()
}

// Returns where a colour first appears, or the list's size if it doesn't.
pub spec fn position(list: [Color], color: Color) -> Int { list.find(color) else list.size }

proof fn filter_keeps_order(all: [Color], keeps: fn(Color) -> Bool) {
  claim every a in all.filter(keeps) {
    every b in all.filter(keeps) {
      if position(all.filter(keeps), a) < position(all.filter(keeps), b) {
        position(all, a) < position(all, b)
      }
    }
  }
}
