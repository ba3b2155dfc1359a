// Laws about several calls. This file is only here for its proofs, and users can't import it.

import ./palette { Palette }

// Asking for some colours and then more gives the same palette as asking for them all at once.
pub fn grow_in_two_steps(start: Palette, first: Size, second: Size) -> Bool {
  require first + second <= start.remaining()
  claim succeeds and result

  var stepwise = copy start, at_once = copy start
  stepwise.grow(first)
  stepwise.grow(second)
  at_once.grow(first + second)
  proof counts_add_up(start, first, second)
  stepwise.colors() == at_once.colors()
}

proof fn counts_add_up(start: Palette, first: Int, second: Int) {
  require first >= 0, second >= 0
  claim if start.after_adding(first) is some(middle) {
    identical(middle.after_adding(second), start.after_adding(first + second))
  }

  if second > 0 { counts_add_up(start, first, second - 1) }
}
