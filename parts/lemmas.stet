// The lemmas that the proofs about a palette use. They're never compiled.

part of palette

// The next pick, and ties.

proof fn farthest_is_next(palette: Palette, at: Size) {
  require is_first_farthest(palette.waiting, at)
  claim palette.is_next(palette.waiting[at].swatch.color)

  winner = palette.waiting[at].swatch.color
  prove every rival: Color {
    if palette.is_available(rival) and rival != winner { palette.beats(winner, rival) }
  } by {
    farthest_beats(palette, at, rival)
  }
}

proof fn farthest_beats(palette: Palette, at: Size, rival: Color) {
  require is_first_farthest(palette.waiting, at)
  require palette.is_available(rival), rival != palette.waiting[at].swatch.color
  claim palette.beats(palette.waiting[at].swatch.color, rival)

  // The rival is there once, and isn't chosen, so it's waiting.
  prove palette.copies_of(rival) == 1

  i = palette.waiting.find_where(other => other.swatch.color == rival) else never
  prove is_nearest(palette.judge, palette.in_use(), rival, palette.waiting[i].nearest)
  prove is_nearest(
    palette.judge,
    palette.in_use(),
    palette.waiting[at].swatch.color,
    palette.waiting[at].nearest,
  )
}

// Running out.

proof fn nearest_decides(palette: Palette, color: Color, nearest: F64) {
  require palette.is_nearest(color, nearest)
  claim palette.is_far_enough(color) == (nearest >= palette.min_distance)

  unfold is_nearest(palette.judge, palette.in_use(), color, nearest)
}

proof fn runs_out_if_all_are_near(palette: Palette) {
  claim if every candidate in palette.waiting { candidate.nearest < palette.min_distance } {
    palette.has_run_out()
  }

  if every candidate in palette.waiting { candidate.nearest < palette.min_distance } {
    prove every color: Color {
      if palette.is_available(color) { not palette.is_far_enough(color) }
    } by {
      i = palette.waiting.find_where(other => other.swatch.color == color) else never
      nearest_decides(palette, color, palette.waiting[i].nearest)
    }
  }
}

// With no least distance, every available colour counts toward remaining.
pub proof fn Palette.has_room_for(self, wanted: [Color]) {
  require @min_distance == 0.0
  require wanted.all_distinct(color => color), every color in wanted { @is_available(color) }
  claim wanted.size <= @room()

  waiting = @waiting.map(candidate => candidate.swatch.color)
  pigeonhole(wanted, color => color, waiting)
}

// Resuming from saved colours.

proof fn still_follows(empty: Palette, before: Palette, color: Color, after: Palette) {
  require before.follows_from(empty), before.may_hold(color), not before.has_chosen(color)
  require identical(after, before.with_color(color))
  claim after.follows_from(empty)

  spec list = after.chosen.map(swatch => swatch.color)
  prove identical(list[..list.size - 1], before.chosen.map(swatch => swatch.color))
}

proof fn pick_follows(empty: Palette, before: Palette, after: Palette) {
  require before.follows_from(empty), identical(some(after), before.with_one_more())
  claim after.follows_from(empty)

  at = before.find_next() else never
  color = before.waiting[at].swatch.color
  prove find_waiting(before.waiting, color) == at
  still_follows(empty, before, color, after)
}

// A pick leaves the same state as the same colour would have as a starting colour.
pub proof fn Palette.follows_after_adding(self, empty: Palette, count: Int) {
  require @follows_from(empty)
  claim if @after_adding(count) is some(grown) { grown.follows_from(empty) }

  if count > 0 {
    @follows_after_adding(empty, count - 1)
    if @after_adding(count - 1) is some(before) and before.with_one_more() is some(after) {
      pick_follows(empty, before, after)
    }
  }
}

// Two palettes that follow from the same one, and have the same colours, are the same in every way.
pub proof fn Palette.is_decided_by_colors(self, other: Palette, empty: Palette) {
  require @follows_from(empty), other.follows_from(empty), @colors() == other.colors()
  claim identical(self, other)

  prove identical(@chosen.map(swatch => swatch.color), other.chosen.map(swatch => swatch.color))
}
