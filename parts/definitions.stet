// The definitions that the claims on a palette are written in. They're never compiled, and those
// that check the code mustn't be merged with it.

part of palette

// Distances between colours.

pub spec fn Palette.allows_for(self, vision: Vision) -> Bool { @judge.allows_for(vision) }

pub spec fn Palette.distance(self, earlier: Color, later: Color, vision: Vision) -> F64 {
  @judge.color_distance(earlier, later, vision)
}

// Whether two colours are at least this far apart with every vision that's allowed for.
pub spec fn Palette.are_apart(self, earlier: Color, later: Color, least: F64) -> Bool {
  @judge.are_apart(earlier, later, least)
}

// Which colours a palette has, and which it may have.

pub spec fn Palette.has_chosen(self, color: Color) -> Bool {
  any swatch in @chosen { swatch.color == color }
}

// What's asked of picks and the caller's own colours alike.
pub spec fn Palette.may_hold(self, color: Color) -> Bool {
  contrast_ratio(color, @background) >= @min_contrast and not @reserved.has(color)
}

pub spec fn Palette.is_suitable(self, color: Color) -> Bool {
  @candidates.has(color) and @may_hold(color)
}

// Whether a colour is a candidate with enough contrast that isn't reserved or chosen.
pub spec fn Palette.is_available(self, color: Color) -> Bool {
  @is_suitable(color) and every swatch in @chosen { swatch.color != color }
}

// The colours that picks are measured from.
pub spec fn Palette.in_use(self) -> [Color] { in_use(@reserved, @chosen) }

spec fn in_use(reserved: [Color], chosen: [Swatch]) -> [Color] {
  reserved + chosen.map(swatch => swatch.color)
}

// Counts a colour among both the chosen colours and the waiting candidates.
pub spec fn Palette.copies_of(self, color: Color) -> Int {
  @chosen.count(swatch => swatch.color == color) + copies_waiting(@waiting, color)
}

// The waiting candidates.

spec fn copies_waiting(waiting: [Candidate], color: Color) -> Int {
  waiting.count(candidate => candidate.swatch.color == color)
}

spec fn is_place_of(waiting: [Candidate], color: Color, at: Size?) -> Bool {
  position = at else return every candidate in waiting { candidate.swatch.color != color }
  position < waiting.size and waiting[position].swatch.color == color
}

spec fn are_in_order(candidates: [Color], waiting: [Candidate]) -> Bool {
  every later in 0..waiting.size {
    every earlier in 0..later {
      pool.position(candidates, waiting[earlier].swatch.color)
        < pool.position(candidates, waiting[later].swatch.color)
    }
  }
}

spec fn is_first_farthest(waiting: [Candidate], at: Int) -> Bool {
  0 <= at < waiting.size
    and (every other in waiting { other.nearest <= waiting[at].nearest })
    and every earlier in 0..at { waiting[earlier].nearest < waiting[at].nearest }
}

// Which colour is picked next.

pub spec fn Palette.is_nearest(self, color: Color, distance: F64) -> Bool {
  is_nearest(@judge, @in_use(), color, distance)
}

// Whether a distance is the least from any of the others to this colour, with any vision that's
// allowed for.
spec fn is_nearest(judge: Judge, others: [Color], color: Color, distance: F64) -> Bool {
  opaque
  if others.is_empty() { return distance == F64.infinity() }
  (every other in others { judge.are_apart(other, color, distance) }) and any other in others {
    any vision: Vision {
      judge.allows_for(vision) and distance == judge.color_distance(other, color, vision)
    }
  }
}

// Whether winner is farther than rival from its nearest colour in use, or as far and earlier in the
// pool.
pub spec fn Palette.beats(self, winner: Color, rival: Color) -> Bool {
  opaque
  is_earlier = pool.position(@candidates, winner) < pool.position(@candidates, rival)
  any far: F64 {
    any near: F64 {
      @is_nearest(winner, far)
        and @is_nearest(rival, near)
        and (near < far or (near == far and is_earlier))
    }
  }
}

// Whether a colour beats every other that's available. This speaks only of the caller's pool and
// the colours in use, and not of the waiting list or its saved distances.
pub spec fn Palette.is_next(self, color: Color) -> Bool {
  @is_available(color) and every rival: Color {
    if @is_available(rival) and rival != color { @beats(color, rival) }
  }
}

// Whether add would return this colour.
pub spec fn Palette.would_pick(self, color: Color) -> Bool {
  @find_next() is some(at) and @waiting[at].swatch.color == color
}

// The least distance.

// Whether a colour keeps the least distance from every colour in use.
pub spec fn Palette.is_far_enough(self, color: Color) -> Bool {
  every other in @in_use() { @are_apart(other, color, @min_distance) }
}

pub spec fn Palette.has_run_out(self) -> Bool {
  every color: Color {
    if @is_available(color) { not @is_far_enough(color) }
  }
}

// Whether each colour from a position on keeps the least distance from the reserved colours and the
// earlier ones.
pub spec fn Palette.has_spaced_picks(self, first: Size) -> Bool {
  every later in first..@chosen.size {
    (every other in @reserved { @are_apart(other, @chosen[later].color, @min_distance) })
      and every earlier in 0..later {
        @are_apart(@chosen[earlier].color, @chosen[later].color, @min_distance)
      }
  }
}

// The protected colours, which put_in keeps the least distance from.

// Whether a colour would be protected if it were chosen now. Every pick has to be. But saved
// colours don't say which were picks, so for a resumed palette to refuse the same colours as the
// original, one of the caller's own is protected too if add would have picked it.
//
// With a least distance of 0, no colour is protected, since nothing can be closer than that.
pub spec fn Palette.would_protect(self, color: Color) -> Bool {
  @min_distance > 0.0 and @would_pick(color)
}

pub spec fn Palette.is_protected(self, color: Color) -> Bool {
  any swatch in @protected { swatch.color == color }
}

// Whether the protected colours are those from before, and the newest colour if it was due to be.
pub spec fn Palette.protects_as_due(self, before: Palette, newest: Color) -> Bool {
  every color: Color {
    @is_protected(color)
      == (before.is_protected(color) or (color == newest and before.would_protect(newest)))
  }
}

pub spec fn Palette.is_far_from_protected(self, color: Color) -> Bool {
  every swatch in @protected { @are_apart(swatch.color, color, @min_distance) }
}

// The closest pair.

// Whether a report is of a real pair, and no pair is closer with any vision that's allowed for.
spec fn is_closest(judge: Judge, chosen: [Swatch], report: ClosestPair?) -> Bool {
  pair = report else return chosen.size < 2
  pair.earlier < pair.later < chosen.size
    and judge.allows_for(pair.vision)
    and pair.distance
      == judge.color_distance(chosen[pair.earlier].color, chosen[pair.later].color, pair.vision)
    and every later in 0..chosen.size {
      every earlier in 0..later {
        judge.are_apart(chosen[earlier].color, chosen[later].color, pair.distance)
      }
    }
}

// The same, when the last colour has been compared with only some of the others.
spec fn is_closest_so_far(judge: Judge, chosen: [Swatch], done: Int, report: ClosestPair?) -> Bool {
  pair = report else return chosen.size <= 2 and done == 0
  pair.earlier < pair.later < chosen.size
    and judge.allows_for(pair.vision)
    and pair.distance
      == judge.color_distance(chosen[pair.earlier].color, chosen[pair.later].color, pair.vision)
    and every later in 0..chosen.size {
      every earlier in 0..later {
        if later < chosen.size - 1 or earlier < done {
          judge.are_apart(chosen[earlier].color, chosen[later].color, pair.distance)
        }
      }
    }
}

// Growing.

pub spec fn Palette.has_settings_of(self, other: Palette) -> Bool {
  @background == other.background
    and identical(@min_contrast, other.min_contrast)
    and identical(@min_distance, other.min_distance)
    and @candidates == other.candidates
    and @reserved == other.reserved
    and identical(@judge, other.judge)
}

// Whether this colour has joined the end of the chosen ones, with the settings the same.
pub spec fn Palette.has_gained(self, before: Palette, color: Color) -> Bool {
  @has_settings_of(before)
    and @chosen.size == before.chosen.size + 1
    and @chosen[@chosen.size - 1].color == color
    and every i, swatch in before.chosen { @chosen[i].color == swatch.color }
}

// Whether count candidates have moved to the end of the chosen colours, with the settings the same.
pub spec fn Palette.has_grown_from(self, before: Palette, count: Int) -> Bool {
  @has_settings_of(before)
    and @room() == before.room() - count
    and @waiting.size == before.waiting.size - count
    and @chosen.size == before.chosen.size + count
    and (every i, swatch in before.chosen { i < @chosen.size and @chosen[i].color == swatch.color })
    and every color: Color { @copies_of(color) == before.copies_of(color) }
}

// The palette after count calls of add, or none if one of them fails.
pub spec fn Palette.after_adding(self, count: Int) -> Palette? {
  if count <= 0 { return self }
  (try @after_adding(count - 1)).with_one_more()
}

// How many more calls of add would succeed.
pub spec fn Palette.room(self) -> Int {
  decreases @waiting.size
  claim 0 <= result <= @waiting.size

  if @min_distance == 0.0 { return @waiting.size }
  next = @with_one_more() else return 0
  1 + next.room()
}

// Resuming from saved colours.

// Whether this is exactly what an empty palette becomes when it's given these colours in turn.
pub spec fn Palette.follows_from(self, empty: Palette) -> Bool {
  identical(some(self), empty.after_choosing(@chosen.map(swatch => swatch.color)))
}

spec fn Palette.after_choosing(self, list: [Color]) -> Palette? {
  last = list.last() else return self
  before = try @after_choosing(list[..list.size - 1])
  if before.may_hold(last) and not before.has_chosen(last) { before.with_color(last) } else { none }
}
