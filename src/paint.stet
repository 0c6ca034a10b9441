// A proof that pulling and wiggling can't cheat, which doesn't take their rules on trust.
//
// Paint a rope in three colors, changing color only where it goes under, so that each crossing
// shows one color or all three. No move of a real rope can spoil such a painting, so a tangle that
// can wear two colors, as an overhand can, must never pull straight or wiggle free.
import ./slide { Slide, can_slide, slid, swapped }
import ./tangle { Crossing, Slip, Tangle, after, are_separate, can_all_slip, can_slip, outlasts }
import ./wiggle { Round, Wiggle, after_rounds, are_rounds, can_all_slide, slid_by_all }

// `paint` gives a color from 0 to 2 for each point of the rope.
spec fn is_painting(crossings: [Crossing], paint: [Int]) -> Bool {
  (every color in paint { 0 <= color <= 2 })
    and (every crossing in crossings { is_balanced(crossing, paint) })
    and every at in 1..paint.size {
      paint[at] == paint[at - 1] or any crossing in crossings { crossing.under_at == at }
    }
}

spec fn is_balanced(crossing: Crossing, paint: [Int]) -> Bool {
  crossing.over_at < paint.size
    and 1 <= crossing.under_at < paint.size
    and (paint[crossing.over_at] + paint[crossing.under_at - 1] + paint[crossing.under_at]) % 3 == 0
}

spec fn has_two_colors(paint: [Int]) -> Bool {
  any color in paint { color != paint[0] }
}

pub proof fn a_colorful_tangle_never_pulls_straight(tangle: Tangle, paint: [Int]) {
  require is_painting(tangle.crossings, paint), has_two_colors(paint)
  claim tangle.pull().remains.crossings.size > 0

  slips_keep_painting(tangle.crossings, tangle.pull().slips, paint)
}

pub proof fn an_overhand_never_pulls_straight(tangle: Tangle) {
  require tangle.crossings == [
    Crossing { number: 1, over_at: 4, under_at: 1, hand: :right },
    Crossing { number: 2, over_at: 2, under_at: 5, hand: :right },
    Crossing { number: 3, over_at: 6, under_at: 3, hand: :right },
  ]
  claim tangle.pull().remains.crossings.size > 0

  a_colorful_tangle_never_pulls_straight(tangle, [0, 1, 1, 2, 2, 0, 0])
}

// The stretch that slides out from under an overlap takes the color of the rope on either side.
spec fn repainted(paint: [Int], slip: Slip) -> [Int] {
  :overlap(first, second) = slip else return paint
  (from, to) = (min(first.under_at, second.under_at), max(first.under_at, second.under_at))
  if to >= paint.size { return paint }
  range_list(0, paint.size).map(at => if from <= at < to { paint[to] } else { paint[at] })
}

spec fn repainted_by_all(paint: [Int], slips: [Slip]) -> [Int] {
  slip = slips.last() else return paint
  repainted(repainted_by_all(paint, slips[..slips.size - 1]), slip)
}

proof fn slips_keep_painting(crossings: [Crossing], slips: [Slip], paint: [Int]) {
  require are_separate(crossings), can_all_slip(crossings, slips)
  require is_painting(crossings, paint), has_two_colors(paint)
  claim are_separate(after(crossings, slips))
  claim every crossing in after(crossings, slips) { crossings.has(crossing) }
  claim is_painting(after(crossings, slips), repainted_by_all(paint, slips))
  claim has_two_colors(repainted_by_all(paint, slips))

  if slips.last() is some(slip) {
    earlier = slips[..slips.size - 1]
    slips_keep_painting(crossings, earlier, paint)
    slip_keeps_painting(after(crossings, earlier), slip, repainted_by_all(paint, earlier))
  }
}

proof fn slip_keeps_painting(crossings: [Crossing], slip: Slip, paint: [Int]) {
  require are_separate(crossings), can_slip(crossings, slip)
  require is_painting(crossings, paint), has_two_colors(paint)
  claim is_painting(crossings.filter(crossing => outlasts(crossing, slip)), repainted(paint, slip))
  claim has_two_colors(repainted(paint, slip))

  match slip {
    :curl(only) => if only.over_at < only.under_at {
      is_one_color(crossings, paint, only.over_at, only.under_at - 1)
    } else {
      is_one_color(crossings, paint, only.under_at, only.over_at)
    }
    :overlap(first, second) => {
      (from, to) = (min(first.under_at, second.under_at), max(first.under_at, second.under_at))
      is_one_color(
        crossings,
        paint,
        min(first.over_at, second.over_at),
        max(first.over_at, second.over_at),
      )
      is_one_color(crossings, paint, from, to - 1)
      prove paint[from - 1] == paint[to]

      // Either nothing changes color, or the upper strand still differs from the lower one.
      fresh = repainted(paint, slip)
      prove if paint[from] == paint[to] {
        fresh == paint
      } else {
        fresh[first.over_at] != fresh[to]
      }
    }
  }
}

proof fn is_one_color(crossings: [Crossing], paint: [Int], from: Int, to: Int) {
  require is_painting(crossings, paint), 0 <= from <= to < paint.size
  require every crossing in crossings { not (from < crossing.under_at <= to) }
  claim every at in from..=to { paint[at] == paint[from] }

  if from < to { is_one_color(crossings, paint, from, to - 1) }
}

// The rope can wear this paint, in more than one color. No crossing is at the tree, where a slide
// would have no rope before it to take a color from.
spec fn is_colorful(crossings: [Crossing], paint: [Int]) -> Bool {
  are_separate(crossings)
    and is_painting(crossings, paint)
    and has_two_colors(paint)
    and every crossing in crossings { crossing.over_at >= 1 }
}

pub proof fn a_colorful_tangle_never_wiggles_free(tangle: Tangle, paint: [Int]) {
  require is_colorful(tangle.crossings, paint)
  claim Wiggle.of(tangle).remains.crossings.size > 0

  rounds_keep_painting(tangle.crossings, Wiggle.of(tangle).rounds, paint)
}

// This one has a spare crossing, which a wiggle does free.
pub proof fn a_loose_overhand_never_wiggles_free(tangle: Tangle) {
  require tangle.crossings == [
    Crossing { number: 1, over_at: 2, under_at: 5, hand: :right },
    Crossing { number: 2, over_at: 6, under_at: 1, hand: :right },
    Crossing { number: 3, over_at: 7, under_at: 4, hand: :right },
    Crossing { number: 4, over_at: 3, under_at: 8, hand: :right },
  ]
  claim Wiggle.of(tangle).remains.crossings.size > 0

  a_colorful_tangle_never_wiggles_free(tangle, [0, 1, 1, 1, 0, 2, 2, 2, 0])
}

// The paint, with one color from the nearer of two points up to the farther.
spec fn daubed(paint: [Int], a: Int, b: Int, color: Int) -> [Int] {
  claim result.size == paint.size
  claim every at, each in result {
    each == if min(a, b) <= at < max(a, b) { color } else { paint[at] }
  }

  range_list(0, paint.size).map(at => if min(a, b) <= at < max(a, b) { color } else { paint[at] })
}

spec fn color_at(paint: [Int], at: Int) -> Int { paint.get(at) else 0 }

// The color of the rope just beyond one end of a side.
spec fn color_beyond(paint: [Int], end: Int, other_end: Int) -> Int {
  color_at(paint, if end < other_end { end - 1 } else { end })
}

// The color that balances a crossing which has these two.
spec fn third_color(a: Int, b: Int) -> Int {
  claim if 0 <= a <= 2 and 0 <= b <= 2 { 0 <= result <= 2 and (a + b + result) % 3 == 0 }

  if a == b { a } else { 3 - a - b }
}

// The middle side comes out on the other side of the top one, and takes the color that the rope has
// there. The bottom side takes whichever color balances it under the top one.
spec fn slid_paint(paint: [Int], slide: Slide) -> [Int] {
  (a, b, c) = (slide.top_middle, slide.top_bottom, slide.middle_bottom)
  middle = color_beyond(paint, a.under_at, c.over_at)
  bottom = third_color(color_at(paint, a.over_at), color_beyond(paint, c.under_at, b.under_at))
  daubed(daubed(paint, a.under_at, c.over_at, middle), b.under_at, c.under_at, bottom)
}

// Each side of the triangle is one color, up to where it goes under.
spec fn has_plain_sides(paint: [Int], slide: Slide) -> Bool {
  (a, b, c) = (slide.top_middle, slide.top_bottom, slide.middle_bottom)
  (middle, bottom) = (min(a.under_at, c.over_at), min(b.under_at, c.under_at))
  color_at(paint, a.over_at) == color_at(paint, b.over_at)
    and color_at(paint, c.over_at) == color_at(paint, c.over_at - 1)
    and color_at(paint, c.over_at) == color_at(paint, middle)
    and (every at in middle..max(a.under_at, c.over_at) {
      color_at(paint, at) == color_at(paint, middle)
    })
    and every at in bottom..max(b.under_at, c.under_at) {
      color_at(paint, at) == color_at(paint, bottom)
    }
}

proof fn sides_are_plain(crossings: [Crossing], slide: Slide, paint: [Int]) {
  require is_colorful(crossings, paint), can_slide(crossings, slide)
  claim has_plain_sides(paint, slide)

  // The top side, then the middle one and then the bottom one.
  (a, b, c) = (slide.top_middle, slide.top_bottom, slide.middle_bottom)
  is_one_color(crossings, paint, min(a.over_at, b.over_at) - 1, max(a.over_at, b.over_at))
  is_one_color(crossings, paint, c.over_at - 1, c.over_at)
  if a.under_at < c.over_at {
    is_one_color(crossings, paint, a.under_at, c.over_at)
  } else {
    is_one_color(crossings, paint, c.over_at, a.under_at - 1)
  }

  is_one_color(crossings, paint, min(b.under_at, c.under_at), max(b.under_at, c.under_at) - 1)
}

// Before a slide, the bottom strand goes under the top one and then under the middle one. After it,
// the order is the other way around, and the strand still comes out in the same color.
proof fn both_orders_agree(crossings: [Crossing], slide: Slide, paint: [Int]) {
  spec a = slide.top_middle
  spec b = slide.top_bottom
  spec c = slide.middle_bottom

  require is_colorful(crossings, paint), can_slide(crossings, slide)

  claim color_at(paint, c.over_at)
    == third_color(color_at(paint, a.over_at), color_beyond(paint, a.under_at, c.over_at))
  claim color_at(paint, min(b.under_at, c.under_at))
    == third_color(color_at(paint, c.over_at), color_beyond(paint, c.under_at, b.under_at))
  claim third_color(color_at(paint, a.over_at), color_beyond(paint, c.under_at, b.under_at))
    == third_color(
      color_beyond(paint, a.under_at, c.over_at),
      color_beyond(paint, b.under_at, c.under_at),
    )

  sides_are_plain(crossings, slide, paint)
  prove is_balanced(a, paint) and is_balanced(b, paint) and is_balanced(c, paint)
  (top, middle, bottom) = (paint[a.over_at], paint[c.over_at], paint[min(b.under_at, c.under_at)])
  prove color_beyond(paint, a.under_at, c.over_at) == third_color(top, middle)
  prove color_beyond(paint, b.under_at, c.under_at) == third_color(top, bottom)
  prove color_beyond(paint, c.under_at, b.under_at) == third_color(middle, bottom)
}

proof fn slide_keeps_balance(crossings: [Crossing], slide: Slide, paint: [Int], at: Int) {
  require is_colorful(crossings, paint), can_slide(crossings, slide), 0 <= at < crossings.size
  claim is_balanced(slid(crossings, slide)[at], slid_paint(paint, slide))

  (a, b, c) = (slide.top_middle, slide.top_bottom, slide.middle_bottom)
  sides_are_plain(crossings, slide, paint)
  prove is_balanced(a, paint) and is_balanced(b, paint) and is_balanced(c, paint)
  (moved, fresh) = (slid(crossings, slide)[at], slid_paint(paint, slide))
  prove if crossings[at] == a { is_balanced(moved, fresh) }
  prove if crossings[at] == b { is_balanced(moved, fresh) }
  prove if crossings[at] == c { is_balanced(moved, fresh) } by {
    both_orders_agree(crossings, slide, paint)
    prove moved.over_at == a.under_at and moved.under_at == b.under_at
    prove fresh[a.under_at] == color_beyond(paint, a.under_at, c.over_at)
    prove fresh[b.under_at - 1] + fresh[b.under_at]
      == color_beyond(paint, b.under_at, c.under_at)
        + third_color(paint[a.over_at], color_beyond(paint, c.under_at, b.under_at))
  }

  prove if crossings[at] != a and crossings[at] != b and crossings[at] != c {
    moved == crossings[at] and is_balanced(moved, fresh)
  }
}

proof fn slide_keeps_stretches(crossings: [Crossing], slide: Slide, paint: [Int], at: Int) {
  require is_colorful(crossings, paint), can_slide(crossings, slide), 1 <= at < paint.size
  claim slid_paint(paint, slide)[at] == slid_paint(paint, slide)[at - 1]
    or any crossing in slid(crossings, slide) { crossing.under_at == at }

  sides_are_plain(crossings, slide, paint)
  fresh = slid_paint(paint, slide)
  prove fresh[at] == fresh[at - 1]
    or any crossing in crossings { swapped(crossing.under_at, slide) == at }
}

proof fn slide_keeps_two_colors(crossings: [Crossing], slide: Slide, paint: [Int]) {
  require is_colorful(crossings, paint), can_slide(crossings, slide)
  claim has_two_colors(slid_paint(paint, slide))

  (a, b, c) = (slide.top_middle, slide.top_bottom, slide.middle_bottom)
  sides_are_plain(crossings, slide, paint)
  prove is_balanced(a, paint) and is_balanced(b, paint) and is_balanced(c, paint)

  // Either nothing changes color, or the top side differs from one of the others.
  fresh = slid_paint(paint, slide)
  both_orders_agree(crossings, slide, paint)
  prove fresh[a.over_at] == paint[a.over_at]
  prove fresh[min(a.under_at, c.over_at)] == color_beyond(paint, a.under_at, c.over_at)
  prove fresh[min(b.under_at, c.under_at)]
    == third_color(paint[a.over_at], color_beyond(paint, c.under_at, b.under_at))
  prove fresh == paint
    or fresh[a.over_at] != fresh[min(a.under_at, c.over_at)]
    or fresh[a.over_at] != fresh[min(b.under_at, c.under_at)]
}

proof fn slide_keeps_painting(crossings: [Crossing], slide: Slide, paint: [Int]) {
  require is_colorful(crossings, paint), can_slide(crossings, slide)
  claim is_colorful(slid(crossings, slide), slid_paint(paint, slide))

  (moved, fresh) = (slid(crossings, slide), slid_paint(paint, slide))
  prove are_separate(moved)
  prove every crossing in moved { crossing.over_at >= 1 }
  prove every color in fresh { 0 <= color <= 2 }
  prove every at in 0..moved.size { is_balanced(moved[at], fresh) } by {
    slide_keeps_balance(crossings, slide, paint, at)
  }

  prove every at in 1..fresh.size {
    fresh[at] == fresh[at - 1] or any crossing in moved { crossing.under_at == at }
  } by {
    slide_keeps_stretches(crossings, slide, paint, at)
  }

  slide_keeps_two_colors(crossings, slide, paint)
}

spec fn slid_paint_by_all(paint: [Int], slides: [Slide]) -> [Int] {
  slide = slides.first() else return paint
  slid_paint_by_all(slid_paint(paint, slide), slides[1..])
}

proof fn slides_keep_painting(crossings: [Crossing], slides: [Slide], paint: [Int]) {
  require is_colorful(crossings, paint), can_all_slide(crossings, slides)
  claim is_colorful(slid_by_all(crossings, slides), slid_paint_by_all(paint, slides))

  if slides.first() is some(slide) {
    slide_keeps_painting(crossings, slide, paint)
    slides_keep_painting(slid(crossings, slide), slides[1..], slid_paint(paint, slide))
  }
}

spec fn repainted_by_rounds(paint: [Int], rounds: [Round]) -> [Int] {
  round = rounds.last() else return paint
  before = repainted_by_rounds(paint, rounds[..rounds.size - 1])
  repainted_by_all(slid_paint_by_all(before, round.slides), round.slips)
}

proof fn rounds_keep_painting(crossings: [Crossing], rounds: [Round], paint: [Int]) {
  require is_colorful(crossings, paint), are_rounds(crossings, rounds)
  claim is_colorful(after_rounds(crossings, rounds), repainted_by_rounds(paint, rounds))

  if rounds.last() is some(round) {
    earlier = rounds[..rounds.size - 1]
    (left, fresh) = (after_rounds(crossings, earlier), repainted_by_rounds(paint, earlier))
    rounds_keep_painting(crossings, earlier, paint)
    slides_keep_painting(left, round.slides, fresh)
    slips_keep_painting(
      slid_by_all(left, round.slides),
      round.slips,
      slid_paint_by_all(fresh, round.slides),
    )
  }
}
