// A proof that pulling can't cheat, which doesn't take the rules for a slip on trust.
//
// Paint a rope in three colors, changing color only where it goes under, so that each crossing
// shows one color or all three. No move of a real rope can spoil such a painting, so a tangle that
// can wear two colors, as an overhand can, must never pull straight.
import ./tangle { Crossing, Slip, Tangle, after, are_separate, can_all_slip, can_slip, outlasts }

// `paint` gives a color from 0 to 2 for each point of the rope.
spec fn is_painting(crossings: [Crossing], paint: [Int]) -> Bool {
  (every color in paint { 0 <= color <= 2 })
    and (every crossing in crossings { is_balanced(crossing, paint) })
    and every at in 1..paint.size {
      paint[at] == paint[at - 1] or any crossing in crossings { crossing.under_at == at }
    }
}

spec fn is_balanced(crossing: Crossing, paint: [Int]) -> Bool {
  crossing.over_at < paint.size
    and 1 <= crossing.under_at < paint.size
    and (paint[crossing.over_at] + paint[crossing.under_at - 1] + paint[crossing.under_at]) % 3 == 0
}

spec fn has_two_colors(paint: [Int]) -> Bool {
  any color in paint { color != paint[0] }
}

pub proof fn a_colorful_tangle_never_pulls_straight(tangle: Tangle, paint: [Int]) {
  require is_painting(tangle.crossings, paint), has_two_colors(paint)
  claim tangle.pull().remains.crossings.size > 0

  slips_keep_painting(tangle.crossings, tangle.pull().slips, paint)
}

pub proof fn an_overhand_never_pulls_straight(tangle: Tangle) {
  require tangle.crossings == [
    Crossing { number: 1, over_at: 4, under_at: 1, hand: :right },
    Crossing { number: 2, over_at: 2, under_at: 5, hand: :right },
    Crossing { number: 3, over_at: 6, under_at: 3, hand: :right },
  ]
  claim tangle.pull().remains.crossings.size > 0

  a_colorful_tangle_never_pulls_straight(tangle, [0, 1, 1, 2, 2, 0, 0])
}

// The stretch that slides out from under an overlap takes the color of the rope on either side.
spec fn repainted(paint: [Int], slip: Slip) -> [Int] {
  :overlap(first, second) = slip else return paint
  (from, to) = (min(first.under_at, second.under_at), max(first.under_at, second.under_at))
  if to >= paint.size { return paint }
  range_list(0, paint.size).map(at => if from <= at < to { paint[to] } else { paint[at] })
}

spec fn repainted_by_all(paint: [Int], slips: [Slip]) -> [Int] {
  slip = slips.last() else return paint
  repainted(repainted_by_all(paint, slips[..slips.size - 1]), slip)
}

proof fn slips_keep_painting(crossings: [Crossing], slips: [Slip], paint: [Int]) {
  require are_separate(crossings), can_all_slip(crossings, slips)
  require is_painting(crossings, paint), has_two_colors(paint)
  claim are_separate(after(crossings, slips))
  claim is_painting(after(crossings, slips), repainted_by_all(paint, slips))
  claim has_two_colors(repainted_by_all(paint, slips))

  if slips.last() is some(slip) {
    earlier = slips[..slips.size - 1]
    slips_keep_painting(crossings, earlier, paint)
    slip_keeps_painting(after(crossings, earlier), slip, repainted_by_all(paint, earlier))
  }
}

proof fn slip_keeps_painting(crossings: [Crossing], slip: Slip, paint: [Int]) {
  require are_separate(crossings), can_slip(crossings, slip)
  require is_painting(crossings, paint), has_two_colors(paint)
  claim is_painting(crossings.filter(crossing => outlasts(crossing, slip)), repainted(paint, slip))
  claim has_two_colors(repainted(paint, slip))

  match slip {
    :curl(only) => if only.over_at < only.under_at {
      is_one_color(crossings, paint, only.over_at, only.under_at - 1)
    } else {
      is_one_color(crossings, paint, only.under_at, only.over_at)
    }
    :overlap(first, second) => {
      (from, to) = (min(first.under_at, second.under_at), max(first.under_at, second.under_at))
      is_one_color(
        crossings,
        paint,
        min(first.over_at, second.over_at),
        max(first.over_at, second.over_at),
      )
      is_one_color(crossings, paint, from, to - 1)
      prove paint[from - 1] == paint[to]

      // Either nothing changes color, or the upper strand still differs from the lower one.
      fresh = repainted(paint, slip)
      prove if paint[from] == paint[to] {
        fresh == paint
      } else {
        fresh[first.over_at] != fresh[to]
      }
    }
  }
}

proof fn is_one_color(crossings: [Crossing], paint: [Int], from: Int, to: Int) {
  require is_painting(crossings, paint), 0 <= from <= to < paint.size
  require every crossing in crossings { not (from < crossing.under_at <= to) }
  claim every at in from..=to { paint[at] == paint[from] }

  if from < to { is_one_color(crossings, paint, from, to - 1) }
}
