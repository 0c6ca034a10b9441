// Sliding a strand across a crossing, which is Reidemeister's third move.
import ./tangle { Crossing, Tangle, is_bare }

// The corners of a bare triangle, each named for the two sides that meet there. The top side lies
// over both of the others, and slides across the corner where the middle one lies over the bottom.
pub data Slide { top_middle: Crossing, top_bottom: Crossing, middle_bottom: Crossing }

// Smallest first.
pub fn Slide.numbers(self) -> List<Size> {
  [@top_middle.number, @top_bottom.number, @middle_bottom.number].sorted()
}

// Whether a walk around a triangle turns left at this corner. It comes in along the lower strand
// and leaves along the upper one, and may go with the rope or against it on each.
spec fn turns_left(corner: Crossing, from: Int, to: Int) -> Bool {
  goes_with_both_or_neither = (from < corner.under_at) == (corner.over_at < to)
  goes_with_both_or_neither == (corner.hand is :left)
}

// What a real rope can do. A walk around a bare triangle turns the same way at each corner. At one
// that turned the other way, both strands would carry on into the triangle. They can't do that at
// all three, since the rope's ends are outside.
pub spec fn can_slide(crossings: [Crossing], slide: Slide) -> Bool {
  (a, b, c) = (slide.top_middle, slide.top_bottom, slide.middle_bottom)
  crossings.has(a)
    and crossings.has(b)
    and crossings.has(c)
    and a != b
    and b != c
    and c != a
    and is_bare(crossings, a.over_at, b.over_at)
    and is_bare(crossings, a.under_at, c.over_at)
    and is_bare(crossings, b.under_at, c.under_at)
    // A walk from a to b to c only comes in on the lower strand at a and c, so b is seen backward.
    and turns_left(a, c.over_at, b.over_at) == turns_left(c, b.under_at, a.under_at)
    and turns_left(a, c.over_at, b.over_at) != turns_left(b, c.under_at, a.over_at)
}

// Where the pass at this point of the rope ends up, once the two on each side have swapped places.
pub spec fn swapped(at: Int, slide: Slide) -> Int {
  (a, b, c) = (slide.top_middle, slide.top_bottom, slide.middle_bottom)
  if at == a.over_at or at == b.over_at { return a.over_at + b.over_at - at }
  if at == a.under_at or at == c.over_at { return a.under_at + c.over_at - at }
  if at == b.under_at or at == c.under_at { return b.under_at + c.under_at - at }
  at
}

// The crossings once the slide has happened.
pub spec fn slid(crossings: [Crossing], slide: Slide) -> [Crossing] {
  crossings.map(crossing => Crossing {
    ..crossing,
    over_at: swapped(crossing.over_at, slide),
    under_at: swapped(crossing.under_at, slide),
  })
}

// Whether the three corners all turn the same way.
fn Slide.is_empty_inside(self) -> Bool {
  top_is_forward = @top_middle.over_at < @top_bottom.over_at
  middle_is_forward = @top_middle.under_at < @middle_bottom.over_at
  bottom_is_forward = @top_bottom.under_at < @middle_bottom.under_at
  (@top_middle.hand == @top_bottom.hand) == (middle_is_forward == bottom_is_forward)
    and (@top_bottom.hand == @middle_bottom.hand) == (top_is_forward == middle_is_forward)
}

// Every slide that can be made, in the order of their numbers.
pub fn slides_in(tangle: Tangle) -> List<Slide> {
  claim every slide in result { can_slide(tangle.crossings, slide) }
  claim every slide: Slide {
    if can_slide(tangle.crossings, slide) { result.has(slide) }
  }

  var slides = List<Slide>()
  for i, top_middle in tangle.crossings {
    invariant every slide: Slide {
      if can_slide(tangle.crossings, slide) and tangle.crossings[..i].has(slide.top_middle) {
        slides.has(slide)
      }
    }

    spec by_i = slides
    for j, top_bottom in tangle.crossings {
      invariant every slide in by_i { slides.has(slide) }
      invariant every slide: Slide {
        if can_slide(tangle.crossings, slide)
            and slide.top_middle == top_middle
            and tangle.crossings[..j].has(slide.top_bottom) {
          slides.has(slide)
        }
      }

      if top_bottom == top_middle
          or not tangle.are_neighbors(top_middle.over_at, top_bottom.over_at) {
        continue
      }

      spec by_j = slides
      for k, middle_bottom in tangle.crossings {
        invariant every slide in by_j { slides.has(slide) }
        invariant every third in tangle.crossings[..k] {
          if can_slide(tangle.crossings, Slide { top_middle, top_bottom, middle_bottom: third }) {
            slides.has(Slide { top_middle, top_bottom, middle_bottom: third })
          }
        }

        slide = Slide { top_middle, top_bottom, middle_bottom }
        if middle_bottom != top_middle
            and middle_bottom != top_bottom
            and slide.is_empty_inside()
            and tangle.are_neighbors(top_middle.under_at, middle_bottom.over_at)
            and tangle.are_neighbors(top_bottom.under_at, middle_bottom.under_at) {
          slides.push(slide)
        }
      }
    }
  }

  slides.sorted_by(slide => slide.numbers())
}

// Along each of the three sides, the two crossings swap places.
fn Slide.moved(self, crossing: Crossing) -> Crossing {
  if crossing == @top_middle {
    Crossing { ..crossing, over_at: @top_bottom.over_at, under_at: @middle_bottom.over_at }
  } else if crossing == @top_bottom {
    Crossing { ..crossing, over_at: @top_middle.over_at, under_at: @middle_bottom.under_at }
  } else if crossing == @middle_bottom {
    Crossing { ..crossing, over_at: @top_middle.under_at, under_at: @top_bottom.under_at }
  } else {
    crossing
  }
}

// The crossings stay in the order of their numbers, which is the order that a pull tries them in.
pub fn Slide.made_in(self, tangle: Tangle) -> Tangle {
  proved require can_slide(tangle.crossings, self)
  claim result.crossings == slid(tangle.crossings, self)

  Tangle.new(tangle.crossings.map(crossing => @moved(crossing)))
}
