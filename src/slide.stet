// Sliding a strand across a crossing, which is Reidemeister's third move.
import ./tangle { Crossing, Tangle }

// The corners of a bare triangle, each named for the two sides that meet there. The top side lies
// over both of the others, and slides across the corner where the middle one lies over the bottom.
pub data Slide { top_middle: Crossing, top_bottom: Crossing, middle_bottom: Crossing }

// Smallest first.
pub fn Slide.numbers(self) -> List<Size> {
  [@top_middle.number, @top_bottom.number, @middle_bottom.number].sorted()
}

// Whether a walk around the triangle turns the same way at each corner. At a corner that turned the
// other way, both strands would carry on into the triangle. They can't do that at all three, since
// the rope's ends are outside.
fn Slide.is_empty_inside(self) -> Bool {
  top_is_forward = @top_middle.over_at < @top_bottom.over_at
  middle_is_forward = @top_middle.under_at < @middle_bottom.over_at
  bottom_is_forward = @top_bottom.under_at < @middle_bottom.under_at
  (@top_middle.hand == @top_bottom.hand) == (middle_is_forward == bottom_is_forward)
    and (@top_bottom.hand == @middle_bottom.hand) == (top_is_forward == middle_is_forward)
}

// Every slide that can be made, in the order of their numbers.
pub fn slides_in(tangle: Tangle) -> List<Slide> {
  var slides = List<Slide>()
  for top_middle in tangle.crossings {
    for top_bottom in tangle.crossings {
      if top_bottom == top_middle
          or not tangle.are_neighbors(top_middle.over_at, top_bottom.over_at) {
        continue
      }

      for middle_bottom in tangle.crossings {
        slide = Slide { top_middle, top_bottom, middle_bottom }
        if middle_bottom != top_middle
            and middle_bottom != top_bottom
            and slide.is_empty_inside()
            and tangle.are_neighbors(top_middle.under_at, middle_bottom.over_at)
            and tangle.are_neighbors(top_bottom.under_at, middle_bottom.under_at) {
          slides.push(slide)
        }
      }
    }
  }

  slides.sorted_by(slide => slide.numbers())
}

// Along each of the three sides, the two crossings swap places.
fn Slide.moved(self, crossing: Crossing) -> Crossing {
  if crossing == @top_middle {
    Crossing { ..crossing, over_at: @top_bottom.over_at, under_at: @middle_bottom.over_at }
  } else if crossing == @top_bottom {
    Crossing { ..crossing, over_at: @top_middle.over_at, under_at: @middle_bottom.under_at }
  } else if crossing == @middle_bottom {
    Crossing { ..crossing, over_at: @top_middle.under_at, under_at: @top_bottom.under_at }
  } else {
    crossing
  }
}

// The crossings stay in the order of their numbers, which is the order that a pull tries them in.
pub fn Slide.made_in(self, tangle: Tangle) -> Tangle {
  Tangle.new(tangle.crossings.map(crossing => @moved(crossing)))
}
