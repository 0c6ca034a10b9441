import ./fence { is_fenced_in }
import ./ropes as helpers { laid, overhand, slack, spelled, wandered }
import ./jones { jones }
import ./small { every_tangle, lies_flat }
import ./triangles { true_slides }

test "a slide swaps the two crossings on each side of its triangle" {
  tangle = laid(slack).tangle()
  expect spelled(tangle) == "u1 u3 o2 o1 o4 u2 o3 u4"

  slide = slides_in(tangle)[0]
  expect slide.numbers() == [1, 2, 3] and slide.middle_bottom.number == 3
  expect spelled(slide.made_in(tangle)) == "u3 u1 o1 o2 o4 o3 u2 u4"
}

test "a woven triangle has no side on top" { expect slides_in(laid(overhand).tangle()).is_empty() }

test "a triangle with rope inside it isn't bare" {
  tangle = laid("eeeee nn ww sssss ww nnnnnn eeeeee ssss wwwwwww").tangle()

  // Crossings 1, 2 and 3 are joined in pairs, with one side on top, but the loop at 1 lies inside.
  expect spelled(tangle) == "u2 u1 o1 u3 u4 o2 o3 o4"
  expect slides_in(tangle).is_empty()
}

// Tries each slide of the tangle, and returns how many there are.
fn check_slides(tangle: Tangle) -> Size {
  (slides, expected) = (slides_in(tangle), true_slides(tangle).sorted_by(each => copy each.corners))
  expect slides.map(slide => slide.numbers()) == expected.map(each => copy each.corners)

  for at, slide in slides {
    slid = slide.made_in(tangle)
    expect [slide.top_middle.number, slide.top_bottom.number].sorted() == expected[at].top
    expect spelled(slid) == spelled(expected[at].leaves)
    expect slid.crossings.map(each => (each.number, each.hand))
      == tangle.crossings.map(each => (each.number, each.hand))
    expect lies_flat(slid) and jones(slid) == jones(tangle)

    // No two slides have the same numbers, so those settle every tie.
    expect at == 0 or slides[at - 1].numbers() < slide.numbers()
  }

  slides.size
}

test "every small tangle slides at just its bare triangles, and no slide ties or unties a knot" {
  expect every_tangle(each(3..=5)).sum(tangle => check_slides(tangle)) > 0
}

test "a random rope slides at just its bare triangles, and no slide ties or unties a knot" {
  ropes = List.filled_by(500, seed => wandered(u64(seed))).filter(rope => not is_fenced_in(rope))
  expect ropes.sum(rope => check_slides(rope.tangle())) >= 100
}
