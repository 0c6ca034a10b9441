// A plain model of slides. A slide needs a bare triangle: three crossings, each pair joined with no
// crossing between, and no rope inside. One side has to be on top at both its corners, and the two
// crossings on each side swap places. The model finds triangles among the regions of the ground,
// and uses nothing of slide.stet.
import ./small { regions }
import ./tangle { Crossing, Pass, Tangle }

// A slide's three numbers and the two on its top side, both smallest first, and what it leaves.
pub data TrueSlide { corners: List<Size>, top: List<Size>, leaves: Tangle }

pub fn true_slides(tangle: Tangle) -> List<TrueSlide> {
  passes = tangle.passes()
  var found = List<TrueSlide>()
  for sides in regions(tangle) {
    // The join isn't rope, and the regions beside it hold the tree and the hole.
    if sides.size != 3 or sides.has(0) { continue }

    corners = Set.of(sides.flat_map(side => numbers_on(passes, side))).keys().sorted()
    top = sides.first_where(side => passes[side - 1].level is :over and passes[side].level is :over)
      else continue
    if corners.size != 3 { continue }

    var swapped = copy passes
    for side in sides { swapped.swap(side - 1, side) }
    leaves = Tangle.new(tangle.crossings.map(crossing => Crossing {
      ..crossing,
      over_at: position(swapped, Pass { crossing, level: :over }),
      under_at: position(swapped, Pass { crossing, level: :under }),
    }))

    found.push(TrueSlide { corners, top: numbers_on(passes, top), leaves })
  }

  found
}

fn numbers_on(passes: [Pass], side: Int) -> List<Size> {
  passes[side - 1..=side].map(pass => pass.crossing.number).sorted()
}

fn position(passes: [Pass], pass: Pass) -> Size { 1 + (passes.find(pass) else panic("it's there")) }
