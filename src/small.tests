// Every small tangle that a rope can make, found without the meadow.
import ./tangle { Crossing, Hand, Tangle }

// The pieces of rope around each region of the ground, once the tangle's two ends are joined. Piece
// k leads up to pass k, so piece 0 is the join. It has the ends 2k and 2k + 1, and `beside` gives
// the next end counterclockwise at a crossing.
pub fn regions(tangle: Tangle) -> List<List<Int>> {
  cuts = tangle.crossings.flat_map(crossing => [crossing.over_at, crossing.under_at]).sorted()
  ends = 2 * cuts.size
  var beside = List.filled(ends, 0)
  for crossing in tangle.crossings {
    over = 2 * cuts.count(cut => cut < crossing.over_at) + 1
    under = 2 * cuts.count(cut => cut < crossing.under_at) + 1
    ring = match crossing.hand {
      :right => [over + 1, under + 1, over, under]
      :left => [over + 1, under, over, under + 1]
    }

    for at, end in ring { beside[end % ends] = ring[(at + 1) % 4] % ends }
  }

  var found = List<List<Int>>(), walked = Set<Int>()
  for start in 0..ends {
    var end = start, pieces = List<Int>()
    while not walked.has(end) {
      walked.add(end)
      pieces.push(end / 2)
      end = beside[end ^ 1]
    }

    if not pieces.is_empty() { found.push(pieces) }
  }

  found
}

// Whether the tangle can be drawn on flat ground with its two ends joined, and no further crossing.
// By Euler's formula, such a drawing has two more regions than crossings.
pub fn lies_flat(tangle: Tangle) -> Bool {
  tangle.crossings.is_empty() or regions(tangle).size == tangle.crossings.size + 2
}

// Every way to pair up these points of a rope as crossings, with the first of each pair on top.
fn pairings(points: [Size]) -> List<List<Crossing>> {
  first = points.first() else return [[]]
  var found = List<List<Crossing>>()
  for second in points[1..] {
    for rest in pairings(points[1..].filter(point => point != second)) {
      for hand in Hand.all {
        found.push(
          rest + [Crossing { number: rest.size + 1, over_at: first, under_at: second, hand }]
        )
      }
    }
  }

  found
}

// Every path with this many crossings that has both of its ends outside.
fn paths(size: Size) -> List<Tangle> {
  pairings(List.filled_by(2 * size, at => at + 1))
    .map(crossings => Tangle.new(copy crossings))
    .filter(tangle => lies_flat(tangle))
}

// The crossing as it would be if the rabbit had chosen the other way.
pub fn switched(crossing: Crossing) -> Crossing {
  Crossing {
    ..crossing,
    over_at: crossing.under_at,
    under_at: crossing.over_at,
    hand: crossing.hand.opposite,
  }
}

// Each of those paths, with every choice of over and under.
pub fn every_tangle(size: Size) -> List<Tangle> {
  paths(size).flat_map(path => List.filled_by(1 << size, bits => {
    Tangle.new(List.filled_by(size, at => {
      if ((bits >> at) & 1) == 1 { switched(path.crossings[at]) } else { path.crossings[at] }
    }))
  }))
}

// Those with three or four crossings, of which none slips.
pub fn stuck_tangles() -> List<Tangle> {
  (every_tangle(3) + every_tangle(4)).filter(tangle => tangle.pull().slips.is_empty())
}

// One small tangle and then another, along the same rope.
pub fn in_a_row(first: Tangle, second: Tangle) -> Tangle {
  before = first.crossings.size
  Tangle.new(
    first.crossings + second.crossings.map(each => Crossing {
      ..each,
      number: before + each.number,
      over_at: 2 * before + each.over_at,
      under_at: 2 * before + each.under_at,
    })
  )
}

test "there are as many paths as Arnold counted long curves" {
  expect List.filled_by(5, size => paths(size).size) == [1, 2, 8, 42, 260]
}
