import ./fence { is_fenced_in }
import ./jones { figure_eight_jones, jones, left_overhand_jones, right_overhand_jones }
import ./ropes { figure_eight, laid, overhand, wandered }
import ./small { switched }
import ./tangle { Crossing }

fn lookalikes(hops: Str) -> List<Lookalike?> {
  Shape.of(laid(hops).tangle().pull().remains).clumps().map(clump => clump.lookalike())
}

test lookalikes {
  "ee n w ss"                      => []
  overhand                         => [:overhand(:right)]
  "eeeeee nn www sSss ee nnn Eeee" => [:overhand(:left)]
  figure_eight                     => [:figure_eight]
  "eeee nn www sss ee Nn eee s eeee nn www sSs ee nn Ee" => [:overhand(:right), :overhand(:left)]
}

test "whatever is named has the polynomial of that name" {
  var named = Set<Lookalike>()
  for seed in 0..5000 {
    meadow = wandered(u64(seed))
    if is_fenced_in(meadow) { continue }  // The rabbit refuses to pull these.

    remains = meadow.tangle().pull().remains
    clumps = Shape.of(remains).clumps()
    expect clumps.sum(clump => clump.size()) == remains.crossings.size

    [clump] = clumps else continue
    lookalike = clump.lookalike() else continue
    named.add(lookalike)
    expect jones(remains) == match lookalike {
      :overhand(:right) | :loose_overhand(:right) => right_overhand_jones
      :overhand(:left) | :loose_overhand(:left) => left_overhand_jones
      :figure_eight => figure_eight_jones
    }
  }

  expect named.size == 5
}

fn in_a_mirror(tangle: Tangle) -> Tangle {
  Tangle.new(tangle.crossings.map(each => switched(each)))
}

test "shapes that are called alike have the polynomials to match" {
  tangles = List
    .filled_by(1500, seed => wandered(u64(seed)).tangle().pull().remains)
    .filter(tangle => not tangle.crossings.is_empty())
  facts = tangles.map(tangle => (Shape.of(tangle), jones(tangle), jones(in_a_mirror(tangle))))
  var seen = Set<Likeness>()
  for at, (shape, polynomial, _) in facts {
    for (other, plain, mirror) in facts[..at] {
      likeness = shape.likeness(other) else continue
      seen.add(likeness)
      expect other.likeness(shape) == likeness
      expect polynomial == if likeness is :mirrored { mirror } else { plain }
    }
  }

  expect seen.size == Likeness.all.size
}

test "a tangle is recognized in a mirror, and from its other end" (seed: u64) {
  tangle = wandered(seed).tangle()
  backward = Tangle.new(tangle.crossings.map(each => Crossing {
    ..each,
    over_at: 999 - each.over_at,
    under_at: 999 - each.under_at,
  }))

  expect Shape.of(tangle).likeness(Shape.of(backward)) is some(:same | :turned)
  expect Shape.of(tangle).likeness(Shape.of(in_a_mirror(tangle)))
    is some(:same | :turned | :mirrored)
}
