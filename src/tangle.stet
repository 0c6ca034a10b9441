// A rope's crossings, apart from where they lie on the ground.

pub table Level | opposite: Level {
  over          | :under
  under         | :over
}

// Which way two strands twist around each other. Seen from above, and facing along the upper
// strand, the lower one runs to the left in a right-handed crossing.
pub table Hand | opposite: Hand {
  left         | :right
  right        | :left
}

// `over_at` and `under_at` say how far along the rope each of the two strands is, in hops.
pub data Crossing { number: Size, over_at: Size, under_at: Size, hand: Hand }

// One of the two times that the rope goes through a crossing.
pub data Pass { crossing: Crossing, level: Level }

pub fn Pass.at(self) -> Size {
  if @level is :over { @crossing.over_at } else { @crossing.under_at }
}

// No point of the rope is in two crossings, or on both levels of one.
pub spec fn are_separate(crossings: [Crossing]) -> Bool {
  every i, a in crossings {
    every j, b in crossings {
      a.over_at != b.under_at and (i == j or (a.over_at != b.over_at and a.under_at != b.under_at))
    }
  }
}

pub type Tangle { pub readonly crossings: List<Crossing> }
  claim are_separate(@crossings)

pub fn Tangle.new(take crossings: List<Crossing>) -> Tangle {
  proved require are_separate(crossings)
  claim result.crossings == old crossings

  Tangle { crossings }
}

spec fn hops_before(pass: Pass) -> Int {
  match pass.level {
    :over => pass.crossing.over_at
    :under => pass.crossing.under_at
  }
}

// The passes go through each crossing once on each level, in their order along the rope.
spec fn is_walk(passes: [Pass], crossings: [Crossing]) -> Bool {
  (every pass in passes { crossings.has(pass.crossing) })
    and (every crossing in crossings {
      passes.has(Pass { crossing, level: :over }) and passes.has(Pass { crossing, level: :under })
    })
    and every i, a in passes {
      every j, b in passes {
        if i < j { hops_before(a) < hops_before(b) }
      }
    }
}

// What an ant would meet as it walked along the rope from the tree.
pub fn Tangle.passes(self) -> List<Pass> {
  claim is_walk(result, @crossings)

  var passes = List<Pass>()
  for done, crossing in @crossings {
    invariant passes.size == 2 * done
    invariant every at, pass in passes {
      pass.crossing == @crossings[at / 2] and pass.level == if at % 2 == 0 { :over } else { :under }
    }

    for level in Level.all { passes.push(Pass { crossing, level }) }
  }

  prove every at, crossing in @crossings {
    passes[2 * at] == Pass { crossing, level: :over }
      and passes[2 * at + 1] == Pass { crossing, level: :under }
  }

  prove every i, a in passes {
    every j, b in passes { i == j or a.at() != b.at() }
  }

  passes.sorted_by(pass => pass.at())
}

// A loop is a strand that crosses itself. An overlap is one strand lying on another, which it
// crosses and at once crosses back. These are Reidemeister's first two moves.
pub type Slip = curl(Crossing) | overlap(Crossing, Crossing)

pub fn Slip.frees(self, crossing: Crossing) -> Bool {
  match self {
    :curl(only) => crossing == only
    :overlap(first, second) => crossing == first or crossing == second
  }
}

// Nothing lies on or under the rope between these two points.
pub spec fn is_bare(crossings: [Crossing], a: Int, b: Int) -> Bool {
  every other in crossings {
    not (a < other.over_at < b or b < other.over_at < a)
      and not (a < other.under_at < b or b < other.under_at < a)
  }
}

// What a real rope can do. Two crossings of one hand are a full twist, and not an overlap.
pub spec fn can_slip(crossings: [Crossing], slip: Slip) -> Bool {
  match slip {
    :curl(only) => crossings.has(only) and is_bare(crossings, only.over_at, only.under_at)
    :overlap(first, second) => crossings.has(first)
      and crossings.has(second)
      and first.hand != second.hand
      and is_bare(crossings, first.over_at, second.over_at)
      and is_bare(crossings, first.under_at, second.under_at)
  }
}

pub spec fn is_stuck(crossings: [Crossing]) -> Bool {
  every a in crossings {
    not can_slip(crossings, :curl(a))
      and every b in crossings { not can_slip(crossings, :overlap(a, b)) }
  }
}

pub fn Tangle.are_neighbors(self, a: Size, b: Size) -> Bool {
  claim result == is_bare(@crossings, a, b)

  (from, to) = (min(a, b), max(a, b))
  not @crossings.any(other => from < other.over_at < to or from < other.under_at < to)
}

pub fn Tangle.next_slip(self) -> Slip? {
  claim if result is some(slip) { can_slip(@crossings, slip) } else { is_stuck(@crossings) }

  for first in @crossings {
    if @are_neighbors(first.over_at, first.under_at) { return :curl(first) }
    for second in @crossings {
      if first.hand != second.hand
          and @are_neighbors(first.over_at, second.over_at)
          and @are_neighbors(first.under_at, second.under_at) {
        return :overlap(first, second)
      }
    }
  }

  none
}

// The slips in the order that they happened, and the tangle that they left.
pub data Pull { slips: List<Slip>, remains: Tangle }

pub spec fn outlasts(crossing: Crossing, slip: Slip) -> Bool {
  match slip {
    :curl(only) => crossing != only
    :overlap(first, second) => crossing != first and crossing != second
  }
}

// The crossings that are left once these slips have happened.
pub spec fn after(crossings: [Crossing], slips: [Slip]) -> [Crossing] {
  slip = slips.last() else return crossings
  after(crossings, slips[..slips.size - 1]).filter(crossing => outlasts(crossing, slip))
}

// Each slip was possible when its turn came.
pub spec fn can_all_slip(crossings: [Crossing], slips: [Slip]) -> Bool {
  slip = slips.last() else return true
  earlier = slips[..slips.size - 1]
  can_all_slip(crossings, earlier) and can_slip(after(crossings, earlier), slip)
}

pub fn Tangle.pull(self) -> Pull {
  claim can_all_slip(@crossings, result.slips)
  claim result.remains.crossings == after(@crossings, result.slips)
  claim is_stuck(result.remains.crossings)
  claim is_stuck(@crossings) or result.remains.crossings.size < @crossings.size
  claim terminates

  var slips = List<Slip>(), remains = self
  loop {
    invariant can_all_slip(@crossings, slips) and remains.crossings == after(@crossings, slips)
    invariant remains == self or remains.crossings.size < @crossings.size
    decreases remains.crossings.size

    slip = remains.next_slip() else return Pull { slips, remains }
    remains = Tangle { crossings: remains.crossings.filter(crossing => not slip.frees(crossing)) }
    slips.push(slip)
  }
}
