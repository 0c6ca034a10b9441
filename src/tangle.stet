// A rope's crossings, apart from where they lie on the ground.

pub table Level | opposite: Level {
  over          | :under
  under         | :over
}

// Which way two strands twist around each other. Seen from above, and facing along the upper
// strand, the lower one runs to the left in a right-handed crossing.
pub table Hand | opposite: Hand {
  left         | :right
  right        | :left
}

// `over_at` and `under_at` say how far along the rope each of the two strands is, in hops.
pub data Crossing { number: Size, over_at: Size, under_at: Size, hand: Hand }

// One of the two times that the rope goes through a crossing.
pub data Pass { crossing: Crossing, level: Level }

pub fn Pass.at(self) -> Size {
  if @level is :over { @crossing.over_at } else { @crossing.under_at }
}

// No point of the rope is in two crossings, or on both levels of one.
pub spec fn are_separate(crossings: [Crossing]) -> Bool {
  every i, a in crossings {
    every j, b in crossings {
      a.over_at != b.under_at and (i == j or (a.over_at != b.over_at and a.under_at != b.under_at))
    }
  }
}

pub type Tangle { pub readonly crossings: List<Crossing> }
  claim are_separate(@crossings)

pub fn Tangle.new(take crossings: List<Crossing>) -> Tangle {
  proved require are_separate(crossings)
  claim result.crossings == old crossings

  Tangle { crossings }
}

// What an ant would meet as it walked along the rope from the tree.
pub fn Tangle.passes(self) -> List<Pass> {
  var passes = List<Pass>()
  for crossing in @crossings {
    for level in Level.all { passes.push(Pass { crossing, level }) }
  }

  passes.sorted_by(pass => pass.at())
}
