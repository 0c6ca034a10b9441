// What a tangle looks like, wherever in the meadow it was made.
part alike

import ./tangle { Hand, Level, Pass, Tangle }

// One pass through a crossing. The crossing's other pass comes `reach` passes later, counting on
// from the start of the list if it runs out.
data Mark { reach: Int, level: Level, hand: Hand }

pub type Shape { marks: List<Mark> }

// The mark has its pass's level and hand, and reaches the one other pass through that crossing.
spec fn is_mark_of(mark: Mark, passes: [Pass], at: Int) -> Bool {
  0 <= at < passes.size
    and mark.level == passes[at].level
    and mark.hand == passes[at].crossing.hand
    and 0 < mark.reach < passes.size
    and every other, pass in passes {
      (pass.crossing == passes[at].crossing)
        == (other == at or other == at + mark.reach or other == at + mark.reach - passes.size)
    }
}

spec fn are_marks_of(marks: [Mark], passes: [Pass]) -> Bool {
  marks.size == passes.size and every at, mark in marks { is_mark_of(mark, passes, at) }
}

pub fn Shape.of(tangle: Tangle) -> Shape {
  claim are_marks_of(result.marks, tangle.passes())

  passes = tangle.passes()
  marks = List.filled_by(passes.size, at => {
    pass = passes[at]
    other = passes.find_where(each => each.crossing == pass.crossing and each.level != pass.level)
      else panic("a crossing has two passes")
    Mark { reach: (other - at).floor_mod(passes.size), level: pass.level, hand: pass.crossing.hand }
  })

  Shape { marks }
}

// A loose overhand has a fourth crossing, which takes more than a simple slip to remove.
pub type Lookalike = overhand(Hand) | loose_overhand(Hand) | figure_eight

// A stretch of tangle with plain rope on each side of it. It's woven if the rope goes over and
// under by turns.
pub data Clump { right_handed: Size, left_handed: Size, is_woven: Bool }

pub fn Clump.size(self) -> Int { @right_handed + @left_handed }

// The counts only settle this for a clump that has been pulled, with both of the rope's ends
// outside it.
pub fn Clump.lookalike(self) -> Lookalike? {
  match (@right_handed, @left_handed) {
    (3, 0) if @is_woven => :overhand(:right)
    (0, 3) if @is_woven => :overhand(:left)
    (4, 0) => :loose_overhand(:right)
    (0, 4) => :loose_overhand(:left)
    (2, 2) if @is_woven => :figure_eight
    else => none
  }
}

fn clump_of(marks: [Mark]) -> Clump {
  Clump {
    right_handed: marks.count(mark => mark.level is :over and mark.hand is :right),
    left_handed: marks.count(mark => mark.level is :over and mark.hand is :left),
    is_woven: marks.chunks_by(mark => mark.level).size == marks.size,
  }
}

// The clumps, in order from the tree.
pub fn Shape.clumps(self) -> List<Clump> {
  var clumps = List<Clump>(), start = 0, end = 0
  for at, mark in @marks {
    end = max(end, (at + mark.reach) % @marks.size)
    if at == end {
      clumps.push(clump_of(@marks[start..at + 1]))
      start = at + 1
    }
  }

  clumps
}

// How two shapes can be alike, closest first. `turned` is the same one flipped over or end for end.
// `rejoined` ones make the same ring if each has its two ends joined.
pub type Likeness = same | turned | mirrored | rejoined

// Lifting a tangle and laying it on its back swaps over and under, but no twist changes its hand.
fn flipped(marks: [Mark]) -> List<Mark> {
  marks.map(mark => Mark { ..mark, level: mark.level.opposite })
}

fn end_for_end(marks: [Mark]) -> List<Mark> {
  marks.reversed().map(mark => Mark { ..mark, reach: marks.size - mark.reach })
}

fn mirrored(marks: [Mark]) -> List<Mark> {
  claim is_mirror(result, marks)

  marks.map(mark => Mark { ..mark, hand: mark.hand.opposite })
}

fn is_rotation(a: [Mark], b: [Mark]) -> Bool {
  proved require a.size == b.size
  claim result == is_recut(a, b)

  for cut in 1..a.size {
    if a[cut..] == b[..a.size - cut] and a[..cut] == b[a.size - cut..] { return true }
  }

  false
}

// Shapes that aren't alike may still be one tangle, laid out in two ways.
pub fn Shape.likeness(self, other: Shape) -> Likeness? {
  claim if result is some(likeness) {
    are_marked_alike(@marks, other.marks, likeness)
  } else {
    every likeness: Likeness { not are_marked_alike(@marks, other.marks, likeness) }
  }

  if @marks.size != other.marks.size { return none }
  if @marks == other.marks { return :same }

  backward = end_for_end(@marks)
  views = [copy @marks, flipped(@marks), flipped(backward), backward]
  proof compare_turn(@marks, views[0], other.marks, false, false)
  proof compare_turn(@marks, views[1], other.marks, false, true)
  proof compare_turn(@marks, views[2], other.marks, true, true)
  proof compare_turn(@marks, views[3], other.marks, true, false)
  if views.has(other.marks) { return :turned }
  if views.has(mirrored(other.marks)) { return :mirrored }
  if views.any(view => is_rotation(view, other.marks)) { return :rejoined }
  prove not is_recut(views[0], other.marks) and not is_recut(views[1], other.marks)
  prove not is_recut(views[2], other.marks) and not is_recut(views[3], other.marks)
  prove every view in views { not is_mirror(view, other.marks) }
  prove is_ruled_out(@marks, other.marks, false, false)
    and is_ruled_out(@marks, other.marks, false, true)
  prove is_ruled_out(@marks, other.marks, true, false)
    and is_ruled_out(@marks, other.marks, true, true)
  none
}
