// The meadow, and the rope that the rabbit lays in it.
import ./tangle { Crossing, Hand, Level, Tangle, are_separate }

pub const width = 12
pub const height = 7

pub type Column = Int where 0 <= it < width
pub type Row = Int where 0 <= it < height

// Columns count from the west, and rows from the north.
pub data Spot { column: Column, row: Row }

// The tree stands against the hedge, so that the rope can never circle its own end.
pub const tree = Spot { column: 0, row: 3 }

pub table Heading | columns: Int | rows: Int | to_left: Heading {
  north           | 0            | -1        | :west
  east            | 1            | 0         | :north
  south           | 0            | 1         | :east
  west            | -1           | 0         | :south
}

pub fn Heading.is_across(self, other: Heading) -> Bool {
  @to_left == other or other.to_left == self
}

// How many hops with this heading lead from one spot to another. It's 0 or less if none do.
spec fn hops_to(from: Spot, heading: Heading, to: Spot) -> Int {
  match heading {
    :north => if to.column == from.column { from.row - to.row } else { 0 }
    :south => if to.column == from.column { to.row - from.row } else { 0 }
    :east => if to.row == from.row { to.column - from.column } else { 0 }
    :west => if to.row == from.row { from.column - to.column } else { 0 }
  }
}

spec fn are_square(a: Heading, b: Heading) -> Bool {
  (a is :north | :south) != (b is :north | :south)
}

// Returns none at the hedge.
pub fn Spot.next(self, heading: Heading) -> Spot? {
  claim every spot: Spot { (result == spot) == (hops_to(self, heading, spot) == 1) }

  Spot { column: try Column.of(@column + heading.columns), row: try Row.of(@row + heading.rows) }
}

// The rope at one spot, and the way that it was heading as it arrived. The level only matters where
// another visit shares the spot.
pub data Visit { spot: Spot, heading: Heading, level: Level }

// The rope runs straight through its spot after this many hops, and carries on.
spec fn is_straight(rope: [Visit], at: Int) -> Bool {
  0 < at < rope.size - 1 and rope[at + 1].heading == rope[at].heading
}

// The rope starts at the tree and ends at the rabbit.
pub type Meadow { pub readonly rope: List<Visit> }
  claim @rope.size >= 1 and @rope[0].spot == tree
  claim every at in 1..@rope.size {
    hops_to(@rope[at - 1].spot, @rope[at].heading, @rope[at].spot) == 1
  }

  // The rope only meets itself at right angles, and neither strand turns there.
  claim every i, a in @rope {
    every j, b in @rope {
      if i < j and a.spot == b.spot {
        are_square(a.heading, b.heading)
          and is_straight(@rope, i)
          and (is_straight(@rope, j) or j == @rope.size - 1)
      }
    }
  }

  // There are only two levels, so this also says that no third strand joins a crossing.
  claim every i, a in @rope {
    every j, b in @rope {
      if i != j and a.spot == b.spot { a.level != b.level }
    }
  }

// Two strands that shared a stretch of ground would have no over or under there.
pub proof fn the_rope_never_lies_along_itself(meadow: Meadow, i: Int, j: Int) {
  require 1 <= i < j < meadow.rope.size
  claim meadow.rope[i].spot != meadow.rope[j].spot
    or meadow.rope[i - 1].spot != meadow.rope[j - 1].spot
  claim meadow.rope[i].spot != meadow.rope[j - 1].spot
    or meadow.rope[i - 1].spot != meadow.rope[j].spot
}

// The rope can't wrap around its own end, or get between it and the hedge.
pub proof fn the_tree_stands_clear(meadow: Meadow) {
  claim meadow.rope[0].spot.next(:west) is none
  claim not meadow.is_crossed(0)
}

pub fn Meadow.new() -> Meadow {
  Meadow { rope: [Visit { spot: tree, heading: :east, level: :under }] }
}

pub fn Meadow.rabbit(self) -> Spot { @rope[@rope.size - 1].spot }

// `own_trail` means that the rope would lie along itself, and `bend` that it would touch itself at
// a corner. Neither would make a clear crossing.
pub type Obstacle = hedge | tree | own_trail | bend

type Ground = grass | strand(at: Size) | blocked(Obstacle)

spec fn is_grass(rope: [Visit], spot: Spot) -> Bool {
  every visit in rope { visit.spot != spot }
}

// A single strand lies straight through the spot, at right angles to the heading.
spec fn can_cross_at(rope: [Visit], at: Int, spot: Spot, heading: Heading) -> Bool {
  is_straight(rope, at)
    and are_square(rope[at].heading, heading)
    and every other, visit in rope { (visit.spot == spot) == (other == at) }
}

spec fn can_cross(rope: [Visit], spot: Spot, heading: Heading) -> Bool {
  any at in 0..rope.size { can_cross_at(rope, at, spot, heading) }
}

// The landing is grass straight ahead, and the rabbit can cross whatever comes before it.
spec fn Meadow.can_land(self, heading: Heading, landing: Spot) -> Bool {
  hops = hops_to(@rabbit(), heading, landing)
  hops >= 1 and is_grass(@rope, landing) and every spot: Spot {
    if 0 < hops_to(@rabbit(), heading, spot) < hops { can_cross(@rope, spot, heading) }
  }
}

// The whole rule for which hops are allowed.
pub spec fn Meadow.can_hop(self, heading: Heading) -> Bool {
  any landing: Spot { @can_land(heading, landing) }
}

pub spec fn Meadow.faces_strand(self, heading: Heading) -> Bool {
  @can_hop(heading) and @rabbit().next(heading) is some(next) and not is_grass(@rope, next)
}

// What a rabbit with this heading finds at a spot.
fn Meadow.ground(self, spot: Spot, heading: Heading) -> Ground {
  proved require hops_to(@rabbit(), heading, spot) >= 1
  claim match result {
    :grass => is_grass(@rope, spot)
    :strand(at) => can_cross_at(@rope, at, spot, heading)
    :blocked(_) => not is_grass(@rope, spot) and not can_cross(@rope, spot, heading)
  }

  at = @rope.find_where(visit => visit.spot == spot) else return :grass
  if at == 0 { return :blocked(:tree) }
  if @rope[at + 1..].any(visit => visit.spot == spot) { return :blocked(:own_trail) }

  onward = @rope.get(at + 1) else return :blocked(:own_trail)
  if onward.spot == @rabbit() { return :blocked(:own_trail) }
  if onward.heading != @rope[at].heading { return :blocked(:bend) }
  if heading.is_across(onward.heading) { :strand(at) } else { :blocked(:own_trail) }
}

pub type Ahead = grass | strand | blocked(Obstacle)

// What the next hop would meet. A strand only counts if there's grass somewhere straight beyond it,
// so that the rabbit is never stranded on top of its rope.
pub fn Meadow.ahead(self, heading: Heading) -> Ahead {
  claim (result is not :blocked(_)) == @can_hop(heading)
  claim (result is :grass) == (@rabbit().next(heading) is some(next) and is_grass(@rope, next))
  claim never panics
  claim terminates

  var spot = @rabbit(), has_strand = false
  loop {
    invariant if has_strand { hops_to(@rabbit(), heading, spot) >= 1 } else { spot == @rabbit() }
    invariant every passed: Spot {
      if 0 < hops_to(@rabbit(), heading, passed) <= hops_to(@rabbit(), heading, spot) {
        can_cross(@rope, passed, heading)
      }
    }

    decreases width + height - hops_to(@rabbit(), heading, spot)

    spot = spot.next(heading) else return :blocked(:hedge)
    match @ground(spot, heading) {
      :grass => return if has_strand { :strand } else { :grass }
      :strand(_) => has_strand = true
      :blocked(obstacle) => return :blocked(obstacle)
    }
  }
}

// Moves the rabbit one spot. If a strand lies there, the rabbit passes it on the given level.
pub fn Meadow.hop(edit self, heading: Heading, level: Level) {
  claim if fails { @rope == old @rope }
  claim succeeds == (old self).can_hop(heading)
  claim succeeds == ((old self).ahead(heading) is not :blocked(_))
  claim if succeeds {
    @rope.size == (old @rope).size + 1
      and (old self).rabbit().next(heading) == @rabbit()
      and @rope[@rope.size - 1].level == level
  }

  // The rope stays where it lay, and no earlier choice changes.
  claim every at, visit in old @rope {
    @rope[at].spot == visit.spot
      and @rope[at].heading == visit.heading
      and (@rope[at].level == visit.level or not (old self).is_crossed(at))
  }

  if @ahead(heading) is :blocked(obstacle) { fail obstacle }
  spot = @rabbit().next(heading) else fail Obstacle.hedge
  match @ground(spot, heading) {
    :grass => {}
    :strand(at) => @rope[at].level = level.opposite
    :blocked(obstacle) => fail obstacle
  }

  @rope.push(Visit { spot, heading, level })
}

// Takes back the last hop. Returns false at the tree.
pub fn Meadow.step_back(edit self) -> Bool {
  claim result == ((old @rope).size > 1)
  claim @rope == (old @rope)[..max((old @rope).size - 1, 1)]

  if @rope.size == 1 { return false }
  _ = @rope.pop()
  true
}

// Swaps over and under at a crossing.
pub fn Meadow.flip(edit self, spot: Spot) {
  claim @rope.size == (old @rope).size
  claim every at, visit in old @rope {
    @rope[at].spot == visit.spot
      and @rope[at].heading == visit.heading
      and (@rope[at].level != visit.level) == (visit.spot == spot)
  }

  claim every heading: Heading {
    if (old self).faces_strand(heading) { @faces_strand(heading) }
  }

  @rope = @rope.map(visit => if visit.spot == spot {
    Visit { ..visit, level: visit.level.opposite }
  } else {
    visit
  })

  prove every heading: Heading {
    if (old self).faces_strand(heading) { @faces_strand(heading) }
  } by {
    levels_block_nothing(old self, self, heading)
  }
}

proof fn levels_block_nothing(a: Meadow, b: Meadow, heading: Heading) {
  require a.rope.size == b.rope.size, a.faces_strand(heading)
  require every at, visit in a.rope {
    b.rope[at].spot == visit.spot and b.rope[at].heading == visit.heading
  }

  claim b.faces_strand(heading)

  prove every spot: Spot {
    if can_cross(a.rope, spot, heading) { can_cross(b.rope, spot, heading) }
  }

  prove every landing: Spot {
    if a.can_land(heading, landing) { b.can_land(heading, landing) }
  }
}

// Whether another strand shares the spot where the rope is after this many hops.
pub fn Meadow.is_crossed(self, at: Size) -> Bool {
  require at < @rope.size

  spot = @rope[at].spot
  @rope[..at].any(visit => visit.spot == spot) or @rope[at + 1..].any(visit => visit.spot == spot)
}

// The cross product of two strands' hops into a spot, from where each came and with north up. By
// the right-hand rule it's 1 for a right-handed crossing, and -1 for a left-handed one.
spec fn twist(here: Spot, upper: Spot, lower: Spot) -> Int {
  opaque

  (upper_east, upper_north) = (here.column - upper.column, upper.row - here.row)
  (lower_east, lower_north) = (here.column - lower.column, lower.row - here.row)
  upper_east * lower_north - upper_north * lower_east
}

proof fn hand_is_twist(here: Spot, upper: Spot, over: Heading, lower: Spot, under: Heading) {
  require hops_to(upper, over, here) == 1, hops_to(lower, under, here) == 1, are_square(over, under)
  claim twist(here, upper, lower) == if hand_of(over, under) is :right { 1 } else { -1 }
}

fn hand_of(upper: Heading, lower: Heading) -> Hand {
  if upper.to_left == lower { :right } else { :left }
}

// The crossing's two strands really meet, and lie on the levels that it says.
spec fn Meadow.is_true_to(self, crossing: Crossing) -> Bool {
  crossing.over_at < @rope.size
    and crossing.under_at < @rope.size
    and @rope[crossing.over_at].spot == @rope[crossing.under_at].spot
    and @rope[crossing.over_at].level == :over
    and @rope[crossing.under_at].level == :under
}

// The crossing's hand is the one that its two strands have on the ground.
spec fn Meadow.is_handed_truly(self, crossing: Crossing) -> Bool {
  (over, under) = (crossing.over_at, crossing.under_at)
  0 < over < @rope.size
    and 0 < under < @rope.size
    and twist(@rope[over].spot, @rope[over - 1].spot, @rope[under - 1].spot)
      == if crossing.hand is :right { 1 } else { -1 }
}

// The rabbit makes a crossing when it comes to the spot for the second time.
spec fn made_at(crossing: Crossing) -> Int { max(crossing.over_at, crossing.under_at) }

spec fn are_numbered_as_made(crossings: [Crossing]) -> Bool {
  every i, a in crossings {
    a.number == i + 1 and every j, b in crossings {
      if i < j { made_at(a) < made_at(b) }
    }
  }
}

// If the rope came back to an earlier spot after `later` hops, one of the crossings says so.
spec fn Meadow.is_recorded(self, later: Int, crossings: [Crossing]) -> Bool {
  every earlier, visit in @rope {
    if earlier < later < @rope.size and visit.spot == @rope[later].spot {
      any crossing in crossings { crossing.over_at == later or crossing.under_at == later }
    }
  }
}

// The rope's crossings, numbered from 1 in the order that the rabbit made them.
pub fn Meadow.tangle(self) -> Tangle {
  claim every crossing in result.crossings { @is_true_to(crossing) }
  claim every later in 0..@rope.size { @is_recorded(later, result.crossings) }
  claim are_numbered_as_made(result.crossings)
  claim every crossing in result.crossings { @is_handed_truly(crossing) }

  var crossings = List<Crossing>()
  for later, visit in @rope {
    invariant every crossing in crossings {
      @is_true_to(crossing) and crossing.over_at < later and crossing.under_at < later
    }

    earlier = @rope[..later].find_where(other => other.spot == visit.spot) else continue
    (over_at, under_at) = if visit.level is :over { (later, earlier) } else { (earlier, later) }
    hand = hand_of(@rope[over_at].heading, @rope[under_at].heading)
    proof hand_is_twist(
      visit.spot,
      @rope[over_at - 1].spot,
      @rope[over_at].heading,
      @rope[under_at - 1].spot,
      @rope[under_at].heading,
    )
    crossings.push(Crossing { number: crossings.size + 1, over_at, under_at, hand })
  }

  Tangle.new(crossings)
}
