// Whether the rabbit's own rope has fenced it in. A tangle only has one outcome when both ends are
// outside it, since an end on the inside could come out either over or under.
import ./meadow { Heading, Meadow, Spot, height, width }

// A grid twice as fine as the meadow's, with a cell for each spot, each gap and the hedge.
type Cell = (Int, Int)

fn cell_of(spot: Spot) -> Cell { (2 * spot.column + 1, 2 * spot.row + 1) }

// The cell halfway between two spots, which may be the same one.
spec fn is_midway(cell: Cell, a: Spot, b: Spot) -> Bool {
  cell.0 == a.column + b.column + 1 and cell.1 == a.row + b.row + 1
}

spec fn is_on_stretch(cell: Cell, from: Spot, to: Spot) -> Bool {
  is_midway(cell, from, from) or is_midway(cell, from, to) or is_midway(cell, to, to)
}

spec fn is_rope(meadow: Meadow, cell: Cell) -> Bool {
  opaque

  any at in 1..meadow.rope.size {
    is_on_stretch(cell, meadow.rope[at - 1].spot, meadow.rope[at].spot)
  }
}

// The cell is short of the hedge, and any step from it meets the rope or stays in the pen.
spec fn is_shut_in(meadow: Meadow, pen: Set<Cell>, cell: Cell) -> Bool {
  (x, y) = cell
  0 < x < 2 * width
    and 0 < y < 2 * height
    and (pen.has((x - 1, y)) or is_rope(meadow, (x - 1, y)))
    and (pen.has((x + 1, y)) or is_rope(meadow, (x + 1, y)))
    and (pen.has((x, y - 1)) or is_rope(meadow, (x, y - 1)))
    and (pen.has((x, y + 1)) or is_rope(meadow, (x, y + 1)))
}

// A piece of ground that holds the spot, and has rope all the way around it.
spec fn is_pen(meadow: Meadow, pen: Set<Cell>, spot: Spot) -> Bool {
  pen.has((2 * spot.column + 1, 2 * spot.row + 1))
    and every cell in pen { is_shut_in(meadow, pen, cell) }
}

spec fn is_penned(meadow: Meadow, spot: Spot) -> Bool {
  any pen: Set<Cell> { is_pen(meadow, pen, spot) }
}

// The hedge is right beside the tree, and no rope lies between them.
proof fn the_tree_is_outside(meadow: Meadow) { claim not is_penned(meadow, meadow.rope[0].spot) }

pub spec fn has_both_ends_outside(meadow: Meadow) -> Bool {
  not is_penned(meadow, meadow.rope[0].spot) and not is_penned(meadow, meadow.rabbit())
}

fn rope_cells(meadow: Meadow) -> Set<Cell> {
  claim every cell: Cell { result.has(cell) == is_rope(meadow, cell) }

  var rope = Set<Cell>()
  for at in 1..meadow.rope.size {
    invariant every cell: Cell {
      rope.has(cell) == any done in 1..at {
        is_on_stretch(cell, meadow.rope[done - 1].spot, meadow.rope[done].spot)
      }
    }

    visit = meadow.rope[at]
    (x, y) = cell_of(visit.spot)
    for back in 0..=2 {
      rope.add((x - back * visit.heading.columns, y - back * visit.heading.rows))
    }
  }

  rope
}

pub fn is_fenced_in(meadow: Meadow) -> Bool {
  claim result == not has_both_ends_outside(meadow)

  proof the_tree_is_outside(meadow)
  rope = rope_cells(meadow)
  var reached = Set.of([cell_of(meadow.rabbit())]), to_visit = reached.keys()
  while to_visit.pop() is some((x, y)) {
    invariant reached.has(cell_of(meadow.rabbit()))
    invariant every cell in to_visit { reached.has(cell) }
    invariant every cell in reached { 0 <= cell.0 <= 2 * width and 0 <= cell.1 <= 2 * height }
    invariant every cell in reached { to_visit.has(cell) or is_shut_in(meadow, reached, cell) }
    invariant every pen: Set<Cell> {
      if is_pen(meadow, pen, meadow.rabbit()) {
        every cell in reached { pen.has(cell) }
      }
    }

    if x == 0 or y == 0 or x == 2 * width or y == 2 * height { return false }

    for turn, heading in Heading.all {
      invariant every cell in reached {
        cell == (x, y) or to_visit.has(cell) or is_shut_in(meadow, reached, cell)
      }

      invariant every pen: Set<Cell> {
        if is_pen(meadow, pen, meadow.rabbit()) {
          every cell in reached { pen.has(cell) }
        }
      }

      invariant reached.has((x, y))
      invariant every tried in Heading.all[..turn] {
        reached.has((x + tried.columns, y + tried.rows))
          or rope.has((x + tried.columns, y + tried.rows))
      }

      cell = (x + heading.columns, y + heading.rows)
      if not rope.has(cell) and not reached.has(cell) {
        reached.add(cell)
        to_visit.push(cell)
      }
    }

    prove is_shut_in(meadow, reached, (x, y))
  }

  prove is_pen(meadow, reached, meadow.rabbit())
  true
}
