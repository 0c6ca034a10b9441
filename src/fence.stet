// Whether the rabbit's own rope has fenced it in. A tangle only has one outcome when both ends are
// outside it, since an end on the inside could come out either over or under.
import ./meadow { Heading, Meadow, Spot, height, width }

// A grid twice as fine as the meadow's, with a cell for each spot, each gap and the hedge.
fn cell_of(spot: Spot) -> (Int, Int) { (2 * spot.column + 1, 2 * spot.row + 1) }

pub fn is_fenced_in(meadow: Meadow) -> Bool {
  var rope = Set<(Int, Int)>()
  for visit in meadow.rope[1..] {
    (x, y) = cell_of(visit.spot)
    for back in 0..=2 {
      rope.add((x - back * visit.heading.columns, y - back * visit.heading.rows))
    }
  }

  var reached = Set.of([cell_of(meadow.rabbit())]), to_visit = reached.keys()
  while to_visit.pop() is some((x, y)) {
    if x == 0 or y == 0 or x == 2 * width or y == 2 * height { return false }

    for heading in Heading.all {
      cell = (x + heading.columns, y + heading.rows)
      if not rope.has(cell) and not reached.has(cell) {
        reached.add(cell)
        to_visit.push(cell)
      }
    }
  }

  true
}
