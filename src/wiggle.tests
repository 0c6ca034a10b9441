import ./fence { is_fenced_in }
import ./jones { jones }
import ./ropes { figure_eight, laid, overhand, slack, spelled, wandered, woven }
import ./small { every_tangle, lies_flat }
import ./triangles { true_slides }

fn wiggled(hops: Str) -> Text {
  spelled(Wiggle.of(laid(hops).tangle().pull().remains).remains)
}

test wiggled {
  ""           => ""
  slack        => ""
  overhand     => "u1 o2 u3 o1 u2 o3"
  figure_eight => "o2 u1 o4 u3 o1 u2 o3 u4"
}

test "a slide that frees nothing isn't made" {
  tangle = laid("eeeeeee sss ww nnnn eeeeee sss wwwww nNnn ww sss").tangle()
  expect not slides_in(tangle).is_empty()
  expect Wiggle.of(tangle) == Wiggle { rounds: [], remains: tangle }
}

// The model of a wiggle starts here. It lists every series, and only then picks one.

// Each slide's three numbers, and the tangle after the last of them.
data Series { numbers: List<List<Size>>, leaves: Tangle }

fn every_series(tangle: Tangle, most: Size) -> List<Series> {
  var found: List<Series> = [Series { numbers: [], leaves: tangle }]
  if most == 0 { return found }

  for slide in true_slides(tangle) {
    for rest in every_series(slide.leaves, most - 1) {
      found.push(Series { ..rest, numbers: [copy slide.corners] + rest.numbers })
    }
  }

  found
}

fn loosening_series(tangle: Tangle, most: Size) -> List<Series> {
  every_series(tangle, most).filter(series => not series.leaves.pull().slips.is_empty())
}

fn freed_by(slips: [Slip]) -> List<List<Size>> {
  slips.map(slip => match slip {
    :curl(only) => [only.number]
    :overlap(first, second) => [first.number, second.number]
  })
}

// Compares the wiggle with the model's, and adds the kinds of case that came up to `seen`.
fn check_wiggle(tangle: Tangle, edit seen: Set<Text>) {
  wiggle = Wiggle.of(tangle)
  var left = tangle
  for round in wiggle.rounds {
    choices = loosening_series(left, 3).sorted_by(each => (each.numbers.size, copy each.numbers))
    best = choices.first() else panic("a slide was made that frees nothing")
    pull = best.leaves.pull()
    expect round.slides.map(slide => slide.numbers()) == best.numbers
    expect freed_by(round.slips) == freed_by(pull.slips)
    left = pull.remains

    seen.add("series of {best.numbers.size}")
    if choices.get(1) is some(rival) and rival.numbers.size == best.numbers.size {
      seen.add(if rival.numbers[0] == best.numbers[0] { "late tie" } else { "early tie" })
    }
  }

  expect spelled(wiggle.remains) == spelled(left) and loosening_series(left, 3).is_empty()
  expect lies_flat(wiggle.remains) and jones(wiggle.remains) == jones(tangle)
  if wiggle.rounds.size > 1 { seen.add("several rounds") }
  if not seen.has("too far") and not loosening_series(left, 4).is_empty() { seen.add("too far") }
}

test "every small tangle wiggles as the model says, and no wiggle ties or unties a knot" {
  var seen = Set<Text>()
  for tangle in every_tangle(4) + every_tangle(5) {
    if tangle.pull().slips.is_empty() { check_wiggle(tangle, edit seen) }
  }

  expect seen.has("series of 1")
}

test "a random rope wiggles as the model says, and no wiggle ties or unties a knot" (seed: u64) {
  var seen = Set<Text>()
  meadow = wandered(seed)

  // The rabbit refuses to pull the others.
  if not is_fenced_in(meadow) { check_wiggle(meadow.tangle().pull().remains, edit seen) }
}

test "the rope that fills the meadow wiggles as the model says, with ties and series of every length" {
  var seen = Set<Text>()
  for seed in 0..300 {
    check_wiggle(woven(u64(seed)).tangle().pull().remains, edit seen)
  }

  expect seen.keys().sorted() == [
    "early tie", "late tie", "series of 1", "series of 2", "series of 3", "several rounds",
    "too far",
  ]
}
