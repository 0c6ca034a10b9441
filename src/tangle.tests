import ./jones { figure_eight_jones, jones, right_overhand_jones }
import ./ropes { figure_eight, laid, overhand, spelled, wandered }
import ./small { every_tangle }

fn pulled(hops: Str) -> Text { spelled(laid(hops).tangle().pull().remains) }

test pulled {
  ""                               => ""
  "ee n w Ss"                      => ""
  "eeeee n w ss w nn"              => ""
  "eeeeee nn www ssss ee nnn eeee" => ""  // The overhand's path, but always over.
  overhand                         => "u1 o2 u3 o1 u2 o3"
  figure_eight                     => "o2 u1 o4 u3 o1 u2 o3 u4"
  "{overhand} n w Ss"              => "u1 o2 u3 o1 u2 o3"
}

test "one strand on top at both crossings slides off, and a hooked one doesn't" {
  hops = "eeeeeeee nn www ssss ww nnn eee Sss"
  expect laid(hops).tangle().pull().slips[0] is :overlap(_, _)
  expect laid(figure_eight).tangle().pull().slips.is_empty()
}

test "the judge knows the polynomials in the knot tables" {
  expect jones(laid("ee n w ss").tangle()) == 1
  expect jones(laid(overhand).tangle()) == right_overhand_jones
  expect jones(laid(figure_eight).tangle()) == figure_eight_jones
}

test "no slip ties or unties a knot" (seed: u64) {
  tangle = wandered(seed).tangle()
  var crossings = copy tangle.crossings
  for slip in tangle.pull().slips {
    crossings.retain(crossing => not slip.frees(crossing))
    expect jones(Tangle { crossings }) == jones(tangle)
  }
}

test "no pull changes the polynomial of any small tangle" {
  for tangle in every_tangle(each(1..=4)) { expect jones(tangle.pull().remains) == jones(tangle) }
}

test "the random ropes include large tangles, overlaps and knots" {
  tangles = List.filled_by(100, seed => wandered(u64(seed)).tangle())
  expect tangles.count(tangle => tangle.crossings.size >= 8) >= 10
  expect tangles.count(tangle => tangle.pull().slips.any(slip => slip is :overlap(_, _))) >= 10
  expect tangles.count(tangle => jones(tangle) != 1) >= 10
}
