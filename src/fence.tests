import ./ropes { figure_eight, laid, overhand, wandered }
import ./small { lies_flat }

fn is_fenced(hops: Str) -> Bool { is_fenced_in(laid(hops)) }

test is_fenced {
  ""                          => false
  overhand                    => false
  figure_eight                => false
  "eeeee nn www s"            => false  // There's a gap between the rabbit and the rope.
  "eeeee nn www sss e nn"     => true
  "eeeee nn www sss e nn nn"  => false
  "eeeee nnn wwww ssss ee nn" => true
}

// The ends can be joined without a crossing just if the rabbit can reach the tree. This judge sees
// only the crossings and their hands, and knows nothing of the ground.
test "the rabbit is fenced in just when the rope's ends can't be joined" {
  var fenced = 0, free = 0
  for seed in 0..500 {
    var meadow = wandered(u64(seed))
    while meadow.step_back() {
      is_in = is_fenced_in(meadow)
      expect is_in == not lies_flat(meadow.tangle())
      if is_in { fenced += 1 } else { free += 1 }
    }
  }

  expect fenced >= 1000 and free >= 1000
}
