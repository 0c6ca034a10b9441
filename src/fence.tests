import ./helpers { figure_eight, laid, overhand }

fn is_fenced(hops: Str) -> Bool { is_fenced_in(laid(hops)) }

test is_fenced {
  ""                          => false
  overhand                    => false
  figure_eight                => false
  "eeeee nn www s"            => false  // There's a gap between the rabbit and the rope.
  "eeeee nn www sss e nn"     => true
  "eeeee nn www sss e nn nn"  => false
  "eeeee nnn wwww ssss ee nn" => true
}
