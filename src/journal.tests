import ./helpers { figure_eight, laid, overhand }

fn adventure(hops: Str) -> Adventure {
  Adventure.new(laid(hops), laid(hops).tangle().pull().remains)
}

fn compared(earlier: [Str], latest: Str) -> Text {
  compare(earlier.map(hops => adventure(hops)), adventure(latest))
}

const mirror = "eeeeee nn www sSss ee nnn Eeee"
const on_its_back = "eeeeee ss www nNnn ee sss Eeee"

test "the closest earlier adventure is the one that's named" {
  expect compared([mirror, on_its_back, "{overhand} n", "{overhand} s"], overhand)
    .contains("the very pattern that adventure 3 left")
  expect compared([mirror, on_its_back], overhand).contains("adventure 2 left, only turned")
  expect compared([figure_eight, mirror], overhand).contains("mirror image of what adventure 2")
  expect compared([overhand, "e"], "n").contains("pulled straight in adventure 2, too")
}

test "a new pattern is measured against the others" {
  expect compared([overhand], figure_eight).ends_with("I've never had so many crossings left.\"")
  expect compared([figure_eight], overhand).ends_with("My last adventure left 4 crossings.\"")
  expect compared([overhand], "e").contains("the first time my rope has pulled straight")
}

test "the same path is compared choice by choice" {
  expect compared([overhand], overhand).contains("and made the same choices")
  expect compared([overhand], "eeeeee nn www ssss ee nnn eeee")
    .contains("chose the other way at crossing 2. That time, it left 3 crossings.")
}
