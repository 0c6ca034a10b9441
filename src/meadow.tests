import ./ropes { laid, spelled, wandered }

fn meets(hops: Str, heading: Heading) -> Ahead { laid(hops).ahead(heading) }

test meets {
  "", :east           => :grass
  "", :west           => :blocked(:hedge)
  "nnn", :north       => :blocked(:hedge)
  "e", :west          => :blocked(:tree)
  "een", :south       => :blocked(:own_trail)
  "eenw", :south      => :strand
  "eenws", :east      => :blocked(:bend)
  "eeenwws", :east    => :blocked(:own_trail)
  "eeneess", :north   => :blocked(:own_trail)
  "eenes", :west      => :blocked(:bend)
  "nnneeesw", :north  => :blocked(:hedge)  // There's a strand, but no grass beyond it.
  "eeenwwnes", :south => :strand           // Two strands lie side by side.
}

test "the rabbit's choice decides which strand is on top" {
  expect spelled(laid("eenwss").tangle()) == "u1 o1"
  expect spelled(laid("eenwSs").tangle()) == "o1 u1"
}

test "a crossing is right-handed if the lower strand runs to the upper one's left" {
  // The upper strand heads south, and east is on its left.
  expect laid("eenwss").tangle().crossings[0].hand == :right
  expect laid("eenwSs").tangle().crossings[0].hand == :left
  expect laid("eeswnn").tangle().crossings[0].hand == :left
}

test "a rope never lies along itself, and goes straight through each crossing" (seed: u64) {
  rope = wandered(seed).rope
  var stretches = Set<(Spot, Spot)>()
  for at in 1..rope.size {
    (from, to) = (rope[at - 1].spot, rope[at].spot)
    expect not stretches.has((from, to))
    stretches.extend([(from, to), (to, from)])
    if rope.count(visit => visit.spot == from) > 1 {
      expect rope[at].heading == rope[at - 1].heading
    }
  }
}
