// The story of a pull.
import ./meadow { Meadow }
import ./picture { patch_at }
import ./tangle { Crossing, Pull, Slip, Tangle }

const straight = "\"Nothing held! My rope runs straight from the tree to the hole.\""

pub const caution = """
  "I only know how to pull out simple loops and overlaps, and cleverer paws might undo more. So this is not a proven knot, and it is not safe to trust with any weight."
  """

const loop_endings: List<Text> = [
  "shrinks to the size of a pea, flips over and is gone",
  "gives one twirl and disappears",
  "closes like a sleepy eye and pops out",
]

const overlap_endings: List<Text> = [
  "It slithers off with a hiss",
  "The two slide apart",
  "It's dragged clear through the grass",
]

fn narrate(meadow: Meadow, slip: Slip, turn: Size) -> Text {
  match slip {
    :curl(only) => "The loop at crossing {only.number}, in the {place(meadow, only)}, {loop_endings[turn % loop_endings.size]}."
    :overlap(first, second) => "At crossings {first.number} and {second.number}, one strand only lies on top of the other. {overlap_endings[turn % overlap_endings.size]}."
  }
}

fn place(meadow: Meadow, crossing: Crossing) -> Text {
  patch_at(meadow.rope[crossing.over_at].spot)
}

fn slip_lines(meadow: Meadow, slips: [Slip]) -> List<Text> {
  claim result.size == slips.size

  List.filled_by(slips.size, turn => narrate(meadow, slips[turn], turn))
}

// Such as "under 1, over 2, over 1, under 2".
fn chant(tangle: Tangle) -> Text {
  tangle.passes().map(pass => "{pass.level.name} {pass.crossing.number}").join(", ")
}

pub fn tell(meadow: Meadow, pull: Pull) -> List<Text> {
  claim result.last() == if pull.remains.crossings.is_empty() { straight } else { caution }

  made = meadow.tangle().crossings.size
  left = pull.remains.crossings.size
  var lines: List<Text> = [
    "With {made.with_noun("crossing", "crossings")} behind it, the rabbit dives down its hole, digs in its heels and PULLS.",
  ]
  lines.append(slip_lines(meadow, pull.slips))
  if left == 0 {
    lines.extend(["", straight])
    return lines
  }

  lines.push(
    if pull.slips.is_empty() {
      "The rope creaks, but nothing slips."
    } else {
      "The rope creaks, and nothing more slips."
    }
  )
  lines.push("")
  lines.push("\"{left} crossings are left. From the tree, my rope goes {chant(pull.remains)}.\"")
  lines.push(caution)
  lines
}
