// The story of a pull or a wiggle.
import ./fence { has_both_ends_outside }
import ./meadow { Meadow }
import ./picture { patch_at }
import ./shape { Clump, Lookalike, Shape }
import ./slide { Slide }
import ./tangle { Crossing, Pull, Slip, Tangle }
import ./wiggle { Wiggle }

const straight = "\"Nothing held! My rope runs straight from the tree to the hole.\""

const caution = """
  "I only know how to pull out simple loops and overlaps, and cleverer paws might undo more. So this is not a proven knot, and it is not safe to trust with any weight."
  """

const wiggle_caution = """
  "I've wiggled all I can, and cleverer paws might undo more. So this is not a proven knot, and it is not safe to trust with any weight."
  """

const loop_endings: List<Text> = [
  "shrinks to the size of a pea, flips over and is gone",
  "gives one twirl and disappears",
  "closes like a sleepy eye and pops out",
]

const overlap_endings: List<Text> = [
  "It slithers off with a hiss",
  "The two slide apart",
  "It's dragged clear through the grass",
]

fn narrate(meadow: Meadow, slip: Slip, turn: Size) -> Text {
  match slip {
    :curl(only) => "The loop at crossing {only.number}, in the {place(meadow, only)}, {loop_endings[turn % loop_endings.size]}."
    :overlap(first, second) => "At crossings {first.number} and {second.number}, one strand only lies on top of the other. {overlap_endings[turn % overlap_endings.size]}."
  }
}

// A slide moves a crossing along the rope, but it's still said to be where it was made.
fn place(meadow: Meadow, crossing: Crossing) -> Text {
  as_made = meadow.tangle().crossings[crossing.number - 1]
  patch_at(meadow.rope[as_made.over_at].spot)
}

fn slip_lines(meadow: Meadow, slips: [Slip], first_turn: Size = 0) -> List<Text> {
  claim result.size == slips.size

  List.filled_by(slips.size, at => narrate(meadow, slips[at], first_turn + at))
}

fn narrate_slide(slide: Slide) -> Text {
  (a, b) = (slide.top_middle.number, slide.top_bottom.number)
  "The strand on top at crossings {min(a, b)} and {max(a, b)} slides across crossing {slide.middle_bottom.number}."
}

// Such as "under 1, over 2, over 1, under 2".
fn chant(tangle: Tangle) -> Text {
  tangle.passes().map(pass => "{pass.level.name} {pass.crossing.number}").join(", ")
}

table name_of(lookalike: Lookalike) -> Str {
  :overhand(:right)       => "a right-handed overhand"
  :overhand(:left)        => "a left-handed overhand"
  :loose_overhand(:right) => "a right-handed overhand, with a spare crossing that I can't shake out"
  :loose_overhand(:left)  => "a left-handed overhand, with a spare crossing that I can't shake out"
  :figure_eight           => "a figure eight"
}

fn describe_clump(clump: Clump) -> Text {
  weave = if clump.is_woven {
    "weaves over and under by turns"
  } else {
    "has two overs or two unders in a row"
  }

  twist = match (clump.right_handed, clump.left_handed) {
    (_, 0) => "Every crossing twists to the right."
    (0, _) => "Every crossing twists to the left."
    (right, left) => "Its twists go {right} to the right and {left} to the left."
  }

  looks = match clump.lookalike() {
    some(lookalike) => "It looks like what sailors call {name_of(lookalike)}."
    none => "I don't know a name for it."
  }

  "{weave}. {twist} {looks}"
}

fn describe(remains: Tangle) -> List<Text> {
  var lines: List<Text> = [
    "\"{remains.crossings.size} crossings are left. From the tree, my rope goes {chant(remains)}.\"",
  ]

  clumps = Shape.of(remains).clumps()
  for at, clump in clumps {
    subject = if clumps.size == 1 {
      "The tangle"
    } else {
      "Clump {at + 1} of {clumps.size}, with {clump.size()} crossings,"
    }

    lines.push("\"{subject} {describe_clump(clump)}\"")
  }

  lines
}

fn outcome(remains: Tangle, slips: Size, warning: Str) -> List<Text> {
  if remains.crossings.is_empty() { return ["", straight] }

  var lines: List<Text> = [
    if slips == 0 {
      "The rope creaks, but nothing slips."
    } else {
      "The rope creaks, and nothing more slips."
    },
    "",
  ]
  lines.append(describe(remains))
  lines.extend(["", warning])
  lines
}

pub fn tell(meadow: Meadow, pull: Pull) -> List<Text> {
  proved require has_both_ends_outside(meadow), pull == meadow.tangle().pull()
  claim result.last() == if pull.remains.crossings.is_empty() { straight } else { caution }

  // The words are spelled out again here, so that an edit to `caution` can't change the rule.
  claim pull.remains.crossings.is_empty()
    or result[result.size - 1].ends_with(
      "So this is not a proven knot, and it is not safe to trust with any weight.\""
    )

  made = meadow.tangle().crossings.size
  var lines: List<Text> = [
    "With {made.with_noun("crossing", "crossings")} behind it, the rabbit dives down its hole, digs in its heels and PULLS.",
  ]
  lines.append(slip_lines(meadow, pull.slips))
  lines.append(outcome(pull.remains, pull.slips.size, caution))
  lines
}

// `meadow` is the rope as it lay in the adventure with this number.
pub fn tell_wiggle(number: Int, meadow: Meadow, wiggle: Wiggle) -> List<Text> {
  proved require has_both_ends_outside(meadow), wiggle == Wiggle.of(meadow.tangle().pull().remains)
  claim result.last() == if wiggle.remains.crossings.is_empty() { straight } else { wiggle_caution }
  claim wiggle.remains.crossings.is_empty()
    or result[result.size - 1].ends_with(
      "So this is not a proven knot, and it is not safe to trust with any weight.\""
    )

  var lines: List<Text> = ["The rabbit picks up what adventure {number} left, and WIGGLES it."]
  var slips: Size = 0
  for round in wiggle.rounds {
    lines.append(round.slides.map(narrate_slide))
    lines.append(slip_lines(meadow, round.slips, slips))
    slips += round.slips.size
  }

  lines.append(outcome(wiggle.remains, slips, wiggle_caution))
  lines
}
