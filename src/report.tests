import ./fence { is_fenced_in }
import ./jones { figure_eight_jones, jones, left_overhand_jones, right_overhand_jones }
import ./ropes { wandered, woven }
import ./small { every_tangle, in_a_row, stuck_tangles }
import ./triangles { true_slides }
import ./wording { vouches, wiggle_warning }

test "every crossing is either narrated as slipping away or listed as left" (seed: u64) {
  meadow = wandered(seed)
  lines = tell(meadow, meadow.tangle().pull())
  slips = lines.filter(line => line.starts_with("The loop at") or line.starts_with("At crossings"))
  slipped = slips.flat_map(line => line.words().filter_map(word => word.trim_suffix(",").to_int()))
  for number in 1..=meadow.tangle().crossings.size {
    is_left = ["over", "under"].all(level => lines.any(line => {
      line.contains("{level} {number},") or line.contains("{level} {number}.")
    }))

    expect slipped.count(each => each == number) == if is_left { 0 } else { 1 }
  }
}

// The model of a description starts here. It uses nothing of shape.stet.

// The level and the number of each pass, from the tree.
fn walk(crossings: [Crossing]) -> List<(Text, Int)> {
  var met = List<(Text, Int)>()
  for at in 0..=(crossings.map(each => max(each.over_at, each.under_at)).max() else 0) {
    for crossing in crossings {
      if crossing.over_at == at { met.push(("over", crossing.number)) }
      if crossing.under_at == at { met.push(("under", crossing.number)) }
    }
  }

  met
}

// Cuts the rope wherever every crossing so far has been passed twice.
fn pieces(crossings: [Crossing]) -> List<List<Crossing>> {
  var found = List<List<Crossing>>(), met = List<Int>()
  for (_, number) in walk(crossings) {
    met.push(number)
    piece = crossings.filter(crossing => met.has(crossing.number))
    if met.size == 2 * piece.size {
      found.push(piece)
      met.clear()
    }
  }

  found
}

// The name comes from the polynomial. An overhand only gets one if all of its twists go one way.
fn true_name(piece: [Crossing]) -> Text? {
  if piece.size > 4 { return none }

  polynomial = jones(Tangle.new(copy piece))
  if polynomial == figure_eight_jones { return "a figure eight" }
  if piece.any(crossing => crossing.hand != piece[0].hand) { return none }

  spare = if piece.size == 4 { ", with a spare crossing that I can't shake out" } else { "" }
  if polynomial == right_overhand_jones { return "a right-handed overhand{spare}" }
  if polynomial == left_overhand_jones { return "a left-handed overhand{spare}" }
  none
}

fn true_words(piece: [Crossing]) -> Text {
  levels = walk(piece).map(((level, _)) => copy level).join(" ")
  var words: Text = if levels.contains("over over") or levels.contains("under under") {
    "has two overs or two unders in a row. "
  } else {
    "weaves over and under by turns. "
  }

  right = piece.count(crossing => crossing.hand is :right)
  if right == piece.size {
    words.add("Every crossing twists to the right. ")
  } else if right == 0 {
    words.add("Every crossing twists to the left. ")
  } else {
    words.add("Its twists go {right} to the right and {piece.size - right} to the left. ")
  }

  name = true_name(piece) else return words + "I don't know a name for it."
  words + "It looks like what sailors call {name}."
}

fn true_description(tangle: Tangle) -> List<Text> {
  route = walk(tangle.crossings).map(((level, number)) => "{level} {number}").join(", ")
  var lines: List<Text> = [
    "\"{tangle.crossings.size} crossings are left. From the tree, my rope goes {route}.\"",
  ]

  clumps = pieces(tangle.crossings)
  if clumps is [only] { return lines + ["\"The tangle {true_words(only)}\""] }
  for at, piece in clumps {
    lines.push(
      "\"Clump {at + 1} of {clumps.size}, with {piece.size} crossings, {true_words(piece)}\""
    )
  }

  lines
}

// Only clumps of three or four crossings get names, so this tries every clump that could have one.
test "every small tangle that resists is described and named truly" {
  tangles = stuck_tangles()
  for tangle in tangles { expect describe(tangle) == true_description(tangle) }

  expect Set.of(tangles.filter_map(tangle => true_name(tangle.crossings))).size == 5
  for tangle in every_tangle(1) + every_tangle(2) {
    expect tangle.pull().remains.crossings.is_empty()
  }
}

test "a clump is described and named truly beside others" {
  tangles = stuck_tangles()
  for at, first in tangles {
    for second in tangles {
      pair = in_a_row(first, second)
      expect describe(pair) == true_description(pair)
    }

    three = in_a_row(in_a_row(tangles[(at + 1) % tangles.size], first), tangles[0])
    expect describe(three).size == 4 and describe(three) == true_description(three)
  }
}

test "the report of a pull is true of the rope, line by line" {
  var stuck = 0
  for seed in 0..1000 {
    meadow = wandered(u64(seed))
    if is_fenced_in(meadow) { continue }  // The rabbit refuses to pull these.

    pull = meadow.tangle().pull()
    lines = tell(meadow, pull)
    expect not lines.any(line => vouches(line))
    expect lines[0].starts_with("With {meadow.tangle().crossings.size} crossing")
    for turn, slip in pull.slips {
      expect lines[turn + 1].starts_with(match slip {
        :curl(only) =>
          "The loop at crossing {only.number}, in the {patch_at(meadow.rope[only.under_at].spot)}, "
        :overlap(a, b) => "At crossings {a.number} and {b.number}, one strand only lies on top "
      })
    }

    rest = lines[pull.slips.size + 1..lines.size - 1].filter(line => not line.is_empty())
    if pull.remains.crossings.is_empty() {
      expect rest.is_empty() and lines[lines.size - 1].starts_with("\"Nothing held!")
    } else {
      stuck += 1
      expect rest[0].ends_with(if pull.slips.is_empty() { "nothing slips." } else { "more slips." })
      expect rest[1..] == true_description(pull.remains)
    }
  }

  expect stuck >= 100
}

// Makes the slide or the slip that the line tells of, which has to be one that the rope can make.
// `turn` counts the slips so far.
fn act_out(line: Str, meadow: Meadow, edit tangle: Tangle, edit turn: Size) {
  for slide in true_slides(tangle) {
    third = slide.corners.filter(corner => not slide.top.has(corner))[0]
    top = "crossings {slide.top[0]} and {slide.top[1]}"
    if line == "The strand on top at {top} slides across crossing {third}." {
      tangle = slide.leaves
      return
    }
  }

  slip = tangle.next_slip() else panic("nothing can slip")
  expect line == match slip {
    :curl(only) => {
      made = meadow.tangle().crossings.filter(crossing => crossing.number == only.number)[0]
      patch = patch_at(meadow.rope[made.under_at].spot)
      "The loop at crossing {only.number}, in the {patch}, {loop_endings[turn % 3]}."
    }
    :overlap(a, b) => "At crossings {a.number} and {b.number}, one strand only lies on top of the other. {overlap_endings[turn % 3]}."
  }

  tangle = Tangle.new(tangle.crossings.filter(crossing => not slip.frees(crossing)))
  turn += 1
}

test "a listener who acts out the story of a wiggle is left with the tangle that it describes" {
  var endings = Set<Text>()
  for seed in 0..1000 {
    meadow = if seed % 10 == 0 { woven(u64(seed)) } else { wandered(u64(seed)) }
    var tangle = meadow.tangle().pull().remains, turn: Size = 0
    if is_fenced_in(meadow) or tangle.crossings.is_empty() { continue }  // These aren't wiggled.

    lines = tell_wiggle(7, meadow, Wiggle.of(tangle))
    expect not lines.any(line => vouches(line))
    expect lines[0] == "The rabbit picks up what adventure 7 left, and WIGGLES it."

    end = lines.find_where(line => line.is_empty() or line.starts_with("The rope creaks"))
      else panic("the story has no outcome")
    for line in lines[1..end] { act_out(line, meadow, edit tangle, edit turn) }

    endings.add(lines[end])
    if tangle.crossings.is_empty() {
      expect lines[end..] == ["", straight]
    } else {
      slips = if turn == 0 { "but nothing slips" } else { "and nothing more slips" }
      expect lines[end..end + 2] == ["The rope creaks, {slips}.", ""]
      expect lines[end + 2..] == true_description(tangle) + ["", wiggle_warning]
    }
  }

  expect endings.size == 3
}
