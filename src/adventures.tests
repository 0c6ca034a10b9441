// Pulls and wiggles in a sitting, and what the rabbit remembers of them.
import random
import ./jones { jones }
import ./meadow { Meadow }
import ./sitting {
  after, crossings, interrupted_tales, loose_tale, overhand_tale, question, random_line, replied,
  said, slack_tale,
}
import ./wording { vouches, warning, wiggle_warning }

const slack_wiggle = """
  The rabbit picks up what adventure 1 left, and WIGGLES it.
  The strand on top at crossings 1 and 2 slides across crossing 3.
  The loop at crossing 1, in the thistles, shrinks to the size of a pea, flips over and is gone.
  At crossings 2 and 4, one strand only lies on top of the other. The two slide apart.
  The loop at crossing 3, in the clover, closes like a sleepy eye and pops out.

  "Nothing held! My rope runs straight from the tree to the hole."
  """

// Pulling.

test "each loop and overlap is narrated as it slips away" {
  story = said(["e8 n2 w3 s4 over w2 n3 over e3 over s3 under, pull"])
  expect story.ends_with("""
    With 4 crossings behind it, the rabbit dives down its hole, digs in its heels and PULLS.
    At crossings 1 and 2, one strand only lies on top of the other. It slithers off with a hiss.
    The loop at crossing 3, in the clover, gives one twirl and disappears.
    The loop at crossing 4, in the clover, closes like a sleepy eye and pops out.
    "Nothing held! My rope runs straight from the tree to the hole."
    "That was adventure 1. Tell me another, and I'll compare them."
    Back at the tree, a fresh rope waits. Tell a new tale, or say "again".
    """)
}

test "a pull needs some rope, and a way to the hole" {
  expect said(["pull"]).starts_with("There's nothing to pull yet.")

  fenced = "e5 n2 w3 s3 over e n2 under"
  expect said([fenced, "pull"]).starts_with("The rabbit is fenced in")
  expect after([fenced, "pull"]).outing.meadow == after([fenced]).outing.meadow
  expect said([fenced, "n2 over pull"]).contains("PULLS")
}

test "the rabbit describes what's left, and warns about it" {
  expect said([overhand_tale]).contains("""
    The rope creaks, but nothing slips.
    "3 crossings are left. From the tree, my rope goes under 1, over 2, under 3, over 1, under 2, over 3."
    "The tangle weaves over and under by turns. Every crossing twists to the right. It looks like what sailors call a right-handed overhand."
    {warning}
    """)
}

test "a tangle that resists is never vouched for, and may be no knot at all" {
  tale = "e5 s2 w4 s e2 n4 o u e5 s3 e3 s w7 n6 u o o e3"
  expect jones(after([tale]).outing.meadow.tangle()) == 1  // The same as a straight rope's.

  story = said([tale, "pull"])
  expect story.contains("4 crossings are left") and story.contains(warning)
}

test "an adventure can be laid out again, and one choice changed" {
  expect crossings(after([overhand_tale, "e pull", "again 1"])) == "u1 o2 u3 o1 u2 o3"
  expect said([overhand_tale, "again", "flip 2"])
    == "Suppose that the rabbit went over at crossing 2 instead."
  expect said([overhand_tale, "again", "flip 2", "pull"]).contains("Nothing held!")
  expect crossings(after([overhand_tale, "again", "flip 2", "again"])) == "u1 o2 u3 o1 u2 o3"
  expect after([overhand_tale, "again", "new"]).outing.meadow == Meadow.new()
}

// Wiggling.

test "a wiggle frees what a pull couldn't, and tells the same story each time" {
  expect said([slack_tale]).ends_with("Tell a new tale, or say \"again\" or \"wiggle\".")
  expect replied([slack_tale, "wiggle"]) == slack_wiggle
  expect replied([slack_tale, "wiggle", "wiggle 1"]) == slack_wiggle
  expect said(["help"]).contains("wiggle, wiggle 3")
}

test "a rope that pulled straight has nothing to wiggle" {
  expect replied([slack_tale, "e4 n2 w2 s4 u, pull", "wiggle"])
    == "Adventure 2 pulled straight, so there's nothing to wiggle."
}

test "an open question is asked again after a wiggle, and its tale goes on" {
  no_such = "The rabbit remembers no such adventure. Say \"adventures\" for the list."
  expect replied(["wiggle"]) == no_such
  expect replied([slack_tale, "e4 n2 w2 s4 e3", "wiggle 2"]) == "{no_such}\n{question}"
  expect replied([slack_tale, "e4 n2 w2 s4 e3", "wiggle"]) == "{slack_wiggle}\n{question}"
  expect replied([slack_tale, "e4 n2 w2 s4 e3", "wiggle", "She wiggles under"])
    == replied(["e4 n2 w2 s4 e3", "under"])
}

test "a wiggle changes no rope, question or held tale" {
  for tale in interrupted_tales + ["look", "e4 n2 w2 s4 over"] {
    before = after([slack_tale, tale])
    var game = copy before
    _ = game.reply("wiggle")
    expect game.outing == before.outing and game.held == before.held
    expect game.adventures.map(each => each.meadow) == before.adventures.map(each => each.meadow)
  }

  expect replied([slack_tale, "wiggle", "again"]) == replied([slack_tale, "again"])
}

test "a wiggle takes up to three slides at a time, and looks again after each pull" {
  expect replied(["e7 s2 w4 n2 u e3 s3 o u w1 n4 o u u, pull", "wiggle"]) == """
    The rabbit picks up what adventure 1 left, and WIGGLES it.
    The strand on top at crossings 1 and 5 slides across crossing 4.
    The strand on top at crossings 1 and 5 slides across crossing 3.
    The strand on top at crossings 1 and 5 slides across crossing 2.
    The loop at crossing 1, in the thistles, shrinks to the size of a pea, flips over and is gone.
    The rope creaks, and nothing more slips.

    "5 crossings are left. From the tree, my rope goes over 5, under 2, over 3, under 4, over 6, under 5, over 2, under 3, over 4, under 6."
    "The tangle weaves over and under by turns. Every crossing twists to the right. I don't know a name for it."

    {wiggle_warning}
    """

  expect replied(["e8 n3 w8 s2 e8 o s2 w6 n1 u u w1 s4 o o, pull", "Wiggle"]) == """
    The rabbit picks up what adventure 1 left, and WIGGLES it.
    The strand on top at crossings 1 and 3 slides across crossing 2.
    The loop at crossing 3, in the thistles, shrinks to the size of a pea, flips over and is gone.
    The strand on top at crossings 4 and 5 slides across crossing 1.
    The strand on top at crossings 1 and 2 slides across crossing 5.
    The loop at crossing 1, in the buttercups, gives one twirl and disappears.
    The rope creaks, and nothing more slips.

    "3 crossings are left. From the tree, my rope goes under 5, over 2, under 4, over 5, under 2, over 4."
    "The tangle weaves over and under by turns. Every crossing twists to the right. It looks like what sailors call a right-handed overhand."

    {wiggle_warning}
    """
}

test "a wiggle that frees nothing tells no slide, and describes what the pull left" {
  tale = each(
    "e7 s3 w2 n4 o e6 s3 w5 o n2 u o w2 s2 o, pull",
    "n3 e6 s6 w4 n4 e6 u s1 w6 o u s2 e8 o u n1 w5 o n2 u o, pull",
  )

  expect replied([tale, "wiggle"]).lines() == [
    "The rabbit picks up what adventure 1 left, and WIGGLES it.",
    "The rope creaks, but nothing slips.",
    "",
    said([tale]).lines().filter(line => line.contains("crossings are left"))[0],
    said([tale]).lines().filter(line => line.starts_with("\"The tangle"))[0],
    "",
    wiggle_warning,
  ]
}

test "wiggles anywhere in a sitting only change the replies that tell of them" (seed: u64) {
  var rng = random.new(seed), plain = after([slack_tale, loose_tale]), wiggly = copy plain
  for _ in 0..200 {
    if rng.below(4) == 0 {
      story = wiggly.reply("wiggle {rng.below(plain.adventures.size + 2)}")
      expect not story.any(line => vouches(line) or line.starts_with("#"))
      expect story.has(wiggle_warning) == story.any(line => line.contains("crossings are left"))
      expect story[story.size - 1].ends_with("Over or under?")
        == (plain.outing.asking_at() is not none)
    }

    typed = random_line(edit rng, plain.outing.asking_at() is not none)
    (expected, heard) = (plain.reply(typed), wiggly.reply(typed))
    expect heard.size == expected.size
    for at, line in heard {
      expect line == expected[at]
        or (line.starts_with("\"That was adventure") and line.contains("'s wiggle"))
        or line.starts_with("{expected[at]} It wiggled ")
    }
  }
}

// Comparing and listing the adventures.

test "each pull is remembered, and compared with the earlier ones" {
  tales = ["e2 n w s2 over pull", overhand_tale]
  expect said(tales).contains("That was adventure 2. No earlier adventure left this pattern")
  expect said([tales[0], tales[1], "adventures"]) == """
    Adventure 1 took 6 hops, made 1 crossing and pulled straight.
    Adventure 2 took 24 hops, made 3 crossings and left 3 crossings.
    """
}

test "two clumps are told apart, and so are an overhand and its mirror image" {
  two_pretzels = "e4 n2 w3 s3 e2 n2 e3 s1 e4 n2 w3 s3 e2 n2 e2, pull"
  twins = said([two_pretzels, "o u o u o u"])
  expect twins.contains("""
    "Clump 1 of 2, with 3 crossings, weaves over and under by turns. Every crossing twists to the right. It looks like what sailors call a right-handed overhand."
    "Clump 2 of 2, with 3 crossings, weaves over and under by turns. Every crossing twists to the left. It looks like what sailors call a left-handed overhand."
    """)

  mirror_tale = "e6 n2 w3 s4 u e2 n3 o e4 u, pull"
  expect said([two_pretzels, "o u o u o u", overhand_tale, mirror_tale]).contains("""
    "That was adventure 3. It's the mirror image of what adventure 2 left, like my left ear and my right. I ran this very path in adventure 2, but chose the other way at crossings 1 and 2 and 3. That time, it left 3 crossings."
    """)
}

test "the list of adventures tells of each wiggle that freed a crossing" {
  tales = [slack_tale, loose_tale, overhand_tale, slack_tale, "e pull"]
  wiggles = ["wiggle 1", "wiggle 2", "wiggle 2", "wiggle 3", "wiggle 5"]
  expect replied(tales[..] + wiggles[..] + ["adventures"]) == """
    Adventure 1 took 40 hops, made 4 crossings and left 4 crossings. It wiggled free.
    Adventure 2 took 30 hops, made 4 crossings and left 4 crossings. It wiggled down to 3.
    Adventure 3 took 24 hops, made 3 crossings and left 3 crossings.
    Adventure 4 took 40 hops, made 4 crossings and left 4 crossings.
    Adventure 5 took 1 hop, made 0 crossings and pulled straight.
    """
}

test "a later pull is compared with a wiggle, but its history goes by pulls alone" {
  expect said([slack_tale, "wiggle", "e4 n2 w2 s4 u, pull"]).ends_with("""
    "That was adventure 2. My rope pulled straight in adventure 1's wiggle, too. My last adventure left 4 crossings."
    Back at the tree, a fresh rope waits. Tell a new tale, or say "again".
    """)
  expect said([loose_tale, "wiggle", overhand_tale]).contains("""
    "That was adventure 2. It's the pattern that adventure 1's wiggle left, only turned over or end for end. My last adventure left 4 crossings."
    """)
}

test "a wiggle is compared with later adventures too, and with their wiggles" {
  expect replied([loose_tale, overhand_tale, "wiggle 1"]) == """
    The rabbit picks up what adventure 1 left, and WIGGLES it.
    The strand on top at crossings 2 and 3 slides across crossing 1.
    The loop at crossing 3, in the daisies, shrinks to the size of a pea, flips over and is gone.
    The rope creaks, and nothing more slips.

    "3 crossings are left. From the tree, my rope goes over 1, under 2, over 4, under 1, over 2, under 4."
    "The tangle weaves over and under by turns. Every crossing twists to the right. It looks like what sailors call a right-handed overhand."

    {wiggle_warning}

    "It's the pattern that adventure 2 left, only turned over or end for end."
    """
  expect replied([loose_tale, overhand_tale, "wiggle 1", "wiggle 2"]).ends_with(
    "\n\n\"It's the pattern that adventure 1's wiggle left, only turned over or end for end.\""
  )
}

test "a wiggle is never compared with its own adventure" {
  tale = "e7 n1 w3 s4 o e1 n3 u u e1 s1 o u, pull"
  story = """
    The strand on top at crossings 1 and 3 slides across crossing 2.
    The loop at crossing 3, in the clover, shrinks to the size of a pea, flips over and is gone.
    The rope creaks, and nothing more slips.

    "4 crossings are left. From the tree, my rope goes over 2, under 1, over 5, under 4, over 1, under 2, over 4, under 5."
    "The tangle weaves over and under by turns. Its twists go 2 to the right and 2 to the left. It looks like what sailors call a figure eight."

    {wiggle_warning}
    """

  seen = "\"I've seen this before! It's the very pattern that adventure"
  expect replied([tale, "wiggle", "wiggle"]).ends_with(story)
  expect replied([tale, "wiggle", "again", "pull", "wiggle"])
    .ends_with("{story}\n\n{seen} 1's wiggle left.\"")
  expect replied([tale, "wiggle", "again", "pull", "wiggle", "wiggle 1"])
    .ends_with("{story}\n\n{seen} 2's wiggle left.\"")
}

test "the most alike wins, then the lowest number, then the pull before the wiggle" {
  expect said([loose_tale, "wiggle", overhand_tale, overhand_tale])
    .contains("the very pattern that adventure 2 left")
  expect said([slack_tale, "e pull", "wiggle 1", "e pull"])
    .contains("pulled straight in adventure 1's wiggle, too")
  expect said([overhand_tale, "wiggle", overhand_tale])
    .contains("the very pattern that adventure 1 left")
}
