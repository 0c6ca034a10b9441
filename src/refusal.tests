// Lines that are refused whole, in a sitting. Which words and numbers are at fault is tested beside
// the reader.
import ./game { Game }
import ./sitting { after, early_pull, interrupted_tales, question, replied, said }
import ./wording { doubts }

test "a line that's refused whole changes nothing, and any question is asked again" {
  for tale in interrupted_tales + ["e4 n2 w2 s4 over"] {
    before = after(["e2 pull", tale])
    for refused in [
      "carrots",
      "under, east 0",
      "under, nrth 3",
      "under, east twenty",
      "west 1, past two foxes",
      "under, pull, not east",
      "west 1, and she pulls up a carrot",
      "flip",
      "flip 9",
      "again 9",
      "wiggle 9",
    ] {
      var game = copy before
      story = game.reply(refused)
      expect game == before
      expect story.size == if before.outing.asking_at() is none { 1 } else { 2 }
      expect story.size == 1 or story[1].ends_with("Over or under?")
    }
  }
}

test "a held tale still waits after a refusal" {
  var game = after(["e4 n2 w2 s4 e3"])
  expect game.reply("She tugs, and runs west 1") == [early_pull, question]
  expect game.reply("never over") == [doubts("over"), question]

  story = game.reply("under, pull")
  expect story[..3] == [
    "The rabbit wriggles UNDER the rope in the thistles. That's crossing 1.",
    "The rabbit darts 2 hops south, into the ferns.",
    "The rabbit bounds 3 hops east, into the daisies.",
  ]
  expect story.any(line => line.starts_with("With 1 crossing behind it"))
}

test "a line with several faults gets the refusal that's tried first" {
  no_action =
    "The rabbit twitches an ear. Tell it which way to go, as in \"east 3\", or say \"help\"."
  bad = "The rabbit counts in whole hops, from 1 up to as many as it can imagine."
  stray = "That many hops, but which way? Put the number beside north, south, east or west."
  unclear = "The rabbit isn't sure how far to go. Put a number in digits beside each direction, as in \"east 3\"."
  refusals: List<(Text, Text)> = [
    ("east zero", bad),
    ("under, then two more hops", stray),
    ("under, east twenty", unclear),
    ("She sees two foxes, north", unclear),
    ("two foxes", no_action),
    ("She saw two foxes, not east 3", doubts("east")),
    ("pull, not east 3", doubts("east")),
    ("One, two, three, pull!", early_pull),
    ("north 1, past two foxes", doubts("two")),
    ("north 1, pull", "The rabbit can't go on north: the rope would lie along itself."),
    // Bad, stray and hard lengths go by clause, and digits within one go from left to right.
    ("east 0 past 3 foxes", bad),
    ("3 foxes run east 0", stray),
    ("east twenty past 3 foxes", stray),
    ("east twenty, north 0", unclear),
    ("two more hops, north 0", stray),
    ("three leaps due east, north 0", bad),
  ]

  var game = after(["e4 n2 w2 s4 e3"])
  for (line, refusal) in refusals { expect game.reply(line) == [copy refusal, question] }
  expect game == after(["e4 n2 w2 s4 e3"])
}

test "a number in doubt is the last reason to refuse a line" {
  for fault in ["carrots", "not west 1", "she tugs a weed", "west 0", "nrth 3", "pull"] {
    expect said(["e4 n2 w2 s4", "She sees two foxes, {fault}"]) == said(["e4 n2 w2 s4", fault])
  }

  expect said(["e4 n2 w2 s4", "She sees two foxes, over"]) == "{doubts("two")}\n{question}"
}

// Each reason in turn.

test "an answer that's denied isn't obeyed, and the question is asked again" {
  var game = after(["e4 n2 w2 s4"])
  expect game.reply("Not over, but under") == [doubts("over"), question]
  expect game.reply("Instead of UNDER she goes over") == [doubts("under"), question]
  expect game.reply("No, under")[..2] == [
    "The rabbit wriggles UNDER the rope in the thistles. That's crossing 1.",
    "The rabbit darts 2 hops south, into the ferns.",
  ]
}

test "a pull or a direction that's denied isn't obeyed" {
  var game = after(["e4 n2 w2 s4 under"])
  expect game.reply("Don’t pull yet") == [doubts("pull")]
  expect game.reply("She can't go east 2") == [doubts("east")]
  expect game.reply("She didn't stop, and pulled the rope tight")
    .has("With 1 crossing behind it, the rabbit dives down its hole, digs in its heels and PULLS.")
}

test "a choice or a pull that's about something other than the rope isn't obeyed" {
  var game = Game.new()
  expect game.reply("e4 n2 w2 s4. She looks over her shoulder and goes under") == [doubts("over")]

  _ = game.reply("She can't look up, and runs e4 n2 w2 s4, under her own trail")
  expect game == after(["e4 n2 w2 s4 under"])
  expect game.reply("She pulls up a carrot") == [doubts("pulls")]
}

test "a pull is refused during a question, and isn't carried out later" {
  var game = after(["east 4, north 2, west 2, south 4"])
  expect game.reply("pull") == [early_pull, question]

  _ = game.reply("over")
  expect game.reply("adventures") == ["There are no adventures yet. Each one ends with a pull."]
  expect game.reply("pull").any(line => line.starts_with("With 1 crossing behind it"))
}

test "a hop that's refused during a question leaves the crossing, the question and the tale" {
  refusal = "The rabbit can't go on north: the rope would lie along itself.\n{question}"
  tale = "e4 n1 w3 n2 e1 s5 e2"
  expect replied([tale, "over", "north"]) == refusal
  expect replied([tale, "over", "north", "under"]) == replied([tale, "over", "under"])

  curl = "e4 n2 w2 s4 e3, pull"
  expect replied([curl, "Up and over!"]) == refusal
  expect replied([curl, "Up and over!", "under"]) == replied([curl, "under"])
  expect said([curl, "west 1"]) == """
    The rabbit thinks better of crossing there.
    The rabbit bounds 1 hop west, through the thistles.
    """
}

test "a crossing or an adventure that isn't there is refused" {
  expect said(["flip 1"]) == "This rope has no crossing 1."
  expect said(["flip"]).starts_with("Name one crossing")
  for request in ["again 0", "again 2", "again -9223372036854775808"] {
    expect said(["e pull", request]).starts_with("The rabbit remembers no such adventure.")
    expect said(["e pull", request.replace("again", "wiggle")]) == said(["e pull", request])
  }
}
