// Runs, and the commands that only show something or end the sitting. Other subjects have their own
// files: plan.tests, refusal.tests, back.tests, adventures.tests and narration.tests.
import ./sitting { after, replied, said }
import ./wording { vouches }

// What the rabbit says at the end of an idea's path, for every way of answering its questions.
fn endings(idea: Idea, questions: Int) -> List<Text> {
  List.filled_by(1 << questions, bits => {
    var lines: List<Str> = [idea.path]
    for at in 0..questions {
      lines.push(if ((bits >> at) & 1) == 1 { "over" } else { "under" })
    }

    said(lines)
  })
}

test "a tale stops where it's blocked" {
  expect said(["north 9223372036854775807, east"]) == """
    The rabbit skips 3 hops north, through the thistles.
    The rabbit can't go on north: the hedge leaves no room.
    The rest of that tale will have to be told again.
    """
  expect said(["over"]).starts_with("There's no rope to go over just here.")
  expect after(["east 2, nrth 3"]).outing.meadow.rope.size == 1
}

test "a hop that's refused gives the reason, and leaves the rope as it was" {
  (tale, hop, reason) = each(
    ("n3", "north", "the hedge leaves no room"),
    ("e", "west", "the tree is in the way"),
    ("e2 n", "south", "the rope would lie along itself"),
    ("e2 n e s", "west", "the rope bends there, and it can only be crossed where it lies straight"),
  )

  expect said([tale, hop]) == "The rabbit can't go on {hop}: {reason}."
  expect after([tale, hop]).outing == after([tale]).outing
}

test "the welcome doesn't vouch for anything" {
  expect not Game.new().opening().any(line => vouches(line))
}

test "map and an empty line show the meadow, as look does" {
  expect replied(["e3", "look"]).contains("T───────────R")
  expect replied(["e3", each("map", "", "  ")]) == replied(["e3", "look"])
}

test "quit and exit end the sitting, even during a question" {
  var game = after(["e4 n2 w2 s4"])
  expect game.reply(each("quit", "exit")) == ["The rabbit coils up its rope and goes home."]
  expect game.is_over
}

test "ideas gives each riddle, and then its path" {
  expect said(["ideas"]) == """
    One turn. Does it matter whether you go over or under?
      east 4, north 2, west 2, south 4, pull
    Three crossings. Only two of the eight ways to choose leave a tangle.
      east 6, north 2, west 3, south 4, east 2, north 3, east 4, pull
    Four crossings. Can you make a figure eight? An overhand?
      east 8, north 2, west 3, south 4, west 2, north 3, east 3, south 3, pull
    Two pretzels. Can you make one twist left and the other right?
      e4 n2 w3 s3 e2 n2 e3 s1 e4 n2 w3 s3 e2 n2 e2, pull
    """
}

test "the ideas keep their promises" {
  expect endings(:curl, 1).all(story => story.contains("Nothing held!"))
  expect endings(:pretzel, 3).count(story => story.contains("Nothing held!")) == 6
  expect endings(:pretzel, 3).count(story => story.contains("overhand")) == 2
  expect endings(:eight, 4).any(story => story.contains("figure eight"))
  expect endings(:eight, 4).any(story => story.contains("overhand"))
  expect endings(:twins, 6)
    .any(story => story.contains("left-handed") and story.contains("right-handed"))
}
