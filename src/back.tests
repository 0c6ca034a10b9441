// Taking hops back, and putting them back.
import random
import ./game { Game }
import ./sitting {
  Hop, after, early_pull, hops_of, interrupted_tales, overhand_runs, question, random_line,
  random_rope, replied, runs_of, said, slack_tale,
}
import ./wording { vouches }

const no_hops = "There are no hops to put back. \"forward\" only undoes a \"back\"."

fn puts_back(hops: Str) -> Text { "The rabbit puts back {hops}, paying out the rope." }

fn tells_of_another_rope(line: Str) -> Bool {
  line.contains("PULLS") or line.contains("is back at the tree") or line.contains("just as it lay")
}

// It's always tried partway across several strands, and now and then on the grass.
fn try_backs_and_forwards(edit game: Game, edit rng: random.Rng) {
  if rng.below(10) > 0 and game.outing.asking_at() is none { return }

  (before, backs) = (game.outing, 1 + rng.below(4))
  for _ in 0..backs { _ = game.reply(["back", "back 2", "back 20"][rng.below(3)]) }
  for _ in 0..backs { _ = game.reply("forward") }
  expect game.outing == before
}

// Going back.

test "going back never leaves the rabbit on its rope" {
  expect said(["e2 n w s2 over", "back"]) == "The rabbit backs up 2 hops, gathering in the rope."
  expect said(["e2", "back 9223372036854775807"])
    == "The rabbit backs up 2 hops, gathering in the rope."
  expect said(["back"]) == "The rabbit is already at the tree."
}

test "during a question, hops are still counted back from where the rabbit stands" {
  expect said(["e4 n2 w2 s4", "back 1"]) == "The rabbit backs up 1 hop, gathering in the rope."
  expect hops_of(after(["e4 n2 w2 s4", "back 1"]).outing.meadow).size == 8

  // Here it's on the first of two strands, after 9 hops.
  expect hops_of(after(["e3 n w2 n e s", "over", "back 2"]).outing.meadow).size == 7
}

test "back up and go back take hops back" {
  var game = after(["e9"])
  for (line, reply) in [
    ("back up 3", "backs up 3 hops"),
    ("Go back two hops.", "backs up 2 hops"),
    ("forward", "puts back 2 hops"),
    ("undo 1 hop", "backs up 1 hop"),
    ("back up", "backs up 1 hop"),
    ("go back", "backs up 1 hop"),
  ] {
    expect game.reply(line)[0].starts_with("The rabbit {reply},")
  }
}

test "in any sitting, each way of saying back or new does just what that does" (seed: u64) {
  var rng = random.new(seed), game = Game.new()
  for _ in 0..100 {
    _ = game.reply(random_line(edit rng, game.outing.asking_at() is not none))

    name = ["back", "undo", "back up", "go back", "Back UP", "“Go back”"][rng.below(6)]
    count = ["1", "3", "40", "one", "twelve", "0", "zero", "-2"][rng.below(8)]
    unit = ["", "hop", "hops", "hops!"][rng.below(4)]
    (typed, meant): (Text, Text) = match rng.below(4) {
      0 => (["start over", "Start over!"][rng.below(2)], "new")
      1 => (name, "back")
      else => ("{name} {count} {unit}", "back {count}")
    }

    var told = copy game, plain = copy game
    expect told.reply(typed) == plain.reply(meant) and told == plain
  }
}

// Going forward.

test "forward puts back the hops with their crossings, and shows the map" {
  expect replied([overhand_runs, "back 20", "forward"])
    == "{puts_back("20 hops")}\n{replied([overhand_runs, "look"])}"
  expect replied([overhand_runs, "back 20", "forward", "pull"]) == replied([overhand_runs, "pull"])
  expect said(["help"]).contains("forward, redo")
}

test "each forward undoes one more back, the latest first" {
  var game = after(["e4 n2 w2 s4 u", "back", "undo 2"])
  expect game.reply("forward")[0] == puts_back("2 hops")
  expect game.reply("redo")[0] == puts_back("1 hop")
  expect game.reply("forward") == [no_hops]
  expect game == after(["e4 n2 w2 s4 u"])
}

test "forward counts the hops that a back really took, and skips one that took none" {
  var game = Game.new()
  expect game.reply("forward") == [no_hops]

  for line in ["e3", "back 10", "back"] { _ = game.reply(line) }
  expect game.reply("Forward!")[0] == puts_back("3 hops")

  _ = game.reply("back")
  expect game.reply("redo")[0] == puts_back("1 hop")
  expect said(["e2 n w s2 over", "back", "forward"]) == puts_back("2 hops")
  expect said(["e4 n2 w2 s4", "back", "forward"]) == no_hops
}

test "a new hop or another rope makes the rabbit forget every back" {
  for line in ["w1", "w9", "pull", "new", "again"] {
    expect replied(["e4 n2 w2 s4 u pull", "again", "back", "back", line, "forward"]) == no_hops
  }

  // The first of these hops ends in a question, and the second is an answer.
  expect replied(["e4 n2 w2 s4 u", "back 4", "s4", "forward"]) == "{no_hops}\n{question}"
  expect replied(["e4 n2 w2 s4 u", "back 3", "s4", "over", "forward"]) == no_hops

  var game = after(["e4 n2", "back 2", "s1", "forward", "back"])
  expect game.reply("forward")[0] == puts_back("1 hop")
  expect game.reply("forward") == [no_hops]
}

test "a line that makes no hop and gives no other rope forgets no back" {
  for line in [
    "s1", "look", "help", "forward 2", "She hops forward", "over", "not east", "flip 1", "again 2",
    "wiggle", "ideas", "adventures", "map", "",
  ] {
    var game = after([slack_tale, "e4 n2", "back", line])
    expect game.reply("forward")[0] == puts_back("1 hop")

    for rest in ["She runs forward, west 2, south 4", "under"] { _ = game.reply(rest) }
    expect game.outing == after(["e4 n2 w2 s4 u"]).outing
  }

  // There's nothing to pull in the first, and the rabbit is fenced in in the second.
  expect said(["e3", "back 3", "pull", "forward"]) == puts_back("3 hops")
  expect said(["e5 n2 w3 s3 over e n2 under e", "back", "pull", "forward"]) == puts_back("1 hop")
}

test "a crossing that's flipped after a back stays flipped" {
  expect after([overhand_runs, "back 4", "flip 2", "back 4", "flip 1", "forward", "forward"])
    == after([overhand_runs, "flip 2", "flip 1"])
}

test "a forward with nothing to undo changes nothing, and any question is asked again" {
  for tale in interrupted_tales {
    var game = after([tale])
    expect game.reply("forward") is [first, last]
      and first == no_hops
      and last.ends_with("Over or under?")
    expect game == after([tale])
  }
}

test "forward doesn't bring back the question or the tale that a back dropped" {
  lines = ["e4 n2 w2 s4 e3, pull", "back 2", "forward"]
  expect said(lines) == puts_back("2 hops")
  expect after(lines) == after(["e4 n2 w2 s1"])
}

test "a forward during a question drops it, and its tale" {
  lines = ["e4 n2 w2 s4 u", "back 3", "s2 e3, pull", "forward"]
  expect said(lines[..3]) == question
  expect said(lines) == puts_back("3 hops")
  expect after(lines) == after(["e4 n2 w2 s4 u"])
}

test "a rabbit that's put back on its rope asks again, and only goes on to the grass" {
  (back, hops) = each(("back", "1 hop"), ("back 3", "3 hops"))
  lines = ["e3 n w2 n e s5 e, pull", "over", back, "forward"]
  expect said(lines) == "{puts_back(hops)}\n{question}"
  expect said(lines[..] + ["pull"]) == "{early_pull}\n{question}"
  expect after(lines[..] + ["under"]) == after(["e3 n w2 n e s", "over", "under"])
}

test "the hops that a new direction takes off the rope aren't a back" {
  expect said(["e3 n w2 n e s", "over", "east", "forward"]) == no_hops

  // This one asks before its first hop, so it wouldn't make the rabbit forget a back.
  expect said(["e3 n w2 n e s", "over", "south", "forward"]) == "{no_hops}\n{question}"
}

// The model keeps the hops that each back took, and lays them again.
test "in any sitting, forward puts back what the last back took, and nothing else" (seed: u64) {
  var rng = random.new(seed), game = Game.new(), taken = List<List<Hop>>()
  for _ in 0..300 {
    before = game
    typed: Text = match rng.below(20) {
      0 | 1 => "back"
      2 => "back {1 + rng.below(12)}"
      3..=6 => "forward"
      7 => "flip {1 + rng.below(3)}"
      8 if rng.below(10) == 0 => ["new", "wiggle", interrupted_tales[rng.below(4)]][rng.below(3)]
      else => random_line(edit rng, game.outing.asking_at() is not none and rng.below(4) > 0)
    }

    story = game.reply(typed)
    (start, path) = (hops_of(before.outing.meadow), hops_of(game.outing.meadow))
    expect not story.any(line => vouches(line))
    if typed == "forward" {
      hops = taken.pop() else {
        expect story[0] == no_hops and game == before
        continue
      }

      expect story[0] == puts_back(hops.size.with_noun("hop", "hops"))
      expect path == start + hops and game.held.is_empty()
      expect (game.outing.asking_at() is not none) == (path.last() is some(:across(_)))
    } else if typed.starts_with("back") {
      if path.size < start.size { taken.push(copy start[path.size..]) }
    } else if path.size > start.size or story.any(line => tells_of_another_rope(line)) {
      taken.clear()
    }
  }
}

test "any backs, and then as many forwards, leave the rope just as it lay" (seed: u64) {
  var rng = random.new(seed), game = Game.new()
  meant = random_rope(seed, edit rng)
  for run in runs_of(meant, edit rng, cut_one_in: 1) {
    _ = game.reply(run.way)
    if run.choices.is_empty() { try_backs_and_forwards(edit game, edit rng) }
    for choice in run.choices {
      _ = game.reply(choice)
      try_backs_and_forwards(edit game, edit rng)
    }
  }

  expect hops_of(game.outing.meadow)[..meant.rope.size - 1] == hops_of(meant)
}
