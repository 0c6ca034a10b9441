import random
import ./fence { is_fenced_in }
import ./helpers { doubts, vouches, wandered, warning, wiggle_warning }
import ./jones { jones }
import ./meadow { Heading, Spot }
import ./sitting {
  Hop, after, crossings, early_pull, hops_of, interrupted_tales, loose_tale, on_grass,
  overhand_runs, overhand_tale, question, random_line, random_rope, replied, runs_of, said,
  slack_tale,
}
import ./tangle { Level }

test "the rabbit asks at a crossing, and then goes on with the tale" {
  tale = "e4 n2 w2 s4 e3"
  expect said([tale]).ends_with("The rope lies across the way in the thistles. Over or under?")
  expect said([tale, "help"]).ends_with("Over or under?")
  expect said([tale, "look", "under"]) == """
    The rabbit wriggles UNDER the rope in the thistles. That's crossing 1.
    The rabbit darts 2 hops south, into the ferns.
    The rabbit bounds 3 hops east, into the daisies.
    """
}

test "an answer that's denied isn't obeyed, and the question is asked again" {
  var game = after(["e4 n2 w2 s4"])
  expect game.reply("Not over, but under") == [doubts("over"), question]
  expect game.reply("Instead of UNDER she goes over") == [doubts("under"), question]
  expect game.reply("No, under")[..2] == [
    "The rabbit wriggles UNDER the rope in the thistles. That's crossing 1.",
    "The rabbit darts 2 hops south, into the ferns.",
  ]
}

test "a pull or a direction that's denied isn't obeyed" {
  var game = after(["e4 n2 w2 s4 under"])
  expect game.reply("Don’t pull yet") == [doubts("pull")]
  expect game.reply("She can't go east 2") == [doubts("east")]
  expect game.reply("She didn't stop, and pulled the rope tight")
    .has("With 1 crossing behind it, the rabbit dives down its hole, digs in its heels and PULLS.")
}

test "a choice or a pull that's about something other than the rope isn't obeyed" {
  var game = Game.new()
  expect game.reply("e4 n2 w2 s4. She looks over her shoulder and goes under") == [doubts("over")]

  _ = game.reply("She can't look up, and runs e4 n2 w2 s4, under her own trail")
  expect game == after(["e4 n2 w2 s4 under"])
  expect game.reply("She pulls up a carrot") == [doubts("pulls")]
}

test "a pull is refused during a question, and isn't carried out later" {
  var game = after(["east 4, north 2, west 2, south 4"])
  expect game.reply("pull") == [early_pull, question]

  _ = game.reply("over")
  expect game.reply("adventures") == ["There are no adventures yet. Each one ends with a pull."]
  expect game.reply("pull").any(line => line.starts_with("With 1 crossing behind it"))
}

test "a number in doubt is the last reason to refuse a line" {
  for fault in ["carrots", "not west 1", "she tugs a weed", "west 0", "nrth 3", "pull"] {
    expect said(["e4 n2 w2 s4", "She sees two foxes, {fault}"]) == said(["e4 n2 w2 s4", fault])
  }

  expect said(["e4 n2 w2 s4", "She sees two foxes, over"]) == "{doubts("two")}\n{question}"
}

test "a line with several faults gets the refusal that's tried first" {
  no_action =
    "The rabbit twitches an ear. Tell it which way to go, as in \"east 3\", or say \"help\"."
  bad = "The rabbit counts in whole hops, from 1 up to as many as it can imagine."
  stray = "That many hops, but which way? Put the number beside north, south, east or west."
  unclear = "The rabbit isn't sure how far to go. Put a number in digits beside each direction, as in \"east 3\"."
  refusals: List<(Text, Text)> = [
    ("east zero", bad),
    ("under, then two more hops", stray),
    ("under, east twenty", unclear),
    ("She sees two foxes, north", unclear),
    ("two foxes", no_action),
    ("She saw two foxes, not east 3", doubts("east")),
    ("pull, not east 3", doubts("east")),
    ("One, two, three, pull!", early_pull),
    ("north 1, past two foxes", doubts("two")),
    ("north 1, pull", "The rabbit can't go on north: the rope would lie along itself."),
    // Bad, stray and hard lengths go by clause, and digits within one go from left to right.
    ("east 0 past 3 foxes", bad),
    ("3 foxes run east 0", stray),
    ("east twenty past 3 foxes", stray),
    ("east twenty, north 0", unclear),
    ("two more hops, north 0", stray),
    ("three leaps due east, north 0", bad),
  ]

  var game = after(["e4 n2 w2 s4 e3"])
  for (line, refusal) in refusals { expect game.reply(line) == [copy refusal, question] }
  expect game == after(["e4 n2 w2 s4 e3"])
}

test "a held tale still waits after a refusal" {
  var game = after(["e4 n2 w2 s4 e3"])
  expect game.reply("She tugs, and runs west 1") == [early_pull, question]
  expect game.reply("never over") == [doubts("over"), question]

  story = game.reply("under, pull")
  expect story[..3] == [
    "The rabbit wriggles UNDER the rope in the thistles. That's crossing 1.",
    "The rabbit darts 2 hops south, into the ferns.",
    "The rabbit bounds 3 hops east, into the daisies.",
  ]
  expect story.any(line => line.starts_with("With 1 crossing behind it"))
}

test "several questions can be answered at once" {
  expect crossings(after(["e6 n2 w3 s4 e2 n3 e4", "over under over"])) == "u1 o2 u3 o1 u2 o3"
  expect crossings(after(["e4 n2 w2", "She ducks under the rope, heading south 4"])) == "o1 u1"
}

test "answers skip a crossing where the tale has already chosen" {
  expect crossings(after(["e6 n2 w3 s4 e2 n3 under e4", "over over"])) == "u1 o2 u3 o1 u2 o3"

  // A choice that comes later on the answer's own line waits for its turn.
  expect crossings(after(["e3 n w2 n e", "over, south, under"])) == "o2 u1 o1 u2"
}

test "where a run crosses two strands, the choice that was typed first comes first" {
  expect crossings(after(["e3 n w2 n e s under e2", "over"])) == "u2 o1 u1 o2"
  expect crossings(after(["e3 n w2 n e", "over, s under e2"])) == "o2 u1 o1 u2"

  // Here the run and its choice are still held when the answers come.
  expect after(["e4 n2 w2 s4 e3 n1 w2 n4 under", "over over"])
    == after(["e4 n2 w2 s4 over e3 n1 w2 n4 under over"])
}

test "a choice at the start of a line doesn't overrule one that follows a run" {
  for lines in [
    "over over, e6 n2 w3 s4 e2 n3 under e4, pull",
    "e6 n2 w3 s4\nover over, e2 n3 under e4, pull",
  ] {
    expect after(lines.lines()) == after([overhand_tale])
  }
}

test "a choice that no crossing is left for is reported after the tale" {
  tale = "she ran east 4, north 2, west 2, south 4, dived under the rope and pulled"
  expect said(["Over in the meadow, {tale}"]) == "{said([tale])}\n{said(["over"])}"
}

test "a run that ends on a strand goes on to the grass, and asks about each strand" {
  game = after(["e3 n w2 n e s", "over", "under"])
  expect crossings(game) == "o2 u1 o1 u2"
  expect game.outing.meadow.rabbit() == Spot { column: 2, row: 4 }
}

test "a new direction, or a step back, drops the question and the rest of the tale" {
  before = after(["e3 n w2 n e"]).outing.meadow
  expect after(["e3 n w2 n e s4 e", "over", "back"]).outing.meadow.rope.map(visit => visit.spot)
    == before.rope.map(visit => visit.spot)

  game = after(["e3 n w2 n e s4 e", "over", "north"])
  expect crossings(game) == "" and game.outing.meadow.rabbit() == Spot { column: 2, row: 0 }
}

test "a tale that back has dropped doesn't come back" {
  expect said(["e4 n2 w2 s4 e3", "back 2", "under, w2 s3"]) == """
    The rabbit scampers 2 hops west, through the thistles.
    The rabbit bounds 1 hop south, through the thistles.
    The rabbit wriggles UNDER the rope in the thistles. That's crossing 1.
    The rabbit darts 1 hop south, into the ferns.
    """
}

test "a tale that new has dropped doesn't come back" {
  expect said(["e4 n2 w2 s4 e3", "new", "under, e4 n2 w2 s4"]) == """
    The rabbit scampers 4 hops east, into the clover.
    The rabbit lollops 2 hops north, through the clover.
    The rabbit skips 2 hops west, into the thistles.
    The rabbit scampers 1 hop south, through the thistles.
    The rabbit wriggles UNDER the rope in the thistles. That's crossing 1.
    The rabbit darts 2 hops south, into the ferns.
    """
}

test "however a tale is dropped, it's as if it had never been told" {
  for rest in ["e3", "pull", "s1 e2 n4 over"] {
    for drop in ["back", "back 1", "back 2", "new", "again", "again 1", "west 1", "south 2"] {
      expect after(["e2 pull", "e4 n2 w2 s4, {rest}", drop])
        == after(["e2 pull", "e4 n2 w2 s4", drop])
    }
  }
}

test "going back never leaves the rabbit on its rope" {
  expect said(["e2 n w s2 over", "back"]) == "The rabbit backs up 2 hops, gathering in the rope."
  expect said(["e2", "back 9223372036854775807"])
    == "The rabbit backs up 2 hops, gathering in the rope."
  expect said(["back"]) == "The rabbit is already at the tree."
}

test "during a question, hops are still counted back from where the rabbit stands" {
  expect said(["e4 n2 w2 s4", "back 1"]) == "The rabbit backs up 1 hop, gathering in the rope."
  expect hops_of(after(["e4 n2 w2 s4", "back 1"]).outing.meadow).size == 8

  // Here it's on the first of two strands, after 9 hops.
  expect hops_of(after(["e3 n w2 n e s", "over", "back 2"]).outing.meadow).size == 7
}

test "back up and go back take hops back" {
  var game = after(["e9"])
  for (line, reply) in [
    ("back up 3", "backs up 3 hops"),
    ("Go back two hops.", "backs up 2 hops"),
    ("forward", "puts back 2 hops"),
    ("undo 1 hop", "backs up 1 hop"),
    ("back up", "backs up 1 hop"),
    ("go back", "backs up 1 hop"),
  ] {
    expect game.reply(line)[0].starts_with("The rabbit {reply},")
  }
}

test "start over is no answer to a question" {
  lines = ["e4 n2 w2 s4 e3, pull", "Start over!"]
  expect said(lines) == "The rabbit is back at the tree with a fresh rope."
  expect after(lines) == Game.new()
}

test "a tale stops where it's blocked" {
  expect said(["north 9223372036854775807, east"]) == """
    The rabbit skips 3 hops north, through the thistles.
    The rabbit can't go on north: the hedge leaves no room.
    The rest of that tale will have to be told again.
    """
  expect said(["over"]).starts_with("There's no rope to go over just here.")
  expect after(["east 2, nrth 3"]).outing.meadow.rope.size == 1
}

test "a hop that's refused gives the reason, and leaves the rope as it was" {
  (tale, hop, reason) = each(
    ("n3", "north", "the hedge leaves no room"),
    ("e", "west", "the tree is in the way"),
    ("e2 n", "south", "the rope would lie along itself"),
    ("e2 n e s", "west", "the rope bends there, and it can only be crossed where it lies straight"),
  )

  expect said([tale, hop]) == "The rabbit can't go on {hop}: {reason}."
  expect after([tale, hop]).outing == after([tale]).outing
}

test "a hop that's refused during a question leaves the crossing, the question and the tale" {
  refusal = "The rabbit can't go on north: the rope would lie along itself.\n{question}"
  tale = "e4 n1 w3 n2 e1 s5 e2"
  expect replied([tale, "over", "north"]) == refusal
  expect replied([tale, "over", "north", "under"]) == replied([tale, "over", "under"])

  curl = "e4 n2 w2 s4 e3, pull"
  expect replied([curl, "Up and over!"]) == refusal
  expect replied([curl, "Up and over!", "under"]) == replied([curl, "under"])
  expect said([curl, "west 1"]) == """
    The rabbit thinks better of crossing there.
    The rabbit bounds 1 hop west, through the thistles.
    """
}

test "each loop and overlap is narrated as it slips away" {
  story = said(["e8 n2 w3 s4 over w2 n3 over e3 over s3 under, pull"])
  expect story.ends_with("""
    With 4 crossings behind it, the rabbit dives down its hole, digs in its heels and PULLS.
    At crossings 1 and 2, one strand only lies on top of the other. It slithers off with a hiss.
    The loop at crossing 3, in the clover, gives one twirl and disappears.
    The loop at crossing 4, in the clover, closes like a sleepy eye and pops out.
    "Nothing held! My rope runs straight from the tree to the hole."
    "That was adventure 1. Tell me another, and I'll compare them."
    Back at the tree, a fresh rope waits. Tell a new tale, or say "again".
    """)
}

test "a pull needs some rope, and a way to the hole" {
  expect said(["pull"]).starts_with("There's nothing to pull yet.")

  fenced = "e5 n2 w3 s3 over e n2 under"
  expect said([fenced, "pull"]).starts_with("The rabbit is fenced in")
  expect after([fenced, "pull"]).outing.meadow == after([fenced]).outing.meadow
  expect said([fenced, "n2 over pull"]).contains("PULLS")
}

test "the rabbit describes what's left, and warns about it" {
  expect said([overhand_tale]).contains("""
    The rope creaks, but nothing slips.
    "3 crossings are left. From the tree, my rope goes under 1, over 2, under 3, over 1, under 2, over 3."
    "The tangle weaves over and under by turns. Every crossing twists to the right. It looks like what sailors call a right-handed overhand."
    {warning}
    """)
}

test "each pull is remembered, and compared with the earlier ones" {
  tales = ["e2 n w s2 over pull", overhand_tale]
  expect said(tales).contains("That was adventure 2. No earlier adventure left this pattern")
  expect said([tales[0], tales[1], "adventures"]) == """
    Adventure 1 took 6 hops, made 1 crossing and pulled straight.
    Adventure 2 took 24 hops, made 3 crossings and left 3 crossings.
    """
}

test "two clumps are told apart, and so are an overhand and its mirror image" {
  twins = said([Idea.twins.path, "o u o u o u"])
  expect twins.contains("""
    "Clump 1 of 2, with 3 crossings, weaves over and under by turns. Every crossing twists to the right. It looks like what sailors call a right-handed overhand."
    "Clump 2 of 2, with 3 crossings, weaves over and under by turns. Every crossing twists to the left. It looks like what sailors call a left-handed overhand."
    """)

  mirror_tale = "e6 n2 w3 s4 u e2 n3 o e4 u, pull"
  expect said([Idea.twins.path, "o u o u o u", overhand_tale, mirror_tale]).contains("""
    "That was adventure 3. It's the mirror image of what adventure 2 left, like my left ear and my right. I ran this very path in adventure 2, but chose the other way at crossings 1 and 2 and 3. That time, it left 3 crossings."
    """)
}

test "an adventure can be laid out again, and one choice changed" {
  expect crossings(after([overhand_tale, "e pull", "again 1"])) == "u1 o2 u3 o1 u2 o3"
  expect said([overhand_tale, "again", "flip 2"])
    == "Suppose that the rabbit went over at crossing 2 instead."
  expect said([overhand_tale, "again", "flip 2", "pull"]).contains("Nothing held!")
  expect crossings(after([overhand_tale, "again", "flip 2", "again"])) == "u1 o2 u3 o1 u2 o3"
  expect after([overhand_tale, "again", "new"]).outing.meadow == Meadow.new()
}

test "a crossing or an adventure that isn't there is refused" {
  expect said(["flip 1"]) == "This rope has no crossing 1."
  expect said(["flip"]).starts_with("Name one crossing")
  for request in ["again 0", "again 2", "again -9223372036854775808"] {
    expect said(["e pull", request]).starts_with("The rabbit remembers no such adventure.")
    expect said(["e pull", request.replace("again", "wiggle")]) == said(["e pull", request])
  }
}

test "map and an empty line show the meadow, as look does" {
  expect replied(["e3", "look"]).contains("T───────────R")
  expect replied(["e3", each("map", "", "  ")]) == replied(["e3", "look"])
}

test "quit and exit end the sitting, even during a question" {
  var game = after(["e4 n2 w2 s4"])
  expect game.reply(each("quit", "exit")) == ["The rabbit coils up its rope and goes home."]
  expect game.is_over
}

// What the rabbit says at the end of an idea's path, for every way of answering its questions.
fn endings(idea: Idea, questions: Int) -> List<Text> {
  List.filled_by(1 << questions, bits => {
    var lines: List<Str> = [idea.path]
    for at in 0..questions {
      lines.push(if ((bits >> at) & 1) == 1 { "over" } else { "under" })
    }

    said(lines)
  })
}

test "ideas gives each riddle, and then its path" {
  expect said(["ideas"]) == """
    One turn. Does it matter whether you go over or under?
      east 4, north 2, west 2, south 4, pull
    Three crossings. Only two of the eight ways to choose leave a tangle.
      east 6, north 2, west 3, south 4, east 2, north 3, east 4, pull
    Four crossings. Can you make a figure eight? An overhand?
      east 8, north 2, west 3, south 4, west 2, north 3, east 3, south 3, pull
    Two pretzels. Can you make one twist left and the other right?
      e4 n2 w3 s3 e2 n2 e3 s1 e4 n2 w3 s3 e2 n2 e2, pull
    """
}

test "the ideas keep their promises" {
  expect endings(:curl, 1).all(story => story.contains("Nothing held!"))
  expect endings(:pretzel, 3).count(story => story.contains("Nothing held!")) == 6
  expect endings(:pretzel, 3).count(story => story.contains("overhand")) == 2
  expect endings(:eight, 4).any(story => story.contains("figure eight"))
  expect endings(:eight, 4).any(story => story.contains("overhand"))
  expect endings(:twins, 6)
    .any(story => story.contains("left-handed") and story.contains("right-handed"))
}

test "a tangle that resists is never vouched for, and may be no knot at all" {
  tale = "e5 s2 w4 s e2 n4 o u e5 s3 e3 s w7 n6 u o o e3"
  expect jones(after([tale]).outing.meadow.tangle()) == 1  // The same as a straight rope's.

  story = said([tale, "pull"])
  expect story.contains("4 crossings are left") and story.contains(warning)
}

test "the welcome doesn't vouch for anything" {
  expect not Game.new().opening().any(line => vouches(line))
}

// The tale makes some of the choices, and the rest are given as answers, a few to a line.
test "each crossing gets the choice that was meant for it, wherever that was typed" (seed: u64) {
  var rng = random.new(seed), tale = List<Text>(), answers = List<Text>()
  meant = on_grass(wandered(seed))
  for run in runs_of(meant, edit rng, cut_one_in: 1) {
    own = run.choices.find_where(_ => rng.below(2) == 0) else run.choices.size
    tale.push(run.way)
    tale.extend(run.choices[..own])
    answers.extend(run.choices[own..])
  }

  var game = after([tale.join(", ")])
  for line in answers.chunks(1 + rng.below(5)) { _ = game.reply(line.join(" ")) }
  expect hops_of(game.outing.meadow) == hops_of(meant) and game.outing.asking_at() is none
}

// Each run's last choices follow it, and its first ones begin the line. The line may start at a
// question, end at the hedge or have a choice too many.
test "each crossing gets its choice, however a line shares them out" (seed: u64) {
  var rng = random.new(seed), game = Game.new(), leading = List<Text>(), tale = List<Text>()
  meant = on_grass(random_rope(seed, edit rng))
  runs = runs_of(meant, edit rng)
  for at, run in runs {
    is_last = at == runs.size - 1
    is_blocked = is_last and meant.ahead(meant.rope[meant.rope.size - 1].heading) is :blocked(_)
    length = if is_blocked { 99 } else { run.hops }
    order = "{run.way} {length}"
    if leading.is_empty() and tale.is_empty() and rng.below(2) == 0 {
      _ = game.reply(order)
      leading = copy run.choices
    } else {
      spare = rng.below(run.choices.size + 1)
      leading.extend(run.choices[..spare])
      tale.push("{order} {run.choices[spare..].join(" ")}")
    }

    if not is_last and rng.below(8) > 0 { continue }

    has_leftover = length == run.hops and rng.below(3) == 0
    if has_leftover { leading.push(Level.all[rng.below(2)].name) }
    story = game.reply((replace(edit leading, []) + replace(edit tale, [])).join(", "))
    expect story.any(line => line.starts_with("There's no rope to go")) == has_leftover
    expect game.outing.asking_at() is none
  }

  expect hops_of(game.outing.meadow) == hops_of(meant)
}

fn number_in(word: Str) -> Int { word.trim_suffix(".").to_int() else panic("not a number") }

// Keeps the whole path, and that of each adventure, from the narration alone.
type Follower { path: List<Hop> = [], pulled: List<List<Hop>> = [] }

fn Follower.hear(edit self, line: Str) {
  match line.words().list() {
    ["The", "rabbit", _, count, "hop" | "hops", way, ..] => {
      heading = Heading.from_name(way.trim_suffix(",")) else panic("not a heading")
      @path.grow_by(number_in(count), :plain(heading))
    }
    ["The", "rabbit", _, level, "the", "rope", "in", "the", _, "That's", "crossing", number] => {
      @path.push(:across(Level.from_name(level.lower_ascii()) else panic("not a level")))
      expect @path.count(hop => hop is :across(_)) == number_in(number)
    }
    ["Suppose", _, _, _, _, level, _, _, number, _] => {
      crossings = List.filled_by(@path.size, at => at).filter(at => @path[at] is :across(_))
      @path[crossings[number_in(number) - 1]] =
        :across(Level.from_name(level) else panic("not a level"))
    }
    ["The", "rabbit", "backs", "up", count, ..] => @path.truncate(@path.size - number_in(count))
    ["The", "rabbit", "thinks", "better", ..] => while @path.last() is some(:across(_)) {
      _ = @path.pop()
    }
    ["The", "rabbit", "lays", _, _, _, _, _, _, _, "adventure", number] =>
      @path = @pulled[number_in(number) - 1]
    ["The", "rabbit", "is", "back", "at", ..] => @path.clear()
    ["With", count, ..] => {
      expect @path.count(hop => hop is :across(_)) == number_in(count)
      @pulled.push(replace(edit @path, []))
    }
    else => {}
  }
}

test "in any sitting, the rope agrees with the story, and nothing is vouched for" (seed: u64) {
  var rng = random.new(seed), game = Game.new(), follower = Follower {}
  for _ in 0..300 {
    typed = random_line(edit rng, game.outing.asking_at() is not none)
    story = game.reply(typed)
    for line in story {
      follower.hear(line)
      expect not vouches(line)
    }

    meadow = game.outing.meadow
    expect follower.path == hops_of(meadow)
    if typed == "again" and follower.pulled.last() is some(path) { expect follower.path == path }
    expect story.has(warning) == story.any(line => line.contains("crossings are left"))
    expect game.outing.asking_at() is not none or not meadow.is_crossed(meadow.rope.size - 1)
  }
}

// The path without its last hops, and without any more that would leave it on the rope.
fn taken_back(path: [Hop], hops: Int) -> List<Hop> {
  var rest = copy path[..max(path.size - hops, 0)]
  while rest.last() is some(:across(_)) { _ = rest.pop() }
  rest
}

test "in any sitting, the rabbit does as it's told, and tells where it went" (seed: u64) {
  var rng = random.new(seed), game = Game.new(), follower = Follower {}
  for _ in 0..300 {
    (before, was_asking) = (game.outing.meadow, game.outing.asking_at() is not none)
    typed: Text = match rng.below(60) {
      0 => "new"
      1 | 2 => "again {1 + rng.below(3)}"
      3..=9 if was_asking => ["back", "back 1", "back 2"][rng.below(3)]
      3 => "back"
      else => random_line(edit rng, was_asking)
    }

    adventures = follower.pulled.size
    story = game.reply(typed)
    for line in story { follower.hear(line) }
    expect follower.path == hops_of(game.outing.meadow)

    (start, path) = (hops_of(before), follower.path)
    is_asking = story.last() is some(line) and line.ends_with("Over or under?")
    expect is_asking == (game.outing.asking_at() is not none)
    match typed.words().list() {
      [word] if Level.from_name(word) is some(level) => expect if was_asking {
        path[..=start.size] == start + [:across(level)]
      } else {
        path == start
      }
      [word, count] if not was_asking and Heading.from_name(word) is some(heading) => {
        is_cut_short = is_asking or story.any(line => line.contains("can't go on"))
        expect path == start + List.filled(path.size - start.size, Hop.plain(heading))
        expect path.size - start.size <= number_in(count)
        expect (path.size - start.size < number_in(count)) == is_cut_short
      }
      ["back", count] => expect path == taken_back(start, number_in(count)) and not is_asking
      ["back"] => expect path == taken_back(start, if was_asking { 0 } else { 1 }) and not is_asking
      ["again", count] if number_in(count) <= adventures =>
        expect path == follower.pulled[number_in(count) - 1]
      ["pull"] if not was_asking =>
        expect (follower.pulled.size > adventures) == not (start.is_empty() or is_fenced_in(before))
      else => {}
    }
  }
}

test "in any sitting, each way of saying back or new does just what that does" (seed: u64) {
  var rng = random.new(seed), game = Game.new()
  for _ in 0..100 {
    _ = game.reply(random_line(edit rng, game.outing.asking_at() is not none))

    name = ["back", "undo", "back up", "go back", "Back UP", "“Go back”"][rng.below(6)]
    count = ["1", "3", "40", "one", "twelve", "0", "zero", "-2"][rng.below(8)]
    unit = ["", "hop", "hops", "hops!"][rng.below(4)]
    (typed, meant): (Text, Text) = match rng.below(4) {
      0 => (["start over", "Start over!"][rng.below(2)], "new")
      1 => (name, "back")
      else => ("{name} {count} {unit}", "back {count}")
    }

    var told = copy game, plain = copy game
    expect told.reply(typed) == plain.reply(meant) and told == plain
  }
}

test "a pull never skips a crossing that the rabbit is asking about" (seed: u64) {
  var rng = random.new(seed)
  for tale in interrupted_tales {
    var game = after([tale])
    while game.outing.asking_at() is some(spot) {
      // Only a new direction may drop the question, and here any comes after the pull.
      answers = List.filled_by(rng.below(3), _ => Level.all[rng.below(2)].name)
      rest = ["", "over", "under, pull", "west 1", "south 2, over"][rng.below(5)]
      before = game
      _ = game.reply("{answers.join(", ")}, pull, {rest}")
      if answers.is_empty() {
        expect game == before
      } else {
        meadow = game.adventures.get(before.adventures.size)?.meadow else game.outing.meadow
        expect meadow.rope.get(before.outing.meadow.rope.size)?.spot == spot
      }
    }
  }
}

// A plain "back" drops the question, and shows what the direction would do from the grass.
test "at any question, a new direction either sets off or changes nothing" (seed: u64) {
  var rng = random.new(seed), game = Game.new()
  runs = runs_of(random_rope(seed, edit rng, woven_one_in: 8), edit rng)
  asked = game.reply(runs.map(run => "{run.way} {run.hops}, ").join("") + "pull")
  var last_line = asked[asked.size - 1]
  while game.outing.asking_at() is not none {
    for heading in Heading.all {
      typed = "{heading.name} {1 + rng.below(4)}{["", ", over", ", east 2"][rng.below(3)]}"
      var turned = copy game, plain = copy game
      dropped = plain.reply("back")[0]
      (story, from_grass) = (turned.reply(typed), plain.reply(typed))
      if from_grass[0].starts_with("The rabbit can't go on") {
        expect story == [from_grass[0], last_line] and turned == game
      } else {
        expect story == [dropped] + from_grass
        expect turned.outing.meadow == plain.outing.meadow and turned.held == plain.held
      }
    }

    answered = game.reply(Level.all[rng.below(2)].name)
    last_line = answered[answered.size - 1]
  }
}

test "a line that's refused whole changes nothing, and any question is asked again" {
  for tale in interrupted_tales + ["e4 n2 w2 s4 over"] {
    before = after(["e2 pull", tale])
    for refused in [
      "carrots",
      "under, east 0",
      "under, nrth 3",
      "under, east twenty",
      "west 1, past two foxes",
      "under, pull, not east",
      "west 1, and she pulls up a carrot",
      "flip",
      "flip 9",
      "again 9",
      "wiggle 9",
    ] {
      var game = copy before
      story = game.reply(refused)
      expect game == before
      expect story.size == if before.outing.asking_at() is none { 1 } else { 2 }
      expect story.size == 1 or story[1].ends_with("Over or under?")
    }
  }
}

const slack_wiggle = """
  The rabbit picks up what adventure 1 left, and WIGGLES it.
  The strand on top at crossings 1 and 2 slides across crossing 3.
  The loop at crossing 1, in the thistles, shrinks to the size of a pea, flips over and is gone.
  At crossings 2 and 4, one strand only lies on top of the other. The two slide apart.
  The loop at crossing 3, in the clover, closes like a sleepy eye and pops out.

  "Nothing held! My rope runs straight from the tree to the hole."
  """

test "a wiggle frees what a pull couldn't, and tells the same story each time" {
  expect said([slack_tale]).ends_with("Tell a new tale, or say \"again\" or \"wiggle\".")
  expect replied([slack_tale, "wiggle"]) == slack_wiggle
  expect replied([slack_tale, "wiggle", "wiggle 1"]) == slack_wiggle
  expect said(["help"]).contains("wiggle, wiggle 3")
}

test "a rope that pulled straight has nothing to wiggle" {
  expect replied([slack_tale, "e4 n2 w2 s4 u, pull", "wiggle"])
    == "Adventure 2 pulled straight, so there's nothing to wiggle."
}

test "an open question is asked again after a wiggle, and its tale goes on" {
  no_such = "The rabbit remembers no such adventure. Say \"adventures\" for the list."
  expect replied(["wiggle"]) == no_such
  expect replied([slack_tale, "e4 n2 w2 s4 e3", "wiggle 2"]) == "{no_such}\n{question}"
  expect replied([slack_tale, "e4 n2 w2 s4 e3", "wiggle"]) == "{slack_wiggle}\n{question}"
  expect replied([slack_tale, "e4 n2 w2 s4 e3", "wiggle", "She wiggles under"])
    == replied(["e4 n2 w2 s4 e3", "under"])
}

test "a wiggle changes no rope, question or held tale" {
  for tale in interrupted_tales + ["look", "e4 n2 w2 s4 over"] {
    before = after([slack_tale, tale])
    var game = copy before
    _ = game.reply("wiggle")
    expect game.outing == before.outing and game.held == before.held
    expect game.adventures.map(each => each.meadow) == before.adventures.map(each => each.meadow)
  }

  expect replied([slack_tale, "wiggle", "again"]) == replied([slack_tale, "again"])
}

test "a wiggle takes up to three slides at a time, and looks again after each pull" {
  expect replied(["e7 s2 w4 n2 u e3 s3 o u w1 n4 o u u, pull", "wiggle"]) == """
    The rabbit picks up what adventure 1 left, and WIGGLES it.
    The strand on top at crossings 1 and 5 slides across crossing 4.
    The strand on top at crossings 1 and 5 slides across crossing 3.
    The strand on top at crossings 1 and 5 slides across crossing 2.
    The loop at crossing 1, in the thistles, shrinks to the size of a pea, flips over and is gone.
    The rope creaks, and nothing more slips.

    "5 crossings are left. From the tree, my rope goes over 5, under 2, over 3, under 4, over 6, under 5, over 2, under 3, over 4, under 6."
    "The tangle weaves over and under by turns. Every crossing twists to the right. I don't know a name for it."

    {wiggle_warning}
    """

  expect replied(["e8 n3 w8 s2 e8 o s2 w6 n1 u u w1 s4 o o, pull", "Wiggle"]) == """
    The rabbit picks up what adventure 1 left, and WIGGLES it.
    The strand on top at crossings 1 and 3 slides across crossing 2.
    The loop at crossing 3, in the thistles, shrinks to the size of a pea, flips over and is gone.
    The strand on top at crossings 4 and 5 slides across crossing 1.
    The strand on top at crossings 1 and 2 slides across crossing 5.
    The loop at crossing 1, in the buttercups, gives one twirl and disappears.
    The rope creaks, and nothing more slips.

    "3 crossings are left. From the tree, my rope goes under 5, over 2, under 4, over 5, under 2, over 4."
    "The tangle weaves over and under by turns. Every crossing twists to the right. It looks like what sailors call a right-handed overhand."

    {wiggle_warning}
    """
}

test "a wiggle that frees nothing tells no slide, and describes what the pull left" {
  tale = each(
    "e7 s3 w2 n4 o e6 s3 w5 o n2 u o w2 s2 o, pull",
    "n3 e6 s6 w4 n4 e6 u s1 w6 o u s2 e8 o u n1 w5 o n2 u o, pull",
  )

  expect replied([tale, "wiggle"]).lines() == [
    "The rabbit picks up what adventure 1 left, and WIGGLES it.",
    "The rope creaks, but nothing slips.",
    "",
    said([tale]).lines().filter(line => line.contains("crossings are left"))[0],
    said([tale]).lines().filter(line => line.starts_with("\"The tangle"))[0],
    "",
    wiggle_warning,
  ]
}

test "the list of adventures tells of each wiggle that freed a crossing" {
  tales = [slack_tale, loose_tale, overhand_tale, slack_tale, "e pull"]
  wiggles = ["wiggle 1", "wiggle 2", "wiggle 2", "wiggle 3", "wiggle 5"]
  expect replied(tales[..] + wiggles[..] + ["adventures"]) == """
    Adventure 1 took 40 hops, made 4 crossings and left 4 crossings. It wiggled free.
    Adventure 2 took 30 hops, made 4 crossings and left 4 crossings. It wiggled down to 3.
    Adventure 3 took 24 hops, made 3 crossings and left 3 crossings.
    Adventure 4 took 40 hops, made 4 crossings and left 4 crossings.
    Adventure 5 took 1 hop, made 0 crossings and pulled straight.
    """
}

test "a later pull is compared with a wiggle, but its history goes by pulls alone" {
  expect said([slack_tale, "wiggle", "e4 n2 w2 s4 u, pull"]).ends_with("""
    "That was adventure 2. My rope pulled straight in adventure 1's wiggle, too. My last adventure left 4 crossings."
    Back at the tree, a fresh rope waits. Tell a new tale, or say "again".
    """)
  expect said([loose_tale, "wiggle", overhand_tale]).contains("""
    "That was adventure 2. It's the pattern that adventure 1's wiggle left, only turned over or end for end. My last adventure left 4 crossings."
    """)
}

test "a wiggle is compared with later adventures too, and with their wiggles" {
  expect replied([loose_tale, overhand_tale, "wiggle 1"]) == """
    The rabbit picks up what adventure 1 left, and WIGGLES it.
    The strand on top at crossings 2 and 3 slides across crossing 1.
    The loop at crossing 3, in the daisies, shrinks to the size of a pea, flips over and is gone.
    The rope creaks, and nothing more slips.

    "3 crossings are left. From the tree, my rope goes over 1, under 2, over 4, under 1, over 2, under 4."
    "The tangle weaves over and under by turns. Every crossing twists to the right. It looks like what sailors call a right-handed overhand."

    {wiggle_warning}

    "It's the pattern that adventure 2 left, only turned over or end for end."
    """
  expect replied([loose_tale, overhand_tale, "wiggle 1", "wiggle 2"]).ends_with(
    "\n\n\"It's the pattern that adventure 1's wiggle left, only turned over or end for end.\""
  )
}

test "a wiggle is never compared with its own adventure" {
  tale = "e7 n1 w3 s4 o e1 n3 u u e1 s1 o u, pull"
  story = """
    The strand on top at crossings 1 and 3 slides across crossing 2.
    The loop at crossing 3, in the clover, shrinks to the size of a pea, flips over and is gone.
    The rope creaks, and nothing more slips.

    "4 crossings are left. From the tree, my rope goes over 2, under 1, over 5, under 4, over 1, under 2, over 4, under 5."
    "The tangle weaves over and under by turns. Its twists go 2 to the right and 2 to the left. It looks like what sailors call a figure eight."

    {wiggle_warning}
    """

  seen = "\"I've seen this before! It's the very pattern that adventure"
  expect replied([tale, "wiggle", "wiggle"]).ends_with(story)
  expect replied([tale, "wiggle", "again", "pull", "wiggle"])
    .ends_with("{story}\n\n{seen} 1's wiggle left.\"")
  expect replied([tale, "wiggle", "again", "pull", "wiggle", "wiggle 1"])
    .ends_with("{story}\n\n{seen} 2's wiggle left.\"")
}

test "the most alike wins, then the lowest number, then the pull before the wiggle" {
  expect said([loose_tale, "wiggle", overhand_tale, overhand_tale])
    .contains("the very pattern that adventure 2 left")
  expect said([slack_tale, "e pull", "wiggle 1", "e pull"])
    .contains("pulled straight in adventure 1's wiggle, too")
  expect said([overhand_tale, "wiggle", overhand_tale])
    .contains("the very pattern that adventure 1 left")
}

test "wiggles anywhere in a sitting only change the replies that tell of them" (seed: u64) {
  var rng = random.new(seed), plain = after([slack_tale, loose_tale]), wiggly = copy plain
  for _ in 0..200 {
    if rng.below(4) == 0 {
      story = wiggly.reply("wiggle {rng.below(plain.adventures.size + 2)}")
      expect not story.any(line => vouches(line) or line.starts_with("#"))
      expect story.has(wiggle_warning) == story.any(line => line.contains("crossings are left"))
      expect story[story.size - 1].ends_with("Over or under?")
        == (plain.outing.asking_at() is not none)
    }

    typed = random_line(edit rng, plain.outing.asking_at() is not none)
    (expected, heard) = (plain.reply(typed), wiggly.reply(typed))
    expect heard.size == expected.size
    for at, line in heard {
      expect line == expected[at]
        or (line.starts_with("\"That was adventure") and line.contains("'s wiggle"))
        or line.starts_with("{expected[at]} It wiggled ")
    }
  }
}

const no_hops = "There are no hops to put back. \"forward\" only undoes a \"back\"."

fn puts_back(hops: Str) -> Text { "The rabbit puts back {hops}, paying out the rope." }

test "forward puts back the hops with their crossings, and shows the map" {
  expect replied([overhand_runs, "back 20", "forward"])
    == "{puts_back("20 hops")}\n{replied([overhand_runs, "look"])}"
  expect replied([overhand_runs, "back 20", "forward", "pull"]) == replied([overhand_runs, "pull"])
  expect said(["help"]).contains("forward, redo")
}

test "each forward undoes one more back, the latest first" {
  var game = after(["e4 n2 w2 s4 u", "back", "undo 2"])
  expect game.reply("forward")[0] == puts_back("2 hops")
  expect game.reply("redo")[0] == puts_back("1 hop")
  expect game.reply("forward") == [no_hops]
  expect game == after(["e4 n2 w2 s4 u"])
}

test "forward counts the hops that a back really took, and skips one that took none" {
  var game = Game.new()
  expect game.reply("forward") == [no_hops]

  for line in ["e3", "back 10", "back"] { _ = game.reply(line) }
  expect game.reply("Forward!")[0] == puts_back("3 hops")

  _ = game.reply("back")
  expect game.reply("redo")[0] == puts_back("1 hop")
  expect said(["e2 n w s2 over", "back", "forward"]) == puts_back("2 hops")
  expect said(["e4 n2 w2 s4", "back", "forward"]) == no_hops
}

test "a new hop or another rope makes the rabbit forget every back" {
  for line in ["w1", "w9", "pull", "new", "again"] {
    expect replied(["e4 n2 w2 s4 u pull", "again", "back", "back", line, "forward"]) == no_hops
  }

  // The first of these hops ends in a question, and the second is an answer.
  expect replied(["e4 n2 w2 s4 u", "back 4", "s4", "forward"]) == "{no_hops}\n{question}"
  expect replied(["e4 n2 w2 s4 u", "back 3", "s4", "over", "forward"]) == no_hops

  var game = after(["e4 n2", "back 2", "s1", "forward", "back"])
  expect game.reply("forward")[0] == puts_back("1 hop")
  expect game.reply("forward") == [no_hops]
}

test "a line that makes no hop and gives no other rope forgets no back" {
  for line in [
    "s1", "look", "help", "forward 2", "She hops forward", "over", "not east", "flip 1", "again 2",
    "wiggle", "ideas", "adventures", "map", "",
  ] {
    var game = after([slack_tale, "e4 n2", "back", line])
    expect game.reply("forward")[0] == puts_back("1 hop")

    for rest in ["She runs forward, west 2, south 4", "under"] { _ = game.reply(rest) }
    expect game.outing == after(["e4 n2 w2 s4 u"]).outing
  }

  // There's nothing to pull in the first, and the rabbit is fenced in in the second.
  expect said(["e3", "back 3", "pull", "forward"]) == puts_back("3 hops")
  expect said(["e5 n2 w3 s3 over e n2 under e", "back", "pull", "forward"]) == puts_back("1 hop")
}

test "a crossing that's flipped after a back stays flipped" {
  expect after([overhand_runs, "back 4", "flip 2", "back 4", "flip 1", "forward", "forward"])
    == after([overhand_runs, "flip 2", "flip 1"])
}

test "a forward with nothing to undo changes nothing, and any question is asked again" {
  for tale in interrupted_tales {
    var game = after([tale])
    expect game.reply("forward") is [first, last]
      and first == no_hops
      and last.ends_with("Over or under?")
    expect game == after([tale])
  }
}

test "forward doesn't bring back the question or the tale that a back dropped" {
  lines = ["e4 n2 w2 s4 e3, pull", "back 2", "forward"]
  expect said(lines) == puts_back("2 hops")
  expect after(lines) == after(["e4 n2 w2 s1"])
}

test "a forward during a question drops it, and its tale" {
  lines = ["e4 n2 w2 s4 u", "back 3", "s2 e3, pull", "forward"]
  expect said(lines[..3]) == question
  expect said(lines) == puts_back("3 hops")
  expect after(lines) == after(["e4 n2 w2 s4 u"])
}

test "a rabbit that's put back on its rope asks again, and only goes on to the grass" {
  (back, hops) = each(("back", "1 hop"), ("back 3", "3 hops"))
  lines = ["e3 n w2 n e s5 e, pull", "over", back, "forward"]
  expect said(lines) == "{puts_back(hops)}\n{question}"
  expect said(lines[..] + ["pull"]) == "{early_pull}\n{question}"
  expect after(lines[..] + ["under"]) == after(["e3 n w2 n e s", "over", "under"])
}

test "the hops that a new direction takes off the rope aren't a back" {
  expect said(["e3 n w2 n e s", "over", "east", "forward"]) == no_hops

  // This one asks before its first hop, so it wouldn't make the rabbit forget a back.
  expect said(["e3 n w2 n e s", "over", "south", "forward"]) == "{no_hops}\n{question}"
}

// The model keeps the hops that each back took, and lays them again.
test "in any sitting, forward puts back what the last back took, and nothing else" (seed: u64) {
  var rng = random.new(seed), game = Game.new(), taken = List<List<Hop>>()
  for _ in 0..300 {
    before = game
    typed: Text = match rng.below(20) {
      0 | 1 => "back"
      2 => "back {1 + rng.below(12)}"
      3..=6 => "forward"
      7 => "flip {1 + rng.below(3)}"
      8 if rng.below(10) == 0 => ["new", "wiggle", interrupted_tales[rng.below(4)]][rng.below(3)]
      else => random_line(edit rng, game.outing.asking_at() is not none and rng.below(4) > 0)
    }

    story = game.reply(typed)
    (start, path) = (hops_of(before.outing.meadow), hops_of(game.outing.meadow))
    expect not story.any(line => vouches(line))
    if typed == "forward" {
      hops = taken.pop() else {
        expect story[0] == no_hops and game == before
        continue
      }

      expect story[0] == puts_back(hops.size.with_noun("hop", "hops"))
      expect path == start + hops and game.held.is_empty()
      expect (game.outing.asking_at() is not none) == (path.last() is some(:across(_)))
    } else if typed.starts_with("back") {
      if path.size < start.size { taken.push(copy start[path.size..]) }
    } else if path.size > start.size or story.any(line => tells_of_another_rope(line)) {
      taken.clear()
    }
  }
}

fn tells_of_another_rope(line: Str) -> Bool {
  line.contains("PULLS") or line.contains("is back at the tree") or line.contains("just as it lay")
}

// It's always tried partway across several strands, and now and then on the grass.
fn try_backs_and_forwards(edit game: Game, edit rng: random.Rng) {
  if rng.below(10) > 0 and game.outing.asking_at() is none { return }

  (before, backs) = (game.outing, 1 + rng.below(4))
  for _ in 0..backs { _ = game.reply(["back", "back 2", "back 20"][rng.below(3)]) }
  for _ in 0..backs { _ = game.reply("forward") }
  expect game.outing == before
}

test "any backs, and then as many forwards, leave the rope just as it lay" (seed: u64) {
  var rng = random.new(seed), game = Game.new()
  meant = random_rope(seed, edit rng)
  for run in runs_of(meant, edit rng, cut_one_in: 1) {
    _ = game.reply(run.way)
    if run.choices.is_empty() { try_backs_and_forwards(edit game, edit rng) }
    for choice in run.choices {
      _ = game.reply(choice)
      try_backs_and_forwards(edit game, edit rng)
    }
  }

  expect hops_of(game.outing.meadow)[..meant.rope.size - 1] == hops_of(meant)
}
