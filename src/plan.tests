// Questions, the tales that they hold, and which choice each crossing gets.
import random
import ./game { Game }
import ./meadow { Heading, Spot }
import ./ropes { wandered }
import ./sitting {
  after, crossings, hops_of, interrupted_tales, on_grass, overhand_tale, random_rope, runs_of, said,
}

test "the rabbit asks at a crossing, and then goes on with the tale" {
  tale = "e4 n2 w2 s4 e3"
  expect said([tale]).ends_with("The rope lies across the way in the thistles. Over or under?")
  expect said([tale, "help"]).ends_with("Over or under?")
  expect said([tale, "look", "under"]) == """
    The rabbit wriggles UNDER the rope in the thistles. That's crossing 1.
    The rabbit darts 2 hops south, into the ferns.
    The rabbit bounds 3 hops east, into the daisies.
    """
}

test "a run that ends on a strand goes on to the grass, and asks about each strand" {
  game = after(["e3 n w2 n e s", "over", "under"])
  expect crossings(game) == "o2 u1 o1 u2"
  expect game.outing.meadow.rabbit() == Spot { column: 2, row: 4 }
}

test "several questions can be answered at once" {
  expect crossings(after(["e6 n2 w3 s4 e2 n3 e4", "over under over"])) == "u1 o2 u3 o1 u2 o3"
  expect crossings(after(["e4 n2 w2", "She ducks under the rope, heading south 4"])) == "o1 u1"
}

test "a pull never skips a crossing that the rabbit is asking about" (seed: u64) {
  var rng = random.new(seed)
  for tale in interrupted_tales {
    var game = after([tale])
    while game.outing.asking_at() is some(spot) {
      // Only a new direction may drop the question, and here any comes after the pull.
      answers = List.filled_by(rng.below(3), _ => Level.all[rng.below(2)].name)
      rest = ["", "over", "under, pull", "west 1", "south 2, over"][rng.below(5)]
      before = game
      _ = game.reply("{answers.join(", ")}, pull, {rest}")
      if answers.is_empty() {
        expect game == before
      } else {
        meadow = game.adventures.get(before.adventures.size)?.meadow else game.outing.meadow
        expect meadow.rope.get(before.outing.meadow.rope.size)?.spot == spot
      }
    }
  }
}

// Sharing out the choices.

test "answers skip a crossing where the tale has already chosen" {
  expect crossings(after(["e6 n2 w3 s4 e2 n3 under e4", "over over"])) == "u1 o2 u3 o1 u2 o3"

  // A choice that comes later on the answer's own line waits for its turn.
  expect crossings(after(["e3 n w2 n e", "over, south, under"])) == "o2 u1 o1 u2"
}

test "where a run crosses two strands, the choice that was typed first comes first" {
  expect crossings(after(["e3 n w2 n e s under e2", "over"])) == "u2 o1 u1 o2"
  expect crossings(after(["e3 n w2 n e", "over, s under e2"])) == "o2 u1 o1 u2"

  // Here the run and its choice are still held when the answers come.
  expect after(["e4 n2 w2 s4 e3 n1 w2 n4 under", "over over"])
    == after(["e4 n2 w2 s4 over e3 n1 w2 n4 under over"])
}

test "a choice at the start of a line doesn't overrule one that follows a run" {
  for lines in [
    "over over, e6 n2 w3 s4 e2 n3 under e4, pull",
    "e6 n2 w3 s4\nover over, e2 n3 under e4, pull",
  ] {
    expect after(lines.lines()) == after([overhand_tale])
  }
}

test "a choice that no crossing is left for is reported after the tale" {
  tale = "she ran east 4, north 2, west 2, south 4, dived under the rope and pulled"
  expect said(["Over in the meadow, {tale}"]) == "{said([tale])}\n{said(["over"])}"
}

// The tale makes some of the choices, and the rest are given as answers, a few to a line.
test "each crossing gets the choice that was meant for it, wherever that was typed" (seed: u64) {
  var rng = random.new(seed), tale = List<Text>(), answers = List<Text>()
  meant = on_grass(wandered(seed))
  for run in runs_of(meant, edit rng, cut_one_in: 1) {
    own = run.choices.find_where(_ => rng.below(2) == 0) else run.choices.size
    tale.push(run.way)
    tale.extend(run.choices[..own])
    answers.extend(run.choices[own..])
  }

  var game = after([tale.join(", ")])
  for line in answers.chunks(1 + rng.below(5)) { _ = game.reply(line.join(" ")) }
  expect hops_of(game.outing.meadow) == hops_of(meant) and game.outing.asking_at() is none
}

// Each run's last choices follow it, and its first ones begin the line. The line may start at a
// question, end at the hedge or have a choice too many.
test "each crossing gets its choice, however a line shares them out" (seed: u64) {
  var rng = random.new(seed), game = Game.new(), leading = List<Text>(), tale = List<Text>()
  meant = on_grass(random_rope(seed, edit rng))
  runs = runs_of(meant, edit rng)
  for at, run in runs {
    is_last = at == runs.size - 1
    is_blocked = is_last and meant.ahead(meant.rope[meant.rope.size - 1].heading) is :blocked(_)
    length = if is_blocked { 99 } else { run.hops }
    order = "{run.way} {length}"
    if leading.is_empty() and tale.is_empty() and rng.below(2) == 0 {
      _ = game.reply(order)
      leading = copy run.choices
    } else {
      spare = rng.below(run.choices.size + 1)
      leading.extend(run.choices[..spare])
      tale.push("{order} {run.choices[spare..].join(" ")}")
    }

    if not is_last and rng.below(8) > 0 { continue }

    has_leftover = length == run.hops and rng.below(3) == 0
    if has_leftover { leading.push(Level.all[rng.below(2)].name) }
    story = game.reply((replace(edit leading, []) + replace(edit tale, [])).join(", "))
    expect story.any(line => line.starts_with("There's no rope to go")) == has_leftover
    expect game.outing.asking_at() is none
  }

  expect hops_of(game.outing.meadow) == hops_of(meant)
}

// Dropping a question and its tale.

test "a new direction, or a step back, drops the question and the rest of the tale" {
  before = after(["e3 n w2 n e"]).outing.meadow
  expect after(["e3 n w2 n e s4 e", "over", "back"]).outing.meadow.rope.map(visit => visit.spot)
    == before.rope.map(visit => visit.spot)

  game = after(["e3 n w2 n e s4 e", "over", "north"])
  expect crossings(game) == "" and game.outing.meadow.rabbit() == Spot { column: 2, row: 0 }
}

test "a tale that back has dropped doesn't come back" {
  expect said(["e4 n2 w2 s4 e3", "back 2", "under, w2 s3"]) == """
    The rabbit scampers 2 hops west, through the thistles.
    The rabbit bounds 1 hop south, through the thistles.
    The rabbit wriggles UNDER the rope in the thistles. That's crossing 1.
    The rabbit darts 1 hop south, into the ferns.
    """
}

test "a tale that new has dropped doesn't come back" {
  expect said(["e4 n2 w2 s4 e3", "new", "under, e4 n2 w2 s4"]) == """
    The rabbit scampers 4 hops east, into the clover.
    The rabbit lollops 2 hops north, through the clover.
    The rabbit skips 2 hops west, into the thistles.
    The rabbit scampers 1 hop south, through the thistles.
    The rabbit wriggles UNDER the rope in the thistles. That's crossing 1.
    The rabbit darts 2 hops south, into the ferns.
    """
}

test "start over is no answer to a question" {
  lines = ["e4 n2 w2 s4 e3, pull", "Start over!"]
  expect said(lines) == "The rabbit is back at the tree with a fresh rope."
  expect after(lines) == Game.new()
}

test "however a tale is dropped, it's as if it had never been told" {
  for rest in ["e3", "pull", "s1 e2 n4 over"] {
    for drop in ["back", "back 1", "back 2", "new", "again", "again 1", "west 1", "south 2"] {
      expect after(["e2 pull", "e4 n2 w2 s4, {rest}", drop])
        == after(["e2 pull", "e4 n2 w2 s4", drop])
    }
  }
}

// A plain "back" drops the question, and shows what the direction would do from the grass.
test "at any question, a new direction either sets off or changes nothing" (seed: u64) {
  var rng = random.new(seed), game = Game.new()
  runs = runs_of(random_rope(seed, edit rng, woven_one_in: 8), edit rng)
  asked = game.reply(runs.map(run => "{run.way} {run.hops}, ").join("") + "pull")
  var last_line = asked[asked.size - 1]
  while game.outing.asking_at() is not none {
    for heading in Heading.all {
      typed = "{heading.name} {1 + rng.below(4)}{["", ", over", ", east 2"][rng.below(3)]}"
      var turned = copy game, plain = copy game
      dropped = plain.reply("back")[0]
      (story, from_grass) = (turned.reply(typed), plain.reply(typed))
      if from_grass[0].starts_with("The rabbit can't go on") {
        expect story == [from_grass[0], last_line] and turned == game
      } else {
        expect story == [dropped] + from_grass
        expect turned.outing.meadow == plain.outing.meadow and turned.held == plain.held
      }
    }

    answered = game.reply(Level.all[rng.below(2)].name)
    last_line = answered[answered.size - 1]
  }
}
