import random
import ./fence { is_fenced_in }
import ./ropes { figure_eight, laid, overhand, slack, wandered }
import ./tangle { Pass }
import ./wiggle { Wiggle }
import ./wording { vouches }

fn adventure(hops: Str) -> Adventure {
  Adventure.new(laid(hops), laid(hops).tangle().pull().remains)
}

fn compared(earlier: [Str], latest: Str) -> Text {
  compare(earlier.map(hops => adventure(hops)), adventure(latest))
}

const mirror = "eeeeee nn www sSss ee nnn Eeee"
const on_its_back = "eeeeee ss www nNnn ee sss Eeee"

test "the closest earlier adventure is the one that's named" {
  expect compared([mirror, on_its_back, "{overhand} n", "{overhand} s"], overhand)
    .contains("the very pattern that adventure 3 left")
  expect compared([mirror, on_its_back], overhand).contains("adventure 2 left, only turned")
  expect compared([figure_eight, mirror], overhand).contains("mirror image of what adventure 2")
  expect compared([overhand, "e"], "n").contains("pulled straight in adventure 2, too")
}

test "a new pattern is measured against the others" {
  expect compared([overhand], figure_eight).ends_with("I've never had so many crossings left.\"")
  expect compared([figure_eight], overhand).ends_with("My last adventure left 4 crossings.\"")
  expect compared([overhand], "e").contains("the first time my rope has pulled straight")
}

test "the same path is compared choice by choice" {
  expect compared([overhand], overhand).contains("and made the same choices")
  expect compared([overhand], "eeeeee nn www ssss ee nnn eeee")
    .contains("chose the other way at crossing 2. That time, it left 3 crossings.")
}

// The model of a comparison starts here. It uses nothing of shape.stet.

// For each pass: where its crossing is first met, whether it's over, and whether it's right-handed.
type Pattern = List<(Int, Bool, Bool)>

fn pattern(passes: [Pass], is_flipped: Bool = false, is_mirrored: Bool = false) -> Pattern {
  passes.map(
    pass => (
      passes.find_where(other => other.crossing == pass.crossing) else panic("it's there"),
      (pass.level is :over) != is_flipped,
      (pass.crossing.hand is :right) != is_mirrored,
    )
  )
}

fn turns(passes: [Pass], is_mirrored: Bool = false) -> List<Pattern> {
  [copy passes, passes.reversed()].flat_map(way => [
    pattern(way, false, is_mirrored),
    pattern(way, true, is_mirrored),
  ])
}

// What the model keeps of an adventure.
data Memory { meadow: Meadow, left: List<Pass>, wiggled: List<Pass>? = none }

fn Memory.ending(self) -> Text {
  if @left.is_empty() { "pulled straight" } else { "left {@left.size / 2} crossings" }
}

// The name and the pattern of all that the adventures left, in order, but for the one at `own`.
fn leftovers(memories: [Memory], own: Size) -> List<(Text, Pattern)> {
  var found = List<(Text, Pattern)>()
  for at, memory in memories {
    if at == own { continue }
    found.push(("adventure {at + 1}", pattern(memory.left)))
    if memory.wiggled is some(left) { found.push(("adventure {at + 1}'s wiggle", pattern(left))) }
  }

  found
}

fn true_match(others: [(Text, Pattern)], left: [Pass]) -> Text? {
  if others.first_where(each => each.1 == pattern(left)) is some((name, _)) {
    if left.is_empty() { return "My rope pulled straight in {name}, too." }
    return "I've seen this before! It's the very pattern that {name} left."
  }

  if others.first_where(each => turns(left).has(each.1)) is some((name, _)) {
    return "It's the pattern that {name} left, only turned over or end for end."
  }

  if others.first_where(each => turns(left, is_mirrored: true).has(each.1)) is some((name, _)) {
    return "It's the mirror image of what {name} left, like my left ear and my right."
  }

  rings =
    List.filled_by(left.size, cut => turns(left[cut..] + left[..cut])).flat_map(ring => copy ring)
  (name, _) = try others.first_where(each => rings.has(each.1))
  "If I joined its two ends, it would make the same ring as what {name} left."
}

fn true_likeness(earlier: [Memory], left: [Pass]) -> Text {
  if true_match(leftovers(earlier, earlier.size), left) is some(sentence) { return sentence }
  if left.is_empty() { return "That's the first time my rope has pulled straight." }
  "No earlier adventure left this pattern, though it could be an old tangle in disguise."
}

fn true_history(earlier: [Memory], latest: Memory) -> Text {
  rope = latest.meadow.rope
  path = rope.map(visit => visit.heading)
  at = earlier.find_last_where(each => each.meadow.rope.map(visit => visit.heading) == path) else {
    most = earlier.map(each => each.left.size).max() else panic("there was an adventure")
    if latest.left.size > most { return "I've never had so many crossings left." }
    return "My last adventure {earlier[earlier.size - 1].ending()}."
  }

  var changed = List<Text>(), number = 0
  for hops, visit in rope {
    if not rope[..hops].any(other => other.spot == visit.spot) { continue }
    number += 1
    if earlier[at].meadow.rope[hops].level != visit.level { changed.push("{number}") }
  }

  opening = "I ran this very path in adventure {at + 1},"
  which = match changed {
    [] => return "{opening} and made the same choices."
    [only] => "crossing {only}"
    else => "crossings {changed.join(" and ")}"
  }

  "{opening} but chose the other way at {which}. That time, it {earlier[at].ending()}."
}

fn true_list(memories: [Memory]) -> List<Text> {
  List.filled_by(memories.size, at => {
    rope = memories[at].meadow.rope
    hops = (rope.size - 1).with_noun("hop", "hops")
    made =
      (rope.size - Set.of(rope.map(visit => visit.spot)).size).with_noun("crossing", "crossings")
    "Adventure {at + 1} took {hops}, made {made} and {memories[at].ending()}."
  })
}

// A few paths are each run many times with other choices, so that their tangles are often alike.
fn sitting(seed: u64) -> List<Meadow> {
  var rng = random.new(seed)
  var paths = [overhand, on_its_back, figure_eight, "eeeeeeee ss www nnnn ww sss eee nnn"].map(
    hops => laid(hops)
  )
  while paths.size < 6 {
    meadow = wandered(u64(rng.below(1_000_000)))
    if not is_fenced_in(meadow) { paths.push(meadow) }
  }

  List.filled_by(30, _ => {
    var meadow = paths[rng.below(paths.size)]
    for crossing in meadow.tangle().crossings {
      if rng.below(2) == 0 { meadow.flip(meadow.rope[crossing.over_at].spot) }
    }

    meadow
  })
}

// The same adventures, as the rabbit keeps them and as the model does.
type Diary { adventures: List<Adventure> = [], memories: List<Memory> = [] }

// Adds an adventure, and returns what the rabbit says of it, which has to be what the model says.
fn Diary.check_pull(edit self, meadow: Meadow) -> Text {
  remains = meadow.tangle().pull().remains
  (latest, memory) = (Adventure.new(meadow, remains), Memory { meadow, left: remains.passes() })
  expected = if @memories.is_empty() {
    "Tell me another, and I'll compare them."
  } else {
    "{true_likeness(@memories, memory.left)} {true_history(@memories, memory)}"
  }

  said = compare(@adventures, latest)
  expect said == "\"That was adventure {@memories.size + 1}. {expected}\"" and not vouches(said)
  @adventures.push(latest)
  @memories.push(memory)
  said
}

// Wiggles the adventure at this position, and checks what the rabbit says in the same way.
fn Diary.check_wiggle(edit self, at: Size) -> Text? {
  wiggled = Wiggle.of(@memories[at].meadow.tangle().pull().remains).remains
  @adventures[at].remember_wiggle(wiggled)
  @memories[at].wiggled = wiggled.passes()
  sentence = true_match(leftovers(@memories, at), wiggled.passes())
  expect compare_wiggle(@adventures, at) == sentence.map(words => "\"{words}\"")
  sentence
}

test "every comparison, and the list of adventures, is true word for word" {
  var everything = ""
  for seed in 0..100 {
    var diary = Diary {}
    for meadow in sitting(u64(seed)) { everything.add(diary.check_pull(meadow)) }
    expect list(diary.adventures) == true_list(diary.memories)
  }

  for words in [
    "first time", ", too.", "very pattern", "turned over", "mirror image", "same ring",
    "in disguise", "so many", "My last", "same choices", "at crossing ", "at crossings ",
  ] {
    expect everything.contains(words)
  }
}

test "every comparison is true word for word once some adventures have been wiggled, in any order" {
  var pulls_said = "", wiggles_said = "", unlike = 0
  for seed in 0..100 {
    var rng = random.new(u64(seed)), diary = Diary {}
    for meadow in [laid(slack)] + sitting(u64(seed)) {
      pulls_said.add(diary.check_pull(meadow))

      at = rng.below(diary.memories.size)
      if diary.memories[at].left.is_empty() { continue }  // There's nothing to wiggle.
      if diary.check_wiggle(at) is some(words) { wiggles_said.add(words) } else { unlike += 1 }
    }
  }

  expect unlike > 0 and not vouches(pulls_said + wiggles_said)
  for words in ["wiggle, too.", "wiggle left.", "wiggle left, only", "wiggle left, like"] {
    expect pulls_said.contains(words) and wiggles_said.contains(words)
  }
}
