// The adventures so far, and how a new one compares with them.
import ./fence { has_both_ends_outside }
import ./meadow { Meadow }
import ./shape { Likeness, Shape }
import ./tangle { Tangle }

// What a pull or a wiggle left, and how many crossings that has.
data Leftover { shape: Shape, size: Size }

fn Leftover.of(remains: Tangle) -> Leftover {
  claim result.shape == Shape.of(remains) and result.size == remains.crossings.size

  Leftover { shape: Shape.of(remains), size: remains.crossings.size }
}

// The rope as it lay before the pull, what the pull left, and what any wiggle left of that.
pub type Adventure { pub readonly meadow: Meadow, pulled: Leftover, wiggled: Leftover? = none }
  // Shapes can only be compared if no end is caught inside them.
  claim has_both_ends_outside(@meadow)

pub fn Adventure.new(take meadow: Meadow, remains: Tangle) -> Adventure {
  proved require has_both_ends_outside(meadow), remains == meadow.tangle().pull().remains
  claim result.meadow == old meadow
  claim result.pulled == Leftover.of(remains) and result.wiggled is none

  Adventure { meadow, pulled: Leftover.of(remains) }
}

pub fn Adventure.remember_wiggle(edit self, remains: Tangle) { @wiggled = Leftover.of(remains) }

fn Adventure.outcome(self) -> Text {
  if @pulled.size == 0 { "pulled straight" } else { "left {@pulled.size} crossings" }
}

// Empty unless a wiggle freed a crossing.
fn Adventure.postscript(self) -> Text {
  wiggled = @wiggled else return ""
  if wiggled.size == @pulled.size { return "" }
  if wiggled.size == 0 { " It wiggled free." } else { " It wiggled down to {wiggled.size}." }
}

spec fn is_closest(earlier: [Adventure], shape: Shape, at: Int, likeness: Likeness) -> Bool {
  every other, adventure in earlier {
    if shape.likeness(adventure.pulled.shape) is some(rival) {
      Int(likeness) < Int(rival) or (likeness == rival and at <= other)
    }
  }
}

// The position of the first earlier adventure that's as alike as any, and how it's alike.
fn closest(earlier: [Adventure], shape: Shape) -> (Size, Likeness)? {
  claim if result is some((at, likeness)) {
    at < earlier.size and shape.likeness(earlier[at].pulled.shape) == likeness
  } else {
    every adventure in earlier { shape.likeness(adventure.pulled.shape) is none }
  }

  claim if result is some((at, likeness)) { is_closest(earlier, shape, at, likeness) }

  var best: (Size, Likeness)? = none
  for at, adventure in earlier {
    likeness = shape.likeness(adventure.pulled.shape) else continue
    if likeness is :same { return (at, likeness) }
    if best is not some((_, known)) or Int(likeness) < Int(known) { best = (at, likeness) }
  }

  best
}

fn compare_shapes(earlier: [Adventure], latest: Adventure) -> Text {
  (at, likeness) = closest(earlier, latest.pulled.shape) else {
    if latest.pulled.size == 0 { return "That's the first time my rope has pulled straight." }
    return "No earlier adventure left this pattern, though it could be an old tangle in disguise."
  }

  name = "adventure {at + 1}"
  match likeness {
    :same if latest.pulled.size == 0 => "My rope pulled straight in {name}, too."
    :same => "I've seen this before! It's the very pattern that {name} left."
    :turned => "It's the pattern that {name} left, only turned over or end for end."
    :mirrored => "It's the mirror image of what {name} left, like my left ear and my right."
    :rejoined => "If I joined its two ends, it would make the same ring as what {name} left."
  }
}

fn is_same_path(a: Meadow, b: Meadow) -> Bool {
  a.rope.size == b.rope.size and a.rope.map(visit => visit.spot) == b.rope.map(visit => visit.spot)
}

// The same path with other choices shows best what over and under are worth.
fn compare_choices(earlier: [Adventure], latest: Adventure) -> Text? {
  at = try earlier.find_last_where(adventure => is_same_path(adventure.meadow, latest.meadow))
  before = earlier[at].meadow.tangle().crossings
  changed = latest.meadow.tangle().crossings.filter(crossing => not before.has(crossing))
  if changed.is_empty() {
    return "I ran this very path in adventure {at + 1}, and made the same choices."
  }

  noun = if changed.size == 1 { "crossing" } else { "crossings" }
  numbers = changed.map(crossing => "{crossing.number}").join(" and ")
  "I ran this very path in adventure {at + 1}, but chose the other way at {noun} {numbers}. That time, it {earlier[at].outcome()}."
}

fn compare_sizes(earlier: [Adventure], latest: Adventure) -> Text {
  if earlier.all(adventure => adventure.pulled.size < latest.pulled.size) {
    return "I've never had so many crossings left."
  }

  "My last adventure {earlier[earlier.size - 1].outcome()}."
}

// What the rabbit says of its latest adventure.
pub fn compare(earlier: [Adventure], latest: Adventure) -> Text {
  if earlier.is_empty() {
    return "\"That was adventure 1. Tell me another, and I'll compare them.\""
  }

  history = compare_choices(earlier, latest) else compare_sizes(earlier, latest)
  "\"That was adventure {earlier.size + 1}. {compare_shapes(earlier, latest)} {history}\""
}

pub fn list(adventures: [Adventure]) -> List<Text> {
  if adventures.is_empty() {
    return ["There are no adventures yet. Each one ends with a pull."]
  }

  var lines = List<Text>()
  for at, adventure in adventures {
    hops = (adventure.meadow.rope.size - 1).with_noun("hop", "hops")
    made = adventure.meadow.tangle().crossings.size.with_noun("crossing", "crossings")
    lines.push(
      "Adventure {at + 1} took {hops}, made {made} and {adventure.outcome()}.{adventure.postscript()}"
    )
  }

  lines
}
