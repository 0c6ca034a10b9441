// The adventures so far, and how a new one compares with them.
import ./fence { has_both_ends_outside }
import ./meadow { Meadow }
import ./shape { Likeness, Shape }
import ./tangle { Tangle }
import ./wiggle { Wiggle }

// What a pull or a wiggle left, and how many crossings that has.
data Leftover { shape: Shape, size: Size }

fn Leftover.of(remains: Tangle) -> Leftover {
  claim result.shape == Shape.of(remains) and result.size == remains.crossings.size

  Leftover { shape: Shape.of(remains), size: remains.crossings.size }
}

// The rope as it lay before the pull, what the pull left, and what any wiggle left of that.
pub type Adventure { pub readonly meadow: Meadow, pulled: Leftover, wiggled: Leftover? = none }
  // Shapes can only be compared if no end is caught inside them.
  claim has_both_ends_outside(@meadow)

pub fn Adventure.new(take meadow: Meadow, remains: Tangle) -> Adventure {
  proved require has_both_ends_outside(meadow), remains == meadow.tangle().pull().remains
  claim result.meadow == old meadow
  claim result.pulled == Leftover.of(remains) and result.wiggled is none

  Adventure { meadow, pulled: Leftover.of(remains) }
}

pub fn Adventure.remember_wiggle(edit self, remains: Tangle) {
  proved require remains == Wiggle.of(@meadow.tangle().pull().remains).remains
  claim @wiggled == Leftover.of(remains)
  claim @meadow == old @meadow and @pulled == old @pulled

  @wiggled = Leftover.of(remains)
}

fn Adventure.outcome(self) -> Text {
  if @pulled.size == 0 { "pulled straight" } else { "left {@pulled.size} crossings" }
}

// Empty unless a wiggle freed a crossing.
fn Adventure.postscript(self) -> Text {
  wiggled = @wiggled else return ""
  if wiggled.size == @pulled.size { return "" }
  if wiggled.size == 0 { " It wiggled free." } else { " It wiggled down to {wiggled.size}." }
}

// The two things that an adventure can have left. The first wins a tie.
table Stage | suffix: Str {
  pull      | ""
  wiggle    | "'s wiggle"
}

fn Adventure.likeness(self, stage: Stage, shape: Shape) -> Likeness? {
  claim if stage is :pull { result == shape.likeness(@pulled.shape) }
  claim if stage is :wiggle {
    if @wiggled is some(wiggled) { result == shape.likeness(wiggled.shape) } else { result is none }
  }

  match stage {
    :pull => shape.likeness(@pulled.shape)
    :wiggle => if @wiggled is some(wiggled) { shape.likeness(wiggled.shape) } else { none }
  }
}

// A shape is like what the adventure at this position left at this stage.
data Resemblance { at: Size, stage: Stage, likeness: Likeness }

// The most alike wins, then the lowest number, then the pull before the wiggle.
spec fn holds_off(best: Resemblance, at: Int, stage: Stage, likeness: Likeness) -> Bool {
  if best.likeness != likeness { return Int(best.likeness) < Int(likeness) }
  if best.at != at { return best.at < at }
  best.stage is :pull or stage is :wiggle
}

// The adventure at this position is no closer at this stage than `best` is.
spec fn is_no_closer(
  best: Resemblance?,
  adventure: Adventure,
  at: Int,
  stage: Stage,
  shape: Shape,
) -> Bool {
  rival = adventure.likeness(stage, shape) else return true
  best is some(known) and holds_off(known, at, stage, rival)
}

// The first that's as alike as any. `own` is the position of the shape's own adventure.
fn closest(adventures: [Adventure], shape: Shape, own: Size) -> Resemblance? {
  claim if result is some(best) {
    best.at < adventures.size
      and best.at != own
      and adventures[best.at].likeness(best.stage, shape) == best.likeness
  }

  claim every at, adventure in adventures {
    at == own or every stage in Stage.all { is_no_closer(result, adventure, at, stage, shape) }
  }

  var best: Resemblance? = none
  for at, adventure in adventures {
    invariant every done, other in adventures[..at] {
      done == own or every stage in Stage.all { is_no_closer(best, other, done, stage, shape) }
    }

    if at == own { continue }
    for turn, stage in Stage.all {
      invariant if best is some(known) {
        (known.at < at or (known.at == at and Int(known.stage) < turn))
          and known.likeness is not :same
      }

      invariant every done, other in adventures[..at] {
        done == own or every each in Stage.all { is_no_closer(best, other, done, each, shape) }
      }

      invariant every tried in Stage.all[..turn] { is_no_closer(best, adventure, at, tried, shape) }

      likeness = adventure.likeness(stage, shape) else continue
      found = Resemblance { at, stage, likeness }
      if likeness is :same { return found }
      if best is not some(known) or Int(likeness) < Int(known.likeness) { best = found }
    }
  }

  best
}

fn tell_likeness(adventures: [Adventure], left: Leftover, own: Size) -> Text? {
  best = try closest(adventures, left.shape, own)
  name = "adventure {best.at + 1}{best.stage.suffix}"
  match best.likeness {
    :same if left.size == 0 => "My rope pulled straight in {name}, too."
    :same => "I've seen this before! It's the very pattern that {name} left."
    :turned => "It's the pattern that {name} left, only turned over or end for end."
    :mirrored => "It's the mirror image of what {name} left, like my left ear and my right."
    :rejoined => "If I joined its two ends, it would make the same ring as what {name} left."
  }
}

fn compare_shapes(earlier: [Adventure], latest: Adventure) -> Text {
  if tell_likeness(earlier, latest.pulled, earlier.size) is some(sentence) { return sentence }
  if latest.pulled.size == 0 { return "That's the first time my rope has pulled straight." }
  "No earlier adventure left this pattern, though it could be an old tangle in disguise."
}

fn is_same_path(a: Meadow, b: Meadow) -> Bool {
  a.rope.size == b.rope.size and a.rope.map(visit => visit.spot) == b.rope.map(visit => visit.spot)
}

// The same path with other choices shows best what over and under are worth.
fn compare_choices(earlier: [Adventure], latest: Adventure) -> Text? {
  at = try earlier.find_last_where(adventure => is_same_path(adventure.meadow, latest.meadow))
  before = earlier[at].meadow.tangle().crossings
  changed = latest.meadow.tangle().crossings.filter(crossing => not before.has(crossing))
  if changed.is_empty() {
    return "I ran this very path in adventure {at + 1}, and made the same choices."
  }

  noun = if changed.size == 1 { "crossing" } else { "crossings" }
  numbers = changed.map(crossing => "{crossing.number}").join(" and ")
  "I ran this very path in adventure {at + 1}, but chose the other way at {noun} {numbers}. That time, it {earlier[at].outcome()}."
}

fn compare_sizes(earlier: [Adventure], latest: Adventure) -> Text {
  if earlier.all(adventure => adventure.pulled.size < latest.pulled.size) {
    return "I've never had so many crossings left."
  }

  "My last adventure {earlier[earlier.size - 1].outcome()}."
}

// What the rabbit says of its latest adventure.
pub fn compare(earlier: [Adventure], latest: Adventure) -> Text {
  if earlier.is_empty() {
    return "\"That was adventure 1. Tell me another, and I'll compare them.\""
  }

  history = compare_choices(earlier, latest) else compare_sizes(earlier, latest)
  "\"That was adventure {earlier.size + 1}. {compare_shapes(earlier, latest)} {history}\""
}

// What the rabbit says of the wiggle of the adventure at this position, if any other is alike.
pub fn compare_wiggle(adventures: [Adventure], at: Size) -> Text? {
  "\"{try tell_likeness(adventures, try adventures[at].wiggled, at)}\""
}

pub fn list(adventures: [Adventure]) -> List<Text> {
  if adventures.is_empty() {
    return ["There are no adventures yet. Each one ends with a pull."]
  }

  var lines = List<Text>()
  for at, adventure in adventures {
    hops = (adventure.meadow.rope.size - 1).with_noun("hop", "hops")
    made = adventure.meadow.tangle().crossings.size.with_noun("crossing", "crossings")
    lines.push(
      "Adventure {at + 1} took {hops}, made {made} and {adventure.outcome()}.{adventure.postscript()}"
    )
  }

  lines
}
