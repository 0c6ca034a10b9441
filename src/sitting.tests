// Ways for the tests to play a sitting, and the tales and replies that several of them use.
import random
import ./game { Game }
import ./meadow { Heading, Meadow }
import ./ropes { spelled, wandered, woven }
import ./tangle { Level }

// These runs make three crossings, and the pull leaves them all, as a right-handed overhand.
pub const overhand_runs = "e6 n2 w3 s4 o e2 n3 u e4 o"
pub const overhand_tale = "{overhand_runs}, pull"

// The pull leaves four crossings, and a wiggle frees them all.
pub const slack_tale = "e6 s3 w4 n5 o e8 s4 w4 u n5 o u, pull"

// The pull leaves an overhand with a spare crossing, which a wiggle frees.
pub const loose_tale = "e7 s3 w2 n4 u w4 s3 o e6 o u, pull"

// Each of these leaves the rabbit asking. The last has several strands side by side.
pub const interrupted_tales: List<Text> = [
  "e4 n2 w2 s4",
  "e4 n2 w2 s4 e3",
  "e6 n2 w3 s4 e2 n3 e4, pull, e2",
  "e3 n w2 n e s4 e",
]

pub const question = "The rope lies across the way in the thistles. Over or under?"
pub const early_pull = "The rabbit can't pull until it knows how to cross."

pub fn after(lines: [Str]) -> Game {
  var game = Game.new()
  for line in lines { _ = game.reply(line) }
  game
}

// The whole reply to the last line.
pub fn replied(lines: [Str]) -> Text {
  var game = after(lines[..lines.size - 1])
  game.reply(lines[lines.size - 1]).join("\n")
}

// The same, without its blank lines and any map.
pub fn said(lines: [Str]) -> Text {
  replied(lines)
    .lines()
    .filter(line => not line.is_empty() and not line.starts_with("#"))
    .join("\n")
}

pub fn crossings(game: Game) -> Text { spelled(game.outing.meadow.tangle()) }

pub fn random_line(edit rng: random.Rng, is_asking: Bool) -> Text {
  if is_asking and rng.below(10) > 0 { return Level.all[rng.below(2)].name }

  match rng.below(40) {
    0 => "pull"
    1 => "again"
    2 | 3 => "back {1 + rng.below(4)}"
    4 | 5 => "flip {1 + rng.below(5)}"
    6 => ["adventures", "help", "ideas", "over", "a safe and proven knot"][rng.below(5)]
    else => "{Heading.all[rng.below(4)].name} {1 + rng.below(6)}"
  }
}

pub type Hop = plain(Heading) | across(Level)

pub fn hops_of(meadow: Meadow) -> List<Hop> {
  rope = meadow.rope
  List.filled_by(rope.size - 1, done => {
    visit = rope[done + 1]
    if rope[..=done].any(other => other.spot == visit.spot) {
      :across(visit.level)
    } else {
      :plain(visit.heading)
    }
  })
}

// Most of these wander, and may end partway across several strands. The rest fill the meadow.
pub fn random_rope(seed: u64, edit rng: random.Rng, woven_one_in: Int = 4) -> Meadow {
  if rng.below(woven_one_in) == 0 { woven(seed) } else { wandered(seed) }
}

// The rope as far as its last spot of grass.
pub fn on_grass(take meadow: Meadow) -> Meadow {
  while meadow.is_crossed(meadow.rope.size - 1) { _ = meadow.step_back() }
  meadow
}

// One run of a tale, and the "over" or "under" for each strand that it crosses.
pub data Run { way: Text, hops: Int = 0, choices: List<Text> = [] }

// Cuts a rope into the runs that would lay it, at each turn and at random spots of grass. If it's
// cut at every one, a run's direction needs no length, since one hop goes on to the next grass.
pub fn runs_of(meadow: Meadow, edit rng: random.Rng, cut_one_in: Int = 6) -> List<Run> {
  var runs = List<Run>(), is_crossing = false
  for done, hop in hops_of(meadow) {
    way = meadow.rope[done + 1].heading.name
    if runs.last()?.way != way or (not is_crossing and rng.below(cut_one_in) == 0) {
      runs.push(Run { way })
    }

    edit run = runs[runs.size - 1]
    run.hops += 1
    is_crossing = hop is :across(_)
    if hop is :across(level) { run.choices.push(level.name) }
  }

  runs
}
