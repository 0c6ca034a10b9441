// The rabbit's run through the meadow, which pauses whenever it has to ask "over or under?".
import ./meadow { Heading, Meadow, Obstacle, Spot }
import ./picture { patch_at }
import ./tale { Hops }
import ./tangle { Level }

// The rabbit has met its rope, with this much of its run still to go.
data Question { heading: Heading, hops: Hops }

pub type Outing {
  pub readonly meadow: Meadow,
  question: Question? = none,
  // The rope as it lay before each "back" that can still be undone, with the latest last.
  pub readonly before_backs: List<Meadow> = [],
}
  // A question is always about a strand that's right ahead, and can be crossed.
  claim if @question is some(asked) { @meadow.faces_strand(asked.heading) }

  // Each "forward" only adds hops, so it can't undo a flip or bring back another rope.
  claim every i, longer in @before_backs {
    leads_on_to(@meadow, longer) and every j, shorter in @before_backs {
      if i < j { leads_on_to(shorter, longer) }
    }
  }

spec fn leads_on_to(shorter: Meadow, longer: Meadow) -> Bool {
  shorter.rope.size < longer.rope.size
    and every at, visit in shorter.rope { longer.rope[at] == visit }
}

pub fn Outing.new(take meadow: Meadow) -> Outing { Outing { meadow } }

// The spot where the rabbit has to be told over or under, if it's waiting for that.
pub fn Outing.asking_at(self) -> Spot? { @meadow.rabbit().next((try @question).heading) }

const gaits: List<Text> = ["scampers", "bounds", "lollops", "darts", "skips"]

table excuse(obstacle: Obstacle) -> Str {
  :hedge     => "the hedge leaves no room"
  :tree      => "the tree is in the way"
  :own_trail => "the rope would lie along itself"
  :bend      => "the rope bends there, and it can only be crossed where it lies straight"
}

pub fn cant_go_on(heading: Heading, obstacle: Obstacle) -> Text {
  "The rabbit can't go on {heading.name}: {excuse(obstacle)}."
}

// The rope has only grown, and each crossing that it had is as it was.
spec fn is_grown_from(now: Meadow, before: Meadow) -> Bool {
  before.rope.size <= now.rope.size and every at, visit in before.rope {
    now.rope[at].spot == visit.spot and (now.rope[at].level == visit.level or is_alone(before, at))
  }
}

spec fn is_alone(meadow: Meadow, at: Int) -> Bool {
  0 <= at < meadow.rope.size
    and every other, visit in meadow.rope { other == at or visit.spot != meadow.rope[at].spot }
}

// The rope came back to an earlier spot after this many hops.
spec fn is_return(meadow: Meadow, at: Int) -> Bool {
  at < meadow.rope.size
    and any earlier in 0..at { meadow.rope[earlier].spot == meadow.rope[at].spot }
}

// A hop has to be given a level, but that decides neither where the rabbit can go nor how far. On
// grass it means nothing, since the strand that crosses there later sets both levels.
const any_level = Level.under

// Hops until the run is over or a strand is in the way. Returns false if something blocked it.
pub fn Outing.run(edit self, heading: Heading, hops: Hops, edit lines: List<Text>) -> Bool {
  spec before = (old @meadow).rope.size

  proved require @asking_at() is none
  claim is_grown_from(@meadow, old @meadow)
  claim @before_backs == if @meadow.rope.size > before { [] } else { old @before_backs }

  // It never crosses the rope without asking.
  claim every at in before..@meadow.rope.size { not is_return(@meadow, at) }

  // It goes the way that it was sent, and as far, unless it runs out of grass.
  claim every at in before..@meadow.rope.size {
    @meadow.rope[at - 1].spot.next(heading) == @meadow.rope[at].spot
  }

  claim @meadow.rope.size - before == hops
    or (@meadow.rope.size - before < hops and @meadow.ahead(heading) is not :grass)

  var done = 0
  while done < hops and @meadow.ahead(heading) is :grass {
    invariant @meadow.rope.size == before + done and done <= hops

    @before_backs.clear()
    @meadow.hop(heading, any_level) catch _ { panic("there was grass ahead") }
    done += 1
  }

  if done > 0 {
    gait = gaits[@meadow.rope.size % gaits.size]
    lines.push(
      "The rabbit {gait} {done.with_noun("hop", "hops")} {heading.name}, {@scenery(done)}."
    )
  }

  left = Hops.of(hops - done) else return true
  if @meadow.ahead(heading) is :blocked(obstacle) {
    lines.push(cant_go_on(heading, obstacle))
    return false
  }

  @question = Question { heading, hops: left }
  true
}

fn Outing.scenery(self, hops: Size) -> Text {
  before = patch_at(@meadow.rope[@meadow.rope.size - 1 - hops].spot)
  now = patch_at(@meadow.rabbit())
  if now == before { "through the {now}" } else { "into the {now}" }
}

// Answers the rabbit's question, and finishes its run. Returns false if something blocked it.
pub fn Outing.choose(edit self, level: Level, edit lines: List<Text>) -> Bool {
  spec before = (old @meadow).rope.size
  claim is_grown_from(@meadow, old @meadow)
  claim @before_backs == if @meadow.rope.size > before { [] } else { old @before_backs }

  // It passes the spot that it asked about on the level that was chosen, and crosses nowhere else.
  claim if (old self).asking_at() is some(spot) {
    before < @meadow.rope.size
      and @meadow.rope[before].spot == spot
      and @meadow.rope[before].level == level
      and is_return(@meadow, before)
  } else {
    @meadow == old @meadow
  }

  claim every at in before + 1..@meadow.rope.size { not is_return(@meadow, at) }

  Question { heading, hops } = @question.take() else {
    lines.push(
      "There's no rope to go {level.name} just here. Send the rabbit across its trail first."
    )
    return false
  }

  @before_backs.clear()
  @meadow.hop(heading, level) catch _ { panic("there was a strand ahead") }
  verb = match level {
    :over => "leaps OVER"
    :under => "wriggles UNDER"
  }

  number = @meadow.tangle().crossings.size
  lines.push(
    "The rabbit {verb} the rope in the {patch_at(@meadow.rabbit())}. That's crossing {number}."
  )

  // A crossing isn't finished until the rabbit is off the rope, so it always takes one more hop.
  @run(heading, max(hops - 1, 1), edit lines)
}

// How many strands the run has still to cross, counting the one that the rabbit is asking about.
pub fn Outing.crossings_left(self) -> Int {
  var trial = Outing { meadow: @meadow, question: @question }, unheard = List<Text>(), count = 0
  while trial.question is not none {
    _ = trial.choose(any_level, edit unheard)
    count += 1
  }

  count
}

// Drops the question. A rabbit that was partway across several strands goes back to the grass.
pub fn Outing.think_again(edit self, edit lines: List<Text>) {
  claim @asking_at() is none

  if @question.take() is none { return }

  @step_off_rope()
  lines.push("The rabbit thinks better of crossing there.")
}

// The rope is cut back to its last spot of grass among the first `size`.
pub spec fn is_cut_back(now: Meadow, before: Meadow, size: Int) -> Bool {
  now.rope.size <= size <= before.rope.size
    and now.rope == before.rope[..now.rope.size]
    and not is_return(before, now.rope.size - 1)
    and every at in now.rope.size..size { is_return(before, at) }
}

fn Outing.step_off_rope(edit self) {
  proved require @question is none
  claim is_cut_back(@meadow, old @meadow, (old @meadow).rope.size)
  claim terminates

  while @meadow.is_crossed(@meadow.rope.size - 1) {
    decreases @meadow.rope.size

    _ = @meadow.step_back()
  }
}

// What would stop a new run before its first hop, once the rabbit had gone back to the grass.
pub fn Outing.obstacle(self, heading: Heading) -> Obstacle? {
  claim every grass: Meadow {
    if is_cut_back(grass, @meadow, @meadow.rope.size) { (result is none) == grass.can_hop(heading) }
  }

  var trial = Outing.new(@meadow)
  trial.step_off_rope()
  if trial.meadow.ahead(heading) is :blocked(obstacle) { obstacle } else { none }
}

// Drops any question, and retraces the last hops, and as many more as it takes to end on grass.
fn Outing.retrace(edit self, hops: Hops, edit lines: List<Text>) {
  claim is_cut_back(@meadow, old @meadow, max((old @meadow).rope.size - hops, 1))

  @question = none
  before = @meadow.rope.size
  for done in 0..hops {
    invariant @meadow.rope.size == before - done and @meadow.rope.is_prefix_of((old @meadow).rope)

    if not @meadow.step_back() { break }
  }

  @step_off_rope()
  taken = before - @meadow.rope.size
  lines.push(
    if taken == 0 {
      "The rabbit is already at the tree."
    } else {
      "The rabbit backs up {taken.with_noun("hop", "hops")}, gathering in the rope."
    }
  )
}

// While the rabbit is asking, a plain "back" only takes back the question.
pub fn Outing.go_back(edit self, count: Hops?, edit lines: List<Text>) {
  claim @before_backs
    == if @meadow == old @meadow { old @before_backs } else { old @before_backs + [old @meadow] }

  before = @meadow
  if count is none and @question is not none {
    @think_again(edit lines)
  } else {
    @retrace(count else 1, edit lines)
  }

  if @meadow.rope.size < before.rope.size { @before_backs.push(before) }
}

// Undoes the last "back", and drops any question. Returns false if there's none to undo.
pub fn Outing.go_forward(edit self, edit lines: List<Text>) -> Bool {
  claim result == not (old @before_backs).is_empty()
  claim if result {
    @before_backs + [@meadow] == old @before_backs and leads_on_to(old @meadow, @meadow)
  } else {
    identical(self, old self) and lines == old lines
  }

  meadow = @before_backs.pop() else return false
  hops = meadow.rope.size - @meadow.rope.size
  lines.push("The rabbit puts back {hops.with_noun("hop", "hops")}, paying out the rope.")

  // A rabbit that was partway across several strands can't rest there, so it asks about the next.
  // The rest of its run went with the dropped tale, so it will stop at the first grass.
  last = meadow.rope.size - 1
  heading = meadow.rope[last].heading
  is_partway = meadow.is_crossed(last) and meadow.ahead(heading) is :strand
  @question = if is_partway { Question { heading, hops: 1 } } else { none }
  @meadow = meadow
  true
}

// Changes the rabbit's choice at a crossing. Returns false if there's none with that number.
pub fn Outing.flip(edit self, number: Int, edit lines: List<Text>) -> Bool {
  spec crossings = (old @meadow).tangle().crossings
  claim result == (1 <= number <= crossings.size)
  claim if not result { identical(self, old self) and lines == old lines }
  claim @meadow.rope.size == (old @meadow).rope.size

  // Just the two strands of that crossing change their levels.
  claim every at, visit in (old @meadow).rope {
    @meadow.rope[at].spot == visit.spot
      and (@meadow.rope[at].level != visit.level)
        == (result
          and (at == crossings[number - 1].over_at or at == crossings[number - 1].under_at))
  }

  // The hops that "forward" can put back are as they were.
  claim @before_backs.size == (old @before_backs).size
  claim every i, longer in old @before_backs {
    @before_backs[i].rope.size == longer.rope.size
      and every at in @meadow.rope.size..longer.rope.size {
        @before_backs[i].rope[at] == longer.rope[at]
      }
  }

  crossing = @meadow.tangle().crossings.first_where(each => each.number == number) else return false
  choice = @meadow.rope[max(crossing.over_at, crossing.under_at)]
  lines.push(
    "Suppose that the rabbit went {choice.level.opposite.name} at crossing {number} instead."
  )
  @meadow.flip(choice.spot)

  // "forward" undoes a "back", and mustn't undo this too.
  for edit meadow in @before_backs { meadow.flip(choice.spot) }
  true
}
