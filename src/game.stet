// One sitting: each line that the learner types goes in, and the lines to print come out.
import ./fence { is_fenced_in }
import ./journal { Adventure }
import ./meadow { Meadow }
import ./outing { Outing, is_cut_back }
import ./picture
import ./plan { Plan }
import ./refusal { Refusal, check_tale }
import ./report
import ./tale { Action, Hops, Tale }
import ./wiggle { Wiggle }
import ./words

pub type Game {
  pub readonly outing: Outing = Outing.new(Meadow.new()),
  // The rest of a tale that the rabbit interrupted with a question.
  pub readonly held: List<Action> = [],
  pub readonly adventures: List<Adventure> = [],
  pub readonly is_over: Bool = false,
}
  // A tale goes with its question, so one that was dropped can't come back at the next.
  claim @held.is_empty() or @outing.asking_at() is not none

pub fn Game.new() -> Game { Game {} }

const welcome = """
  WHERE THE RABBIT WENT

  A rope is tied to an old tree, and a rabbit has the other end in its teeth. You tell the tale of where it goes, and whether it goes over or under its rope. Then it runs down its hole and pulls. What will be left?

  Try "east 4, north 2, west 2, south 4", and then "pull". You can also say "help" or "ideas".
  """

const help = """
  Tell the tale in your own words, a little or a lot on each line:
    east 3, north two    hop that way (or just e3 n2)
    over, under          cross the rope, after the run that meets it (or o, u)
    pull                 hold both ends, and pull the rope tight
  These go on a line of their own:
    back, back 3         take back some hops
    forward, redo        put back the hops that the last "back" took
    flip 2               swap over and under at crossing 2
    again, again 3       lay out the last adventure's rope, or the third's
    wiggle, wiggle 3     wiggle what the last pull left, or the third
    new                  start over with a fresh rope
    look                 show the meadow
    adventures           list the adventures so far
    ideas                some paths to try
    quit                 go home
  """

// Paths to try. The choices are left to the learner.
table Idea | riddle: Str | path: Str {
  curl     | "One turn. Does it matter whether you go over or under?" | "east 4, north 2, west 2, south 4, pull"
  pretzel  | "Three crossings. Only two of the eight ways to choose leave a tangle." | "east 6, north 2, west 3, south 4, east 2, north 3, east 4, pull"
  eight    | "Four crossings. Can you make a figure eight? An overhand?" | "east 8, north 2, west 3, south 4, west 2, north 3, east 3, south 3, pull"
  twins    | "Two pretzels. Can you make one twist left and the other right?" | "e4 n2 w3 s3 e2 n2 e3 s1 e4 n2 w3 s3 e2 n2 e2, pull"
}

pub fn Game.opening(self) -> List<Text> {
  var lines = welcome.lines().map(line => "{line}")
  @show(edit lines)
  lines
}

pub fn Game.reply(edit self, line: Str) -> List<Text> {
  var lines = List<Text>()
  @obey(line, edit lines) catch refusal { lines.push(refusal.message()) }
  if @outing.asking_at() is some(spot) and not @is_over {
    lines.push("The rope lies across the way in the {picture.patch_at(spot)}. Over or under?")
  }

  lines
}

// Fails with a Refusal if the line is refused whole.
fn Game.obey(edit self, line: Str, edit lines: List<Text>) {
  claim if fails { identical(self, old self) and lines == old lines }

  match words.read(line) {
    :tale(tale) => @tell(tale, edit lines)
    :back(count) => @go_back(count, edit lines)
    :forward => @go_forward(edit lines)
    :flip(number) => @flip(number, edit lines)
    :again(number) => @lay_again(number else @adventures.size, edit lines)
    :wiggle(number) => @wiggle(number else @adventures.size, edit lines)
    :start_over =>
      @start(Meadow.new(), "The rabbit is back at the tree with a fresh rope.", edit lines)
    :look => @show(edit lines)
    :adventures => lines.append(journal.list(@adventures))
    :ideas => for idea in Idea.all { lines.extend(["{idea.riddle}", "  {idea.path}"]) }
    :help => for row in help.lines() { lines.push(row) }
    :quit => {
      lines.push("The rabbit coils up its rope and goes home.")
      @is_over = true
    }
  }
}

fn Game.show(self, edit lines: List<Text>) {
  lines.push("")
  lines.append(picture.draw(@outing.meadow, @outing.asking_at()))
}

fn Game.start(edit self, take meadow: Meadow, news: Str, edit lines: List<Text>) {
  @outing = Outing.new(meadow)
  @held.clear()
  lines.push(news)
  @show(edit lines)
}

fn Game.flip(edit self, number: Int, edit lines: List<Text>) {
  if not @outing.flip(number, edit lines) { fail Refusal.no_such_crossing(number) }
  @show(edit lines)
}

// The position of the adventure with this number.
fn Game.recall(self, number: Int) -> Size {
  if not (1 <= number <= @adventures.size) { fail Refusal.no_such_adventure }
  number - 1
}

fn Game.lay_again(edit self, number: Int, edit lines: List<Text>) {
  at = @recall(number)
  news = "The rabbit lays its rope just as it lay in adventure {number}."
  @start(@adventures[at].meadow, news, edit lines)
}

fn Game.wiggle(edit self, number: Int, edit lines: List<Text>) {
  // The rope, its question and the held tale stay, and so does each rope that "again" can lay.
  claim identical(self, Game { ..old self, adventures: @adventures })
  claim @adventures.size == (old @adventures).size
  claim every at, adventure in old @adventures { @adventures[at].meadow == adventure.meadow }

  at = @recall(number)
  meadow = @adventures[at].meadow
  left = meadow.tangle().pull().remains
  if left.crossings.is_empty() { fail Refusal.nothing_to_wiggle(number) }

  wiggle = Wiggle.of(left)
  lines.append(report.tell_wiggle(number, meadow, wiggle))
  @adventures[at].remember_wiggle(wiggle.remains)
  if journal.compare_wiggle(@adventures, at) is some(likeness) { lines.extend(["", likeness]) }
}

fn Game.go_back(edit self, count: Hops?, edit lines: List<Text>) {
  spec before = (old @outing).meadow
  claim if count is some(hops) {
    is_cut_back(@outing.meadow, before, max(before.rope.size - hops, 1))
  }

  @held.clear()
  @outing.go_back(count, edit lines)
  @show(edit lines)
}

fn Game.go_forward(edit self, edit lines: List<Text>) {
  claim if (old @outing).before_backs.is_empty() {
    identical(self, old self)
  } else {
    @held.is_empty()
  }

  if not @outing.go_forward(edit lines) { fail Refusal.nothing_to_put_back }

  @held.clear()
  @show(edit lines)
}

// Only here to be proved. A "back" that took no hop doesn't count, so "forward" would pass over it.
pub fn forward_undoes_back(game: Game, count: Hops?) -> Bool {
  claim result

  var played = copy game, lines = List<Text>()
  played.go_back(count, edit lines)
  if played.outing.meadow == game.outing.meadow { return true }

  played.go_forward(edit lines) catch _ { return false }
  played.outing.meadow == game.outing.meadow
    and played.outing.before_backs == game.outing.before_backs
}

fn Game.drop_question(edit self, edit lines: List<Text>) {
  @held.clear()
  @outing.think_again(edit lines)
}

// Answers at the start of a line let an interrupted tale go on. Anything else there means that the
// learner has changed plans.
fn Game.tell(edit self, tale: Tale, edit lines: List<Text>) {
  spec before = (old @outing).meadow
  spec was_asking = (old @outing).asking_at() is not none

  claim fails
    == (tale.doubtful_word is not none
      or tale.doubtful_number is not none
      or (was_asking and match tale.actions {
        [:pull, ..] => true
        [:run(heading, _), ..] => (old @outing).obstacle(heading) is not none
        else => false
      }))

  claim if fails { identical(self, old self) and lines == old lines }

  // During a question, a hop that can't be made from the last grass costs the learner nothing.
  claim if was_asking and tale.actions is [:run(heading, _), ..] {
    every grass: Meadow {
      if is_cut_back(grass, before, before.rope.size) and not grass.can_hop(heading) {
        identical(self, old self)
      }
    }
  }

  check_tale(tale, @outing)
  if tale.actions is not [:choose(_), ..] { @drop_question(edit lines) }
  held = replace(edit @held, [])
  @carry_out(Plan.new(held, tale.actions), edit lines)

  // An empty meadow would only push the story of a pull off the screen.
  if @outing.meadow.rope.size > 1 { @show(edit lines) }
}

// Goes on until the plan is done or can't be, or the rabbit has a question that it doesn't answer.
fn Game.carry_out(edit self, take plan: Plan, edit lines: List<Text>) {
  proved require @held.is_empty()

  loop {
    action: Action = if @outing.asking_at() is none {
      plan.next_action() else return
    } else if plan.next_choice(@outing) is some(level) {
      :choose(level)
    } else {
      @held = plan.rest()
      return
    }

    if not @act(action, edit lines) { break }
  }

  if not plan.rest().is_empty() {
    lines.push("The rest of that tale will have to be told again.")
  }
}

// Returns false if the action couldn't be finished.
fn Game.act(edit self, action: Action, edit lines: List<Text>) -> Bool {
  proved require action is :choose(_) or @outing.asking_at() is none
  proved require @held.is_empty()

  match action {
    :run(heading, hops) => @outing.run(heading, hops, edit lines)
    :choose(level) => @outing.choose(level, edit lines)
    :pull => @pull(edit lines)
  }
}

// Ends the adventure, and starts the next with a fresh rope.
fn Game.pull(edit self, edit lines: List<Text>) -> Bool {
  proved require @outing.asking_at() is none

  meadow = @outing.meadow
  if meadow.rope.size == 1 {
    lines.push("There's nothing to pull yet. Send the rabbit out into the meadow first.")
    return false
  }

  if is_fenced_in(meadow) {
    lines.push(
      "The rabbit is fenced in by its own rope, and can't reach its hole. Lead it out across the rope, or go back."
    )
    return false
  }

  @show(edit lines)
  lines.push("")
  pull = meadow.tangle().pull()
  adventure = Adventure.new(meadow, pull.remains)
  lines.append(report.tell(meadow, pull))
  lines.extend(["", journal.compare(@adventures, adventure)])
  @adventures.push(adventure)
  offer = if pull.remains.crossings.is_empty() { "\"again\"" } else { "\"again\" or \"wiggle\"" }
  lines.extend(["", "Back at the tree, a fresh rope waits. Tell a new tale, or say {offer}."])
  @outing = Outing.new(Meadow.new())
  true
}
