// A listener follows random sittings by the narration alone, and has to end up with the same rope.
import random
import ./fence { is_fenced_in }
import ./game { Game }
import ./meadow { Heading }
import ./sitting { Hop, hops_of, random_line }
import ./tangle { Level }
import ./wording { vouches, warning }

fn number_in(word: Str) -> Int { word.trim_suffix(".").to_int() else panic("not a number") }

// Keeps the whole path, and that of each adventure, from the narration alone.
type Follower { path: List<Hop> = [], pulled: List<List<Hop>> = [] }

fn Follower.hear(edit self, line: Str) {
  match line.words().list() {
    ["The", "rabbit", _, count, "hop" | "hops", way, ..] => {
      heading = Heading.from_name(way.trim_suffix(",")) else panic("not a heading")
      @path.grow_by(number_in(count), :plain(heading))
    }
    ["The", "rabbit", _, level, "the", "rope", "in", "the", _, "That's", "crossing", number] => {
      @path.push(:across(Level.from_name(level.lower_ascii()) else panic("not a level")))
      expect @path.count(hop => hop is :across(_)) == number_in(number)
    }
    ["Suppose", _, _, _, _, level, _, _, number, _] => {
      crossings = List.filled_by(@path.size, at => at).filter(at => @path[at] is :across(_))
      @path[crossings[number_in(number) - 1]] =
        :across(Level.from_name(level) else panic("not a level"))
    }
    ["The", "rabbit", "backs", "up", count, ..] => @path.truncate(@path.size - number_in(count))
    ["The", "rabbit", "thinks", "better", ..] => while @path.last() is some(:across(_)) {
      _ = @path.pop()
    }
    ["The", "rabbit", "lays", _, _, _, _, _, _, _, "adventure", number] =>
      @path = @pulled[number_in(number) - 1]
    ["The", "rabbit", "is", "back", "at", ..] => @path.clear()
    ["With", count, ..] => {
      expect @path.count(hop => hop is :across(_)) == number_in(count)
      @pulled.push(replace(edit @path, []))
    }
    else => {}
  }
}

// The path without its last hops, and without any more that would leave it on the rope.
fn taken_back(path: [Hop], hops: Int) -> List<Hop> {
  var rest = copy path[..max(path.size - hops, 0)]
  while rest.last() is some(:across(_)) { _ = rest.pop() }
  rest
}

test "in any sitting, the rope agrees with the story, and nothing is vouched for" (seed: u64) {
  var rng = random.new(seed), game = Game.new(), follower = Follower {}
  for _ in 0..300 {
    typed = random_line(edit rng, game.outing.asking_at() is not none)
    story = game.reply(typed)
    for line in story {
      follower.hear(line)
      expect not vouches(line)
    }

    meadow = game.outing.meadow
    expect follower.path == hops_of(meadow)
    if typed == "again" and follower.pulled.last() is some(path) { expect follower.path == path }
    expect story.has(warning) == story.any(line => line.contains("crossings are left"))
    expect game.outing.asking_at() is not none or not meadow.is_crossed(meadow.rope.size - 1)
  }
}

test "in any sitting, the rabbit does as it's told, and tells where it went" (seed: u64) {
  var rng = random.new(seed), game = Game.new(), follower = Follower {}
  for _ in 0..300 {
    (before, was_asking) = (game.outing.meadow, game.outing.asking_at() is not none)
    typed: Text = match rng.below(60) {
      0 => "new"
      1 | 2 => "again {1 + rng.below(3)}"
      3..=9 if was_asking => ["back", "back 1", "back 2"][rng.below(3)]
      3 => "back"
      else => random_line(edit rng, was_asking)
    }

    adventures = follower.pulled.size
    story = game.reply(typed)
    for line in story { follower.hear(line) }
    expect follower.path == hops_of(game.outing.meadow)

    (start, path) = (hops_of(before), follower.path)
    is_asking = story.last() is some(line) and line.ends_with("Over or under?")
    expect is_asking == (game.outing.asking_at() is not none)
    match typed.words().list() {
      [word] if Level.from_name(word) is some(level) => expect if was_asking {
        path[..=start.size] == start + [:across(level)]
      } else {
        path == start
      }
      [word, count] if not was_asking and Heading.from_name(word) is some(heading) => {
        is_cut_short = is_asking or story.any(line => line.contains("can't go on"))
        expect path == start + List.filled(path.size - start.size, Hop.plain(heading))
        expect path.size - start.size <= number_in(count)
        expect (path.size - start.size < number_in(count)) == is_cut_short
      }
      ["back", count] => expect path == taken_back(start, number_in(count)) and not is_asking
      ["back"] => expect path == taken_back(start, if was_asking { 0 } else { 1 }) and not is_asking
      ["again", count] if number_in(count) <= adventures =>
        expect path == follower.pulled[number_in(count) - 1]
      ["pull"] if not was_asking =>
        expect (follower.pulled.size > adventures) == not (start.is_empty() or is_fenced_in(before))
      else => {}
    }
  }
}
