// Reads a line that the learner typed. Words that mean nothing here are the story's own, and are
// passed over.
import ./meadow { Heading }
import ./tangle { Level }

pub type Hops = Int where it >= 1

pub type Action = run(Heading, Hops) | choose(Level) | pull

pub type Request =
  | tale(List<Action>)
  | back(Hops?)
  | flip(Int)
  | again(Int?)
  | start_over
  | look
  | adventures
  | ideas
  | help
  | quit

pub table Puzzle | message: Str {
  no_action      | "The rabbit twitches an ear. Tell it which way to go, as in \"east 3\", or say \"help\"."
  bad_number     | "The rabbit counts in whole hops, from 1 up to as many as it can imagine."
  stray_number   | "That many hops, but which way? Put the number beside north, south, east or west."
  no_crossing    | "Name one crossing by its number on the map, as in \"flip 2\"."
}

table heading_named(word: Str) -> Heading? {
  "north" or "n" or "up"   => :north
  "south" or "s" or "down" => :south
  "east" or "e" or "right" => :east
  "west" or "w" or "left"  => :west
  else                     => none
}

// These turn up in a story without meaning a heading, as in "right under the rope".
fn is_ambiguous(word: Str) -> Bool { word is "up" | "down" | "left" | "right" }

table action_named(word: Str) -> Action? {
  "over" or "o"                               => :choose(:over)
  "under" or "u" or "underneath" or "beneath" => :choose(:under)
  "pull" or "pulls" or "pulled" or "tug" or "tugs" or "tugged" => :pull
  else                                        => none
}

const number_words: List<Text> = [
  "one", "two", "three", "four", "five", "six", "seven", "eight", "nine", "ten", "eleven", "twelve",
]

// Words that may come between a heading and its number.
fn is_padding(word: Str) -> Bool {
  word is "hop" | "hops" | "step" | "steps" | "spot" | "spots" | "times" | "more" | "for" | "by"
    | "to" | "the"
}

fn has_digit(word: Str) -> Bool { word.bytes.any(byte => byte.is_digit()) }

// Returns none if the word isn't meant as a number.
fn hops_named(word: Str) -> Hops? {
  if has_digit(word) {
    return Hops.of(word.parse_digits(10) else 0) else fail Puzzle.bad_number
  }

  if word == "zero" { fail Puzzle.bad_number }
  try number_words.find_where(each => each == word) + 1
}

const clause_ends = ascii_set(",;.:!?")
const letters = ascii_set_where(c => c is 'a'..='z')

// Splits "e3" into two words, and drops the quotes and brackets around a word.
fn words_of(clause: Str) -> List<Text> {
  var words = List<Text>()
  for quoted in clause.words() {
    word = quoted.trim_chars(ascii_set("\"'()"))
    end = word.skip(0, letters)
    if end < word.size and word[end].is_digit() and end > 0 {
      words.extend([word[..end], word[end..]])
    } else {
      words.push(word)
    }
  }

  words
}

// A number belongs to the heading before it, or failing that to the one after it.
fn read_clause(clause: [Text]) -> List<Action> {
  words = clause.filter(word => not is_padding(word))
  is_only_directions = words.all(is_direction)
  var actions = List<Action>(), at = 0
  while at < words.size {
    (word, next) = (words[at], words.get(at + 1) else "")
    at += 1
    if heading_named(word) is some(heading) {
      if hops_named(next) is some(hops) {
        actions.push(:run(heading, hops))
        at += 1
      } else if not is_ambiguous(word) or is_only_directions {
        actions.push(:run(heading, 1))
      }
    } else if heading_named(next) is some(heading) and hops_named(word) is some(hops) {
      actions.push(:run(heading, hops))
      at += 1
    } else if has_digit(word) {
      fail Puzzle.stray_number
    } else if action_named(word) is some(action) {
      actions.push(action)
    }
  }

  // In "she pulls the rope east", the rabbit is only dragging it along.
  last_run = actions.find_last_where(action => action is :run(_, _)) else return actions
  actions[..last_run].filter(action => action is not :pull) + actions[last_run..]
}

fn is_direction(word: Text) -> Bool {
  word is "go" or heading_named(word) is not none or has_digit(word)
}

fn read_tale(line: Str) -> List<Action> {
  var actions = List<Action>()
  for sentence in line.split_in(clause_ends) {
    for clause in words_of(sentence).split_where(word => word is "and" | "then") {
      actions.append(read_clause(clause))
    }
  }

  if actions.is_empty() { fail Puzzle.no_action }
  actions
}

pub fn read(typed: Str) -> Request {
  line = typed.lower_ascii()
  match words_of(line.trim().trim_chars(clause_ends)) {
    [] | ["look"] | ["map"] => :look
    ["back" | "undo"] => :back(none)
    ["back" | "undo", count] if hops_named(count) is some(hops) => :back(hops)
    ["flip", word] if word.to_int() is some(number) => :flip(number)
    ["flip", ..] => fail Puzzle.no_crossing
    ["again"] => :again(none)
    ["again", word] if word.to_int() is some(number) => :again(number)
    ["new"] => :start_over
    ["adventures"] => :adventures
    ["ideas"] => :ideas
    ["help"] => :help
    ["quit"] | ["exit"] => :quit
    else => :tale(read_tale(line))
  }
}
