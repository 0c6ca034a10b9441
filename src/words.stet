// Reads a line that the learner typed. Words that mean nothing here are the story's own, and are
// passed over.
import unicode
import ./clause { Clause, is_ambiguous }
import ./doubt
import ./numbers { Number, Tally }
import ./refusal { Refusal }
import ./tale { Hops, Tale }

pub type Request =
  | tale(Tale)
  | back(Hops?)
  | forward
  | flip(Int)
  | again(Int?)
  | wiggle(Int?)
  | start_over
  | look
  | adventures
  | ideas
  | help
  | quit

fn ends_sentence(char: Char) -> Bool { char is ';' | '.' | ':' | '!' | '?' | '…' }

fn ends_phrase(char: Char) -> Bool { char is ',' | '—' | '–' }

// A hyphen, a minus or a slash is part of its word, so that "-3" isn't 3 and "w/" isn't west.
fn is_wrapping(char: Char) -> Bool {
  unicode.is_punctuation_or_symbol(char) and char is not '-' | '−' | '/'
}

const letters = ascii_set_where(c => c is 'a'..='z')

// Splits "e3" into two words, and drops the quotes and other marks around a word. It stops once it
// has enough.
fn words_of(text: Str, enough: Int = Int.max_value()) -> List<Text> {
  var words = List<Text>()
  for quoted in unicode.words(text) {
    if words.size >= enough { break }

    word = unicode.trim_where(quoted, is_wrapping)
    if word.is_empty() { continue }

    end = word.skip(0, letters)
    if end < word.size and word[end].is_digit() and end > 0 {
      words.extend([word[..end], word[end..]])
    } else {
      words.push(word)
    }
  }

  words
}

fn for_each_clause<E>(sentence: Str, handle: fn(Clause) fails E) {
  var is_after_story_heading = false
  for phrase in unicode.split_where(sentence.replace("--", "—"), ends_phrase) {
    for words in words_of(phrase).split_where(word => word is "and" | "then") {
      // In "she looks left and right", the second word is as much story as the first.
      if is_after_story_heading and words.all(word => is_ambiguous(word) or word is "to" | "the") {
        continue
      }

      clause = Clause.new(words)
      is_after_story_heading = clause.ends_in_story_heading
      handle(clause)
    }
  }
}

fn read_tale(line: Str) -> Tale {
  var tale = Tale {}, tally = Tally.new()
  for sentence in unicode.split_where(line, ends_sentence) {
    for_each_clause(sentence, clause => {
      numbers.check_clause(clause)
      tally.add(clause)
      tale.actions.append(clause.actions())
      if tale.doubtful_word is none { tale.doubtful_word = doubt.first_in_doubt(clause) }
      if tale.doubtful_number is none { tale.doubtful_number = numbers.first_in_doubt(clause) }
    })
  }

  tally.check_no_length_is_lost()
  if tale.actions.is_empty() { fail Refusal.no_action }
  tale
}

// Returns none if the line is anything more than a way of saying "back", and how far.
fn read_back(words: [Text]) -> Request? {
  rest = match words {
    ["back", "up", ..] | ["go", "back", ..] => words[2..]
    ["back" | "undo", ..] => words[1..]
    else => return none
  }

  match rest {
    [] => :back(none)
    [count] | [count, "hop" | "hops"] if Number.of(count) is some(number) and number.is_length() =>
      :back(number.hops() else fail Refusal.bad_number)
    else => none
  }
}

// The most words that a command has, as in "go back three hops".
const longest_command = 4

// Fails with a Refusal if the line can't be read.
pub fn read(typed: Str) -> Request {
  line = typed.lower_ascii()
  words = words_of(line, enough: longest_command + 1)
  if read_back(words) is some(back) { return back }

  match words {
    [] | ["look"] | ["map"] => :look
    ["forward" | "redo"] => :forward
    ["flip", word] if word.to_int() is some(number) => :flip(number)
    ["flip", ..] => fail Refusal.flip_without_number
    ["again"] => :again(none)
    ["again", word] if word.to_int() is some(number) => :again(number)
    ["wiggle"] => :wiggle(none)
    ["wiggle", word] if word.to_int() is some(number) => :wiggle(number)
    ["new"] | ["start", "over"] => :start_over
    ["adventures"] => :adventures
    ["ideas"] => :ideas
    ["help"] => :help
    ["quit"] | ["exit"] => :quit
    else => :tale(read_tale(line))
  }
}
