// Reads a line that the learner typed. Words that mean nothing here are the story's own, and are
// passed over.
import unicode
import ./meadow { Heading }
import ./refusal { Refusal }
import ./tale { Action, Hops, Tale }

pub type Request =
  | tale(Tale)
  | back(Hops?)
  | forward
  | flip(Int)
  | again(Int?)
  | wiggle(Int?)
  | start_over
  | look
  | adventures
  | ideas
  | help
  | quit

table heading_named(word: Str) -> Heading? {
  "north" or "northward" or "northwards" or "n" or "up" => :north
  "south" or "southward" or "southwards" or "s" or "down" => :south
  "east" or "eastward" or "eastwards" or "e" or "right" => :east
  "west" or "westward" or "westwards" or "w" or "left" => :west
  else => none
}

// These turn up in a story without meaning a heading, as in "right under the rope".
fn is_ambiguous(word: Str) -> Bool { word is "up" | "down" | "left" | "right" }

table action_named(word: Str) -> Action? {
  "over" or "o"                               => :choose(:over)
  "under" or "u" or "underneath" or "beneath" => :choose(:under)
  "pull" or "pulls" or "pulled" or "tug" or "tugs" or "tugged" => :pull
  else                                        => none
}

const number_words: List<Text> = [
  "one", "two", "three", "four", "five", "six", "seven", "eight", "nine", "ten", "eleven", "twelve",
]

// The rabbit knows that these are numbers, but can't count hops by them.
const hard_number_words: List<Text> = [
  "zero", "twice", "thrice", "couple", "dozen", "thirteen", "fourteen", "fifteen", "sixteen",
  "seventeen", "eighteen", "nineteen", "twenty", "thirty", "forty", "fifty", "sixty", "seventy",
  "eighty", "ninety", "hundred", "thousand", "million",
]

fn is_number_word(word: Str) -> Bool { number_words.has(word) or hard_number_words.has(word) }

fn spells_number(word: Str) -> Bool { word.split('-').all(is_number_word) }

fn is_numeral(char: Char) -> Bool {
  unicode.category(char) is :decimal_number | :letter_number | :other_number
}

// As in "two", "three-hop" or "½". Only "one" can be story, as in "one morning".
fn may_be_length(word: Str) -> Bool {
  word.chars.any(is_numeral)
    or unicode
      .split_where(word, char => not unicode.is_letter(char))
      .any(part => part != "one" and is_number_word(part))
}

// Words that may come between a heading and its number.
fn is_padding(word: Str) -> Bool {
  word is "hop" | "hops" | "step" | "steps" | "spot" | "spots" | "times" | "more" | "for" | "by"
    | "to" | "the"
}

fn has_digit(word: Str) -> Bool { word.bytes.any(byte => byte.is_digit()) }

// Returns none if the word isn't meant as a number.
fn hops_named(word: Str) -> Hops? {
  if has_digit(word) {
    return Hops.of(word.parse_digits(10) else 0) else fail Refusal.bad_number
  }

  if word == "zero" { fail Refusal.bad_number }
  try number_words.find_where(each => each == word) + 1
}

fn ends_sentence(char: Char) -> Bool { char is ';' | '.' | ':' | '!' | '?' | '…' }

fn ends_phrase(char: Char) -> Bool { char is ',' | '—' | '–' }

// A hyphen, a minus or a slash is part of its word, so that "-3" isn't 3 and "w/" isn't west.
fn is_wrapping(char: Char) -> Bool {
  unicode.is_punctuation_or_symbol(char) and char is not '-' | '−' | '/'
}

const letters = ascii_set_where(c => c is 'a'..='z')

// Splits "e3" into two words, and drops the quotes and other marks around a word.
fn words_of(clause: Str) -> List<Text> {
  var words = List<Text>()
  for quoted in unicode.words(clause) {
    word = unicode.trim_where(quoted, is_wrapping)
    if word.is_empty() { continue }

    end = word.skip(0, letters)
    if end < word.size and word[end].is_digit() and end > 0 {
      words.extend([word[..end], word[end..]])
    } else {
      words.push(word)
    }
  }

  words
}

// An action, and the position in its clause of the word that names it.
data Order {
  action: Action,
  at: Size,
  // It's a direction with no number.
  is_bare: Bool = false,
}

// As in "two hops up north" or "up 2 spots to the north".
fn are_one_run(words: [Text], first: Order, second: Order) -> Bool {
  is_ambiguous(words[first.at])
    and not is_ambiguous(words[second.at])
    and heading_named(words[first.at]) == heading_named(words[second.at])
    and (first.is_bare or second.is_bare)
    and words[first.at + 1..second.at].all(
      word => is_padding(word) or has_digit(word) or spells_number(word)
    )
}

// Where two orders name one run, keeps the one that has its length.
fn without_repeats(words: [Text], orders: [Order]) -> List<Order> {
  var kept = List<Order>()
  for order in orders {
    if kept.last() is some(previous) and are_one_run(words, previous, order) {
      if not order.is_bare { kept[kept.size - 1] = order }
    } else {
      kept.push(order)
    }
  }

  kept
}

fn is_denial(words: [Text], at: Size) -> Bool {
  match words[at..] {
    ["not" | "never" | "cannot" | "dont", ..] | ["instead", "of", ..] | ["rather", "than", ..] =>
      true
    else => words[at].ends_with("n't") or words[at].ends_with("n’t")
  }
}

fn is_article(word: Str) -> Bool { word is "a" | "an" | "the" | "her" | "his" | "its" }

// As in "over her shoulder" or "pulls up a carrot".
fn has_object(words: [Text], at: Size) -> Bool {
  match words[at + 1..] {
    ["up" | "out", next, ..] | [next, ..] => is_article(next)
    [] => false
  }
}

fn names_rope(word: Text) -> Bool {
  word.starts_with("rope") or word.starts_with("strand") or word.starts_with("trail")
}

// The first word that the rabbit would obey, though the learner may not mean it as an order.
fn first_in_doubt(words: [Text], orders: [Order]) -> Text? {
  var denial = 0
  while denial < words.size and not is_denial(words, denial) { denial += 1 }

  last_rope = words.find_last_where(names_rope)
  doubtful = try orders.first_where(order => {
    is_about_rope = last_rope is some(at) and at > order.at
    order.at > denial
      or (order.action is not :run(_, _) and has_object(words, order.at) and not is_about_rope)
  })

  words[doubtful.at]
}

type Clause {
  actions: List<Action> = [],
  doubtful_word: Text? = none,
  doubtful_number: Text? = none,
  // It has a direction with no number, which is one hop unless it repeats another.
  has_bare_run: Bool = false,
  // The numbers in words that belong to no direction.
  spare_numbers: List<Text> = [],
  // Its last word is up, down, left or right, and was passed over.
  ends_in_story_heading: Bool = false,
}

// A number belongs to the heading before it, or failing that to the one after it.
fn read_clause(written: [Text]) -> Clause {
  places = List.filled_by(written.size, at => at).filter(at => not is_padding(written[at]))
  words = places.map(at => written[at])
  is_only_directions = words.all(is_direction)
  var clause = Clause {}, orders = List<Order>(), at = 0
  while at < words.size {
    (word, place, next) = (words[at], places[at], words.get(at + 1) else "")
    at += 1
    if heading_named(word) is some(heading) {
      if hops_named(next) is some(hops) {
        orders.push(Order { action: :run(heading, hops), at: place })
        at += 1
      } else if not is_ambiguous(word) or is_only_directions {
        orders.push(Order { action: :run(heading, 1), at: place, is_bare: true })
        clause.has_bare_run = true
      } else {
        clause.ends_in_story_heading = at == words.size
      }
    } else if heading_named(next) is some(heading) and hops_named(word) is some(hops) {
      orders.push(Order { action: :run(heading, hops), at: places[at] })
      at += 1
    } else if has_digit(word) {
      fail Refusal.stray_number
    } else if action_named(word) is some(action) {
      orders.push(Order { action, at: place })
    } else {
      if spells_number(word) { clause.spare_numbers.push(word) }
      if clause.doubtful_number is none and may_be_length(word) { clause.doubtful_number = word }
    }
  }

  if orders.is_empty() and counts_hops(written) { fail Refusal.stray_number }

  if orders.last_where(order => order.action is :run(_, _)) is some(last_run) {
    if not clause.spare_numbers.all(word => number_words.has(word)) { fail Refusal.unclear_number }

    // In "she pulls the rope east", the rabbit is only dragging it along.
    orders.retain(order => order.action is not :pull or order.at > last_run.at)
  }

  clause.actions = without_repeats(written, orders).map(order => order.action)
  clause.doubtful_word = first_in_doubt(written, orders)
  clause
}

fn is_direction(word: Text) -> Bool {
  word is "go" or heading_named(word) is not none or has_digit(word) or spells_number(word)
}

// As in "two hops" or "one more step".
fn counts_hops(written: [Text]) -> Bool {
  words = written.filter(word => word != "more")
  for at in 1..words.size {
    if spells_number(words[at - 1]) and words[at] is "hop" | "hops" | "step" | "steps" {
      return true
    }
  }

  false
}

fn read_sentence(sentence: Str) -> List<Clause> {
  var clauses = List<Clause>()
  for phrase in unicode.split_where(sentence.replace("--", "—"), ends_phrase) {
    for written in words_of(phrase).split_where(word => word is "and" | "then") {
      // In "she looks left and right", the second word is as much story as the first.
      is_story = clauses.last() is some(previous)
        and previous.ends_in_story_heading
        and written.all(word => is_ambiguous(word) or word is "to" | "the")
      if not is_story { clauses.push(read_clause(written)) }
    }
  }

  clauses
}

fn read_tale(line: Str) -> Tale {
  clauses = unicode.split_where(line, ends_sentence).flat_map(read_sentence)

  // In "three leaps due east", one hop would be a wrong guess. In "one day she ran east", it isn't.
  if clauses.any(clause => clause.has_bare_run)
      and clauses.any(clause => clause.spare_numbers.any(word => word != "one")) {
    fail Refusal.unclear_number
  }

  actions = clauses.flat_map(clause => copy clause.actions)
  if actions.is_empty() { fail Refusal.no_action }

  Tale {
    actions,
    doubtful_word: clauses.filter_map(clause => clause.doubtful_word).first(),
    doubtful_number: clauses.filter_map(clause => clause.doubtful_number).first(),
  }
}

// Returns none if the line is anything more than a way of saying "back", and how far.
fn read_back(words: [Text]) -> Request? {
  rest = match words {
    ["back", "up", ..] | ["go", "back", ..] => words[2..]
    ["back" | "undo", ..] => words[1..]
    else => return none
  }

  match rest {
    [] => :back(none)
    [count] | [count, "hop" | "hops"] => :back(try hops_named(count))
    else => none
  }
}

// Fails with a Refusal if the line can't be read.
pub fn read(typed: Str) -> Request {
  line = typed.lower_ascii()
  words = words_of(line)
  if read_back(words) is some(back) { return back }

  match words {
    [] | ["look"] | ["map"] => :look
    ["forward" | "redo"] => :forward
    ["flip", word] if word.to_int() is some(number) => :flip(number)
    ["flip", ..] => fail Refusal.flip_without_number
    ["again"] => :again(none)
    ["again", word] if word.to_int() is some(number) => :again(number)
    ["wiggle"] => :wiggle(none)
    ["wiggle", word] if word.to_int() is some(number) => :wiggle(number)
    ["new"] | ["start", "over"] => :start_over
    ["adventures"] => :adventures
    ["ideas"] => :ideas
    ["help"] => :help
    ["quit"] | ["exit"] => :quit
    else => :tale(read_tale(line))
  }
}
