// Numbers in a tale. Each has to be a run's length, and `Clause.new` pairs those with their
// directions. The rules here judge the rest, of which only "one" may be passed over as story.
import unicode
import ./clause { Clause, Spare }
import ./refusal { Refusal }
import ./tale { Hops }

table easy_number(word: Str) -> Hops? {
  "one"    => 1
  "two"    => 2
  "three"  => 3
  "four"   => 4
  "five"   => 5
  "six"    => 6
  "seven"  => 7
  "eight"  => 8
  "nine"   => 9
  "ten"    => 10
  "eleven" => 11
  "twelve" => 12
  else     => none
}

// The rabbit knows that these are numbers, but can't count hops by them.
fn is_hard_number(word: Str) -> Bool {
  word is "zero" | "twice" | "thrice" | "couple" | "dozen" | "thirteen" | "fourteen" | "fifteen"
    | "sixteen" | "seventeen" | "eighteen" | "nineteen" | "twenty" | "thirty" | "forty" | "fifty"
    | "sixty" | "seventy" | "eighty" | "ninety" | "hundred" | "thousand" | "million"
}

fn is_number_word(word: Str) -> Bool { easy_number(word) is not none or is_hard_number(word) }

// A word that's a number, by how it's written.
pub type Number =
  | digits(Hops)     // "3"
  | bad_digits       // "0", "-3" or "3x"
  | easy_word(Hops)  // "three"
  | zero             // "zero"
  | hard_word        // "twice" or "twenty-one"

pub fn Number.of(word: Str) -> Number? {
  if word.bytes.any(byte => byte.is_digit()) {
    count = word.parse_digits(10) else return :bad_digits
    return if Hops.of(count) is some(hops) { :digits(hops) } else { :bad_digits }
  }

  if easy_number(word) is some(hops) { return :easy_word(hops) }
  if word == "zero" { return :zero }
  if word.split('-').all(is_number_word) { :hard_word } else { none }
}

// Beside a direction or after "back", it's taken as the length, even if it's a bad one.
pub fn Number.is_length(self) -> Bool { self is not :hard_word }

pub fn Number.hops(self) -> Hops? {
  if self is :digits(hops) | :easy_word(hops) { hops } else { none }
}

// Each clause is checked as it's read, so the first with a fault decides the refusal.
pub fn check_clause(clause: Clause) {
  for spare in clause.spares {
    if spare.is_bad_length { fail Refusal.bad_number }
    if is_stray_digits(spare) { fail Refusal.stray_number }
  }

  if counts_hops_with_no_way(clause) { fail Refusal.stray_number }
  if has_hard_length(clause) { fail Refusal.unclear_number }
}

// As in "nrth 3".
fn is_stray_digits(spare: Spare) -> Bool { spare.number is some(:digits(_) | :bad_digits) }

// As in "east 3, then two more hops".
fn counts_hops_with_no_way(clause: Clause) -> Bool {
  clause.orders.is_empty() and clause.spares.any(spare => {
    spare.number is not none
      and clause.words[spare.at + 1..].first_where(word => word != "more")
        is some("hop" | "hops" | "step" | "steps")
  })
}

// As in "east twenty".
fn has_hard_length(clause: Clause) -> Bool {
  clause.orders.any(order => order.is_run())
    and clause.spares.any(spare => spare.number is some(:zero | :hard_word))
}

// What the one rule that looks across clauses needs to know of those so far.
pub type Tally { has_bare_run: Bool = false, has_spare_number: Bool = false }

pub fn Tally.new() -> Tally { Tally {} }

pub fn Tally.add(edit self, clause: Clause) {
  if clause.orders.any(order => order.is_bare) { @has_bare_run = true }
  if clause.spares.any(spare => spare.number is some(number) and number != :easy_word(1)) {
    @has_spare_number = true
  }
}

// In "three leaps due east", one hop would be a wrong guess. In "one day she ran east", it isn't.
pub fn Tally.check_no_length_is_lost(self) {
  if @has_bare_run and @has_spare_number { fail Refusal.unclear_number }
}

// The first spare word with any number in it but "one", as in "two foxes", "three-hop" or "½".
pub fn first_in_doubt(clause: Clause) -> Text? {
  doubtful = try clause.spares.first_where(spare => holds_number(clause.words[spare.at]))
  clause.words[doubtful.at]
}

fn holds_number(word: Str) -> Bool {
  word.chars.any(is_numeral)
    or unicode
      .split_where(word, char => not unicode.is_letter(char))
      .any(part => part != "one" and is_number_word(part))
}

fn is_numeral(char: Char) -> Bool {
  unicode.category(char) is :decimal_number | :letter_number | :other_number
}
