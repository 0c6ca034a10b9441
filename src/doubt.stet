// Orders that the learner may not mean, as in "don't pull yet" or "she pulls up a carrot".
import ./clause { Clause }

fn is_denial(words: [Text], at: Size) -> Bool {
  match words[at..] {
    ["not" | "never" | "cannot" | "dont", ..] | ["instead", "of", ..] | ["rather", "than", ..] =>
      true
    else => words[at].ends_with("n't") or words[at].ends_with("n’t")
  }
}

fn is_article(word: Str) -> Bool { word is "a" | "an" | "the" | "her" | "his" | "its" }

// As in "over her shoulder" or "pulls up a carrot".
fn has_object(words: [Text], at: Size) -> Bool {
  match words[at + 1..] {
    ["up" | "out", next, ..] | [next, ..] => is_article(next)
    [] => false
  }
}

fn names_rope(word: Text) -> Bool {
  word.starts_with("rope") or word.starts_with("strand") or word.starts_with("trail")
}

// The first word that the rabbit would obey, though it's denied or is about something else.
pub fn first_in_doubt(clause: Clause) -> Text? {
  words = clause.words
  var denial = 0
  while denial < words.size and not is_denial(words, denial) { denial += 1 }

  last_rope = words.find_last_where(names_rope)
  doubtful = try clause.orders.first_where(order => {
    is_about_rope = last_rope is some(at) and at > order.at
    order.at > denial or (not order.is_run() and has_object(words, order.at) and not is_about_rope)
  })

  words[doubtful.at]
}
