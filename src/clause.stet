// One clause of a tale, sorted into the orders that it gives and the words that are left spare.
import ./meadow { Heading }
import ./numbers { Number }
import ./tale { Action }

table heading_named(word: Str) -> Heading? {
  "north" or "northward" or "northwards" or "n" or "up" => :north
  "south" or "southward" or "southwards" or "s" or "down" => :south
  "east" or "eastward" or "eastwards" or "e" or "right" => :east
  "west" or "westward" or "westwards" or "w" or "left" => :west
  else => none
}

// These turn up in a story without meaning a heading, as in "right under the rope".
pub fn is_ambiguous(word: Str) -> Bool { word is "up" | "down" | "left" | "right" }

table action_named(word: Str) -> Action? {
  "over" or "o"                               => :choose(:over)
  "under" or "u" or "underneath" or "beneath" => :choose(:under)
  "pull" or "pulls" or "pulled" or "tug" or "tugs" or "tugged" => :pull
  else                                        => none
}

// Words that may come between a heading and its number.
fn is_padding(word: Str) -> Bool {
  word is "hop" | "hops" | "step" | "steps" | "spot" | "spots" | "times" | "more" | "for" | "by"
    | "to" | "the"
}

// An action, and the position in its clause of the word that names it.
pub data Order {
  action: Action,
  at: Size,
  // It's a direction with no number, which is one hop unless it repeats another.
  is_bare: Bool = false,
}

pub fn Order.is_run(self) -> Bool { @action is :run(_, _) }

// A word that gives no order, and no run its length.
pub data Spare {
  at: Size,
  number: Number? = none,
  // It stands as a direction's length, but counts no hops, as in "east 0".
  is_bad_length: Bool = false,
}

pub type Clause {
  pub readonly words: [Text],
  pub readonly orders: List<Order> = [],
  pub readonly spares: List<Spare> = [],
  // Its last word is up, down, left or right, and was passed over.
  pub readonly ends_in_story_heading: Bool = false,
}

type Meaning = heading(Heading) | number(Number) | action(Action) | story

// A word that isn't padding, and its position in the clause.
data Term { at: Size, meaning: Meaning }

fn meaning_of(word: Str) -> Meaning {
  if heading_named(word) is some(heading) { return :heading(heading) }
  if action_named(word) is some(action) { return :action(action) }
  if Number.of(word) is some(number) { :number(number) } else { :story }
}

fn terms_of(words: [Text]) -> List<Term> {
  var terms = List<Term>()
  for at, word in words {
    if not is_padding(word) { terms.push(Term { at, meaning: meaning_of(word) }) }
  }

  terms
}

// As in "up, left 2" or "go down". Up, down, left and right need no number there.
fn is_only_a_route(words: [Text], terms: [Term]) -> Bool {
  terms.all(term => term.meaning is :heading(_) | :number(_) or words[term.at] == "go")
}

// A direction and its length, with the position of each.
data Pair { heading: Heading, heading_at: Size, length: Number, length_at: Size }

// Terms are paired from the left, so a number belongs to the direction before it, or failing that
// to the one after it.
fn pair_at_start(terms: [Term]) -> Pair? {
  [first, second, ..] = terms else return none
  (way, count) = if first.meaning is :heading(_) { (first, second) } else { (second, first) }
  (:heading(heading), :number(length)) = (way.meaning, count.meaning) else return none
  if not length.is_length() { return none }
  Pair { heading, heading_at: way.at, length, length_at: count.at }
}

pub fn Clause.new(words: [Text]) -> Clause {
  terms = terms_of(words)
  is_route = is_only_a_route(words, terms)
  var clause = Clause { words }, rest = terms[..]
  while rest is [term, ..] {
    if pair_at_start(rest) is some(pair) {
      clause.add_pair(pair)
      rest = rest[2..]
    } else {
      clause.add_lone(term, is_route)
      rest = rest[1..]
    }
  }

  clause.drop_story_pulls()
  clause
}

fn Clause.add_pair(edit self, pair: Pair) {
  if pair.length.hops() is some(hops) {
    @orders.push(Order { action: :run(pair.heading, hops), at: pair.heading_at })
  } else {
    @spares.push(Spare { at: pair.length_at, number: pair.length, is_bad_length: true })
  }
}

fn Clause.add_lone(edit self, term: Term, is_route: Bool) {
  at = term.at
  match term.meaning {
    :heading(heading) if is_route or not is_ambiguous(@words[at]) =>
      @orders.push(Order { action: :run(heading, 1), at, is_bare: true })
    :heading(_) => @ends_in_story_heading = @words[at + 1..].all(word => is_padding(word))
    :action(action) => @orders.push(Order { action, at })
    :number(number) => @spares.push(Spare { at, number })
    :story => @spares.push(Spare { at })
  }
}

// In "she pulls the rope east", the rabbit is only dragging it along.
fn Clause.drop_story_pulls(edit self) {
  last_run = @orders.last_where(order => order.is_run())?.at else return
  @orders.retain(order => order.action is not :pull or order.at > last_run)
}

pub fn Clause.actions(self) -> List<Action> {
  without_repeats(@words, @orders).map(order => order.action)
}

// As in "two hops up north" or "up 2 spots to the north".
fn are_one_run(words: [Text], first: Order, second: Order) -> Bool {
  is_ambiguous(words[first.at])
    and not is_ambiguous(words[second.at])
    and heading_named(words[first.at]) == heading_named(words[second.at])
    and (first.is_bare or second.is_bare)
    and words[first.at + 1..second.at].all(word => is_padding(word) or Number.of(word) is not none)
}

// Where two orders name one run, keeps the one that has its length.
fn without_repeats(words: [Text], orders: [Order]) -> List<Order> {
  var kept = List<Order>()
  for order in orders {
    if kept.last() is some(previous) and are_one_run(words, previous, order) {
      if not order.is_bare { kept[kept.size - 1] = order }
    } else {
      kept.push(order)
    }
  }

  kept
}
