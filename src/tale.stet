// What a line tells the rabbit to do, once its words have been read.
import ./meadow { Heading }
import ./tangle { Level }

pub type Hops = Int where it >= 1

pub type Action = run(Heading, Hops) | choose(Level) | pull

// A tale with anything in doubt mustn't be obeyed. refusal.stet decides which reason to give.
pub data Tale {
  actions: List<Action> = [],
  // The first word that the rabbit would obey, though the learner may not mean it as an order.
  doubtful_word: Text? = none,
  // The first number that may have been meant as a length, but gives no run one.
  doubtful_number: Text? = none,
}
