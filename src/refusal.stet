// Why a line is refused whole. Such a line changes nothing, and its only reply is the reason.
//
// A tale that stops partway, at a hedge or at a pull that can't be made, isn't refused. It keeps
// what it has done.
import printf
import ./meadow { Heading, Obstacle }
import ./outing { Outing, cant_go_on }
import ./tale { Tale }

// These are in the order that they're tried, and a line gets the first that applies.
pub type Refusal =
  // The line can't be read, so `words.read` fails. The three about numbers are tried clause by
  // clause, so one in an earlier clause wins.
  | flip_without_number
  | bad_number
  | stray_number
  | unclear_number
  | no_action

  // It's a tale that mustn't be obeyed, so `check_tale` fails.
  | doubtful_word(Text)
  | early_pull
  | doubtful_number(Text)
  | blocked(Heading, Obstacle)

  // It's a command with nothing to work on, so the Game's method for that command fails.
  | nothing_to_put_back
  | no_such_crossing(Int)
  | no_such_adventure
  | nothing_to_wiggle(Int)

pub fn check_tale(tale: Tale, outing: Outing) {
  is_asking = outing.asking_at() is not none
  if tale.doubtful_word is some(word) { fail Refusal.doubtful_word(word) }
  if is_asking and tale.actions is [:pull, ..] { fail Refusal.early_pull }
  if tale.doubtful_number is some(word) { fail Refusal.doubtful_number(word) }

  // This comes after the doubts, since the direction may have been misread.
  if is_asking
      and tale.actions is [:run(heading, _), ..]
      and outing.obstacle(heading) is some(obstacle) {
    fail Refusal.blocked(heading, obstacle)
  }
}

pub fn Refusal.message(self) -> Text {
  match self {
    :flip_without_number => "Name one crossing by its number on the map, as in \"flip 2\"."
    :bad_number => "The rabbit counts in whole hops, from 1 up to as many as it can imagine."
    :stray_number =>
      "That many hops, but which way? Put the number beside north, south, east or west."
    :unclear_number => "The rabbit isn't sure how far to go. Put a number in digits beside each direction, as in \"east 3\"."
    :no_action =>
      "The rabbit twitches an ear. Tell it which way to go, as in \"east 3\", or say \"help\"."
    :doubtful_word(word) | :doubtful_number(word) => {
      shown = printf.replace_control_chars(word)
      "The rabbit isn't sure that you mean \"{shown}\". Say it more plainly."
    }
    :early_pull => "The rabbit can't pull until it knows how to cross."
    :blocked(heading, obstacle) => cant_go_on(heading, obstacle)
    :nothing_to_put_back => "There are no hops to put back. \"forward\" only undoes a \"back\"."
    :no_such_crossing(number) => "This rope has no crossing {number}."
    :no_such_adventure => "The rabbit remembers no such adventure. Say \"adventures\" for the list."
    :nothing_to_wiggle(number) =>
      "Adventure {number} pulled straight, so there's nothing to wiggle."
  }
}
