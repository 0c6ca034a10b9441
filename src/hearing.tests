// Ways for the tests to see how a line is read, by a rabbit that has a fresh rope.
import ./meadow { Meadow }
import ./outing { Outing }
import ./refusal { check_tale }
import ./words { read }

// Spells a tale's actions, such as "east 3, over".
pub fn actions(line: Str) -> Text {
  :tale(tale) = read(line) else return "not a tale"
  check_tale(tale, Outing.new(Meadow.new()))

  tale.actions
    .map(action => match action {
      :run(heading, hops) => "{heading.name} {hops}"
      :choose(level) => "{level.name}"
      :pull => "pull"
    })
    .join(", ")
}

// The tale's actions, or the reason that it's refused.
pub fn heard(line: Str) -> Text {
  actions(line) catch refusal { refusal.message() }
}
