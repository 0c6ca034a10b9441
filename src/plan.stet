// What's left to do of a line, and whose choice comes next when the rabbit asks.
import ./outing { Outing }
import ./tale { Action }
import ./tangle { Level }

pub type Plan {
  // The rest of a tale from an earlier line, which is carried out first.
  held: Queue,
  // The choices at the start of the line. They follow no run, so any crossing may get them.
  answers: Queue,
  // The line from its first run or pull.
  told: Queue,
}

pub fn Plan.new(held: [Action], line: [Action]) -> Plan {
  answers = leading_choices(line)
  Plan { held: Queue(held), answers: Queue(line[..answers]), told: Queue(line[answers..]) }
}

// The choices that follow a run belong to it, and answers only fill the crossings that those leave
// spare. Where a run takes both, whichever were typed first come first. Returns none if the learner
// has yet to choose.
pub fn Plan.next_choice(edit self, outing: Outing) -> Level? {
  // A held run's own choices were typed before the answers.
  if not @held.is_empty() { return @held.pop_choice() else @answers.pop_choice() }

  // Any other run's were typed after them.
  if not @answers.is_empty() and has_spare_crossing(outing, leading_choices(@told.actions)) {
    return @answers.pop_choice()
  }

  @told.pop_choice()
}

// A rabbit that's asking has at least one crossing left, which saves trying the run to count them.
fn has_spare_crossing(outing: Outing, own_choices: Size) -> Bool {
  own_choices == 0 or outing.crossings_left() > own_choices
}

fn leading_choices(actions: [Action]) -> Size {
  actions.find_where(action => action is not :choose(_)) else actions.size
}

// What comes next while the rabbit isn't asking. An answer that no crossing took comes last, where
// the rabbit will say that there's no rope for it.
pub fn Plan.next_action(edit self) -> Action? { @held.pop() else @told.pop() else @answers.pop() }

// The actions that haven't been reached, without any answers.
pub fn Plan.rest(self) -> List<Action> { @held.actions + @told.actions }

type Queue { actions: [Action] }

fn Queue.new(actions: [Action]) -> Queue { Queue { actions } }

fn Queue.is_empty(self) -> Bool { @actions.is_empty() }

fn Queue.pop(edit self) -> Action? {
  action: Action = try @actions.first()
  @actions = @actions[1..]
  action
}

// Returns none if the next action is anything but a choice.
fn Queue.pop_choice(edit self) -> Level? {
  [:choose(level), ..] = @actions else return none
  _ = @pop()
  level
}
