// The rules that every change to the State has to keep. They don't call the State's own methods,
// so that a slip there can't be in a rule too.
import ./command { Command, CommandId, Stage }
import ./people { Name }
import ./state { Session, State }

// ## The record

pub fn log_is_fixed(before: State, after: State) -> Bool {
  after.log.all_old_rows(before.log, _ => false)
}

pub fn commands_move_forward(before: State, after: State) -> Bool {
  after.commands.all_changes(before.commands, (_, was, now) => moves_forward(was, now))
}

// The steps that a command can take in one change. So the record never calls one rejected or
// discarded once it has been cleared, or done or lost unless it was sent.
table is_next_stage(earlier: Stage, later: Stage) -> Bool {
  :queued  | :held or :cleared or :discarded(_) => true
  :held    | :cleared or :rejected(_, _)        => true
  :cleared | :sent                              => true
  :sent    | :done(_) or :lost                  => true
  _        | _                                  => false
}

fn moves_forward(was: Command?, now: Command?) -> Bool {
  later = now else return false

  // A command that arrives at an empty queue is scored in the same change.
  earlier = was else return later.stage is :queued | :held | :cleared and later.approval is none
  later.author == earlier.author
    and later.text == earlier.text
    and later.first_event == earlier.first_event
    and (later.stage == earlier.stage or is_next_stage(earlier.stage, later.stage))
    and (later.verdict == earlier.verdict
      or (earlier.stage is :queued and later.stage is :held | :cleared))
    and (later.approval == earlier.approval or (earlier.stage is :held and later.stage is :cleared))
}

// ## Totals

pub fn only_sign_offs_lower_totals(before: State, after: State) -> Bool {
  after.sessions.all_changes(
    before.sessions,
    (engineer, was, now) => keeps_totals(was, now) or is_sign_off(before, after, engineer),
  )
}

fn keeps_totals(was: Session?, now: Session?) -> Bool {
  earlier = was else return true
  later = now else return false
  later.total.points >= earlier.total.points and later.total.amount >= earlier.total.amount
}

fn is_sign_off(before: State, after: State, engineer: Name) -> Bool {
  after.next_event > before.next_event
    and after.log.get(before.next_event)?.event is some(:signed_off(signed, reviewer, _))
    and signed == engineer
    and reviewer != engineer
}

// ## Order

// Only the front command is under way. All before it have ended, and all behind it are untouched.
pub spec fn is_in_order(state: State) -> Bool {
  1 <= state.front <= state.next_id and every id: CommandId {
    match state.commands.row(id) {
      none => id < 1 or id >= state.next_id
      some(command) => 1 <= id < state.next_id and fits_place(command.stage, id, state.front)
    }
  }
}

pub spec fn fits_place(stage: Stage, id: CommandId, front: CommandId) -> Bool {
  match stage {
    :queued => id > front
    :held | :cleared | :sent => id == front
    :done(_) | :lost | :rejected(_, _) | :discarded(_) => id < front
  }
}

pub proof fn a_new_relay_is_in_order() { claim is_in_order(State.new()) }

// Once a command has been sent, every earlier one has ended. As a command only moves forward, none
// of those can be sent after it.
pub proof fn nothing_is_overtaken(state: State, earlier: CommandId, later: CommandId) {
  require is_in_order(state), 1 <= earlier < later
  require state.commands.row(later)?.stage is some(:sent | :done(_) | :lost)
  claim state.commands.row(earlier)?.stage
    is some(:done(_) | :lost | :rejected(_, _) | :discarded(_))
}
