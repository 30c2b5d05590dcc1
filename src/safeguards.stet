// The rules that every change to the State has to keep. They don't call the State's own methods,
// so that a slip there can't be in a rule too.
import ./command { Command, CommandId, Stage }
import ./people { Name }
import ./policy { Cost, Policy, no_cost }
import ./state { Session, State }

// ## The record

pub fn log_is_fixed(before: State, after: State) -> Bool {
  after.log.all_old_rows(before.log, _ => false)
}

pub fn commands_move_forward(before: State, after: State) -> Bool {
  after.commands.all_changes(before.commands, (_, was, now) => moves_forward(was, now))
}

// The steps that a command can take in one change. So the record never calls one rejected or
// discarded once it has been cleared, or done or lost unless it was sent.
table is_next_stage(earlier: Stage, later: Stage) -> Bool {
  :queued  | :held or :cleared or :discarded(_) => true
  :held    | :cleared or :rejected(_, _)        => true
  :cleared | :sent                              => true
  :sent    | :done(_) or :lost                  => true
  _        | _                                  => false
}

fn moves_forward(was: Command?, now: Command?) -> Bool {
  later = now else return false

  // A command that arrives at an empty queue is scored in the same change.
  earlier = was else return later.stage is :queued | :held | :cleared and later.approval is none
  later.author == earlier.author
    and later.text == earlier.text
    and later.first_event == earlier.first_event
    and (later.stage == earlier.stage or is_next_stage(earlier.stage, later.stage))
    and (later.verdict == earlier.verdict
      or (earlier.stage is :queued and later.stage is :held | :cleared))
    and (later.approval == earlier.approval or (earlier.stage is :held and later.stage is :cleared))
}

// ## Verdicts

pub fn policies_are_fixed(before: State, after: State) -> Bool {
  after.policies.all_old_rows(before.policies, _ => false)
}

fn policy_in(state: State) -> Frozen<Policy>? { state.policies.get(state.policy_sha256) }

// A verdict is the one that the policy gives to the command's text and its author's total.
pub fn verdicts_follow_policy(before: State, after: State) -> Bool {
  after.commands.all_changes(before.commands, (_, was, now) => {
    command = now else return true
    if command.verdict == was?.verdict { return true }
    policy = policy_in(before) else return false
    command.verdict == policy.judge(command.text, total_in(before, command.author))
  })
}

// This is the harm that verdicts are meant to prevent, so it doesn't ask `Policy.judge`. Without a
// reviewer, no high score is cleared, and no total goes over its limit or any further over it.
pub fn unreviewed_work_is_small(before: State, after: State) -> Bool {
  after.commands.all_changes(before.commands, (_, was, now) => {
    command = newly_cleared(was, now) else return true
    if command.approval is not none { return true }
    policy = policy_in(before) else return false
    earlier = total_in(before, command.author)
    later = total_in(after, command.author)
    command.verdict is some(verdict)
      and verdict.cost.points < policy.hold_at
      and later.points <= max(earlier.points, policy.session_limit.points)
      and later.amount <= max(earlier.amount, policy.session_limit.amount)
  })
}

fn newly_cleared(was: Command?, now: Command?) -> Command? {
  if now?.stage is some(:cleared) and was?.stage is not some(:cleared) { now } else { none }
}

// ## Totals

fn total_in(state: State, engineer: Name) -> Cost {
  state.sessions.get(engineer)?.total else no_cost
}

// A session names only one last command, so two can't be counted as one.
pub fn cleared_commands_are_counted(before: State, after: State) -> Bool {
  after.commands.all_changes(before.commands, (id, was, now) => {
    command = newly_cleared(was, now) else return true
    verdict = command.verdict else return false
    session = after.sessions.get(command.author) else return false
    earlier = total_in(before, command.author)
    session.last_command == id
      and session.total.points - earlier.points == verdict.cost.points
      and session.total.amount - earlier.amount == verdict.cost.amount
  })
}

pub fn nothing_else_is_counted(before: State, after: State) -> Bool {
  after.sessions.all_changes(before.sessions, (engineer, _, now) => {
    id = now?.last_command else return true
    newly_cleared(before.commands.get(id), after.commands.get(id))?.author == engineer
  })
}

pub fn only_sign_offs_lower_totals(before: State, after: State) -> Bool {
  after.sessions.all_changes(
    before.sessions,
    (engineer, was, now) => keeps_totals(was, now) or is_sign_off(before, after, engineer),
  )
}

fn keeps_totals(was: Session?, now: Session?) -> Bool {
  earlier = was else return true
  later = now else return false
  later.total.points >= earlier.total.points and later.total.amount >= earlier.total.amount
}

fn is_sign_off(before: State, after: State, engineer: Name) -> Bool {
  after.next_event > before.next_event
    and after.log.get(before.next_event)?.event is some(:signed_off(signed, reviewer, _))
    and signed == engineer
    and reviewer != engineer
}

// ## Discarding

// Those behind a command may depend on it, so they go when it's rejected or lost.
pub fn drops_discard_the_queue(before: State, after: State) -> Bool {
  after.commands.all_changes(before.commands, (id, _, now) => {
    if now?.stage is not some(:rejected(_, _) | :lost) { return true }
    every later in id + 1..after.next_id { after.commands.get(later)?.stage == :discarded(id) }
  })
}

pub fn nothing_else_is_discarded(before: State, after: State) -> Bool {
  is_front_dropped = after.commands.get(before.front)?.stage is some(:rejected(_, _) | :lost)
  after.commands.all_changes(before.commands, (_, _, now) => {
    if now?.stage is some(:discarded(behind)) {
      behind == before.front and is_front_dropped
    } else {
      true
    }
  })
}

// ## Order

// Only the front command is under way. All before it have ended, and all behind it are untouched.
pub spec fn is_in_order(state: State) -> Bool {
  1 <= state.front <= state.next_id and every id: CommandId {
    match state.commands.row(id) {
      none => id < 1 or id >= state.next_id
      some(command) => 1 <= id < state.next_id and fits_place(command.stage, id, state.front)
    }
  }
}

pub spec fn fits_place(stage: Stage, id: CommandId, front: CommandId) -> Bool {
  match stage {
    :queued => id > front
    :held | :cleared | :sent => id == front
    :done(_) | :lost | :rejected(_, _) | :discarded(_) => id < front
  }
}

pub proof fn a_new_relay_is_in_order() { claim is_in_order(State.new()) }

// Once a command has been sent, every earlier one has ended. As a command only moves forward, none
// of those can be sent after it.
pub proof fn nothing_is_overtaken(state: State, earlier: CommandId, later: CommandId) {
  require is_in_order(state), 1 <= earlier < later
  require state.commands.row(later)?.stage is some(:sent | :done(_) | :lost)
  claim state.commands.row(earlier)?.stage
    is some(:done(_) | :lost | :rejected(_, _) | :discarded(_))
}
