// The rules that every change to the State has to keep. They don't call the State's own methods,
// so that a slip there can't be in a rule too.
import ./batch { Batch, Summary, is_summary_of, summarize }
import ./command { Approval, Command, CommandId, Stage }
import ./events { Event }
import ./people { Name }
import ./policy { Cost, Policy, Verdict, no_cost }
import ./state { Commands, Session, State }

// ## The record

pub fn log_is_fixed(before: State, after: State) -> Bool {
  after.log.all_old_rows(before.log, _ => false)
}

pub fn titles_are_fixed(before: State, after: State) -> Bool {
  after.titles.all_old_rows(before.titles, _ => false)
}

pub fn commands_move_forward(before: State, after: State) -> Bool {
  after.commands.all_changes(before.commands, (_, was, now) => moves_forward(was, now))
}

// The steps that any command can take in one change. So the record never calls one rejected once
// it has been cleared, or done or lost unless it was sent.
table is_next_stage(earlier: Stage, later: Stage) -> Bool {
  :queued  | :held or :cleared           => true
  :queued  | :discarded(_) or :withdrawn => true
  :held    | :cleared or :rejected(_, _) => true
  :cleared | :sent                       => true
  :sent    | :done(_) or :lost           => true
  _        | _                           => false
}

// The rest of a batch goes with one of its commands, even if it's held or has been cleared.
fn goes_with_batch(earlier: Command, later: Stage) -> Bool {
  earlier.stage is :held | :cleared
    and earlier.batch is some(batch)
    and later is :discarded(behind)
    and batch.first <= behind
}

fn moves_forward(was: Command?, now: Command?) -> Bool {
  later = now else return false

  // A command that arrives at an empty queue is scored in the same change.
  earlier = was else return later.stage is :queued | :held | :cleared and later.approval is none
  later.author == earlier.author
    and later.text == earlier.text
    and later.first_event == earlier.first_event
    and later.batch == earlier.batch
    and (later.stage == earlier.stage
      or is_next_stage(earlier.stage, later.stage)
      or goes_with_batch(earlier, later.stage))
    and (later.verdict == earlier.verdict
      or (earlier.stage is :queued and later.stage is :held | :cleared))
    and (later.approval == earlier.approval or (earlier.stage is :held and later.stage is :cleared))
}

// ## Batches

// What all of a batch's commands have in common.
data SharedPart { batch: Batch?, author: Name, is_scored: Bool, approval: Approval? }

fn shared_part(row: Command?) -> SharedPart? {
  command = try row
  SharedPart {
    batch: command.batch,
    author: command.author,
    is_scored: command.verdict is not none,
    approval: command.approval,
  }
}

// If one command arrives, is scored or is approved, so are its neighbors in the batch, and so
// theirs.
pub fn batches_move_together(before: State, after: State) -> Bool {
  after.commands.all_changes(before.commands, (id, was, now) => {
    batch = now?.batch else return true
    step = (shared_part(was), shared_part(now))
    if step.0 == step.1 { return true }
    batch.first <= id <= batch.last
      and (id == batch.first or shared_step(before, after, id - 1) == step)
      and (id == batch.last or shared_step(before, after, id + 1) == step)
  })
}

fn shared_step(before: State, after: State, id: CommandId) -> (SharedPart?, SharedPart?) {
  (shared_part(before.commands.get(id)), shared_part(after.commands.get(id)))
}

// Returns none unless all of the batch has been scored.
fn summary_in(state: State, batch: Batch) -> Summary? {
  claim (result is not none)
    == every id in batch.first..=batch.last { state.commands.row(id)?.verdict is not none }

  claim if result is some(summary) { sums_up(summary, state.commands, batch) }
  claim every other: Summary {
    if result is some(summary) and sums_up(other, state.commands, batch) { summary == other }
  }

  var verdicts = List<Verdict>()
  for id in batch.first..batch.last + 1 {
    invariant verdicts == recorded_verdicts(state.commands, batch.first, id)
    invariant every earlier in batch.first..id { state.commands.row(earlier)?.verdict is not none }

    verdicts.push(try state.commands.get(id)?.verdict)
  }

  summarize(verdicts)
}

pub spec fn sums_up(summary: Summary, commands: Commands, batch: Batch) -> Bool {
  opaque
  is_summary_of(summary, recorded_verdicts(commands, batch.first, batch.last + 1))
}

// The verdicts of the commands from `first` up to `end`.
pub spec fn recorded_verdicts(commands: Commands, first: Int, end: Int) -> [Verdict] {
  decreases end - first

  if end <= first { return [] }
  earlier = recorded_verdicts(commands, first, end - 1)
  if commands.contents().get(end - 1)?.verdict is some(verdict) {
    earlier + [verdict]
  } else {
    earlier
  }
}

// ## Verdicts

pub fn policies_are_fixed(before: State, after: State) -> Bool {
  after.policies.all_old_rows(before.policies, _ => false)
}

fn policy_in(state: State) -> Frozen<Policy>? { state.policies.get(state.policy_sha256) }

// A verdict is the one that the policy gives to the command's text and its author's total.
pub fn verdicts_follow_policy(before: State, after: State) -> Bool {
  after.commands.all_changes(before.commands, (_, was, now) => {
    command = now else return true
    if command.verdict == was?.verdict { return true }
    policy = policy_in(before) else return false
    if command.batch is not none {
      return command.verdict == policy.judge_in_batch(command.text)
    }

    command.verdict == policy.judge(command.text, total_in(before, command.author))
  })
}

// This is the harm that verdicts are meant to prevent, so it doesn't ask `Policy.judge`. Without a
// reviewer, no high score is cleared, and no total goes over its limit or any further over it.
pub fn unreviewed_work_is_small(before: State, after: State) -> Bool {
  after.commands.all_changes(before.commands, (_, was, now) => {
    command = newly_cleared(was, now) else return true
    if command.approval is not none { return true }
    policy = policy_in(before) else return false
    earlier = total_in(before, command.author)
    later = total_in(after, command.author)
    command.verdict is some(verdict)
      and verdict.cost.points < policy.hold_at
      and later.points <= max(earlier.points, policy.session_limit.points)
      and later.amount <= max(earlier.amount, policy.session_limit.amount)
  })
}

fn newly_cleared(was: Command?, now: Command?) -> Command? {
  if now?.stage is some(:cleared) and was?.stage is not some(:cleared) { now } else { none }
}

// ## Totals

fn total_in(state: State, engineer: Name) -> Cost {
  state.sessions.get(engineer)?.total else no_cost
}

// A session names only one last command, so two can't be counted as one unless they're a batch.
pub fn cleared_commands_are_counted(before: State, after: State) -> Bool {
  after.commands.all_changes(before.commands, (id, was, now) => {
    command = newly_cleared(was, now) else return true
    session = after.sessions.get(command.author) else return false
    if session.last_command != (command.batch?.last else id) { return false }

    // A batch is added up just once, with its first command.
    if command.batch is some(batch) and id != batch.first { return true }
    cost = cost_in(before, command) else return false
    earlier = total_in(before, command.author)
    session.total.points - earlier.points == cost.points
      and session.total.amount - earlier.amount == cost.amount
  })
}

fn cost_in(state: State, command: Command) -> Cost? {
  match command.batch {
    some(batch) => (try summary_in(state, batch)).cost()
    none => command.verdict?.cost
  }
}

pub fn nothing_else_is_counted(before: State, after: State) -> Bool {
  after.sessions.all_changes(before.sessions, (engineer, _, now) => {
    id = now?.last_command else return true
    newly_cleared(before.commands.get(id), after.commands.get(id))?.author == engineer
  })
}

pub fn only_sign_offs_lower_totals(before: State, after: State) -> Bool {
  after.sessions.all_changes(
    before.sessions,
    (engineer, was, now) => keeps_totals(was, now) or is_sign_off(before, after, engineer),
  )
}

fn keeps_totals(was: Session?, now: Session?) -> Bool {
  earlier = was else return true
  later = now else return false
  later.total.points >= earlier.total.points and later.total.amount >= earlier.total.amount
}

fn is_sign_off(before: State, after: State, engineer: Name) -> Bool {
  after.next_event > before.next_event
    and after.log.get(before.next_event)?.event is some(:signed_off(signed, reviewer, _))
    and signed == engineer
    and reviewer != engineer
}

// ## Discarding

// Those behind a command may depend on it, so they go when it's rejected or lost, or fails in a
// batch.
fn is_dropped(row: Command?) -> Bool {
  command = row else return false
  command.stage is :rejected(_, _) | :lost
    or (command.batch is not none and command.stage is :done(status) and status != 0)
}

pub fn drops_discard_the_queue(before: State, after: State) -> Bool {
  after.commands.all_changes(before.commands, (id, _, now) => {
    if not is_dropped(now) { return true }
    every later in id + 1..after.next_id {
      after.commands.get(later)?.stage is some(stage)
        and (stage == :discarded(id) or stage is :withdrawn)
    }
  })
}

pub fn nothing_else_is_discarded(before: State, after: State) -> Bool {
  is_front_dropped = after.front > before.front and is_dropped(after.commands.get(before.front))
  after.commands.all_changes(before.commands, (_, _, now) => {
    if now?.stage is some(:discarded(behind)) {
      behind == before.front and is_front_dropped
    } else {
      true
    }
  })
}

// ## The log and the record agree

// The event that tells of a command's reaching its present stage. A discarded one has none of its
// own.
fn stage_event(state: State, id: CommandId, command: Command) -> Event? {
  match command.stage {
    :queued => :queued(id, command.author, command.text)
    :held => match command.batch {
      some(batch) => :batch_held(
        batch,
        command.author,
        try summary_in(state, batch),
        try state.titles.get(batch.first),
      )
      none => {
        verdict = try command.verdict
        :held(id, command.author, try verdict.risk, verdict.cost, command.text)
      }
    }
    :cleared => match command.approval {
      some(approval) => :approved(id, approval.reviewer)
      none => :passed(id, (try command.verdict).cost)
    }
    :sent => :sent(id)
    :done(status) => :done(id, status)
    :lost => :lost(id)
    :rejected(by, note) => :rejected(id, by, note)
    :withdrawn => :withdrawn(id, command.author)
    :discarded(_) => none
  }
}

fn event_at(state: State, number: Int) -> Event? { state.log.get(number)?.event }

fn is_logged(before: State, after: State, event: Event) -> Bool {
  any number in before.next_event..after.next_event { event_at(after, number) == event }
}

fn is_logged_at(before: State, after: State, number: Int, event: Event) -> Bool {
  before.next_event <= number < after.next_event and event_at(after, number) == event
}

// A batch is announced just before its first command.
fn is_arrival_logged(before: State, after: State, id: CommandId, command: Command) -> Bool {
  number = command.first_event
  if not is_logged_at(before, after, number, :queued(id, command.author, command.text)) {
    return false
  }

  batch = command.batch else return true
  if id != batch.first { return true }
  title = after.titles.get(id) else return false
  is_logged_at(before, after, number - 1, :batch_queued(id, batch.last, command.author, title))
}

// `is_discarded_span` checks the event's ends, since doing that for each command would be too slow.
fn is_discarding_logged(before: State, after: State, id: CommandId) -> Bool {
  any number in before.next_event..after.next_event {
    event_at(after, number) is some(:discarded(first, last)) and first <= id <= last < after.next_id
  }
}

pub fn every_step_is_logged(before: State, after: State) -> Bool {
  has_commands = after.commands.all_changes(before.commands, (id, was, now) => {
    command = now else return false
    if was?.stage == command.stage { return true }
    if was is none and not is_arrival_logged(before, after, id, command) { return false }
    if was is none and command.stage is :queued { return true }
    if command.stage is :discarded(_) { return is_discarding_logged(before, after, id) }

    // One event tells that a whole batch is held, and it's looked for with the first command.
    if command.stage is :held and command.batch is some(batch) and id != batch.first { return true }
    stage_event(after, id, command) is some(event) and is_logged(before, after, event)
  })

  has_policy = after.policy_sha256 == before.policy_sha256
    or is_logged(before, after, :policy_changed(after.policy_sha256))
  has_commands and has_policy
}

// Those who follow the log count its events, so a gap would make them miss one or see it twice.
pub fn log_has_no_gaps(before: State, after: State) -> Bool {
  before.next_event <= after.next_event
    and after.log.all_changes(
      before.log,
      (number, _, _) => before.next_event <= number < after.next_event,
    )
    and every number in before.next_event..after.next_event { after.log.has(number) }
}

pub fn every_event_happened(before: State, after: State) -> Bool {
  // This is read from the disk just once, since a change can have many lines of output.
  takes_output = after.output_lines > before.output_lines
    and before.commands.get(before.front)?.stage is some(:sent)
  every number in before.next_event..after.next_event {
    event_at(after, number) is some(event)
      and has_happened(before, after, number, event)
      and if event is :output(_, _) {
        takes_output
      } else {
        // An arrival can be only at its command's `first_event`.
        event is :queued(_, _, _)
          or every earlier in before.next_event..number { event_at(after, earlier) != event }
      }
  }
}

// Whether this very change did what the event says, so that a later one can't log it again.
fn has_happened(before: State, after: State, number: Int, event: Event) -> Bool {
  match event {
    :queued(id, author, text) => not before.commands.has(id)
      and after.commands.get(id) is some(command)
      and command.author == author
      and command.text == text
      and command.first_event == number
    :batch_queued(first, last, author, title) => not before.commands.has(first)
      and after.commands.get(first) is some(command)
      and command.batch?.first == first
      and command.batch?.last == last
      and command.author == author
      and after.titles.get(first) == title
    :passed(id, _)
      | :held(id, _, _, _, _)
      | :batch_held(Batch { first: id, .. }, _, _, _)
      | :approved(id, _)
      | :rejected(id, _, _)
      | :withdrawn(id, _)
      | :sent(id)
      | :done(id, _)
      | :lost(id) => after.commands.get(id) is some(command)
        and before.commands.get(id)?.stage != command.stage
        and stage_event(after, id, command) == event
    :discarded(first, last) => is_discarded_span(before, after, first, last)
    :output(id, _) => id == before.front
    :signed_off(engineer, reviewer, last_command) => before.sessions.get(engineer)?.last_command
        == last_command
      and not after.sessions.has(engineer)
      and reviewer != engineer
      and number == before.next_event  // so that two reviewers can't both be named
    :console_joined(_) => after.console != before.console
    :policy_changed(sha256) => sha256 == after.policy_sha256 and sha256 != before.policy_sha256
  }
}

// Whether these are the first and the last of the commands that this change discarded.
fn is_discarded_span(before: State, after: State, first: CommandId, last: CommandId) -> Bool {
  is_newly_discarded(before.commands.get(first), after.commands.get(first))
    and is_newly_discarded(before.commands.get(last), after.commands.get(last))
    and after.commands.all_changes(
      before.commands,
      (id, was, now) => first <= id <= last or not is_newly_discarded(was, now),
    )
}

fn is_newly_discarded(was: Command?, now: Command?) -> Bool {
  now?.stage is some(:discarded(_)) and was?.stage is not some(:discarded(_))
}

// ## Order

// Only the front command is under way. All before it have ended, and all behind it are untouched
// or withdrawn, apart from the rest of its batch.
pub spec fn is_in_order(state: State) -> Bool {
  is_complete(state) and every id: CommandId {
    if state.commands.row(id) is some(command) { fits_place(command, id, state.front) }
  }
}

// No id is missing, and nor is any part of a batch.
pub spec fn is_complete(state: State) -> Bool {
  1 <= state.front <= state.next_id and every id: CommandId {
    match state.commands.row(id) {
      none => id < 1 or id >= state.next_id
      some(command) => 1 <= id < state.next_id
        and if command.batch is some(batch) { is_whole(state, batch, command, id) }
    }
  }
}

pub spec fn fits_place(command: Command, id: CommandId, front: CommandId) -> Bool {
  place = command.batch?.first else id
  match command.stage {
    :queued => place > front
    :held => place == front
    :cleared => place <= front <= id
    :sent => id == front
    :done(_) | :lost | :rejected(_, _) | :discarded(_) => id < front
    :withdrawn => id != front
  }
}

// Every id from the batch's first to its last is one of its commands, with the same approval. Those
// that have ended did so with 0, if a later one has been sent or still may be.
pub spec fn is_whole(state: State, batch: Batch, command: Command, id: CommandId) -> Bool {
  batch.first <= id <= batch.last and every other in batch.first..=batch.last {
    state.commands.row(other) is some(member)
      and member.batch == batch
      and member.author == command.author
      and member.approval == command.approval
      and if other < min(id, state.front) and command.stage is not :discarded(_) {
        member.stage == :done(0)
      }
  }
}

pub proof fn a_new_relay_is_in_order() { claim is_in_order(State.new()) }

// Once a command has been sent, every earlier one has ended. As a command only moves forward, none
// of those can be sent after it.
pub proof fn nothing_is_overtaken(state: State, earlier: CommandId, later: CommandId) {
  require is_in_order(state), 1 <= earlier < later
  require state.commands.row(later)?.stage is some(:sent | :done(_) | :lost)
  claim state.commands.row(earlier)?.stage
    is some(:done(_) | :lost | :rejected(_, _) | :discarded(_) | :withdrawn)
}

// These are the harms that a batch could do: a part that runs without a second person's approval of
// the whole, or after another part has failed.
pub proof fn a_batch_runs_only_as_approved(state: State, id: CommandId, other: CommandId) {
  require is_in_order(state)
  claim if state.commands.row(id) is some(command)
      and command.stage is :sent | :done(_) | :lost
      and command.batch is some(batch)
      and batch.first <= other <= batch.last {
    state.commands.row(other) is some(member)
      and member.batch == batch
      and member.approval is some(approval)
      and approval.text == batch.digest
      and approval.reviewer != command.author
      and if other < id { member.stage == :done(0) }
  }
}

// This is the harm that withdrawing prevents. No change takes the command on to the console, or
// gives it a score that could be counted.
pub proof fn a_withdrawn_command_never_runs(was: Command, now: Command?) {
  claim if was.stage is :withdrawn and moves_forward(was, now) {
    now is some(command) and command.stage is :withdrawn and command.verdict is none
  }
}
