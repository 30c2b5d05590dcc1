// The relay's saved state. Each method edits a draft, which is discarded if the method fails.
part state/queue, state/batches, state/checks, state/specs

import server/saved_state
import server/store
import ./batch { Batch, Script, Summary, digest_of, summarize }
import ./command { Approval, Command, CommandId }
import ./events { Event, LogEntry }
import ./lines { Line }
import ./people { Caller, Name }
import ./policy { Cost, Policy, Verdict, no_cost }
import ./refusal { Refusal }
import ./safeguards

// What an engineer has had cleared since their last sign-off. Hanging up doesn't end it.
pub data Session { total: Cost, last_command: CommandId }

// The console's connections are numbered, and only the latest one counts.
pub type ConsoleId = distinct Int

pub type Commands = store.Table<CommandId, Command, store.OnDisk>

pub type State {
  // Every command that was ever accepted.
  pub readonly commands: Commands = store.Table(),

  // Each batch's title, under its first id. A copy in each command would double the queue's size.
  pub readonly titles: store.Table<CommandId, Line, store.OnDisk> = store.Table(),

  // The queue is the commands from `front` up to `next_id`. All those before it have ended.
  pub readonly front: CommandId = 1,
  pub readonly next_id: CommandId = 1,

  pub readonly sessions: store.Table<Name, Session> = store.Table(),

  pub readonly console: ConsoleId = ConsoleId(0),
  pub readonly output_lines: Int = 0,  // how many are saved for the command that was sent last

  // The policy in force is the one under this hash. It's in the State so that the rules can check
  // each verdict against it, and it's read from its file again at each start.
  pub readonly policy_sha256: Text = "",
  pub readonly policies: store.Table<Text, Frozen<Policy>, store.Unsaved> = store.Table(),

  // Every event, numbered from 1.
  pub readonly log: store.Table<Int, LogEntry, store.OnDisk> = store.Table(),
  pub readonly next_event: Int = 1,
}

pub State is store.Tables

pub const database = saved_state.Database<State>.new()

pub fn State.new() -> State { State {} }

fn State.record(edit self, now: Moment, event: Event) {
  @log.insert(@next_event, LogEntry { at: now, event })
  @next_event += 1
}

// Whoever edits the table could make anything routine, so the log shows which one was in force.
pub fn State.adopt_policy(edit self, policy: Policy, sha256: Str, now: Moment) {
  if not @policies.has(sha256) { @policies.insert(sha256, Frozen.of(policy)) }
  if sha256 == @policy_sha256 { return }
  @policy_sha256 = sha256
  @record(now, :policy_changed(sha256))
}

fn State.policy(self) -> Frozen<Policy> {
  @policies.get(@policy_sha256) else panic("a policy is adopted before anyone can connect")
}

// ## Reviews

// What a newcomer needs to be told, if a command is waiting for a reviewer.
pub fn State.held_notice(self) -> Event? {
  command = try @front_command()
  if command.stage is :held and command.batch is some(batch) {
    return @batch_notice(batch, command.author)
  }

  events.held_notice(@front, command)
}

// Only the front command can be reviewed, so its reviewer has seen the results of all those before
// it. The rest of its batch goes with it.
fn State.held_command(self, id: CommandId) -> Command {
  command = @front_command() else fail Refusal.not_held
  if id != @front or command.stage is not :held { fail Refusal.not_held }
  command
}

pub fn State.approve(edit self, caller: Caller, id: CommandId, text: Line, now: Moment) {
  claim if caller.roles.has(:auditor) { fails }

  // The record names the reviewer who gave the approval, and the command or its batch is counted.
  claim if succeeds {
    caller.roles.has(:reviewer)
      and @commands.row(id) is some(approved)
      and approved.approval == Approval { reviewer: caller.name, text }
      and approved.verdict is some(verdict)
      and match approved.batch {
        none => grew_by(old self, self, approved.author, verdict.cost)
        some(batch) => grew_by_all(old self, self, approved.author, batch)
      }
  }

  if not caller.roles.has(:reviewer) { fail Refusal.forbidden }
  var command = @held_command(id)
  if command.batch is some(batch) {
    @approve_batch(batch, command.author, Approval { reviewer: caller.name, text }, now)
    return
  }

  command.approve(caller.name, text)
  @charge(command.author, command.verdict?.cost else panic("a held command has been scored"), id)
  @commands.put(id, command)
  @record(now, :approved(id, caller.name))
}

fn State.approve_batch(edit self, batch: Batch, author: Name, approval: Approval, now: Moment) {
  require batch.first == @front and batch.first <= batch.last

  cost = @summary_of(batch).cost()
  @approve_all(batch, author, approval, now)
  @charge(author, cost else fail Refusal.too_large, batch.last)
}

fn State.approve_all(edit self, batch: Batch, author: Name, approval: Approval, now: Moment) {
  require batch.first <= batch.last
  claim if succeeds {
    has_approved(old self, self, batch, author, approval, batch.last + 1)
  }

  for id in batch.first..batch.last + 1 {
    invariant has_approved(old self, self, batch, author, approval, id)

    var command = @batch_command(id, batch, author)
    command.approve(approval.reviewer, approval.text)
    @commands.put(id, command)
    @record(now, :approved(id, approval.reviewer))
  }
}

// An engineer may reject their own command, since that changes nothing at the console.
pub fn State.reject(edit self, caller: Caller, id: CommandId, note: Line, now: Moment) {
  claim if caller.roles.has(:auditor) { fails }

  // The held command can be rejected by any reviewer, or by its author if they're still an
  // engineer, and by nobody else.
  claim succeeds
    == (id == old @front
      and (old @commands).row(id) is some(was)
      and was.stage is :held
      and (caller.roles.has(:reviewer)
        or (caller.roles.has(:engineer) and caller.name == was.author)))

  // The command is rejected, and every one that has arrived since is discarded, unless it had been
  // withdrawn.
  claim if succeeds { @commands.row(id)?.stage == :rejected(caller.name, note) }
  claim if succeeds {
    every later in id + 1..@next_id {
      @commands.row(later)?.stage
        == if is_withdrawn(old @commands, later) { :withdrawn } else { :discarded(id) }
    }
  }

  var command = @held_command(id)
  is_own = caller.roles.has(:engineer) and caller.name == command.author
  if not caller.roles.has(:reviewer) and not is_own { fail Refusal.forbidden }
  command.reject(caller.name, note)
  @commands.put(id, command)
  @record(now, :rejected(id, caller.name, note))
  @discard_queue(now)
}

// ## Sessions

fn State.total_of(self, engineer: Name) -> Cost { @sessions.get(engineer)?.total else no_cost }

// Adds a command or a batch to its author's session, as it's cleared.
fn State.charge(edit self, engineer: Name, cost: Cost, last_command: CommandId) {
  total = @total_of(engineer).plus(cost) else fail Refusal.too_large
  @sessions.put(engineer, Session { total, last_command })
}

// The reviewer names the last command that they've seen, so that a later one can't slip in.
pub fn State.sign_off(
  edit self,
  caller: Caller,
  engineer: Name,
  last_command: CommandId,
  now: Moment,
) {
  claim if caller.roles.has(:auditor) { fails }
  claim if succeeds { caller.roles.has(:reviewer) and caller.name != engineer }
  claim if succeeds {
    @log.row(old @next_event)?.event == :signed_off(engineer, caller.name, last_command)
  }

  if not caller.roles.has(:reviewer) { fail Refusal.forbidden }
  if caller.name == engineer { fail Refusal.own_work }
  session = @sessions.get(engineer) else fail Refusal.no_session
  if session.last_command != last_command { fail Refusal.not_latest }
  @sessions.remove(engineer)
  @record(now, :signed_off(engineer, caller.name, last_command))
}

// ## The console

// A new connection takes over, since the old one may be dead without the relay knowing yet.
pub fn State.attach_console(edit self, name: Name, now: Moment) -> ConsoleId {
  @console = ConsoleId(Int(@console) + 1)
  @record(now, :console_joined(name))
  @console
}

// Returns the command that was sent and has no result yet, and how many lines of its output are
// saved.
pub fn State.unfinished_command(self) -> (CommandId, Int)? {
  if @front_command()?.stage is some(:sent) { (@front, @output_lines) } else { none }
}

pub fn State.has_cleared_command(self) -> Bool { @front_command()?.stage is some(:cleared) }

// Marks the front command as sent if it has been cleared, and returns what to send.
pub fn State.dispatch(edit self, console: ConsoleId, now: Moment) -> (CommandId, Line)? {
  // What's sent is a routine command's text, or the very text or batch that someone else approved.
  claim if succeeds and result is some((id, text)) {
    (old @commands).row(id) is some(was)
      and text == was.text
      and (was.verdict is some(verdict) and verdict.risk is none
        or was.approval is some(approval)
          and approval.text == (was.batch?.digest else text)
          and approval.reviewer != was.author)
  }

  // It's sent only as it moves from cleared to sent, which no command does twice.
  claim if succeeds and result is some((id, _)) {
    (old @commands).row(id)?.stage is some(:cleared) and @commands.row(id)?.stage is some(:sent)
  }

  // The console always gets a command that has been cleared.
  claim if console == @console and (old @commands).row(@front)?.stage is some(:cleared) {
    succeeds and result is not none
  }

  if console != @console { fail Refusal.replaced }
  var command = try @front_command()
  if command.stage is not :cleared { return none }
  command.send()
  @commands.put(@front, command)
  @output_lines = 0
  @record(now, :sent(@front))
  (@front, command.text)
}

fn State.running_command(self, console: ConsoleId, id: CommandId) -> Command {
  if console != @console { fail Refusal.replaced }
  command = @front_command() else fail Refusal.not_running
  if id != @front or command.stage is not :sent { fail Refusal.not_running }
  command
}

pub fn State.add_output(
  edit self,
  console: ConsoleId,
  id: CommandId,
  output: [List<u8>],
  now: Moment,
) {
  // Each line is logged, in order, and nothing else is.
  claim if succeeds { has_logged_output(old self, self, id, output) }

  _ = @running_command(console, id)
  for at, bytes in output {
    invariant has_logged_output(old self, self, id, output[..at])

    @record(now, :output(id, bytes))
  }

  @output_lines += output.size
}

pub fn State.finish(edit self, console: ConsoleId, id: CommandId, status: Int, now: Moment) {
  claim if succeeds { @commands.row(id)?.stage == :done(status) }
  claim if succeeds { @log.row(old @next_event)?.event == :done(id, status) }
  claim if succeeds and safeguards.is_in_order(old self) { safeguards.is_in_order(self) }

  var command = @running_command(console, id)
  command.finish(status)
  @commands.put(id, command)
  @record(now, :done(id, status))
  if command.halts_script() {
    @discard_queue(now)
    prove if safeguards.is_in_order(old self) { safeguards.is_in_order(self) }
    return
  }

  // The rest of a batch has been cleared already.
  @front += 1
  prove if safeguards.is_in_order(old self) { safeguards.is_complete(self) }
  if id == (command.batch?.last else id) {
    @skip_withdrawn()
    prove if safeguards.is_in_order(old self) { safeguards.awaits_verdict(self) }
    next = @front_command() else return
    match next.batch {
      some(batch) => @hold_batch(batch, next.author, now)
      none => @judge_alone(now)
    }
  }
}

pub fn State.lose(edit self, console: ConsoleId, id: CommandId, now: Moment) {
  claim if succeeds { @commands.row(id)?.stage is some(:lost) }

  var command = @running_command(console, id)
  command.lose()
  @commands.put(id, command)
  @record(now, :lost(id))
  @discard_queue(now)
}
