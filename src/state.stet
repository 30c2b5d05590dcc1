// The relay's saved state. Each method edits a draft, which is discarded if the method fails.
part state/checks, state/specs

import server/saved_state
import server/store
import ./batch { Batch, Script, Summary, digest_of, summarize }
import ./command { Approval, Command, CommandId }
import ./events { Event, LogEntry }
import ./lines { Line }
import ./people { Caller, Name }
import ./policy { Cost, Policy, Verdict, no_cost }
import ./refusal { Refusal }
import ./safeguards

// What an engineer has had cleared since their last sign-off. Hanging up doesn't end it.
pub data Session { total: Cost, last_command: CommandId }

// The console's connections are numbered, and only the latest one counts.
pub type ConsoleId = distinct Int

pub type Commands = store.Table<CommandId, Command, store.OnDisk>

pub type State {
  // Every command that was ever accepted.
  pub readonly commands: Commands = store.Table(),

  // Each batch's title, under its first id. A copy in each command would double the queue's size.
  pub readonly titles: store.Table<CommandId, Line, store.OnDisk> = store.Table(),

  // The queue is the commands from `front` up to `next_id`. All those before it have ended.
  pub readonly front: CommandId = 1,
  pub readonly next_id: CommandId = 1,

  pub readonly sessions: store.Table<Name, Session> = store.Table(),

  pub readonly console: ConsoleId = ConsoleId(0),
  pub readonly output_lines: Int = 0,  // how many are saved for the command that was sent last

  // The policy in force is the one under this hash. It's in the State so that the rules can check
  // each verdict against it, and it's read from its file again at each start.
  pub readonly policy_sha256: Text = "",
  pub readonly policies: store.Table<Text, Frozen<Policy>, store.Unsaved> = store.Table(),

  // Every event, numbered from 1.
  pub readonly log: store.Table<Int, LogEntry, store.OnDisk> = store.Table(),
  pub readonly next_event: Int = 1,
}

pub State is store.Tables

pub const database = saved_state.Database<State>.new()

pub fn State.new() -> State { State {} }

fn State.record(edit self, now: Moment, event: Event) {
  @log.insert(@next_event, LogEntry { at: now, event })
  @next_event += 1
}

// Whoever edits the table could make anything routine, so the log shows which one was in force.
pub fn State.adopt_policy(edit self, policy: Policy, sha256: Str, now: Moment) {
  if not @policies.has(sha256) { @policies.insert(sha256, Frozen.of(policy)) }
  if sha256 == @policy_sha256 { return }
  @policy_sha256 = sha256
  @record(now, :policy_changed(sha256))
}

fn State.policy(self) -> Frozen<Policy> {
  @policies.get(@policy_sha256) else panic("a policy is adopted before anyone can connect")
}

// ## The queue

pub fn State.command(self, id: CommandId) -> Command {
  @commands.get(id) else panic("no command is ever removed")
}

fn State.front_command(self) -> Command? { @commands.get(@front) }

// What a newcomer needs to be told, if a command is waiting for a reviewer.
pub fn State.held_notice(self) -> Event? {
  command = try @front_command()
  if command.stage is :held and command.batch is some(batch) {
    return @batch_notice(batch, command.author)
  }

  events.held_notice(@front, command)
}

pub fn State.submit(
  edit self,
  caller: Caller,
  text: Line,
  max_queued: Int,
  now: Moment,
) -> CommandId {
  claim if caller.roles.has(:auditor) { fails }

  // The record names the engineer who sent the text, so they can't approve it under another name.
  claim if succeeds {
    caller.roles.has(:engineer)
      and result == old @next_id
      and @commands.row(result) is some(command)
      and command.author == caller.name
      and command.text == text
  }

  if not caller.roles.has(:engineer) { fail Refusal.forbidden }
  if @next_id - @front >= max_queued { fail Refusal.queue_full }
  id = @next_id
  @enqueue(caller.name, text, none, now)
  if id == @front { @judge_alone(now) }
  id
}

fn State.enqueue(edit self, author: Name, text: Line, batch: Batch?, now: Moment) {
  id = @next_id
  @commands.insert(id, Command(author, text, @next_event, batch))
  @next_id += 1
  @record(now, :queued(id, author, text))
}

// A command is scored only once all those ahead of it have ended.
fn State.judge_alone(edit self, now: Moment) {
  // The verdict is the policy's, given the author's total. If the command passes, it's counted.
  claim if (old @commands).row(@front) is some(was) {
    @commands.row(@front)?.verdict is some(verdict)
      and @policies.row(@policy_sha256) is some(policy)
      and Policy.judge(policy, was.text, (old self).total_of(was.author)) returned verdict
      and if verdict.risk is none { grew_by(old self, self, was.author, verdict.cost) }
  }

  // The command is passed or held, and one event says which.
  claim (old @commands).row(@front) is some(was)
    and was.stage is :queued
    and @commands.row(@front) is some(command)
    and is_same_command(was, command)
    and command.verdict is some(verdict)
    and command.approval is none
    and logged_just(old self, self) is some(event)
    and match verdict.risk {
      none => command.stage is :cleared and event == :passed(@front, verdict.cost)
      some(risk) => command.stage is :held
        and event == :held(@front, command.author, risk, verdict.cost, command.text)
    }

  claim every id: CommandId {
    if id != @front { @commands.row(id) == (old @commands).row(id) }
  }

  // Without a reviewer, nobody's total is taken over the limit, or any further over it.
  claim if @policies.row(@policy_sha256) is some(policy) {
    every engineer: Name {
      @total_of(engineer).points
          <= max((old self).total_of(engineer).points, policy.session_limit.points)
        and @total_of(engineer).amount
          <= max((old self).total_of(engineer).amount, policy.session_limit.amount)
    }
  }

  var command = @command(@front)
  verdict = @policy().judge(command.text, @total_of(command.author))
  command.judge(verdict)
  if verdict.risk is none {
    @charge(command.author, verdict.cost, @front) catch _ {
      panic("a routine command keeps within the limit")
    }
  }

  @record(now, events.held_notice(@front, command) else :passed(@front, verdict.cost))
  @commands.put(@front, command)
}

// The command keeps its place in the queue until those ahead of it have ended.
pub fn State.withdraw(edit self, caller: Caller, id: CommandId, now: Moment) {
  claim if caller.roles.has(:auditor) { fails }

  // A queued command that isn't just part of a batch can be withdrawn by its author if they're
  // still an engineer, and by nobody else.
  claim succeeds
    == ((old @commands).row(id) is some(was)
      and was.stage is :queued
      and was.batch?.first == was.batch?.last
      and caller.roles.has(:engineer)
      and caller.name == was.author)

  // The log names them, and no other command is touched.
  claim if succeeds {
    is_withdrawn(@commands, id)
      and logged_just(old self, self) == :withdrawn(id, caller.name)
      and @commands.differs_only_at(old @commands, id)
  }

  var command = @commands.get(id) else fail Refusal.not_queued
  if command.stage is not :queued { fail Refusal.not_queued }
  if not caller.roles.has(:engineer) or caller.name != command.author { fail Refusal.forbidden }
  command.withdraw()
  @commands.put(id, command)
  @record(now, :withdrawn(id, caller.name))
}

fn State.skip_withdrawn(edit self) {
  claim old @front <= @front and not is_withdrawn(@commands, @front)
  claim every id in old @front..@front { is_withdrawn(@commands, id) }

  while @front_command()?.stage is some(:withdrawn) {
    invariant old @front <= @front
    invariant every id in old @front..@front { is_withdrawn(@commands, id) }

    @front += 1
  }
}

// ## Batches

pub fn State.submit_batch(
  edit self,
  caller: Caller,
  script: Script,
  max_queued: Int,
  now: Moment,
) -> Batch {
  claim if caller.roles.has(:auditor) { fails }

  // The batch is all of the script, in its sender's name, and its digest is that of those texts.
  claim if succeeds {
    caller.roles.has(:engineer)
      and result.first == old @next_id
      and result.last == result.first + script.texts.size - 1
      and result.digest == digest_of(script.texts)
      and every id in result.first..=result.last {
        @commands.row(id) is some(command)
          and command.author == caller.name
          and command.text == script.texts[id - result.first]
          and command.batch == result
      }
  }

  // It doesn't make the queue longer than the relay can discard.
  claim if succeeds { @next_id - @front <= max_queued }

  if not caller.roles.has(:engineer) { fail Refusal.forbidden }
  Script { title, texts } = script
  if texts.is_empty() { fail Refusal.empty_batch }
  if @next_id - @front + texts.size > max_queued { fail Refusal.queue_full }

  batch = Batch { first: @next_id, last: @next_id + texts.size - 1, digest: digest_of(texts) }
  @titles.insert(batch.first, title)
  @record(now, :batch_queued(batch.first, batch.last, caller.name, title))
  @enqueue_all(caller.name, texts, batch, now)
  if batch.first == @front { @hold_batch(batch, caller.name, now) }
  batch
}

fn State.enqueue_all(edit self, author: Name, texts: [Line], batch: Batch, now: Moment) {
  claim has_queued(old self, self, author, texts, batch)

  for at, text in texts {
    invariant has_queued(old self, self, author, texts[..at], batch)

    @enqueue(author, text, batch, now)
  }
}

fn State.hold_batch(edit self, batch: Batch, author: Name, now: Moment) {
  require batch.first == @front and batch.first <= batch.last
  claim has_judged(old @commands, @commands, batch, author, batch.last + 1)
  claim @policies.row(@policy_sha256) is some(policy) and every id in batch.first..=batch.last {
    @commands.row(id) is some(command) and command.verdict == policy.judge_in_batch(command.text)
  }

  // A reviewer is told the batch's own digest and title, and the sums of its recorded scores.
  claim logged_just(old self, self) is some(event) and is_notice_of(event, self, batch, author)

  @judge_all(batch, author, @policy())
  @record(now, @batch_notice(batch, author))
}

fn State.judge_all(edit self, batch: Batch, author: Name, policy: Policy) {
  require batch.first <= batch.last
  claim has_judged(old @commands, @commands, batch, author, batch.last + 1)
  claim every id in batch.first..=batch.last {
    @commands.row(id) is some(command) and command.verdict == policy.judge_in_batch(command.text)
  }

  for id in batch.first..batch.last + 1 {
    invariant has_judged(old @commands, @commands, batch, author, id)
    invariant every other in batch.first..id {
      @commands.row(other) is some(judged) and judged.verdict == policy.judge_in_batch(judged.text)
    }

    var command = @batch_command(id, batch, author)
    command.judge(policy.judge_in_batch(command.text))
    @commands.put(id, command)
  }
}

fn State.batch_command(self, id: CommandId, batch: Batch, author: Name) -> Command {
  command = @command(id)
  if command.batch != batch or command.author != author {
    panic("nothing comes between a batch's commands")
  }

  command
}

fn State.summary_of(self, batch: Batch) -> Summary {
  claim every id in batch.first..=batch.last { @commands.row(id)?.verdict is not none }
  claim safeguards.sums_up(result, @commands, batch)

  var verdicts = List<Verdict>()
  for id in batch.first..batch.last + 1 {
    invariant verdicts == safeguards.recorded_verdicts(@commands, batch.first, id)
    invariant every earlier in batch.first..id { @commands.row(earlier)?.verdict is not none }

    verdicts.push(@command(id).verdict else panic("a batch is scored whole"))
  }

  summarize(verdicts)
}

fn State.batch_notice(self, batch: Batch, author: Name) -> Event {
  claim is_notice_of(result, self, batch, author)

  title = @titles.get(batch.first) else panic("every batch has a title")
  :batch_held(batch, author, @summary_of(batch), title)
}

// ## Reviews

// Only the front command can be reviewed, so its reviewer has seen the results of all those before
// it. The rest of its batch goes with it.
fn State.held_command(self, id: CommandId) -> Command {
  command = @front_command() else fail Refusal.not_held
  if id != @front or command.stage is not :held { fail Refusal.not_held }
  command
}

pub fn State.approve(edit self, caller: Caller, id: CommandId, text: Line, now: Moment) {
  claim if caller.roles.has(:auditor) { fails }

  // The record names the reviewer who gave the approval, and the command or its batch is counted.
  claim if succeeds {
    caller.roles.has(:reviewer)
      and @commands.row(id) is some(approved)
      and approved.approval == Approval { reviewer: caller.name, text }
      and approved.verdict is some(verdict)
      and match approved.batch {
        none => grew_by(old self, self, approved.author, verdict.cost)
        some(batch) => grew_by_all(old self, self, approved.author, batch)
      }
  }

  if not caller.roles.has(:reviewer) { fail Refusal.forbidden }
  var command = @held_command(id)
  if command.batch is some(batch) {
    @approve_batch(batch, command.author, Approval { reviewer: caller.name, text }, now)
    return
  }

  command.approve(caller.name, text)
  @charge(command.author, command.verdict?.cost else panic("a held command has been scored"), id)
  @commands.put(id, command)
  @record(now, :approved(id, caller.name))
}

fn State.approve_batch(edit self, batch: Batch, author: Name, approval: Approval, now: Moment) {
  require batch.first == @front and batch.first <= batch.last

  cost = @summary_of(batch).cost()
  @approve_all(batch, author, approval, now)
  @charge(author, cost else fail Refusal.too_large, batch.last)
}

fn State.approve_all(edit self, batch: Batch, author: Name, approval: Approval, now: Moment) {
  require batch.first <= batch.last
  claim if succeeds {
    has_approved(old self, self, batch, author, approval, batch.last + 1)
  }

  for id in batch.first..batch.last + 1 {
    invariant has_approved(old self, self, batch, author, approval, id)

    var command = @batch_command(id, batch, author)
    command.approve(approval.reviewer, approval.text)
    @commands.put(id, command)
    @record(now, :approved(id, approval.reviewer))
  }
}

// An engineer may reject their own command, since that changes nothing at the console.
pub fn State.reject(edit self, caller: Caller, id: CommandId, note: Line, now: Moment) {
  claim if caller.roles.has(:auditor) { fails }

  // The held command can be rejected by any reviewer, or by its author if they're still an
  // engineer, and by nobody else.
  claim succeeds
    == (id == old @front
      and (old @commands).row(id) is some(was)
      and was.stage is :held
      and (caller.roles.has(:reviewer)
        or (caller.roles.has(:engineer) and caller.name == was.author)))

  // The command is rejected, and every one that has arrived since is discarded, unless it had been
  // withdrawn.
  claim if succeeds { @commands.row(id)?.stage == :rejected(caller.name, note) }
  claim if succeeds {
    every later in id + 1..@next_id {
      @commands.row(later)?.stage
        == if is_withdrawn(old @commands, later) { :withdrawn } else { :discarded(id) }
    }
  }

  var command = @held_command(id)
  is_own = caller.roles.has(:engineer) and caller.name == command.author
  if not caller.roles.has(:reviewer) and not is_own { fail Refusal.forbidden }
  command.reject(caller.name, note)
  @commands.put(id, command)
  @record(now, :rejected(id, caller.name, note))
  @discard_queue(now)
}

// Call this once the front command has ended. Those behind it may have depended on it.
fn State.discard_queue(edit self, now: Moment) {
  claim has_discarded(old @commands, @commands, old @front, @next_id)
  claim @front == @next_id
  claim if logged_just(old self, self) is some(:discarded(first, last)) {
    spans_the_rest((first, last), old @commands, old @front, @next_id)
  } else {
    spans_the_rest(none, old @commands, old @front, @next_id)
      and @next_event == old @next_event
      and identical(@log, old @log)
  }

  var span: (CommandId, CommandId)? = none
  for id in @front + 1..@next_id {
    invariant has_discarded(old @commands, @commands, @front, id)
    invariant spans_the_rest(span, old @commands, @front, id)

    var command = @command(id)
    if command.stage is :withdrawn { continue }
    command.discard(@front)
    @commands.put(id, command)
    span = (span?.0 else id, id)
  }

  if span is some((first, last)) { @record(now, :discarded(first, last)) }
  @front = @next_id
}

// ## Sessions

fn State.total_of(self, engineer: Name) -> Cost { @sessions.get(engineer)?.total else no_cost }

// Adds a command or a batch to its author's session, as it's cleared.
fn State.charge(edit self, engineer: Name, cost: Cost, last_command: CommandId) {
  total = @total_of(engineer).plus(cost) else fail Refusal.too_large
  @sessions.put(engineer, Session { total, last_command })
}

// The reviewer names the last command that they've seen, so that a later one can't slip in.
pub fn State.sign_off(
  edit self,
  caller: Caller,
  engineer: Name,
  last_command: CommandId,
  now: Moment,
) {
  claim if caller.roles.has(:auditor) { fails }
  claim if succeeds { caller.roles.has(:reviewer) and caller.name != engineer }
  claim if succeeds {
    @log.row(old @next_event)?.event == :signed_off(engineer, caller.name, last_command)
  }

  if not caller.roles.has(:reviewer) { fail Refusal.forbidden }
  if caller.name == engineer { fail Refusal.own_work }
  session = @sessions.get(engineer) else fail Refusal.no_session
  if session.last_command != last_command { fail Refusal.not_latest }
  @sessions.remove(engineer)
  @record(now, :signed_off(engineer, caller.name, last_command))
}

// ## The console

// A new connection takes over, since the old one may be dead without the relay knowing yet.
pub fn State.attach_console(edit self, name: Name, now: Moment) -> ConsoleId {
  @console = ConsoleId(Int(@console) + 1)
  @record(now, :console_joined(name))
  @console
}

// Returns the command that was sent and has no result yet, and how many lines of its output are
// saved.
pub fn State.unfinished_command(self) -> (CommandId, Int)? {
  if @front_command()?.stage is some(:sent) { (@front, @output_lines) } else { none }
}

pub fn State.has_cleared_command(self) -> Bool { @front_command()?.stage is some(:cleared) }

// Marks the front command as sent if it has been cleared, and returns what to send.
pub fn State.dispatch(edit self, console: ConsoleId, now: Moment) -> (CommandId, Line)? {
  // What's sent is a routine command's text, or the very text or batch that someone else approved.
  claim if succeeds and result is some((id, text)) {
    (old @commands).row(id) is some(was)
      and text == was.text
      and (was.verdict is some(verdict) and verdict.risk is none
        or was.approval is some(approval)
          and approval.text == (was.batch?.digest else text)
          and approval.reviewer != was.author)
  }

  // It's sent only as it moves from cleared to sent, which no command does twice.
  claim if succeeds and result is some((id, _)) {
    (old @commands).row(id)?.stage is some(:cleared) and @commands.row(id)?.stage is some(:sent)
  }

  // The console always gets a command that has been cleared.
  claim if console == @console and (old @commands).row(@front)?.stage is some(:cleared) {
    succeeds and result is not none
  }

  if console != @console { fail Refusal.replaced }
  var command = try @front_command()
  if command.stage is not :cleared { return none }
  command.send()
  @commands.put(@front, command)
  @output_lines = 0
  @record(now, :sent(@front))
  (@front, command.text)
}

fn State.running_command(self, console: ConsoleId, id: CommandId) -> Command {
  if console != @console { fail Refusal.replaced }
  command = @front_command() else fail Refusal.not_running
  if id != @front or command.stage is not :sent { fail Refusal.not_running }
  command
}

pub fn State.add_output(
  edit self,
  console: ConsoleId,
  id: CommandId,
  output: [List<u8>],
  now: Moment,
) {
  // Each line is logged, in order, and nothing else is.
  claim if succeeds { has_logged_output(old self, self, id, output) }

  _ = @running_command(console, id)
  for at, bytes in output {
    invariant has_logged_output(old self, self, id, output[..at])

    @record(now, :output(id, bytes))
  }

  @output_lines += output.size
}

pub fn State.finish(edit self, console: ConsoleId, id: CommandId, status: Int, now: Moment) {
  claim if succeeds { @commands.row(id)?.stage == :done(status) }
  claim if succeeds { @log.row(old @next_event)?.event == :done(id, status) }
  claim if succeeds and safeguards.is_in_order(old self) { safeguards.is_in_order(self) }

  var command = @running_command(console, id)
  command.finish(status)
  @commands.put(id, command)
  @record(now, :done(id, status))
  if command.halts_script() {
    @discard_queue(now)
    prove if safeguards.is_in_order(old self) { safeguards.is_in_order(self) }
    return
  }

  // The rest of a batch has been cleared already.
  @front += 1
  prove if safeguards.is_in_order(old self) { safeguards.is_complete(self) }
  if id == (command.batch?.last else id) {
    @skip_withdrawn()
    prove if safeguards.is_in_order(old self) { safeguards.awaits_verdict(self) }
    next = @front_command() else return
    match next.batch {
      some(batch) => @hold_batch(batch, next.author, now)
      none => @judge_alone(now)
    }
  }
}

pub fn State.lose(edit self, console: ConsoleId, id: CommandId, now: Moment) {
  claim if succeeds { @commands.row(id)?.stage is some(:lost) }

  var command = @running_command(console, id)
  command.lose()
  @commands.put(id, command)
  @record(now, :lost(id))
  @discard_queue(now)
}
