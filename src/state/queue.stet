// The queue: how a command joins it, is scored at its front, and is withdrawn or discarded.
part of state

pub fn State.command(self, id: CommandId) -> Command {
  @commands.get(id) else panic("no command is ever removed")
}

fn State.front_command(self) -> Command? { @commands.get(@front) }

pub fn State.submit(
  edit self,
  caller: Caller,
  text: Line,
  max_queued: Int,
  now: Moment,
) -> CommandId {
  claim if caller.roles.has(:auditor) { fails }

  // The record names the engineer who sent the text, so they can't approve it under another name.
  claim if succeeds {
    caller.roles.has(:engineer)
      and result == old @next_id
      and @commands.row(result) is some(command)
      and command.author == caller.name
      and command.text == text
  }

  if not caller.roles.has(:engineer) { fail Refusal.forbidden }
  if @next_id - @front >= max_queued { fail Refusal.queue_full }
  id = @next_id
  @enqueue(caller.name, text, none, now)
  if id == @front { @judge_alone(now) }
  id
}

fn State.enqueue(edit self, author: Name, text: Line, batch: Batch?, now: Moment) {
  id = @next_id
  @commands.insert(id, Command(author, text, @next_event, batch))
  @next_id += 1
  @log_event(now, :queued(id, author, text))
}

// A command is scored only once all those ahead of it have ended.
fn State.judge_alone(edit self, now: Moment) {
  // The verdict is the policy's, given the author's total. If the command passes, it's counted.
  claim if (old @commands).row(@front) is some(was) {
    @commands.row(@front)?.verdict is some(verdict)
      and @policies.row(@policy_sha256) is some(policy)
      and Policy.judge(policy, was.text, (old self).total_of(was.author)) returned verdict
      and if verdict.risk is none { grew_by(old self, self, was.author, verdict.cost) }
  }

  // The command is passed or held, and one event says which.
  claim (old @commands).row(@front) is some(was)
    and was.stage is :queued
    and @commands.row(@front) is some(command)
    and is_same_command(was, command)
    and command.verdict is some(verdict)
    and command.approval is none
    and logged_just(old self, self) is some(event)
    and match verdict.risk {
      none => command.stage is :cleared and event == :passed(@front, verdict.cost)
      some(risk) => command.stage is :held
        and event == :held(@front, command.author, risk, verdict.cost, command.text)
    }

  claim every id: CommandId {
    if id != @front { @commands.row(id) == (old @commands).row(id) }
  }

  // Without a reviewer, nobody's total is taken over the limit, or any further over it.
  claim if @policies.row(@policy_sha256) is some(policy) {
    every engineer: Name {
      @total_of(engineer).points
          <= max((old self).total_of(engineer).points, policy.session_limit.points)
        and @total_of(engineer).amount
          <= max((old self).total_of(engineer).amount, policy.session_limit.amount)
    }
  }

  var command = @command(@front)
  verdict = @policy().judge(command.text, @total_of(command.author))
  command.judge(verdict)
  if verdict.risk is none {
    @charge(command.author, verdict.cost, @front) catch _ {
      panic("a routine command keeps within the limit")
    }
  }

  @log_event(now, events.held_notice(@front, command) else :passed(@front, verdict.cost))
  @commands.put(@front, command)
}

// The command keeps its place in the queue until those ahead of it have ended.
pub fn State.withdraw(edit self, caller: Caller, id: CommandId, now: Moment) {
  claim if caller.roles.has(:auditor) { fails }

  // A queued command that isn't just part of a batch can be withdrawn by its author if they're
  // still an engineer, and by nobody else.
  claim succeeds
    == ((old @commands).row(id) is some(was)
      and was.stage is :queued
      and stands_alone(was.batch)
      and caller.roles.has(:engineer)
      and caller.name == was.author)

  // The log names them, and no other command is touched.
  claim if succeeds {
    is_withdrawn(@commands, id)
      and logged_just(old self, self) == :withdrawn(id, caller.name)
      and @commands.differs_only_at(old @commands, id)
  }

  var command = @commands.get(id) else fail Refusal.not_queued
  if command.stage is not :queued { fail Refusal.not_queued }
  if not caller.roles.has(:engineer) or caller.name != command.author { fail Refusal.forbidden }
  command.withdraw()
  @commands.put(id, command)
  @log_event(now, :withdrawn(id, caller.name))
}

// Call this once the front command has ended, if those behind it may go on. `batch` is the one that
// it was in. The next command or batch comes to the front, and is scored.
fn State.advance_queue(edit self, batch: Batch?, now: Moment) {
  is_last = @front == (batch?.last else @front)
  @front += 1
  if not is_last { return }  // The rest of its batch has been cleared already.

  @skip_withdrawn()
  next = @front_command() else return
  match next.batch {
    some(waiting) => @hold_batch(waiting, next.author, now)
    none => @judge_alone(now)
  }
}

fn State.skip_withdrawn(edit self) {
  claim old @front <= @front and not is_withdrawn(@commands, @front)
  claim every id in old @front..@front { is_withdrawn(@commands, id) }

  while @front_command()?.stage is some(:withdrawn) {
    invariant old @front <= @front
    invariant every id in old @front..@front { is_withdrawn(@commands, id) }

    @front += 1
  }
}

// Call this once the front command has ended. Those behind it may have depended on it.
fn State.discard_queue(edit self, now: Moment) {
  claim has_discarded(old @commands, @commands, old @front, @next_id)
  claim @front == @next_id
  claim if logged_just(old self, self) is some(:discarded(first, last)) {
    spans_the_rest((first, last), old @commands, old @front, @next_id)
  } else {
    spans_the_rest(none, old @commands, old @front, @next_id)
      and @next_event == old @next_event
      and identical(@log, old @log)
  }

  var span: (CommandId, CommandId)? = none
  for id in @front + 1..@next_id {
    invariant has_discarded(old @commands, @commands, @front, id)
    invariant spans_the_rest(span, old @commands, @front, id)

    var command = @command(id)
    if command.stage is :withdrawn { continue }
    command.discard(@front)
    @commands.put(id, command)
    span = (span?.0 else id, id)
  }

  if span is some((first, last)) { @log_event(now, :discarded(first, last)) }
  @front = @next_id
}
