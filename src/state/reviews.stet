// Approving or rejecting the command or the batch that's held.
part of state

// What a newcomer needs to be told, if a command is waiting for a reviewer.
pub fn State.held_notice(self) -> Event? {
  command = try @front_command()
  if command.stage is :held and command.batch is some(batch) {
    return @batch_notice(batch, command.author)
  }

  events.held_notice(@front, command)
}

// Only the front command can be reviewed, so its reviewer has seen the results of all those before
// it. The rest of its batch goes with it.
fn State.held_command(self, id: CommandId) -> Command {
  command = @front_command() else fail Refusal.not_held
  if id != @front or command.stage is not :held { fail Refusal.not_held }
  command
}

pub fn State.approve(edit self, caller: Caller, id: CommandId, text: Line, now: Moment) {
  claim if caller.roles.has(:auditor) { fails }

  // The record names the reviewer who gave the approval, and the command or its batch is counted.
  claim if succeeds {
    caller.roles.has(:reviewer)
      and @commands.row(id) is some(approved)
      and approved.approval == Approval { reviewer: caller.name, text }
      and approved.verdict is some(verdict)
      and match approved.batch {
        none => grew_by(old self, self, approved.author, verdict.cost)
        some(batch) => grew_by_all(old self, self, approved.author, batch)
      }
  }

  if not caller.roles.has(:reviewer) { fail Refusal.forbidden }
  var command = @held_command(id)
  if command.batch is some(batch) {
    @approve_batch(batch, command.author, Approval { reviewer: caller.name, text }, now)
    return
  }

  command.approve(caller.name, text)
  @charge(command.author, command.verdict?.cost else panic("a held command has been scored"), id)
  @commands.put(id, command)
  @log_event(now, :approved(id, caller.name))
}

fn State.approve_batch(edit self, batch: Batch, author: Name, approval: Approval, now: Moment) {
  require batch.first == @front and batch.first <= batch.last

  cost = @summary_of(batch).cost()
  @approve_all(batch, author, approval, now)
  @charge(author, cost else fail Refusal.too_large, batch.last)
}

fn State.approve_all(edit self, batch: Batch, author: Name, approval: Approval, now: Moment) {
  require batch.first <= batch.last
  claim if succeeds {
    has_approved(old self, self, batch, author, approval, batch.last + 1)
  }

  for id in batch.first..batch.last + 1 {
    invariant has_approved(old self, self, batch, author, approval, id)

    var command = @batch_command(id, batch, author)
    command.approve(approval.reviewer, approval.text)
    @commands.put(id, command)
    @log_event(now, :approved(id, approval.reviewer))
  }
}

// An engineer may reject their own command, since that changes nothing at the console.
pub fn State.reject(edit self, caller: Caller, id: CommandId, note: Line, now: Moment) {
  claim if caller.roles.has(:auditor) { fails }

  // The held command can be rejected by any reviewer, or by its author if they're still an
  // engineer, and by nobody else.
  claim succeeds
    == (id == old @front
      and (old @commands).row(id) is some(was)
      and was.stage is :held
      and (caller.roles.has(:reviewer)
        or (caller.roles.has(:engineer) and caller.name == was.author)))

  // The command is rejected, and every one that has arrived since is discarded, unless it had been
  // withdrawn.
  claim if succeeds { @commands.row(id)?.stage == :rejected(caller.name, note) }
  claim if succeeds {
    every later in id + 1..@next_id {
      @commands.row(later)?.stage
        == if is_withdrawn(old @commands, later) { :withdrawn } else { :discarded(id) }
    }
  }

  var command = @held_command(id)
  is_own = caller.roles.has(:engineer) and caller.name == command.author
  if not caller.roles.has(:reviewer) and not is_own { fail Refusal.forbidden }
  command.reject(caller.name, note)
  @commands.put(id, command)
  @log_event(now, :rejected(id, caller.name, note))
  @discard_queue(now)
}
