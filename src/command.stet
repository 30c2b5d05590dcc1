// One command, from its arrival to its result. Other modules can't write its fields.
import server/store
import ./batch { Batch }
import ./lines { Line }
import ./people { Name }
import ./policy { Verdict }
import ./refusal { Refusal }

// Commands are numbered from 1, in the order in which they arrived.
pub type CommandId = Int

pub type Stage =
  | queued  // It's behind another command, and hasn't been scored yet.
  | held  // It's waiting for a reviewer.
  | cleared  // It's waiting for the console.
  | sent  // The console may have it, so it's never sent again.
  | done(status: Int)  // The console reported this status.
  | lost  // It was sent, but the console can't say whether it ran.
  | rejected(by: Name, note: Line)  // A reviewer, or its author, said no.
  | discarded(behind: CommandId)  // It was behind one that was rejected, lost or failed in a batch.
  | withdrawn  // Its author took it back while it was queued.

// `text` is what the reviewer typed, which is the digest if the command is in a batch.
pub data Approval { reviewer: Name, text: Line }

pub type Command {
  pub readonly author: Name,
  pub readonly text: Line,
  pub readonly first_event: Int,  // where its arrival is in the log
  pub readonly stage: Stage = :queued,
  pub readonly verdict: Verdict? = none,
  pub readonly approval: Approval? = none,
  pub readonly batch: Batch? = none,
}
  // A command that's bound for the console, or has been there, is either routine or approved.
  claim if @stage is :cleared | :sent | :done(_) | :lost {
    @verdict is some(scored) and (scored.risk is none or @approval is not none)
  }

  // An approval is for the exact text or batch, and comes from someone other than the author.
  claim if @approval is some(given) {
    given.text == (@batch?.digest else @text) and given.reviewer != @author
  }

  // A batch's command is never routine.
  claim if @batch is not none and @verdict is some(scored) { scored.risk is not none }

  // Only a risky command is held.
  claim if @stage is :held {
    @verdict is some(scored) and scored.risk is not none and @approval is none
  }
  claim if @stage is :queued { @verdict is none and @approval is none }

  // A withdrawn command was never scored, so it was never cleared. It's never just part of a batch.
  claim if @stage is :withdrawn {
    @verdict is none and @approval is none and stands_alone(@batch)
  }

  // Nothing brings it back.
  claim every method {
    if old @stage is :withdrawn { @stage is :withdrawn }
  }

  // There's no second way to approve it, reject it, withdraw it or give it a result.
  claim every method except [approve] { @approval == old @approval }
  claim every method except [reject] {
    if @stage is :rejected(_, _) { @stage == old @stage }
  }

  claim every method except [withdraw] {
    if @stage is :withdrawn { @stage == old @stage }
  }

  claim every method except [finish, lose] {
    if @stage is :done(_) | :lost { @stage == old @stage }
  }

// Whether a command with this batch is alone, or is all of its batch. This is for claims, so
// `Command.withdraw` has a test of its own.
pub fn stands_alone(batch: Batch?) -> Bool { batch?.first == batch?.last }

pub Command is store.Row

pub fn Command.new(author: Name, text: Line, first_event: Int, batch: Batch? = none) -> Command {
  Command { author, text, first_event, batch }
}

// Whether it has ended in a way that the commands after it mustn't follow.
pub fn Command.stops_later_commands(self) -> Bool {
  match @stage {
    :rejected(_, _) | :discarded(_) | :lost => true
    :done(status) => status != 0 and @batch is not none
    :queued | :held | :cleared | :sent | :withdrawn => false
  }
}

pub fn Command.judge(edit self, verdict: Verdict) {
  require @stage is :queued
  require @batch is none or verdict.risk is not none

  @verdict = verdict
  @stage = if verdict.risk is none { :cleared } else { :held }
}

pub fn Command.approve(edit self, reviewer: Name, text: Line) {
  // Anyone but its author can approve a held command, by repeating its text or its batch's digest.
  claim succeeds
    == (old @stage is :held and reviewer != @author and text == (@batch?.digest else @text))
  claim if succeeds {
    @stage is :cleared and @approval == Approval { reviewer, text }
  }

  if @stage is not :held { fail Refusal.not_held }
  if reviewer == @author { fail Refusal.own_work }
  if text != (@batch?.digest else @text) { fail Refusal.wrong_text }
  @approval = Approval { reviewer, text }
  @stage = :cleared
}

pub fn Command.reject(edit self, by: Name, note: Line) {
  require @stage is :held

  @stage = :rejected(by, note)
}

pub fn Command.withdraw(edit self) {
  require @stage is :queued

  // The rest would run as only part of a script, under a digest of all of it.
  if @batch is some(batch) and batch.first != batch.last { fail Refusal.in_batch }
  @stage = :withdrawn
}

pub fn Command.discard(edit self, behind: CommandId) {
  require @stage is :queued
    or (@stage is :held | :cleared and @batch is some(batch) and batch.first <= behind)

  @stage = :discarded(behind)
}

pub fn Command.send(edit self) {
  require @stage is :cleared

  @stage = :sent
}

pub fn Command.finish(edit self, status: Int) {
  require @stage is :sent

  @stage = :done(status)
}

pub fn Command.lose(edit self) {
  require @stage is :sent

  @stage = :lost
}
