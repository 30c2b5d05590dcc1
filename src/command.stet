// One command, from its arrival to its result. Other modules can't write its fields.
import server/store
import ./lines { Line }
import ./people { Name }
import ./policy { Verdict }

// Commands are numbered from 1, in the order in which they arrived.
pub type CommandId = Int

pub type Stage =
  | queued             // It's behind another command, and hasn't been scored yet.
  | held               // It's waiting for a reviewer.
  | cleared            // It's waiting for the console.
  | sent               // The console may have it, so it's never sent again.
  | done(status: Int)  // The console reported this status.

pub type Command {
  pub readonly author: Name,
  pub readonly text: Line,
  pub readonly stage: Stage = :queued,
  pub readonly verdict: Verdict? = none,
}
  // Only a routine command gets past the reviewers.
  claim if @stage is :cleared | :sent | :done(_) { @verdict is some(it) and it.risk is none }

pub Command is store.Row

pub fn Command.new(author: Name, text: Line) -> Command { Command { author, text } }

pub fn Command.judge(edit self, verdict: Verdict) {
  require @stage is :queued

  @verdict = verdict
  @stage = if verdict.risk is none { :cleared } else { :held }
}

pub fn Command.send(edit self) {
  require @stage is :cleared

  @stage = :sent
}

pub fn Command.finish(edit self, status: Int) {
  require @stage is :sent

  @stage = :done(status)
}
