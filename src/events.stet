// What has happened at the relay. Each event is saved, and then shown to everyone present.
import ./batch { Batch, Summary }
import ./command { Command, CommandId }
import ./lines { Line }
import ./people { Name }
import ./policy { Cost, Risk, Verdict }

pub type Event =
  | queued(id: CommandId, author: Name, text: Line)
  | passed(id: CommandId, cost: Cost)
  | held(id: CommandId, author: Name, risk: Risk, cost: Cost, text: Line)
  | approved(id: CommandId, reviewer: Name)
  | rejected(id: CommandId, by: Name, note: Line)
  | discarded(first: CommandId, last: CommandId)
  | signed_off(engineer: Name, reviewer: Name, last_command: CommandId)
  | sent(id: CommandId)
  | output(id: CommandId, bytes: List<u8>)
  | done(id: CommandId, status: Int)
  | lost(id: CommandId)
  | console_joined(name: Name)
  | policy_changed(sha256: Text)
  | batch_queued(first: CommandId, last: CommandId, author: Name, title: Line)
  | batch_held(batch: Batch, author: Name, summary: Summary, title: Line)
  | withdrawn(id: CommandId, author: Name)

pub data LogEntry { at: Moment, event: Event }

// Returns none unless the command is held.
pub fn held_notice(id: CommandId, command: Command) -> Event? {
  if command.stage is not :held { return none }
  verdict = try command.verdict
  :held(id, command.author, try verdict.risk, verdict.cost, command.text)
}

// The event as it's sent. Any free text comes last, so it can't pass for another part of the line.
pub fn Event.line(self) -> Text {
  match self {
    :queued(id, author, text) => "QUEUED {id} {author} {text}"
    :passed(id, cost) => "PASSED {id} {cost.points} {cost.amount}"
    :held(id, author, risk, cost, text) => {
      (points, amount) = Verdict { cost, risk }.figures()
      "HELD {id} {author} {risk.name} {points} {amount} {text}"
    }
    :approved(id, reviewer) => "APPROVED {id} {reviewer}"
    :rejected(id, by, note) => "REJECTED {id} {by} {note}"
    :withdrawn(id, author) => "WITHDRAWN {id} {author}"
    :discarded(first, last) => "DISCARDED {first} {last}"
    :signed_off(engineer, reviewer, last_command) =>
      "SIGNEDOFF {engineer} {reviewer} {last_command}"
    :sent(id) => "SENT {id}"
    :output(id, bytes) => "OUT {id} {lines.escape(bytes)}"
    :done(id, status) => "DONE {id} {status}"
    :lost(id) => "LOST {id}"
    :console_joined(name) => "CONSOLE {name}"
    :policy_changed(sha256) => "POLICY {sha256}"
    :batch_queued(first, last, author, title) => "BATCH {first} {last} {author} {title}"
    :batch_held(batch, author, summary, title) => {
      (points, amount) = summary.figures()
      "HELDBATCH {batch.first} {batch.last} {author} {points} {amount}"
        + " {summary.high} {summary.unscored} {batch.digest} {title}"
    }
  }
}
