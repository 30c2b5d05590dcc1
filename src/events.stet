// What has happened at the relay. Each event is saved, and then shown to everyone present.
import ./command { CommandId }
import ./lines { Line }
import ./people { Name }
import ./policy { Cost, Risk }

pub type Event =
  | queued(id: CommandId, author: Name, text: Line)
  | passed(id: CommandId, cost: Cost)
  | held(id: CommandId, author: Name, risk: Risk, cost: Cost, text: Line)
  | sent(id: CommandId)
  | output(id: CommandId, bytes: List<u8>)
  | done(id: CommandId, status: Int)

pub data LogEntry { at: Moment, event: Event }

// The event as it's sent. Any free text comes last, so it can't pass for another part of the line.
pub fn Event.line(self) -> Text {
  match self {
    :queued(id, author, text) => "QUEUED {id} {author} {text}"
    :passed(id, cost) => "PASSED {id} {cost.points} {cost.amount}"
    :held(id, author, risk, cost, text) =>
      "HELD {id} {author} {risk.name} {cost.points} {cost.amount} {text}"
    :sent(id) => "SENT {id}"
    :output(id, bytes) => "OUT {id} {lines.escape(bytes)}"
    :done(id, status) => "DONE {id} {status}"
  }
}
