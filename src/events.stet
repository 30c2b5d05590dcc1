// What has happened at the relay. Each event is saved, and then shown to everyone present.
import ./command { CommandId }
import ./lines { Line }
import ./people { Name }

pub type Event = | queued(id: CommandId, author: Name, text: Line)

pub data LogEntry { at: Moment, event: Event }

// The event as it's sent. Any free text comes last, so it can't pass for another part of the line.
pub fn Event.line(self) -> Text {
  match self {
    :queued(id, author, text) => "QUEUED {id} {author} {text}"
  }
}
