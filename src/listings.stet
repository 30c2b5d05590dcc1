// The replies that list things, each of which is "OK n" and then n lines, and the events that are
// sent between replies.
import server/listener
import server/store
import ./command { Command, CommandId, Stage }
import ./refusal { Refusal }
import ./state { State, database }

const page_size = 100

// A batch or a page may take 2 MB. If everyone who had stopped reading held even a page, a small
// relay couldn't discard its queue. So lines are made as they're sent, in pieces of about this
// size.
const piece_size = 64 << 10

// A listing shows one moment, however long it takes to send. So it has whatever could change, and
// only the long parts that never do are read later: a command's text, and an event.
pub type Listing =
  | sessions(lines: List<Text>)
  | commands(rows: List<RowStart>)
  | events(first: Int, count: Int, is_numbered: Bool)

// A line of the record up to its text.
pub data RowStart { id: CommandId, fields: Text }

// ## What's listed

pub fn sessions() -> Listing {
  :sessions(database.state().sessions.all().to_list().map(((engineer, session)) => {
    "{engineer} points={session.total.points} amount={session.total.amount} last={session.last_command}"
  }))
}

pub fn queue() -> Listing {
  store.read_state(database.state(), state => record_page(state, state.front))
}

pub fn record(from: CommandId) -> Listing {
  store.read_state(database.state(), state => record_page(state, from))
}

fn record_page(state: State, from: CommandId) -> Listing {
  page = state.commands.all().from(from).limit(page_size).to_list()
  :commands(page.map(((id, command)) => RowStart { id, fields: record_fields(id, command) }))
}

// Lists the whole batch that has this command.
pub fn batch(member: CommandId) -> Listing {
  store.read_state(database.state(), state => {
    found = state.commands.get(member)?.batch else fail Refusal.no_batch
    var rows = List<RowStart>()
    for id in found.first..=found.last {
      rows.push(RowStart { id, fields: record_fields(id, state.command(id)) })
    }

    Listing.commands(rows)
  })
}

pub fn log(from: Int) -> Listing { log_page(from, is_numbered: true) }

fn log_page(from: Int, is_numbered: Bool) -> Listing {
  end = database.state().next_event
  first = from.clamp(1, end)
  :events(first, min(page_size, end - first), is_numbered)
}

// The text comes last, so that it can't pass for another field.
fn record_fields(id: CommandId, command: Command) -> Text {
  var line = "{id} author={command.author}"
  if command.batch?.first is some(first) { line += " batch={first}" }
  if command.verdict is some(verdict) {
    (points, amount) = verdict.figures()
    line += " risk={verdict.risk?.name else "none"} points={points} amount={amount}"
  }

  if command.approval is some(approval) { line += " approver={approval.reviewer}" }
  "{line} stage={stage_text(command.stage)} event={command.first_event} text="
}

fn stage_text(stage: Stage) -> Text {
  match stage {
    :queued => "queued"
    :held => "held"
    :cleared => "cleared"
    :sent => "sent"
    :done(status) => "done status={status}"
    :lost => "lost"
    :rejected(by, _) => "rejected by={by}"
    :discarded(behind) => "discarded behind={behind}"
    :withdrawn => "withdrawn"
  }
}

// ## Sending

pub fn send(edit connection: listener.Connection, listing: Listing) {
  send_lines(edit connection, listing, heading: "OK {listing.size()}\n")
}

// Sends up to a page of events, from the one with this number on. Returns how many it sent.
pub fn send_events(edit connection: listener.Connection, first: Int) -> Int {
  page = log_page(first, is_numbered: false)
  send_lines(edit connection, page, heading: "")
  page.size()
}

// The heading goes out with the first piece, so that a short listing takes just one write.
fn send_lines(edit connection: listener.Connection, listing: Listing, take heading: Text) {
  var sent = 0
  while sent < listing.size() {
    piece = store.read_state(
      database.state(),
      state => listing.piece(state, sent, heading),
    ) catch e {
      connection.send(heading)  // ERR down comes in place of the lines, and not of this.
      fail e
    }

    connection.send(piece.text)
    sent += piece.line_count
    heading = ""
  }

  if not heading.is_empty() { connection.send(heading) }
}

fn Listing.size(self) -> Int {
  match self {
    :sessions(lines) => lines.size
    :commands(rows) => rows.size
    :events(_, count, _) => count
  }
}

type Piece { text: Text, line_count: Int = 0 }

// Returns false once the piece is full.
fn Piece.add(edit self, line: Str) -> Bool {
  @text.add(line)
  @text.add("\n")
  @line_count += 1
  @text.size < piece_size
}

// Returns the piece that follows the first `sent` lines.
fn Listing.piece(self, state: State, sent: Int, heading: Str) -> Piece {
  var piece = Piece { text: heading }
  match self {
    :sessions(lines) => for line in lines[sent..] {
      if not piece.add(line) { break }
    }
    :commands(rows) => for row in rows[sent..] {
      if not piece.add("{row.fields}{state.command(row.id).text}") { break }
    }
    :events(first, count, is_numbered) => {
      for row in state.log.all().from(first + sent).before(first + count) {
        entry = row.value()
        if is_numbered { piece.text.add("{row.key()} {entry.at} ") }
        if not piece.add(entry.event.line()) { break }
      }
    }
  }

  piece
}
