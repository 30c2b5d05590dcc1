// The replies that list things. Each is "OK n", followed by n lines.
import ./command { Command, CommandId, Stage }
import ./refusal { Refusal }
import ./state { State }

const page_size = 100

// A batch or a page may take 2 MB. If everyone who had stopped reading held even a page, a small
// relay couldn't discard its queue. So lines are made as they're sent, in pieces of about this
// size.
pub const piece_size = 64 << 10

fn listing(rows: [Text]) -> Text { "OK {rows.size}" + rows.map(row => "\n{row}").join("") }

pub fn sessions(state: State) -> Text {
  listing(state.sessions.all().to_list().map(((engineer, session)) => {
    "{engineer} points={session.total.points} amount={session.total.amount} last={session.last_command}"
  }))
}

// Returns the number of a page's first event, and of the one after its last.
pub fn log_page(state: State, from: Int) -> (Int, Int) {
  first = from.clamp(1, state.next_event)
  (first, first + min(page_size, state.next_event - first))
}

// Returns a piece of the lines for the events from `first` up to `end`, and where the next begins.
pub fn log_piece(state: State, first: Int, end: Int, is_numbered: Bool) -> (Text, Int) {
  var text = ""
  for row in state.log.all().from(first).before(end) {
    if text.size >= piece_size { return (text, row.key()) }
    entry = row.value()
    if is_numbered { text.add("{row.key()} {entry.at} ") }
    text.add("{entry.event.line()}\n")
  }

  (text, end)
}

// A line of the record up to its text, which is the only long part, and never changes.
pub data RowStart { id: CommandId, fields: Text }

// Starts a row for each command of a page of the record.
pub fn record_rows(state: State, from: CommandId) -> List<RowStart> {
  page = state.commands.all().from(from).limit(page_size).to_list()
  page.map(((id, command)) => RowStart { id, fields: record_fields(id, command) })
}

// Starts a row for each command of the batch that has this one.
pub fn batch_rows(state: State, member: CommandId) -> List<RowStart> {
  batch = state.commands.get(member)?.batch else fail Refusal.no_batch
  var rows = List<RowStart>()
  for id in batch.first..=batch.last {
    rows.push(RowStart { id, fields: record_fields(id, state.command(id)) })
  }

  rows
}

pub fn finish_row(state: State, row: RowStart) -> Text {
  "{row.fields}{state.command(row.id).text}"
}

// The text comes last, so that it can't pass for another field.
fn record_fields(id: CommandId, command: Command) -> Text {
  var line = "{id} author={command.author}"
  if command.batch?.first is some(first) { line += " batch={first}" }
  if command.verdict is some(verdict) {
    (points, amount) = verdict.figures()
    line += " risk={verdict.risk?.name else "none"} points={points} amount={amount}"
  }

  if command.approval is some(approval) { line += " approver={approval.reviewer}" }
  "{line} stage={stage_text(command.stage)} event={command.first_event} text="
}

fn stage_text(stage: Stage) -> Text {
  match stage {
    :queued => "queued"
    :held => "held"
    :cleared => "cleared"
    :sent => "sent"
    :done(status) => "done status={status}"
    :lost => "lost"
    :rejected(by, _) => "rejected by={by}"
    :discarded(behind) => "discarded behind={behind}"
    :withdrawn => "withdrawn"
  }
}
