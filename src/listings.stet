// The replies that list things. Each is "OK n", followed by n lines.
import ./command { Command, CommandId, Stage }
import ./events { LogEntry }
import ./refusal { Refusal }
import ./state { State }

pub const page_size = 100

fn listing(rows: [Text]) -> Text { "OK {rows.size}" + rows.map(row => "\n{row}").join("") }

pub fn sessions(state: State) -> Text {
  listing(state.sessions.all().to_list().map(((engineer, session)) => {
    "{engineer} points={session.total.points} amount={session.total.amount} last={session.last_command}"
  }))
}

pub fn log_page(state: State, from: Int) -> List<(Int, LogEntry)> {
  state.log.all().from(from).limit(page_size).to_list()
}

pub fn log_row(number: Int, entry: LogEntry) -> Text { "{number} {entry.at} {entry.event.line()}" }

pub fn record(state: State, from: CommandId) -> Text {
  page = state.commands.all().from(from).limit(page_size).to_list()
  listing(page.map(((id, command)) => record_fields(id, command) + command.text))
}

// A line of the record up to its text, which is the only long part, and never changes.
pub data RowStart { id: CommandId, fields: Text }

// Starts a row for each command of the batch that has this one.
pub fn batch_rows(state: State, member: CommandId) -> List<RowStart> {
  batch = state.commands.get(member)?.batch else fail Refusal.no_batch
  var rows = List<RowStart>()
  for id in batch.first..=batch.last {
    rows.push(RowStart { id, fields: record_fields(id, state.command(id)) })
  }

  rows
}

pub fn finish_row(state: State, row: RowStart) -> Text {
  "{row.fields}{state.command(row.id).text}"
}

// The text comes last, so that it can't pass for another field.
fn record_fields(id: CommandId, command: Command) -> Text {
  var line = "{id} author={command.author}"
  if command.batch?.first is some(first) { line += " batch={first}" }
  if command.verdict is some(verdict) {
    (points, amount) = verdict.figures()
    line += " risk={verdict.risk?.name else "none"} points={points} amount={amount}"
  }

  if command.approval is some(approval) { line += " approver={approval.reviewer}" }
  "{line} stage={stage_text(command.stage)} event={command.first_event} text="
}

fn stage_text(stage: Stage) -> Text {
  match stage {
    :queued => "queued"
    :held => "held"
    :cleared => "cleared"
    :sent => "sent"
    :done(status) => "done status={status}"
    :lost => "lost"
    :rejected(by, _) => "rejected by={by}"
    :discarded(behind) => "discarded behind={behind}"
    :withdrawn => "withdrawn"
  }
}
