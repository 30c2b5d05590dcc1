// The replies that list things. Each is "OK n", followed by n lines.
import ./command { Command, CommandId, Stage }
import ./refusal { Refusal }
import ./state { State }

pub const page_size = 100

fn listing(rows: [Text]) -> Text { "OK {rows.size}" + rows.map(row => "\n{row}").join("") }

pub fn sessions(state: State) -> Text {
  listing(state.sessions.all().to_list().map(((engineer, session)) => {
    "{engineer} points={session.total.points} amount={session.total.amount} last={session.last_command}"
  }))
}

pub fn log(state: State, from: Int) -> Text {
  page = state.log.all().from(from).limit(page_size).to_list()
  listing(page.map(((number, entry)) => "{number} {entry.at} {entry.event.line()}"))
}

pub fn record(state: State, from: CommandId) -> Text {
  page = state.commands.all().from(from).limit(page_size).to_list()
  listing(page.map(((id, command)) => record_line(id, command)))
}

// Lists the whole batch that has this command, however many pages that would be.
pub fn batch(state: State, member: CommandId) -> Text {
  whole = state.commands.get(member)?.batch else fail Refusal.no_batch
  rows = state.commands.all().from(whole.first).through(whole.last).to_list()
  listing(rows.map(((id, command)) => record_line(id, command)))
}

// The text comes last, so that it can't pass for another field.
fn record_line(id: CommandId, command: Command) -> Text {
  var line = "{id} author={command.author}"
  if command.batch?.first is some(first) { line += " batch={first}" }
  if command.verdict is some(verdict) {
    (points, amount) = verdict.figures()
    line += " risk={verdict.risk?.name else "none"} points={points} amount={amount}"
  }

  if command.approval is some(approval) { line += " approver={approval.reviewer}" }
  "{line} stage={stage_text(command.stage)} event={command.first_event} text={command.text}"
}

fn stage_text(stage: Stage) -> Text {
  match stage {
    :queued => "queued"
    :held => "held"
    :cleared => "cleared"
    :sent => "sent"
    :done(status) => "done status={status}"
    :lost => "lost"
    :rejected(by, _) => "rejected by={by}"
    :discarded(behind) => "discarded behind={behind}"
  }
}
