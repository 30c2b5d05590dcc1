// Serves the console. It gets one command at a time, and reports that one's output and status.
import tasks
import server/listener
import server/rules
import server/saved_state
import server/store
import ./command { CommandId }
import ./lines { Line }
import ./people { Caller }
import ./refusal { Refusal }
import ./requests
import ./state { ConsoleId, State, database }

// How many lines of output are saved together.
const max_lines_per_change = 100

pub fn serve(edit connection: listener.Connection, caller: Caller) {
  claim never uses write_command except [send_next_command]

  console = attach(edit connection, caller)
  loop {
    news = database.watch(state => state.console != console or state.has_cleared_command())
    if database.state().console != console { fail Refusal.replaced }
    if store.read_state(database.state(), state => state.has_cleared_command()) {
      send_next_command(edit connection, console)
    }

    connection.mark_idle()
    next = connection.read_line_or(
      requests.max_line_size,
      news.key,
      () => news.is_due(),
    ) catch :too_long {
      cut_long_line(edit connection, console)
    }

    line = next else continue

    match requests.parse_report(line) {
      :output(id, first) => {
        output = read_output(edit connection, id, first)
        database.change(
          rules.no_caller(),
          (state, tx) => state.add_output(console, id, output, tx.now),
        )
      }
      :done(id, status) =>
        database.change(rules.no_caller(), (state, tx) => state.finish(console, id, status, tx.now))
      :lost(id) =>
        database.change(rules.no_caller(), (state, tx) => state.lose(console, id, tx.now))
    }
  }
}

// If a command was left running, only the console knows how it ended. So it's asked for the rest of
// the output and the status.
fn attach(edit connection: listener.Connection, caller: Caller) -> ConsoleId {
  (console, unfinished) = database.change(rules.no_caller(), (state, tx) => {
    attached = state.attach_console(caller.name, tx.now)
    (attached, state.unfinished_command())
  })

  connection.send("OK {caller.name}\n")
  if unfinished is some((id, line_count)) { connection.send("CHECK {id} {line_count}\n") }
  console
}

// The command is saved as sent before it's written, so that a crash can't lead to a second copy.
fn send_next_command(edit connection: listener.Connection, console: ConsoleId) {
  // What's written is what `dispatch` handed out, once that has been saved, and just once.
  claim before write_command(_, id, text) { State.dispatch returned some((id, text)) }
  claim before write_command(_, id, text) {
    last saved_state.Database<State>.change<(CommandId, Line)?>(_, _, _) returned some((id, text))
  }

  claim write_command.calls.size <= 1

  if listener.is_stopping() { fail listener.EndReason.draining }
  (id, text) =
    database.change(rules.no_caller(), (state, tx) => state.dispatch(console, tx.now)) else return

  // An interrupted write aborts the connection, so that no ERR can finish half of a command.
  tasks.cancel_when(
    () => write_command(edit connection, id, text),
    () => wait_until_replaced(console),
  )
}

// Fails if that has already happened.
fn watch_for_replacement(console: ConsoleId) -> saved_state.Watch {
  news = database.watch(state => state.console != console)
  if database.state().console != console { fail Refusal.replaced }
  news
}

// The console's connections aren't counted, so an old one mustn't stay stuck in a write.
fn wait_until_replaced(console: ConsoleId) {
  // A write that isn't stuck is left to finish, since its command is already saved as sent.
  if tasks.sleep(1s) is not :woke { return }
  loop {
    news = watch_for_replacement(console) catch _ { return }
    if not news.key.wait_until(forever, () => news.is_due()) { return }
  }
}

fn write_command(edit connection: listener.Connection, id: CommandId, text: Line) {
  connection.send("RUN {id} {text}\n")
  connection.flush()
}

// Refusing the line would stop the queue for good, since CHECK would ask for it again.
fn cut_long_line(edit connection: listener.Connection, console: ConsoleId) -> List<u8> {
  line = concat([connection.buffered()[..requests.max_line_size], " [cut]"])

  // This skips the rest. `skip_line` would go on waiting after another console had connected.
  loop {
    news = watch_for_replacement(console)
    rest = connection.read_line_or(
      requests.max_line_size,
      news.key,
      () => news.is_due(),
    ) catch :too_long {
      connection.skip(connection.buffered().find_or_end('\n'))
      continue
    }

    if rest is not none { return line }
  }
}

// Takes the output that has already arrived too, so that each line doesn't need a sync of its own.
// It stops before a line that's too long, since failing here would lose the lines before it.
fn read_output(edit connection: listener.Connection, id: CommandId, first: [u8]) -> List<List<u8>> {
  prefix = "OUT {id} "
  var output: List<List<u8>> = [copy first]
  while output.size < max_lines_per_change
      and connection.buffered().starts_with(prefix)
      and connection.buffered().find('\n') is some(size)
      and size <= requests.max_line_size {
    line = connection.read_line(requests.max_line_size)
    output.push(copy line[prefix.size..])
  }

  output
}
