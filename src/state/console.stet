// Handing a cleared command to the console, and recording its output and its result.
part of state

// A new connection takes over, since the old one may be dead without the relay knowing yet.
pub fn State.attach_console(edit self, name: Name, now: Moment) -> ConsoleId {
  @console = ConsoleId(Int(@console) + 1)
  @log_event(now, :console_joined(name))
  @console
}

// Returns the command that was sent and has no result yet, and how many lines of its output are
// saved.
pub fn State.unfinished_command(self) -> (CommandId, Int)? {
  if @front_command()?.stage is some(:sent) { (@front, @output_lines) } else { none }
}

pub fn State.has_cleared_command(self) -> Bool { @front_command()?.stage is some(:cleared) }

// Marks the front command as sent if it has been cleared, and returns what to send.
pub fn State.dispatch(edit self, console: ConsoleId, now: Moment) -> (CommandId, Line)? {
  // What's sent is a routine command's text, or the very text or batch that someone else approved.
  claim if succeeds and result is some((id, text)) {
    (old @commands).row(id) is some(was)
      and text == was.text
      and (was.verdict is some(verdict) and verdict.risk is none
        or was.approval is some(approval)
          and approval.text == (was.batch?.digest else text)
          and approval.reviewer != was.author)
  }

  // It's sent only as it moves from cleared to sent, which no command does twice.
  claim if succeeds and result is some((id, _)) {
    (old @commands).row(id)?.stage is some(:cleared) and @commands.row(id)?.stage is some(:sent)
  }

  // The console always gets a command that has been cleared.
  claim if console == @console and (old @commands).row(@front)?.stage is some(:cleared) {
    succeeds and result is not none
  }

  if console != @console { fail Refusal.replaced }
  var command = try @front_command()
  if command.stage is not :cleared { return none }
  command.send()
  @commands.put(@front, command)
  @output_lines = 0
  @log_event(now, :sent(@front))
  (@front, command.text)
}

fn State.running_command(self, console: ConsoleId, id: CommandId) -> Command {
  if console != @console { fail Refusal.replaced }
  command = @front_command() else fail Refusal.not_running
  if id != @front or command.stage is not :sent { fail Refusal.not_running }
  command
}

pub fn State.add_output(
  edit self,
  console: ConsoleId,
  id: CommandId,
  output: [List<u8>],
  now: Moment,
) {
  // Each line is logged, in order, and nothing else is.
  claim if succeeds { has_logged_output(old self, self, id, output) }

  _ = @running_command(console, id)
  for at, bytes in output {
    invariant has_logged_output(old self, self, id, output[..at])

    @log_event(now, :output(id, bytes))
  }

  @output_lines += output.size
}

pub fn State.finish(edit self, console: ConsoleId, id: CommandId, status: Int, now: Moment) {
  claim if succeeds { @commands.row(id)?.stage == :done(status) }
  claim if succeeds { @log.row(old @next_event)?.event == :done(id, status) }
  claim if succeeds and safeguards.is_in_order(old self) { safeguards.is_in_order(self) }

  var command = @running_command(console, id)
  command.finish(status)
  @commands.put(id, command)
  @log_event(now, :done(id, status))
  if command.stops_later_commands() {
    @discard_queue(now)
  } else {
    @advance_queue(command.batch, now)
  }
}

pub fn State.lose(edit self, console: ConsoleId, id: CommandId, now: Moment) {
  claim if succeeds { @commands.row(id)?.stage is some(:lost) }

  var command = @running_command(console, id)
  command.lose()
  @commands.put(id, command)
  @log_event(now, :lost(id))
  @discard_queue(now)
}
