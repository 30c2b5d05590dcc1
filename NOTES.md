# Notes

## Open questions about the spec

None.

## Rules that must always hold

1. A held command reaches the console only as the exact text that was approved. No part of a batch
   does until all of it has been approved, exactly as it runs.
2. Nobody approves their own command or batch, or signs off their own session.
3. Many small changes need approval once their total crosses the limit.
4. Commands never overtake one another, and none reaches the console twice. A batch is queued whole or
   not at all, and nothing comes between its commands.
5. A rejection discards the command and all those behind it, whoever sent them. A lost command, or a
   batch's command that fails, discards all those behind it too. Within README.md's limits, the relay
   can always discard what it has accepted.
6. Only its author can withdraw a command, and the log shows that they did. It then stays withdrawn,
   and never reaches the console.
7. `RESUME` forgives only what had happened when the relay read it, whether or not the client had been
   told.
8. A command never passes without approval if its memo comes straight after an amount and begins with
   a digit or a dot, or if a target has two of the marks `. - _ :` side by side and the entry that
   applies to it doesn't spell out both.
9. The record links each command to its approver and its result, and is never rewritten. The log
   has one event for each step in it, and tells of nothing that didn't happen.
10. Everyone present sees all of the console's output, in order. Only a line that's too long is cut,
    and it's marked. No output can keep a command from getting its result.
11. A token that's listed as read-only can never change anything.
12. If the relay accepts a line of the tokens file, it refuses that line with its name and token
    swapped. No refusal shows a token.
13. No one name's signed-in connections can keep a reviewer or the console out.

## Other rules that a user would notice

Commands:

- A command or a whole batch is scored when it reaches the front of the queue, so only that one can be
  held. It keeps its verdict through a sign-off, a change of policy or an upgrade of the relay.
- A held command waits for as long as it takes. Someone who signs in meanwhile is sent its `HELD` line,
  or its batch's `HELDBATCH`.
- A command that has been counted stays in its session's totals, even if it's lost, or is discarded
  with the rest of its batch.
- A failed command outside a batch doesn't stop the queue.
- The next command is sent as soon as `DONE` arrives, so a console that hangs up then may lose it.
- A command with a control character, a tab or a mark that changes the direction of text is refused.
  In output, such bytes are shown as `\xNN`, except tabs.

Connections:

- A connection is halted as if its withdrawn commands had never been sent.
- `END`, `RESUME`, `QUEUE` or `SESSIONS` with more words after it isn't a request, and nor is an empty
  line or a second `HELLO`. The relay hangs up, which drops any open batch.
- A batch that's left open never keeps out anyone else's `RUN`.
- If the disk fails while a listing is being sent, `ERR down` comes in place of its other lines.
- A client that has signed in may be silent, or stop reading, for as long as it likes. A person's
  connection keeps its place until the relay has been able to send its last line.
- Connections that aren't signed in aren't counted, since the relay belongs on a private network.
- A replaced console that's stuck because it isn't reading is dropped without `ERR replaced`.

The tokens file:

- A name is in lower case, and a token can't begin with `#` or a byte order mark.
- Only one refused line is named, and its number counts comments and blank lines.
