# Notes

## Open questions about the spec

None.

## Rules that must always hold

1. A held command reaches the console only as the exact text that was approved.
2. Nobody approves their own command, or signs off their own session.
3. Many small changes need approval once their total crosses the limit.
4. Commands never overtake one another, and none reaches the console twice.
5. A rejection discards the command and all those queued behind it. A lost command, or a batch's
   command that fails, discards all those behind it too. One that was withdrawn stays withdrawn.
   Within README.md's limits, the relay can always discard what it has accepted.
6. The record links each command to its approver and its result, and is never rewritten. The log
   has one event for each step in it, and tells of nothing that didn't happen.
7. Everyone present sees all of the console's output, in order. Only a line that's too long is cut,
   and it's marked. No output can keep a command from getting its result.
8. A token that's listed as read-only can never change anything.
9. No one name's signed-in connections can keep a reviewer or the console out.
10. A command never passes without approval if its memo comes straight after an amount, and begins
    with a digit or a dot.
11. Nor does one with a target that has two of the marks `. - _ :` side by side, unless the entry
    that applies to it spells out both.
12. No part of a batch reaches the console until someone other than its author has approved all of
    it, exactly as it runs.
13. A batch is queued whole or not at all, nothing comes between its commands, and none runs after
    one has failed.
14. A command that has been withdrawn never reaches the console.
15. Only its author can withdraw a command, and the log shows that they did.
16. If the relay accepts a line of the tokens file, it refuses that line with its name and token
    swapped. No refusal shows a token.
17. `RESUME` never forgives anything that happens after it.

## Other rules that a user would notice

- A session ends only when a reviewer other than its engineer signs it off.
- Approved commands count toward the totals. One with no score adds nothing.
- An approval counts a whole batch at once, and it stays counted even if some is then discarded.
- Engineers share one queue, and any rejection discards all that's behind it, whoever sent it.
- Whatever the table doesn't describe is held.
- A failed command outside a batch doesn't stop the queue. One in a batch does, even if it's the last.
- A held command can be rejected, and a queued one withdrawn. Any other runs, and so does a queued one
  whose author's token has been removed.
- Once approved, a batch runs until it ends, fails or is lost. Nobody can stop it.
- A batch of just one command can be withdrawn, since that takes back all of it. A longer one can't
  be, but it's always held, so its author can reject it before any of it runs.
- A connection is halted as if its withdrawn commands had never been sent. So a rejection halts it only
  if one of its other commands was rejected or discarded.
- `RESUME` forgives what had happened when the relay read it, even if the client hadn't yet been told.
- An open batch keeps its share of a small relay's memory for as long as it's open, so one that's left
  open can keep others from sending a long batch. It never keeps out a `RUN`.
- If the disk fails while a listing is being sent, `ERR down` comes in place of its other lines.
- A client has to read as it sends, or after a few MB each side waits for the other.
- A command or a whole batch is scored when it reaches the front of the queue, so only that one can
  be held. A batch is always held, however small.
- A batch whose own sum is too large to hold can only be rejected, since a sign-off makes no room.
- A batch's digest covers its commands, but not its title.
- `END` with more words after it isn't a request, so the relay hangs up and the batch is dropped.
- A held command waits for as long as it takes, and a cleared one waits for the console to connect.
- Someone who signs in while a command is held is sent its `HELD` line, or its batch's `HELDBATCH`.
- The next command is sent as soon as `DONE` arrives, so a console that hangs up then may lose it.
- A lost command stays in its session's totals, since it may have run.
- A command keeps its verdict through a sign-off, a change of policy or an upgrade of the relay.
- Spaces around a command aren't part of it. One with a control character, a tab or a mark that
  changes the direction of text is refused. In output, such bytes are shown as `\xNN`, except tabs.
- A name is in lower case, and a token can't begin with `#` or a byte order mark.
- Only one refused line of the tokens file is named, and its number counts comments and blank lines.
- The tokens and the policy are read only at startup. The log doesn't show changes to the tokens.
- A replaced console that's stuck because it isn't reading is dropped without `ERR replaced`.
- A person's connection keeps its place until the relay has been able to send its last line.
- Connections that aren't signed in aren't counted, since the relay belongs on a private network.
- A client has 30 seconds to sign in, and may then be silent, or stop reading, for as long as it likes.
