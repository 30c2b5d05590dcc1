# Notes

## Open questions about the spec

- **When does a session end?** If hanging up ended it, an engineer could redial to clear their
  totals. So a session outlasts connections and restarts, and ends only when a reviewer other than
  the engineer signs it off.
- **Do approved commands count toward the totals?** Here they do, so once a total has crossed its
  limit, every command that adds to it needs approval until the sign-off.
- **Can there be several engineers?** The spec speaks of one. Here each has their own totals, but
  all share one queue, so a rejection also discards other engineers' commands behind it.
- **What is the console's language?** The spec doesn't say. So whatever the table doesn't describe
  is held: an unknown verb or target, extra words, quotes, wildcards and other punctuation.

## Rules that must always hold

1. A held command reaches the console only as the exact text that was approved.
2. Nobody approves their own command, or signs off their own session.
3. Many small changes need approval once their total crosses the limit.
4. Commands never overtake one another, and none reaches the console twice.
5. A rejection discards the command and all those queued behind it, and so does a lost command.
   The relay accepts no more commands than it has the memory to discard.
6. The record links each command to its approver and its result, and is never rewritten. The log
   has one event for each step in it, and tells of nothing that didn't happen.
7. Everyone present sees all of the console's output, in order. Only a line that's too long is cut,
   and it's marked. No output can keep a command from getting its result.

## Other rules that a user would notice

- A command is scored when it reaches the front of the queue, so only that one can be held.
- A held command waits for as long as it takes, and a cleared one waits for the console to connect.
- Someone who signs in while a command is held is sent its `HELD` line.
- A status other than 0 doesn't stop the queue. `LOST` discards it, as a rejection does.
- A lost command stays in its session's totals, since it may have run.
- A command keeps its verdict through a sign-off or a change of policy.
- Spaces around a command aren't part of it. One with a control character, a tab or a mark that
  changes the direction of text is refused. In output, such bytes are shown as `\xNN`, except tabs.
- A person is a name, in lower case, and any of its tokens gives all of its roles. A console's name
  can have no other role. The tokens and the policy are read only at startup.
- A new console connection replaces the old one.
- A client has 30 seconds to sign in, and may then be silent, or stop reading, for as long as it likes.
