# Second Pair of Eyes

Auditors want proof that nobody changes the accounting system alone. This relay stands in front of
that system's console, and the console, the engineers and the reviewers all connect to it over TCP.

The relay scores each of an engineer's commands against a table. A routine command goes straight to
the console. A risky one is held, with later ones queued behind it, until a reviewer other than its
author approves the exact text. Small changes add up, so they're held too once their total crosses a
limit. Everyone present sees the output, and a record on disk links each command to its approver and
its result. [The last section](#whats-proved-and-whats-only-tested) says how far each promise is proved.

## Trying it out

Build the relay, list who may connect, and start it with the sample table. Here Ann is an engineer,
Bob is a reviewer, and Books is the console.

    stet build
    printf '%s\n' 'ann 1 demo-token-for-ann' 'bob 2 demo-token-for-bob' 'books 4 demo-token-for-books' > tmp/tokens
    tmp/main --listen 127.0.0.1:7400 --tokens tmp/tokens --policy policy.json --data data

Open three more terminals, and play one part in each. Connect with `nc 127.0.0.1 7400`, and type that
part's `HELLO` within 30 seconds. Then type the other lines in this order. The last column has only
the lines that matter most.

| Books | Ann | Bob | What happens |
|-|-|-|-|
| `HELLO demo-token-for-books` | `HELLO demo-token-for-ann` | `HELLO demo-token-for-bob` | Each gets `OK` and their name. |
| | `RUN post cash 900 rent` | | It's routine, so Books gets `RUN 1 post cash 900 rent`. |
| `OUT 1 posted` | | | Ann and Bob see `OUT 1 posted`. |
| `DONE 1 0` | | | They see `DONE 1 0`, where 0 is the command's status. |
| | `RUN post cash 200` | | That would take Ann's total over 1,000, so they see `HELD 2 ann amount_total 2 200.00 post cash 200`. |
| | | `APPROVE 2 post cash 200` | Books gets `RUN 2 post cash 200`. |
| `DONE 2 0` | | | Ann and Bob see `DONE 2 0`. |
| | | `RECORD 2` | Bob gets `2 author=ann risk=amount_total points=2 amount=200.00 approver=bob stage=done status=0 event=8 text=post cash 200`. |
| | | `SESSIONS` | Bob gets `ann points=4 amount=1100.00 last=2`. Until he signs that off, any further amount that Ann posts is held. |
| | | `SIGNOFF ann 2` | Ann's totals are cleared, and they see `SIGNEDOFF ann bob 2`. |
| | `RUN post cash 50` | | It's routine again, so Books gets `RUN 3 post cash 50`. |

Bob could have sent `REJECT 2 wrong account` in place of his approval. That would have discarded the
command and any that were queued behind it.

## Setting it up

You need your own [tokens file](#the-tokens-file) and your own [table](#the-table), which the relay
reads only when it starts. Your console has to speak [the protocol](#the-protocol).

There's no TLS, so reach the relay through a tunnel or a private network. The console must take
commands from the relay alone, and engineers mustn't be able to edit the relay's files. After the
first start, set `DATA_THERE=1`, or else a missing data folder starts an empty record and totals.

### Known limits

- **Someone who is renamed in the tokens file can approve their own held command.** The relay knows
  people only by their names, and the log doesn't show changes to that file.
- **An older copy of the data sends commands again,** since the copy doesn't show that they were sent.
- **Any console's token takes over from any other.** If you list a second console, such as one for
  staging, it gets the commands as soon as it signs in.
- **An amount that goes on in the next word can be scored too low.** `post cash 1 million` scores as
  1.00. So does `pay 1 400 000 4100`, if `pay` takes an amount, a numbered target and a memo.
- **Nobody can stop a command that has passed or been approved,** even while it's waiting for the
  console to connect. Nor can anyone withdraw the queued command of an engineer who has been removed.
- **Two names can fill a small relay.** With `STET_MEMORY=64M`, two people with four connections each
  keep out the reviewers and the console.
- **A full queue may not be discardable after a restart with less memory.** Restart with as much as
  before, as [Memory](#memory) says.
- **Two unusual loads are slow.** Scoring 500 targets of 4 KB takes seconds, and holds up every change
  meanwhile. Sending a batch is slow after thousands of withdrawals on the same connection.

### The tokens file

Each line has a name, a role and a token. The roles are 1 for an engineer, 2 for a reviewer, 3 for an
auditor (who only reads) and 4 for the console. Make each real token from 16 random bytes or more.

A name may have several tokens, and may be both an engineer and a reviewer. Any of its tokens gives
all of its roles, so an auditor or a console needs a name of its own.

A token must have at least 16 bytes, and be longer than the name on its line. One that's listed by its
hash, as `sha256:` and 64 hex digits, is measured as written. So a good line is refused if its name
and token change places. The rule can't catch a swap in a line that was bad to begin with: if a name
has 16 bytes or more and its token is shorter, the swapped line may look right, and that name would
then sign in. Nor can it catch a token that's easy to guess, or a short one that's listed by its hash.

If the relay refuses a line, it exits with status 2, gives that line's number and the reason, and
repeats nothing from it. If every line is good, but an auditor or a console has another role too, it
exits with status 2 and names them.

### The table

[policy.json](policy.json) is a sample. A command is split at spaces, and looked up in lower case.

- `verbs` gives each verb's `points`, and says whether each word after it is a `target` or an
  `amount`. With `memo`, more words may follow.
- `targets` gives each target's points. An entry may end with `*`, and the most exact one applies.
- A command's points are its verb's plus its targets'. Its amount is the sum of its amounts, without
  their signs. Both are added to its author's session once it has passed or been approved.

| A command is held as | If |
|-|-|
| `high_score` | its points are `hold_at` or more |
| `points_total`, `amount_total` | it adds to that total, which would then be over its `session_limit` |
| `batch` | it's in a batch, and has a score under `hold_at`, whatever the totals are |
| `unknown_verb`, `unknown_target`, `wrong_words` | the table doesn't describe it |
| `unknown_target` | a target has two of the marks `. - _ :` side by side, and the entry that applies to it doesn't spell out both. So `assets::*` allows `assets::vans`, but not `assets:::vans` or `assets::vans::red` |
| `bad_amount` | an amount isn't a plain number with at most two decimal places, or a memo comes straight after an amount and begins with a digit or a dot, as in `post cash 1 000` or `post cash 5 2027 rent` |
| `not_plain` | it has punctuation other than `. - _ :`, or an option such as `-f` |
| `not_ascii` | it has a character beyond ASCII, which may not be what it looks like |

Only the first three rows have a score. For the others, the points and the amount are shown as
`unknown`, and an approval adds nothing to the totals. A pair of marks is named only if there's no
other reason to have no score, apart from a memo that begins like a number, which comes last.

The relay can't know which abbreviations a console accepts. If yours takes `expenses:dir` for
`expenses:directors`, list the targets in full, since `expenses:*` would let that through.

A session lasts until another reviewer signs it off. Hanging up or a restart doesn't clear it.

## Sending a script as a batch

Put one command on each line of a file, here `script.txt`. Spaces around a command aren't part of it
and a blank line is refused, so tidy the file first. Then send it, and keep reading:

    awk '{ sub(/\r$/, ""); gsub(/^ +| +$/, "") } length' script.txt > commands.txt
    { echo 'HELLO demo-token-for-ann'; echo 'BATCH March claims'; sed 's/^/ADD /' commands.txt; echo END; cat; } | nc 127.0.0.1 7400

Nothing is queued until `END`. A batch is always held when it reaches the front, and everyone sees:

    HELDBATCH first last author points amount high unscored digest title

The points and the amount add up the commands that have a score, so they leave out the `unscored`
ones. `high` counts those with `hold_at` points or more. A sum that's too large to hold is `unknown`,
and an approval then gets `ERR too_large`, so that batch can only be rejected.

The digest is the SHA-256 of the commands' texts, each followed by a newline. The reviewer reads the
batch with `SHOW first`, or reads their own copy, tidied in the same way, and checks that this prints
the same digest:

    sha256sum commands.txt

`APPROVE first digest` then clears every command, and adds them all to the author's totals. They run
in order, with nothing between them, and nobody can stop them. If one ends with a status other than 0,
even the last, all that's behind it is discarded, in the batch or not, and the connection that sent it
is halted.

## The protocol

Each message is a line. Every client begins with `HELLO token`. A reply is `OK …` or `ERR word`
([src/refusal.stet](src/refusal.stet) explains the words), and a listing is `OK n` and then n lines.
A client has to keep reading while it sends a long script, or after a few MB each side waits for the
other.

A name may have eight connections signed in at once, over all of its tokens, or half of those that
the relay has room for if that's fewer (but at least one). With `STET_MEMORY=64M` there's room for
eight, so a name gets four. A further `HELLO` gets `ERR too_many`, until one of them has ended. The
console is never refused in this way, since its new connection replaces its old one.

| A person sends | To |
|-|-|
| `RUN text` | queue a command (engineers). The reply is `OK id` |
| `BATCH title`, `ADD text` | open a batch on this connection, and add up to 500 commands to it (engineers) |
| `END` | queue all of that batch, or none if it doesn't fit. The reply is `OK first last` |
| `APPROVE id text` | release the held command by repeating its text, or a batch by its first id and its digest (reviewers, but not its author) |
| `REJECT id note` | drop the held command, or a batch's first, and all behind it (reviewers, or the engineer who wrote it) |
| `WITHDRAW id` | take back a command whose stage is `queued`, unless it's in a batch with others (the engineer who wrote it, on any connection) |
| `RESUME` | go on after `ERR halted`, which every `RUN`, `BATCH`, `ADD` and `END` gets once one before it on that connection was refused, rejected, discarded or lost, or failed in a batch |
| `SESSIONS` | list each engineer's totals, and the last command in them |
| `SIGNOFF engineer id` | clear an engineer's totals, naming that last command (other reviewers) |
| `QUEUE`, `RECORD id` | list up to 100 commands, from the front of the queue or from that id |
| `SHOW id` | list the whole batch that has that command. In any listing, its commands have `batch=first` |
| `LOG n` | list up to 100 events from the nth, each with its number and time |

An open batch is dropped by a hang-up, by `RESUME`, or by the refusal of a `RUN`, `BATCH`, `ADD` or
`END`. While one is open, `RUN` and `BATCH` get `ERR in_batch`.

`RESUME` always gets `OK`, and forgives only what has already happened. A command that hasn't ended by
then still halts its connection if it's later rejected, discarded or lost, or fails in a batch.

`WITHDRAW` is refused with `bad_number`, `not_queued`, `forbidden` or `in_batch`, in that order, and
never halts or resumes a connection. A withdrawn command is never scored or sent. It stays in `QUEUE`,
and counts toward the queue's limit, until those ahead of it have ended. It stays withdrawn if the
queue is discarded, so `DISCARDED` names the first and the last of the others, if there are any.

Between replies, each person is sent every event:

    QUEUED id author text      PASSED id points amount      HELD id author risk points amount text
    APPROVED id reviewer       REJECTED id by note          DISCARDED first last
    SENT id                    OUT id text                  DONE id status          LOST id
    SIGNEDOFF engineer reviewer id                          CONSOLE name            POLICY sha256
    WITHDRAWN id author        BATCH first last author title
    HELDBATCH first last author points amount high unscored digest title

**The console** gets `RUN id text`, one command at a time. It answers with any number of
`OUT id text` and then `DONE id status`, which get no reply. If it connects while a command has no
result, it gets `CHECK id n`, and never the command again. It then sends the output after the first
n lines and `DONE`, or `LOST id` if it can't tell or never got the command. A console that redials
must stop obeying its old connection. It must never run a line whose newline hasn't arrived, since
that may be only the start of a command.

A command, a title, a note or a line of output may have 4,096 bytes, and 10,000 commands may be queued.
If `STET_MEMORY` or a container allows under 1,250 MB, the queue holds 8 commands for each MB, so
that a rejection can discard them all. Under 2 GB, all open batches together may have 32 KB of
commands for each MB, which at 64M is one of the longest batches and a little more. An `ADD` beyond
that gets `ERR queue_full`, until another batch has been ended or dropped. A long record leaves less
room, as [Memory](#memory) says.
An `OUT` line of over 4,160 bytes in all is cut there, and ` [cut]` is added. The rest isn't kept.
The relay hangs up after any `ERR` to the console or to a `HELLO`, and after `unknown`, `too_long`,
`busy` (too many connections) and `down` (the disk failed). After `down` or no reply, check the
record before you repeat a request.

## Memory

The record is on disk, but its cache and its indexes take memory. They level off at a little over a
third of the limit (a quarter at 2G), once the log has about 100,000 events for each MB, and then
grow slowly.

**A long record leaves less room for commands.** The relay takes 11/16 of its limit, less 8 MB and
what the record is using. `RUN` and `END` get `ERR queue_full` unless that leaves 32 KB for each
command that's already queued, and 11 bytes for each byte of the new ones, counting 256 more for
each. So at 64M, new data has room for 512 commands or the longest batch. After 6 million lines of
output there's room for about 450 commands, or a batch of about 300 of the longest. A full batch of
short commands still fits. At 2G, the limit stays at 10,000.

**The relay can discard what it has accepted** while its log has up to 500,000 events and 100 MB of
text for each MB of memory, which at 64M is 32 million events and 6.4 GB. A row of `RECORD` shows how
far the log has got, as `event=`. Past that, a queue that was accepted before much more output came
may be too long to discard, and `REJECT`, `LOST` or `DONE` then gets a hang-up. So may one that was
accepted with more memory than the relay has now.

**A record outgrows the memory altogether** at roughly ten times that length, or 5 million events or
1 GB of text for each MB. Every `RUN` and `END` then gets `ERR queue_full`. That length is an estimate
from how the indexes grow. With 32M, it was reached at about 220 million events.

In any of these cases, restart the relay on the same data with a larger `STET_MEMORY`. Nothing is lost.

## What's proved, and what's only tested

`stet prove` checks the proofs, and `stet test --scripts` runs the tests. The proofs start from a
request that has been read, and end at the saved record. That the relay acts on the very line that was
typed, and sends the right lines out, is only tested. So is reading the table and the tokens. The
proofs also trust the store's library and the data folder, and [the known limits](#known-limits) apply.

Most of the rules are in [src/safeguards.stet](src/safeguards.stet). Those are proved of every change
to the saved state, including any that's added later, and most are also checked as the relay runs.

### The promises in SPEC.md

**Routine commands pass, and risky ones wait for approval.** It's proved that the console is given
only commands that are routine or approved. A command is routine exactly when it's outside a batch,
has a score under `hold_at`, and keeps each total that it adds to within its limit. A score is proved
to add up the verb and all of its targets and amounts, by the table that's then in force. Finding a
target's entry, reading an amount and naming the risk are only tested, against a plain scorer. So is
that a command which the table describes does get a score.

**A held command reaches the console only as the exact text approved.** This is proved. For a batch,
it's proved that the approval repeats the digest of just the commands that were queued, and that none
is sent until all have that approval. Keeping each `ADD` until `END`, and working out the SHA-256, are
only tested.

**Nobody approves their own.** It's proved that an approval comes from a reviewer whose name isn't the
author's, and that a connection acts only with the name and roles that it signed in with. Checking a
token, and which tokens files are refused, are only tested.

**Many small changes need approval once their total crosses the limit.** It's proved that without an
approval, no total goes over its limit or any further over it. Every score that passes or is approved
is counted in full. Nothing else raises a total, and only another reviewer's sign-off lowers one. That
a command with no score adds nothing is proved in a batch, and only tested outside one.

**Commands never overtake one another.** It's proved that a command is sent only when every earlier
one has ended, only once it has been saved as sent, and at most once. A batch's commands have nothing
between them, and each is sent only if those before it ended with 0.

**A rejection discards those queued behind it.** This is proved, and the same goes for a command
that's lost, or fails in a batch. Nothing else discards a command, and a withdrawn one stays withdrawn.
Halting the connections that sent them, and having enough memory to discard them, are only tested.

**Output flows back to everyone present.** This is mostly only tested: that everyone gets each line
once and in order, even if they sign in, ask for listings or stop reading while it flows, and that
only a line that's too long is cut. It's proved just that the lines which are saved together are
logged whole and in order, and only for the running command.

**The record links each command to its approver and its result.** It's proved that the record names
the author, the approver and the result, and never changes them or the text. A command goes one stage
at a time, and never back. The log has no gaps, and is never rewritten. It tells of each step once,
with the same person, text, score and status as the record, and of nothing that didn't happen. The
text of the listings is only tested.

### What else is proved

- Only an engineer can queue a command, only a reviewer can sign off, and only a console can report a
  result. A held command can be rejected by any reviewer, or by its author while they're an engineer,
  and by nobody else. An auditor can do none of these. That an auditor has no other role is checked
  at startup.
- A queued command can be withdrawn by its author while they're an engineer, and by nobody else, unless
  it's in a batch with others. The log names them, and the command is never scored, counted or sent.
- A command gets no score if it has anything but letters, digits, spaces and `. - _ :`, or if its memo
  comes straight after an amount and begins with a digit or a dot. Nor does it if a target has two
  marks side by side that no entry which fits it spells out. Spotting an option is only tested.
- A batch is queued, scored and approved whole, and only if it fits. `HELDBATCH` has its own digest
  and title, and the right sums and counts of its scores.
- No name has more connections counted than its limit, and a name is refused only at that limit. It's
  eight at most, and leaves two for others if the relay can take three. The exact limit, and that a
  connection's place is free once it ends, are only tested.
- The bytes that are counted for open batches never add up to more than their limit. That each `ADD`
  is counted until its batch ends is only tested.

### How the rest is tested

- The whole relay is compared with a plain model ([src/model.tests](src/model.tests)), through batches,
  withdrawals, halting, lost commands, redialing and power failures. That covers the order of the
  refusals and of the events, and that a valid request is accepted.
- The tests in [src/scenes](src/scenes) run it on a simulated network and disk, with races between
  clients, crashes and a failing disk.
- The scripts in [test](test) run the built program at its largest sizes, and with little memory and
  stalled connections.
- The memory costs were measured. [slow/long_record.py](slow/long_record.py), which is run by hand, tries
  the longest records that [Memory](#memory) allows at 64M, and shorter ones from 32M to 256M.
