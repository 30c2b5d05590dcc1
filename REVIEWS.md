# Reviews

## 2027-01-07, of commit 6807df5

I ran the built relay over sockets, with the sample table, and found two bugs. Both come from a line
of the tokens file whose name and token have changed places. With a correct file, I found no way to
get a risky command to the console without someone else's approval.

### Bugs

**1. A line written as `token role name` is accepted, so the person's name becomes their token.**

    ann 1 token-for-testing-ann
    9f86d081884c7d659a2feaa0c55ad015 2 bob
    books 4 token-for-testing-books

- *Right answer:* the relay exits with status 2, and names line 2. NOTES.md says that a line "whose
  columns may be out of order is refused by its number". Hex is a usual way to write 16 random bytes.
- *What it did:* it started, with only a warning that some token is under 16 bytes. Ann sent
  `RUN delete cash`, which was held. A stranger sent `HELLO bob` and `APPROVE 1 delete cash`, and the
  console got `RUN 1 delete cash`. Ann was sent `APPROVED 1 9f86d081884c7d659a2feaa0c55ad015`, so
  Bob's real token is now in the log for good.

**2. When such a line is refused, the message shows the token.**

- *Right answer:* a message with the line's number. NOTES.md says that it's refused "not by its first
  word, which could be a token", and README.md that "the message shows no token".
- *What it did:* it exited with status 2, and wrote these to standard error:

| The file's only line | The message |
|-|-|
| `Zk3Qw9Lr7Tx2Vb8Nm4Hs6A 2 bob` | `the name Zk3Qw9Lr7Tx2Vb8Nm4Hs6A may only have a-z, 0-9, dots, - and _` |
| `secrettokensecret1234 5 ann` | `"secrettokensecret1234" has a role that isn't from 1 to 4` |

### For the owner to decide

I saw each of these. They may be deliberate, but could hurt a user.

1. **An older copy of the data runs commands again.** I copied the folder while `post cash 900 rent`
   was waiting for the console, let it run, and then started on the copy. The console got it again,
   with no warning. It's the same if `state.1` loses its last few bytes after a kill, though the relay
   then logs that it dropped them. Should a console have to refuse an id that it has already run?
2. **`RESUME` also forgives a rejection that hasn't happened yet.** Ann's `RUN delete cash` is held.
   She sends a bare `RUN`, which is refused, and then `RESUME`. Bob then rejects command 1, and her
   `RUN post cash 7` goes to the console. The tests' model does this on purpose, but README.md's row
   for `RESUME` reads as if she'd get `ERR halted`.
3. **A queued batch of two or more can't be taken back.** `WITHDRAW` gets `ERR in_batch`, which the
   ticket doesn't list, and `REJECT` gets `ERR not_held`. This is the open question in NOTES.md.
4. **Nobody can take back just the queued command of an engineer who has been removed.** Bob's
   `WITHDRAW` and `REJECT` were refused, and Ann's `post cash 900` ran when its turn came.
5. **An apostrophe keeps a posting out of the totals.** Once `post cash 900000 O'Brien` had been
   approved, `post cash 1000` passed with no reviewer. The owner has ruled that what has no score adds
   nothing, but may not have had ordinary memos in mind.
6. **Two names can fill a small relay.** With `STET_MEMORY=64M`, Ann and Ida signed in four times
   each, and the reviewer and the console then got `ERR busy`.
7. **A full queue can't be rejected after a restart with less memory.** I queued 10,000 commands of
   4 KB with 2G. With 64M or 128M, `REJECT` got a hang-up and no reply each time. With 2G it worked.

### Slow, but only on unlikely input

- A batch of 500 commands, each `show expenses:` and 4,080 letters, took 5.5 s to score, and nobody
  could change anything meanwhile. With 200 letters it took 0.03 s.
- After a connection had sent and withdrawn 9,999 commands of 4 KB, its next batch of 500 took 48 s
  to send, against 0.03 s on a new connection. After 9,000 of `status`, it took 3 s.

### What else I tried, and found right

- Odd amounts, targets and memos, the edge of the amount's limit, invisible and direction-changing
  characters, and the largest and smallest numbers in requests.
- Tables with repeated keys or bad values, and tokens files with a repeated token or other faults.
- Four engineers' connections, two reviewers and a console at once, with batches and withdrawals,
  through 25 kills and shutdowns. Of 7,243 commands, none ran twice, out of order, without its
  approval or after its withdrawal, and no output was lost or repeated.
- A client that hangs up in mid-line, a second relay on the same data through a link, and each data
  file removed or cut short, apart from the case above.
- 1.5 million lines of output, and 400 MB of it, with `STET_MEMORY=64M`, and a restart after each.

## 2027-01-07, a second review, of commit 20f35a5

The code is the same as in the review above, so its two bugs are still open. I looked where it
didn't, and found one more, which needs a small relay under an extreme load. I found no way to get a
held command to the console without another name's approval.

### Bug

**3. Once the record is long, the relay accepts a queue that it can't discard while many batches are
open.** With `STET_MEMORY=64M` and the sample table, where T is `post cash 1 ` and 4,084 letters:

1. Ann sends `RUN status`. The console answers with 6 million `OUT` lines of about 60 bytes, which
   takes a little over a minute, and then `DONE 1 0`.
2. Ann sends `RUN delete cash`, which is held, and then `RUN T` until she gets `ERR queue_full`, at
   512 commands. She hangs up.
3. Six connections, four of one engineer and two of another, each send `BATCH x` and 500 of `ADD T`,
   but no `END`. Every reply is `OK`.
4. Bob sends `REJECT 2 no`.

- *Right answer:* `OK`, `REJECTED 2 bob no` and `DISCARDED 3 513`, which is what he gets if step 1 has
  no output. Rule 5 in NOTES.md says that "the relay accepts no more commands than it has the memory
  to discard". README.md gives the queue's limit as one that lets a rejection discard them all, and
  says that this is tested "even while other connections have the longest batches open".
- *What it did:* it reset Bob's connection with no reply, four times out of four, and the command
  stayed held. In a like run, its log said `task stopped: Memory: there isn't enough memory left to
  copy its data`. If a routine command is at the front instead, the console's `LOST` is reset in the
  same way, and it gets `CHECK` again at each redial, so the queue is stuck. Both worked once the six
  had hung up. Nothing was lost, and nothing ran that shouldn't have.

| `STET_MEMORY` | Lines of output | Open batches | `REJECT` and `LOST` | With no output |
|-|-|-|-|-|
| 64M | 6 million | 6 | reset | work |
| 128M | 13 million | 14 | reset | work |
| 256M | 26 million | 30 | reset | work |

With only one name's batches open, `REJECT` worked at each size. A restart between steps 2 and 3
helped at 64M, but not at the other two. At 32M, 3 million lines and two open batches were enough to
stop `REJECT`.

### For the owner to decide

I saw each of these. The numbers go on from the list above.

8. **Someone who is renamed can approve their own command.** Eve is an engineer and a reviewer, and
   her `APPROVE 1 delete cash` got `ERR own_work`. I changed `eve` to `eve.ng` in the tokens file, with
   the same tokens, and restarted. Her approval then sent the command to the console. The log doesn't
   show changes to the tokens, so an auditor sees two people.
9. **Nobody can stop a routine command that's waiting for the console to connect.** With no console,
   Ann's `RUN post cash 900` was cleared at once. Her `WITHDRAW 1` got `ERR not_queued`, and Bob's
   `REJECT` got `ERR not_held`. It ran even after a restart with `hold_at` 0. That follows the ticket,
   but it's the very typo that the ticket is about.
10. **An amount can still go on in the next word.** `post cash 1 million`, `post cash 1 e6` and
    `post cash 1 _000` each pass. With a verb `pay` that takes an amount, a target and a memo, and the
    target `4*` for numbered accounts, `pay 1 400 000 4100` passed as 1.00. Rule 10 covers only a memo.
11. **Any console's token takes over from any other.** With both `books` and `staging` listed,
    `staging` signed in, `books` got `ERR replaced`, and Ann's `post cash 5` went to `staging`. Its
    record says `done status=0`, and only the earlier `CONSOLE` event shows where it ran.

### What else I tried, and found right

- Data from three earlier builds (fe92d1a, ab13a5d and 283b504), killed or shut down with a command
  held, cleared or sent, or a batch half run. Each opened with its record, log and totals, and went on
  from there. An earlier build refused to start on data that had a withdrawal.
- A flipped bit at five places in each data file but the two that reserve room, and the folder removed
  or swapped while in use. It refused to start, said `ERR down` or was unharmed, and never gave a wrong
  row.
- 200 engineers sending 4,000 commands at once, who all saw the same events. With 200 people present
  it runs about 60 commands a second, against 800 with one.
- 22 million lines of output at 64M, after which a full queue was rejected if no batch was open.
- More strangers than there's room for, who sent nothing, one byte or a wrong token. Bob still got in
  within a second. One name couldn't keep him out at 32M either, or with only 24 file descriptors.
- Hashed and odd tokens, and tokens files with CRLF, a BOM, comments or oddly written roles.
- Output that looks like HTTP, a reply or `DONE`, and lines at the edge of the cut, with and without CR.
- A client that closes its sending side, and a shutdown while readers are stalled.
- The slow batch above, when a `DONE` brings it to the front. It took 6 to 8 s, or 22 s on a shared
  core, but the `DONE` was saved each time.
