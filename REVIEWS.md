# Reviews

## 2027-01-07, of commit 6807df5

I ran the built relay over sockets, with the sample table, and found two bugs. Both come from a line
of the tokens file whose name and token have changed places. With a correct file, I found no way to
get a risky command to the console without someone else's approval.

### Bugs

**1. A line written as `token role name` is accepted, so the person's name becomes their token.**

    ann 1 token-for-testing-ann
    9f86d081884c7d659a2feaa0c55ad015 2 bob
    books 4 token-for-testing-books

- *Right answer:* the relay exits with status 2, and names line 2. NOTES.md says that a line "whose
  columns may be out of order is refused by its number". Hex is a usual way to write 16 random bytes.
- *What it did:* it started, with only a warning that some token is under 16 bytes. Ann sent
  `RUN delete cash`, which was held. A stranger sent `HELLO bob` and `APPROVE 1 delete cash`, and the
  console got `RUN 1 delete cash`. Ann was sent `APPROVED 1 9f86d081884c7d659a2feaa0c55ad015`, so
  Bob's real token is now in the log for good.

**2. When such a line is refused, the message shows the token.**

- *Right answer:* a message with the line's number. NOTES.md says that it's refused "not by its first
  word, which could be a token", and README.md that "the message shows no token".
- *What it did:* it exited with status 2, and wrote these to standard error:

| The file's only line | The message |
|-|-|
| `Zk3Qw9Lr7Tx2Vb8Nm4Hs6A 2 bob` | `the name Zk3Qw9Lr7Tx2Vb8Nm4Hs6A may only have a-z, 0-9, dots, - and _` |
| `secrettokensecret1234 5 ann` | `"secrettokensecret1234" has a role that isn't from 1 to 4` |

### For the owner to decide

I saw each of these. They may be deliberate, but could hurt a user.

1. **An older copy of the data runs commands again.** I copied the folder while `post cash 900 rent`
   was waiting for the console, let it run, and then started on the copy. The console got it again,
   with no warning. It's the same if `state.1` loses its last few bytes after a kill, though the relay
   then logs that it dropped them. Should a console have to refuse an id that it has already run?
2. **`RESUME` also forgives a rejection that hasn't happened yet.** Ann's `RUN delete cash` is held.
   She sends a bare `RUN`, which is refused, and then `RESUME`. Bob then rejects command 1, and her
   `RUN post cash 7` goes to the console. The tests' model does this on purpose, but README.md's row
   for `RESUME` reads as if she'd get `ERR halted`.
3. **A queued batch of two or more can't be taken back.** `WITHDRAW` gets `ERR in_batch`, which the
   ticket doesn't list, and `REJECT` gets `ERR not_held`. This is the open question in NOTES.md.
4. **Nobody can take back just the queued command of an engineer who has been removed.** Bob's
   `WITHDRAW` and `REJECT` were refused, and Ann's `post cash 900` ran when its turn came.
5. **An apostrophe keeps a posting out of the totals.** Once `post cash 900000 O'Brien` had been
   approved, `post cash 1000` passed with no reviewer. The owner has ruled that what has no score adds
   nothing, but may not have had ordinary memos in mind.
6. **Two names can fill a small relay.** With `STET_MEMORY=64M`, Ann and Ida signed in four times
   each, and the reviewer and the console then got `ERR busy`.
7. **A full queue can't be rejected after a restart with less memory.** I queued 10,000 commands of
   4 KB with 2G. With 64M or 128M, `REJECT` got a hang-up and no reply each time. With 2G it worked.

### Slow, but only on unlikely input

- A batch of 500 commands, each `show expenses:` and 4,080 letters, took 5.5 s to score, and nobody
  could change anything meanwhile. With 200 letters it took 0.03 s.
- After a connection had sent and withdrawn 9,999 commands of 4 KB, its next batch of 500 took 48 s
  to send, against 0.03 s on a new connection. After 9,000 of `status`, it took 3 s.

### What else I tried, and found right

- Odd amounts, targets and memos, the edge of the amount's limit, invisible and direction-changing
  characters, and the largest and smallest numbers in requests.
- Tables with repeated keys or bad values, and tokens files with a repeated token or other faults.
- Four engineers' connections, two reviewers and a console at once, with batches and withdrawals,
  through 25 kills and shutdowns. Of 7,243 commands, none ran twice, out of order, without its
  approval or after its withdrawal, and no output was lost or repeated.
- A client that hangs up in mid-line, a second relay on the same data through a link, and each data
  file removed or cut short, apart from the case above.
- 1.5 million lines of output, and 400 MB of it, with `STET_MEMORY=64M`, and a restart after each.
