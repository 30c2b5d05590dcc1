// Taking back a command that is still queued.
import tasks
import server/scenarios { power_loss, send_sigterm, start }
import ../samples { policy_json }
import ./batches { claims, claims_digest }
import ./helpers {
  ask, batch_lines, hello, logged_events, receive, send, sign_in, sign_in_again, sign_in_all,
  tokens, with_server,
}

with scenarios

// Dan's command 1 is held, and Ann has withdrawn her 2 but not her 3. Nobody has anything left to
// read.
pub fn with_typo_withdrawn(scenario: fn()) {
  with_server(() => {
    sign_in_all(["books", "ann", "dan", "bob", "ida"])
    expect send("dan", "RUN delete cash")[0] == "OK 1"
    expect ask("ann", "RUN post cash 900")[0] == "OK 2"
    expect send("ann", "RUN post cash 90")[0] == "OK 3"
    expect send("ann", "WITHDRAW 2") == ["OK", "WITHDRAWN 2 ann"]
    for name in ["dan", "bob", "ida"] { expect receive(name).last() == "WITHDRAWN 2 ann" }
    scenario()
  })
}

pub fn approve_deletion() {
  expect ask("bob", "APPROVE 1 delete cash")[0] == "OK"
  expect receive("books") == ["RUN 1 delete cash"]
}

test "a withdrawn command is logged and listed, and the others run as they would without it" {
  with_typo_withdrawn(() => {
    if each(false, true) {
      power_loss()
      start([])
      for name in ["books", "ann", "dan", "bob", "ida"] { _ = sign_in_again(name) }
    }

    expect logged_events("ida", 7)[0] == "WITHDRAWN 2 ann"
    expect send("ida", "QUEUE") == [
      "OK 3",
      "1 author=dan risk=high_score points=10 amount=0.00 stage=held event=3 text=delete cash",
      "2 author=ann stage=withdrawn event=5 text=post cash 900",
      "3 author=ann stage=queued event=6 text=post cash 90",
    ]

    approve_deletion()
    expect send("books", "DONE 1 0") == ["RUN 3 post cash 90"]
    for name in ["ann", "dan", "ida"] {
      expect receive(name) == ["APPROVED 1 bob", "SENT 1", "DONE 1 0", "PASSED 3 2 90.00", "SENT 3"]
    }

    expect send("ida", "QUEUE")[0] == "OK 1"
    expect send("ida", "SESSIONS").has("ann points=2 amount=90.00 last=3")
  })
}

test "only a queued command can be withdrawn, only by its author, and a refusal halts nothing" {
  with_typo_withdrawn(() => {
    for id in [2, 1, 4, 0, -1] { expect send("ann", "WITHDRAW {id}") == ["ERR not_queued"] }
    for name in ["dan", "bob", "ida"] {
      expect send(name, "WITHDRAW 1\nWITHDRAW 3") == ["ERR not_queued", "ERR forbidden"]
    }

    expect send("ann", "WITHDRAW\nWITHDRAW 3 typo") == ["ERR bad_number", "ERR bad_number"]
    for name in ["books", "dan", "bob", "ida"] { expect receive(name) == [] }
    expect send("ann", "RUN status")[0] == "OK 4"
  })
}

test "an author who is no longer an engineer can't withdraw their command" {
  with_typo_withdrawn(() => {
    send_sigterm()
    scenarios.write_file("tokens", "ann {each(2, 3)} token-for-testing-ann\n")
    start([])
    _ = sign_in_again("ann")
    expect send("ann", "WITHDRAW 3") == ["ERR forbidden"]
  })
}

test "nobody can stop a cleared command that's waiting for the console, and nor can a new table" {
  with_server(() => {
    sign_in_all(["ann", "bob"])
    expect send("ann", "RUN post cash 900")[0] == "OK 1"
    expect send("ann", "WITHDRAW 1") == ["ERR not_queued"]
    expect ask("bob", "REJECT 1 no") == ["ERR not_held"]

    send_sigterm()
    scenarios.write_file("policy", policy_json.replace(`"hold_at": 10`, `"hold_at": 0`))
    start([])
    expect sign_in("books") == ["RUN 1 post cash 900"]
  })
}

test "a removed engineer's queued command can't be withdrawn, and still runs and is counted" {
  with_server(() => {
    sign_in_all(["books", "ann", "dan"])
    _ = send("dan", "RUN delete cash")
    expect ask("ann", "RUN post cash 900")[0] == "OK 2"

    send_sigterm()
    scenarios.write_file("tokens", tokens.replace("ann 1 token-for-testing-ann\n", ""))
    start([])
    expect send("removed", hello("ann")) == ["ERR bad_token"]
    _ = sign_in_again("books")
    _ = sign_in("bob")
    expect send("bob", "WITHDRAW 2") == ["ERR forbidden"]

    approve_deletion()
    expect send("books", "DONE 1 0") == ["RUN 2 post cash 900"]
    expect ask("bob", "SIGNOFF ann 2")[0] == "OK"
  })
}

test "a rejection leaves withdrawn commands as they are, and names those that it discards" {
  with_typo_withdrawn(() => {
    _ = send("ann", "RUN status\nRUN show cash\nWITHDRAW 4")
    expect ask("bob", "REJECT 1 no") == ["OK", "REJECTED 1 bob no", "DISCARDED 3 5"]
    expect send("bob", "RECORD 2")[1..] == [
      "2 author=ann stage=withdrawn event=5 text=post cash 900",
      "3 author=ann stage=discarded behind=1 event=6 text=post cash 90",
      "4 author=ann stage=withdrawn event=8 text=status",
      "5 author=ann stage=discarded behind=1 event=9 text=show cash",
    ]
  })
}

test "a rejection with only a withdrawn command behind it halts just the rejected one's sender" {
  (author, reply) = each(("ann", "ERR halted"), ("dan", "OK 3"))
  with_server(() => {
    sign_in_all(["books", "ann", "dan", "bob"])
    _ = send(author, "RUN delete cash")
    expect ask("ann", "RUN status")[0] == "OK 2"
    expect send("ann", "WITHDRAW 2")[0] == "OK"
    expect ask("bob", "REJECT 1 no") == ["OK", "REJECTED 1 bob no"]
    expect send("bob", "QUEUE") == ["OK 0"]
    expect ask("ann", "RUN status")[0] == reply
  })
}

test "any of its author's connections can withdraw a command, and a halted one stays halted" {
  with_typo_withdrawn(() => {
    _ = sign_in("ann", on: "second")
    expect send("second", "RUN") == ["ERR bad_text"]
    expect send("second", "WITHDRAW 3") == ["OK", "WITHDRAWN 3 ann"]
    expect send("second", "RUN status") == ["ERR halted"]

    approve_deletion()
    expect send("books", "DONE 1 0") == []
    expect ask("bob", "QUEUE") == ["OK 0"]
    expect send("bob", "SESSIONS") == ["OK 1", "dan points=10 amount=0.00 last=1"]
    expect ask("ann", "RUN status")[0] == "OK 4"
    expect receive("books") == ["RUN 4 status"]
  })
}

test "no command can be withdrawn from a longer batch, which is then held whole" {
  with_typo_withdrawn(() => {
    _ = send("ann", "{batch_lines("March claims", claims)}\nEND")
    id = each(4..=6)
    expect ask("dan", "WITHDRAW {id}") == ["ERR forbidden"]
    expect send("ann", "WITHDRAW {id}") == ["ERR in_batch"]
    expect send("ann", "WITHDRAW 3\nRUN status").has("OK 7")

    approve_deletion()
    expect send("books", "DONE 1 0") == []
    expect receive("ida").last() == "HELDBATCH 4 6 ann 12 1500.00 1 1 {claims_digest} March claims"
  })
}

test "a batch of one can be withdrawn, and neither that nor a refusal drops an open batch" {
  with_typo_withdrawn(() => {
    _ = send("ann", "BATCH one\nADD status\nEND\nBATCH two\nADD show cash")
    expect send("ann", "WITHDRAW 4") == ["OK", "WITHDRAWN 4 ann"]
    expect send("ann", "WITHDRAW 4\nWITHDRAW") == ["ERR not_queued", "ERR bad_number"]
    expect send("ann", "END")[0] == "OK 5 5"

    approve_deletion()
    expect send("books", "DONE 1 0") == ["RUN 3 post cash 90"]
    expect send("books", "DONE 3 0") == []
    expect receive("ida").last()?.starts_with("HELDBATCH 5 5 ann") == true
  })
}

test "when a command is withdrawn twice just as its turn comes, it's withdrawn once or it runs" {
  with_typo_withdrawn(() => {
    _ = sign_in("ann", on: "second")
    approve_deletion()
    lines = [("ann", "WITHDRAW 3"), ("books", "DONE 1 0"), ("second", "WITHDRAW 3")]
    replies = simulate(only: [], () => tasks.map(lines, ((name, line)) => send(name, line)))

    has_run = replies[1] + receive("books") == ["RUN 3 post cash 90"]
    answers = (replies[0] + replies[2]).filter(line => line == "OK" or line.starts_with("ERR"))
    expect answers.sorted() == ["ERR not_queued", if has_run { "ERR not_queued" } else { "OK" }]
    expect receive("ida")[2..]
      == if has_run {
        ["DONE 1 0", "PASSED 3 2 90.00", "SENT 3"]
      } else {
        ["WITHDRAWN 3 ann", "DONE 1 0"]
      }
  })
}
