// Scripts that are sent, approved and run as one batch.
import tasks
import server/scenarios { power_loss, start, write_bytes }
import ../samples { policy_json }
import ./helpers {
  ask, batch_lines, digest, goes_through, hello, receive, send, sign_in, sign_in_again, sign_in_all,
  with_server,
}

with scenarios

// ## Sending a batch

pub const claims: List<Text> = [
  "post expenses:travel 600 taxi",
  "post payroll 900",
  "post cash 5 O'Brien",
]

pub const claims_digest = "828b93e968c36617d0b9d2d4617cf0161b5995a59196bce6357a7354d4b51cf2"
pub const claims_held = "HELDBATCH 1 3 ann 12 1500.00 1 1 {claims_digest} March claims"

test "a batch is queued only at its END, and then held whole" {
  with_server(() => {
    sign_in_all(["books", "ann", "bob"])
    expect send("ann", batch_lines("March claims", claims)) == ["OK", "OK", "OK", "OK"]
    expect send("bob", "QUEUE") == ["OK 0"]

    events: List<Text> = [
      "BATCH 1 3 ann March claims",
      "QUEUED 1 ann post expenses:travel 600 taxi",
      "QUEUED 2 ann post payroll 900",
      "QUEUED 3 ann post cash 5 O'Brien",
      claims_held,
    ]
    expect send("ann", "END") == [Text("OK 1 3")] + events
    expect receive("bob") == events
    expect receive("books") == []
    expect sign_in("dan") == [claims_held]
  })
}

test "a refusal drops the open batch and halts, and nothing of a dropped batch is seen" {
  with_server(() => {
    sign_in_all(["books", "ann", "bob", "dan"])
    expect send("ann", "BATCH x\nADD status\nADD") == ["OK", "OK", "ERR bad_text"]
    for request in ["ADD status", "END", "RUN status", "BATCH x"] {
      expect send("ann", request) == ["ERR halted"]
    }

    for request in ["END", "ADD status"] {
      expect send("ann", "RESUME\n{request}\nRUN status") == ["OK", "ERR no_batch", "ERR halted"]
    }

    for (request, error) in [
      ("END", "empty_batch"),
      ("RUN status", "in_batch"),
      ("BATCH y", "in_batch"),
    ] {
      expect send("ann", "RESUME\nBATCH x\n{request}\nEND")
        == ["OK", "OK", "ERR {error}", "ERR halted"]
    }

    expect send("ann", "RESUME\nBATCH x\nADD status\nRESUME\nEND")
      == ["OK", "OK", "OK", "OK", "ERR no_batch"]
    expect send("bob", "BATCH x\nADD status\nEND\nBATCH")
      == ["ERR forbidden", "ERR forbidden", "ERR forbidden", "ERR bad_text"]

    expect send("dan", "BATCH x\nADD status") == ["OK", "OK"]
    expect sign_in_again("dan") == []
    expect send("dan", "END") == ["ERR no_batch"]
    for name in ["books", "ann", "bob"] { expect receive(name) == [] }
    expect send("bob", "RECORD 1") == ["OK 0"]
  })
}

test "a line that isn't a request drops the open batch, even if END has already been sent" {
  line = each("END now", "RESUME now", "QUEUE 1", "SESSIONS ann", "", hello("bob"))
  with_server(() => {
    sign_in_all(["books", "ann", "bob"])
    reply = write_bytes("ann", "BATCH x\nADD status\n{line}\nEND\n", 1s)
    expect reply.bytes() == "OK\nOK\nERR unknown\n" and reply.is_closed()
    expect send("bob", "QUEUE") == ["OK 0"]
  })
}

test "an open batch isn't queued once the command sent before it has been rejected" {
  with_server(() => {
    sign_in_all(["books", "ann", "bob"])
    _ = send("ann", "RUN delete cash\nBATCH x\nADD status")
    _ = send("bob", "REJECT 1 no")
    expect ask("ann", each("END", "ADD status", "RUN status", "BATCH y")) == ["ERR halted"]
    expect send("ann", "QUEUE") == ["OK 0"]
  })
}

test "a batch can't have a 501st command" {
  with_server(() => {
    sign_in_all(["ann"])
    replies = send("ann", "{batch_lines("x", List.filled(501, "status"))}\nEND\nQUEUE")
    expect replies == List.filled(501, Text("OK")) + ["ERR batch_full", "ERR halted", "OK 0"]
  })
}

test "nothing comes between a batch's commands, even when several people send at once" {
  with_server(() => {
    sign_in_all(["ann", "eve", "dan"])
    _ = simulate(only: [], () => {
      tasks.map(["ann", "eve", "dan"], name => {
        if name == "dan" { return send(name, "RUN show dan\nRUN show dan") }
        send(name, "{batch_lines("x", ["show {name} 1", "show {name} 2", "show {name} 3"])}\nEND")
      })
    })

    texts = ask("ann", "QUEUE")[1..].map(row => Text(row.cut_text(" text=").1 else row))
    expect texts.size == 8
    for name in ["ann", "eve"] {
      expect texts.join(", ").contains("show {name} 1, show {name} 2, show {name} 3")
    }
  })
}

// ## Reviewing a batch

// Ann's claims are the commands from 1 to 3, and are held. Nobody has anything left to read.
pub fn with_claims_held(scenario: fn()) {
  with_server(() => {
    sign_in_all(["books", "ann", "bob", "dan"])
    _ = send("ann", "{batch_lines("March claims", claims)}\nEND")
    for name in ["bob", "dan"] { expect receive(name).last() == claims_held }
    scenario()
  })
}

test "anyone can list a whole batch by any of its commands" {
  with_claims_held(() => {
    rows: List<Text> = [
      "OK 3",
      "1 author=ann batch=1 risk=batch points=2 amount=600.00 stage=held event=4 text=post expenses:travel 600 taxi",
      "2 author=ann batch=1 risk=high_score points=10 amount=900.00 stage=held event=5 text=post payroll 900",
      "3 author=ann batch=1 risk=not_plain points=unknown amount=unknown stage=held event=6 text=post cash 5 O'Brien",
    ]
    expect send("dan", "SHOW 4") == ["ERR no_batch"]
    for request in ["SHOW 2", "QUEUE", "RECORD 1"] { expect send("dan", request) == rows }

    _ = send("dan", "RUN status\nBATCH x\nADD status\nEND")
    _ = sign_in("ida")
    for id in 1..=3 { expect send("ida", "SHOW {id}") == rows }
    expect send("ida", "SHOW 5")
      == ["OK 1", "5 author=dan batch=5 stage=queued event=10 text=status"]
  })
}

test "asking to see what isn't a batch halts nothing, and drops nothing" {
  with_server(() => {
    sign_in_all(["ann"])
    _ = send("ann", "RUN delete cash\nBATCH x\nADD status")
    expect send("ann", "SHOW {each(-1, 0, 1, 2)}") == ["ERR no_batch"]
    expect send("ann", "END")[0] == "OK 2 2"
  })
}

test "one approval of its digest clears a whole batch, which then runs a command at a time" {
  with_claims_held(() => {
    expect send("bob", "APPROVE 1 post expenses:travel 600 taxi") == ["ERR wrong_text"]
    expect send("bob", "APPROVE 1 {claims_digest.upper_ascii()}") == ["ERR wrong_text"]
    expect send("bob", "APPROVE 2 {claims_digest}\nREJECT 3 no") == ["ERR not_held", "ERR not_held"]
    expect send("dan", "APPROVE 1 {claims_digest}\nREJECT 1 no")
      == ["ERR forbidden", "ERR forbidden"]
    expect receive("books") == []

    events: List<Text> = ["APPROVED 1 bob", "APPROVED 2 bob", "APPROVED 3 bob", "SENT 1"]
    expect send("bob", "APPROVE 1 {claims_digest}") == [Text("OK")] + events
    for name in ["ann", "dan"] { expect receive(name) == events }
    expect send("bob", "SESSIONS") == ["OK 1", "ann points=12 amount=1500.00 last=3"]
    expect send("bob", "RECORD 3")[1].contains(" approver=bob stage=cleared ")

    expect receive("books") == ["RUN 1 post expenses:travel 600 taxi"]
    expect send("books", "DONE 1 0") == ["RUN 2 post payroll 900"]
    expect send("books", "DONE 2 0") == ["RUN 3 post cash 5 O'Brien"]
    expect send("books", "DONE 3 0") == []
    expect ask("ann", "RUN post cash 1").last() == "HELD 4 ann amount_total 2 1.00 post cash 1"
  })
}

test "the smallest batch is held, and its author can take it back but not approve it" {
  with_server(() => {
    sign_in_all(["books", "eve"])
    known = "410f0d9cd0f7d301a94ed7fe486e60b5ee007fca5b7fc1e6bda3dc8475e7525c"
    expect send("eve", "BATCH check\nADD status\nEND").last()
      == "HELDBATCH 1 1 eve 0 0.00 0 0 {known} check"
    expect send("eve", "APPROVE 1 {known}") == ["ERR own_work"]
    expect send("eve", "REJECT 1 not today") == ["OK", "REJECTED 1 eve not today"]
    expect send("eve", "SESSIONS") == ["OK 0"]
    expect receive("books") == []
  })
}

test "a batch takes its place at its END, is scored at the front, and is rejected whole" {
  with_server(() => {
    sign_in_all(["books", "ann", "bob", "dan"])
    _ = send("ann", "BATCH pair\nADD post cash 1")
    expect send("dan", "RUN delete cash")[0] == "OK 1"
    expect ask("ann", "ADD post cash 2\nEND") == [
      "OK",
      "OK 2 3",
      "BATCH 2 3 ann pair",
      "QUEUED 2 ann post cash 1",
      "QUEUED 3 ann post cash 2",
    ]
    expect send("ann", "SHOW 3") == [
      "OK 2",
      "2 author=ann batch=2 stage=queued event=6 text=post cash 1",
      "3 author=ann batch=2 stage=queued event=7 text=post cash 2",
    ]

    _ = send("bob", "APPROVE 1 delete cash")
    expect send("books", "DONE 1 7") == ["RUN 1 delete cash"]
    pair = digest(["post cash 1", "post cash 2"])
    expect receive("bob") == ["DONE 1 7", "HELDBATCH 2 3 ann 4 3.00 0 0 {pair} pair"]
    expect send("bob", "REJECT 2 wrong month")
      == ["OK", "REJECTED 2 bob wrong month", "DISCARDED 3 3"]
    expect ask("ann", "BATCH again") == ["ERR halted"]
  })
}

test "a batch whose sum the session can't hold isn't approved, even in part" {
  with_server(() => {
    sign_in_all(["books", "ann", "bob"])
    expect goes_through("ann", "post cash 1")
    (extra, amount) = each(("0", "92233720368547758.07"), ("0.01", "unknown"))
    texts: List<Text> = ["post cash 92233720368547758.07", "post cash {extra}"]
    expect send("ann", "{batch_lines("x", texts)}\nEND").last()
      == "HELDBATCH 2 3 ann 4 {amount} 0 0 {digest(texts)} x"

    expect ask("bob", "APPROVE 2 status\nAPPROVE 2 {digest(texts)}")
      == ["ERR wrong_text", "ERR too_large"]
    expect send("bob", "SHOW 2")[1..].all(row => row.contains(" stage=held "))
    expect receive("books") == []

    _ = send("bob", "SIGNOFF ann 1")
    expect send("bob", "APPROVE 2 {digest(texts)}")[0]
      == if amount == "unknown" { "ERR too_large" } else { "OK" }
  })
}

test "when a batch is approved and rejected at once, all of it goes the same way" {
  with_claims_held(() => {
    (approved, rejected) = simulate(only: [], () => {
      tasks.all(
        () => send("bob", "APPROVE 1 {claims_digest}").has("OK"),
        () => send("ann", "REJECT 1 no").has("OK"),
      )
    })

    expect approved != rejected
    expect ask("dan", "SHOW 1")[1..].all(row => row.contains("approver=bob") == approved)
    expect receive("books").size == if approved { 1 } else { 0 }
  })
}

// ## Running a batch

test "a failure in a batch, even of its last command, discards all that's behind it and halts" {
  with_claims_held(() => {
    _ = send("bob", "APPROVE 1 {claims_digest}")
    expect ask("dan", "RUN status")[0] == "OK 4"
    failed = each(2, 3)
    for id in 1..failed { _ = send("books", "DONE {id} 0") }
    for name in ["ann", "bob", "dan"] { _ = receive(name) }

    expect send("books", "DONE {failed} 7") == []
    for name in ["ann", "bob", "dan"] {
      expect receive(name) == ["DONE {failed} 7", "DISCARDED {failed + 1} 4"]
    }

    record = send("bob", "RECORD 1")
    expect record[failed].contains(" stage=done status=7 ")
    if failed == 2 {
      expect record[3].contains(" approver=bob stage=discarded behind=2 ")
    }

    expect send("bob", "SESSIONS") == ["OK 1", "ann points=12 amount=1500.00 last=3"]
    for name in ["ann", "dan"] { expect send(name, "RUN status") == ["ERR halted"] }
  })
}

test "a batch keeps its scores, approval and progress through a restart with another table" {
  with_claims_held(() => {
    _ = send("bob", "APPROVE 1 {claims_digest}")
    expect send("books", "DONE 1 0").last() == "RUN 2 post payroll 900"
    shown = ask("bob", "SHOW 1")

    power_loss()
    scenarios.write_file("policy", policy_json.replace(`"points": 2,`, `"points": 5,`))
    start([])
    expect sign_in_again("books") == ["CHECK 2 0"] and sign_in_again("bob") == []
    expect send("bob", "SHOW 1") == shown
    if each(true, false) {
      expect send("books", "DONE 2 0") == ["RUN 3 post cash 5 O'Brien"]
    } else {
      expect send("books", "LOST 2") == []
      expect receive("bob") == ["LOST 2", "DISCARDED 3 3"]
    }
  })
}

test "a held batch is shown and counted as it was scored, whatever the table says now" {
  with_claims_held(() => {
    power_loss()
    scenarios.write_file(
      "policy",
      policy_json.replace(`"points": 2,`, `"points": 5,`).replace(`"hold_at": 10`, `"hold_at": 99`),
    )
    start([])
    expect sign_in_again("bob") == [claims_held]
    _ = send("bob", "APPROVE 1 {claims_digest}")
    expect send("bob", "SESSIONS") == ["OK 1", "ann points=12 amount=1500.00 last=3"]
  })
}

test "one approval runs 500 commands in order" {
  set_time_limit(120s)
  with_server(() => {
    sign_in_all(["books", "ann"])
    text = "post expenses:travel 50"
    texts = List.filled(500, Text(text))
    expect send("ann", "{batch_lines("claims", texts)}\nEND").last()
      == "HELDBATCH 1 500 ann 1000 25000.00 0 0 {digest(texts)} claims"

    _ = sign_in("bob")
    shown = send("bob", "SHOW 1")
    expect shown[0] == "OK 500" and shown.size == 501
    expect send("bob", "APPROVE 1 {digest(texts)}")[0] == "OK"
    expect receive("books") == ["RUN 1 {text}"]
    for id in 1..500 {
      expect send("books", "DONE {id} 0") == ["RUN {id + 1} {text}"]
    }

    expect send("books", "DONE 500 0") == []
  })
}
