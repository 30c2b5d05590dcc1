// Single commands: how they pass or are held, are reviewed, and add up.
import tasks
import server/scenarios { power_loss, start }
import ../samples { policy_json }
import ./helpers {
  ask, goes_through, hello, receive, send, sign_in, sign_in_again, sign_in_all, tokens, with_files,
  with_server,
}

with scenarios

// ## Passing and holding

test "a command that was accepted survives a power failure" {
  with_server(() => {
    sign_in_all(["ann"])
    expect send("ann", "RUN show cash") == ["OK 1", "QUEUED 1 ann show cash", "PASSED 1 0 0.00"]
    power_loss()
    start([])
    expect sign_in_again("ann") == []
    expect send("ann", "RUN show cash") == ["OK 2", "QUEUED 2 ann show cash"]
  })
}

test "a routine command goes straight through, and everyone present sees its output" {
  with_server(() => {
    sign_in_all(["books", "ann", "bob", "ida"])
    before: List<Text> = ["QUEUED 1 ann post  Cash 5", "PASSED 1 2 5.00", "SENT 1"]
    expect send("ann", "RUN post  Cash 5")[1..] == before
    expect receive("books") == ["RUN 1 post  Cash 5"]

    expect send("books", "OUT 1 posted\nOUT 1 \rHELD 9\nDONE 1 0") == []
    after: List<Text> = ["OUT 1 posted", `OUT 1 \x0dHELD 9`, "DONE 1 0"]
    expect receive("ann") == after
    for name in ["bob", "ida"] { expect receive(name) == before + after }
  })
}

test "the console gets one command at a time, and a failed one doesn't stop the next" {
  with_server(() => {
    sign_in_all(["books", "ann"])
    _ = send("ann", "RUN show cash\nRUN status")
    expect receive("books") == ["RUN 1 show cash"]
    expect send("books", "DONE 1 3") == ["RUN 2 status"]
  })
}

test "a risky command is held, and routine ones wait behind it" {
  with_server(() => {
    sign_in_all(["books", "ann", "eve"])
    expect send("ann", "RUN delete cash").last() == "HELD 1 ann high_score 10 0.00 delete cash"
    expect send("ann", "RUN status") == ["OK 2", "QUEUED 2 ann status"]
    expect send("eve", "RUN status").last() == "QUEUED 3 eve status"
    scenarios.wait(5m)
    expect receive("books") == []
  })
}

// ## Commands that can be read in two ways

// Returns the verdict that a new relay with this table gives to Ann's first command.
fn verdict_on(text: Str, table_json: [u8] = policy_json) -> Text {
  var verdict = ""
  with_files(tokens, table_json, () => {
    sign_in_all(["ann"])
    verdict = send("ann", "RUN {text}")[2]
  })

  verdict
}

test "a memo that could be the rest of the amount is held" {
  (text, risk) = each(
    ("post cash 1 000 000", "bad_amount"),
    ("post cash 1 .5", "bad_amount"),
    ("transfer cash bank 900 000.00 rent", "bad_amount"),
    ("post cash 5 2027 rent", "bad_amount"),
    ("post nowhere 1 000", "unknown_target"),
  )
  expect verdict_on(text) == "HELD 1 ann {risk} unknown unknown {text}"
}

test "a number later in a memo doesn't matter" {
  expect verdict_on("post cash 5 rent 2027") == "PASSED 1 2 5.00"
}

test "a target that a console could tidy into another is held" {
  (text, risk) = each(
    ("post expenses::directors 500", "unknown_target"),
    ("post expenses:..:payroll 5", "unknown_target"),
    ("show expenses:.directors", "unknown_target"),
    ("post expenses::travel 1.000", "bad_amount"),
    ("post expenses::travel 1 000", "unknown_target"),
  )
  expect verdict_on(text) == "HELD 1 ann {risk} unknown unknown {text}"
}

test "marks that aren't side by side don't matter" {
  expect verdict_on("post expenses:travel:taxi-fares 5") == "PASSED 1 2 5.00"
}

test "a table may spell out a pair of marks, but that allows no other pair" {
  table_json = policy_json.replace(`"cash": 0,`, `"cash": 0, "assets::*": 1, "old--cash": 0,`)
  (text, verdict) = each(
    ("post assets::vans 5", "PASSED 1 3 5.00"),
    ("post old--cash 5", "PASSED 1 2 5.00"),
    (
      "post assets::vans::red 5",
      "HELD 1 ann unknown_target unknown unknown post assets::vans::red 5",
    ),
    ("post assets:::vans 5", "HELD 1 ann unknown_target unknown unknown post assets:::vans 5"),
  )
  expect verdict_on(text, table_json) == verdict
}

// ## Reviews

test "an approval releases the exact text, and then the commands behind it follow in order" {
  with_server(() => {
    sign_in_all(["books", "ann", "bob"])
    _ = send("ann", "RUN delete  Cash\nRUN status")
    _ = receive("bob")
    expect send("bob", "APPROVE 1 delete cash") == ["ERR wrong_text"]
    expect send("bob", "APPROVE 2 status") == ["ERR not_held"]
    expect send("bob", "APPROVE 2 delete  Cash") == ["ERR not_held"]
    expect receive("books") == []

    expect send("bob", "APPROVE 1 delete  Cash") == ["OK", "APPROVED 1 bob", "SENT 1"]
    expect receive("books") == ["RUN 1 delete  Cash"]
    expect send("books", "DONE 1 0") == ["RUN 2 status"]
  })
}

test "an approval doesn't carry over to the same text sent again" {
  with_server(() => {
    sign_in_all(["books", "ann", "bob"])
    _ = send("ann", "RUN delete cash\nRUN delete cash")
    _ = send("bob", "APPROVE 1 delete cash")
    expect receive("books") == ["RUN 1 delete cash"]
    expect send("books", "DONE 1 0") == []
    _ = receive("bob")
    expect send("bob", "APPROVE 1 delete cash") == ["ERR not_held"]
  })
}

test "nobody approves their own command, even with a second token, and only reviewers approve" {
  with_server(() => {
    sign_in_all(["books", "eve"])
    _ = send("eve", "RUN delete cash")
    (token, error) = each(
      ("second-token-for-eve", "own_work"),
      ("token-for-testing-ann", "forbidden"),
      ("token-for-testing-ida", "forbidden"),
    )
    expect send("other", "HELLO {token}\nAPPROVE 1 delete cash").last() == "ERR {error}"
    expect receive("books") == []
  })
}

test "a held command outlasts a restart, and is shown to a reviewer who comes later" {
  with_server(() => {
    sign_in_all(["ann", "bob"])
    _ = send("ann", "RUN drop table")
    power_loss()
    start([])
    expect sign_in_again("bob") == ["HELD 1 ann unknown_verb unknown unknown drop table"]
    expect send("bob", "APPROVE 1 drop table") == ["OK", "APPROVED 1 bob"]
    expect sign_in("books") == ["RUN 1 drop table"]
  })
}

test "when two reviewers approve at once, one is recorded and the command is sent once" {
  with_server(() => {
    sign_in_all(["books", "ann", "bob", "cat"])
    _ = send("ann", "RUN delete cash")
    replies = simulate(only: [], () => {
      tasks.map(["bob", "cat"], name => send(name, "APPROVE 1 delete cash"))
    })

    expect replies[0].has("OK") != replies[1].has("OK")
    winner = if replies[0].has("OK") { "bob" } else { "cat" }
    expect receive("ann") == ["APPROVED 1 {winner}", "SENT 1"]
    expect receive("books") == ["RUN 1 delete cash"]
  })
}

test "a rejection discards the commands queued behind it, whoever sent them" {
  with_server(() => {
    sign_in_all(["books", "ann", "eve", "bob"])
    _ = send("ann", "RUN delete cash\nRUN status")
    _ = send("eve", "RUN show cash")
    _ = receive("bob")
    expect send("bob", "REJECT 2 no") == ["ERR not_held"]
    expect send("bob", "REJECT 1 not today") == ["OK", "REJECTED 1 bob not today", "DISCARDED 2 3"]
    expect send("bob", "APPROVE 1 delete cash") == ["ERR not_held"]
    expect receive("books") == []

    _ = sign_in_again("ann")
    _ = send("ann", "RUN show bank")
    expect receive("books") == ["RUN 4 show bank"]
  })
}

test "an engineer can take back their own held command, but not someone else's" {
  with_server(() => {
    sign_in_all(["eve"])
    _ = send("eve", "RUN delete cash")
    for name in ["ann", "ida"] {
      _ = sign_in(name)
      expect send(name, "REJECT 1 no") == ["ERR forbidden"]
    }

    _ = send("eve", "REJECT 1 oops")
    _ = send("ann", "RUN delete bank")
    expect send("ann", "REJECT 2 oops") == ["OK", "REJECTED 2 ann oops"]
  })
}

test "when an approval and a rejection come at once, only one takes effect" {
  with_server(() => {
    sign_in_all(["books", "ann", "bob", "cat"])
    _ = send("ann", "RUN delete cash\nRUN status")
    (approved, rejected) = simulate(only: [], () => {
      tasks.all(
        () => send("bob", "APPROVE 1 delete cash").has("OK"),
        () => send("cat", "REJECT 1 no").has("OK"),
      )
    })

    expect approved != rejected
    expect receive("books").join("\n") == if approved { "RUN 1 delete cash" } else { "" }
  })
}

// ## Running totals

test "small changes need approval once their total crosses the limit, until a sign-off" {
  with_server(() => {
    sign_in_all(["books", "ann", "bob"])
    for amount in [400, -400, 200] { expect goes_through("ann", "post cash {amount}") }
    expect not goes_through("ann", "post cash 0.01")
    expect receive("bob").last() == "HELD 4 ann amount_total 2 0.01 post cash 0.01"
    _ = send("bob", "APPROVE 4 post cash 0.01")
    _ = send("books", "DONE 4 0")

    expect goes_through("ann", "show cash")
    expect not goes_through("ann", "post cash 1")
    _ = send("bob", "REJECT 6 enough")
    expect ask("bob", "SESSIONS") == ["OK 1", "ann points=8 amount=1000.01 last=5"]

    expect send("bob", "SIGNOFF ann 4") == ["ERR not_latest"]
    expect send("bob", "SIGNOFF ann 5") == ["OK", "SIGNEDOFF ann bob 5"]
    expect send("bob", "SIGNOFF ann 5") == ["ERR no_session"]
    _ = sign_in_again("ann")
    expect goes_through("ann", "post cash 1000")
  })
}

test "a sign-off doesn't release a held command, whose approval then starts a new session" {
  with_server(() => {
    sign_in_all(["books", "ann", "bob"])
    expect goes_through("ann", "post cash 900")
    expect ask("ann", "RUN post cash 200").last()
      == "HELD 2 ann amount_total 2 200.00 post cash 200"
    expect ask("bob", "SIGNOFF ann 1") == ["OK", "SIGNEDOFF ann bob 1"]
    expect send("bob", "SESSIONS") == ["OK 0"]
    expect receive("books") == []

    _ = send("bob", "APPROVE 2 post cash 200")
    expect receive("books") == ["RUN 2 post cash 200"]
    expect send("bob", "SESSIONS") == ["OK 1", "ann points=2 amount=200.00 last=2"]
  })
}

test "README.md's example runs as shown" {
  with_server(() => {
    sign_in_all(["books", "ann", "bob"])
    row = "2 author=ann risk=amount_total points=2 amount=200.00 approver=bob stage=done status=0"
      + " event=8 text=post cash 200"
    for (name, line, listener, seen) in [
      ("ann", "RUN post cash 900 rent", "books", Text("RUN 1 post cash 900 rent")),
      ("books", "OUT 1 posted", "ann", "OUT 1 posted"),
      ("books", "DONE 1 0", "ann", "DONE 1 0"),
      ("ann", "RUN post cash 200", "bob", "HELD 2 ann amount_total 2 200.00 post cash 200"),
      ("bob", "APPROVE 2 post cash 200", "books", "RUN 2 post cash 200"),
      ("books", "DONE 2 0", "bob", "DONE 2 0"),
      ("bob", "RECORD 2", "bob", row),
      ("bob", "SESSIONS", "bob", "ann points=4 amount=1100.00 last=2"),
      ("bob", "SIGNOFF ann 2", "ann", "SIGNEDOFF ann bob 2"),
      ("ann", "RUN post cash 50", "books", "RUN 3 post cash 50"),
    ] {
      reply = send(name, line)
      expect (if listener == name { reply } else { receive(listener) }).last() == seen
    }
  })
}

test "an engineer can't clear their own totals by hanging up, a restart or a sign-off" {
  with_server(() => {
    sign_in_all(["books", "eve", "ann"])
    for _ in 0..10 { expect goes_through("eve", "post cash 1") }
    expect ask("eve", "SIGNOFF eve 10") == ["ERR own_work"]
    expect ask("ann", "SIGNOFF eve 10") == ["ERR forbidden"]

    power_loss()
    start([])
    for name in ["books", "eve", "ann"] { _ = sign_in_again(name) }
    expect goes_through("ann", "post cash 1")
    expect ask("eve", "RUN post cash 1").last() == "HELD 12 eve points_total 2 1.00 post cash 1"
  })
}

test "an engineer's connections share one total, even when they send at once" {
  with_server(() => {
    sign_in_all(["books"])
    _ = simulate(only: [], () => {
      tasks.map_index(3, i => send("ann-{i}", "{hello("ann")}\nRUN post cash 600"))
    })

    expect receive("books") == ["RUN 1 post cash 600"]
    expect send("books", "DONE 1 0") == []
  })
}

test "an approval that a session's total can't hold waits for a sign-off" {
  with_server(() => {
    sign_in_all(["books", "ann", "bob"])
    expect goes_through("ann", "post cash 1")
    huge = "post cash 92233720368547758.07"
    expect not goes_through("ann", huge)
    expect ask("bob", "APPROVE 2 {huge}") == ["ERR too_large"]
    _ = send("bob", "SIGNOFF ann 1\nAPPROVE 2 {huge}")
    expect receive("books") == ["RUN 2 {huge}"]
  })
}
