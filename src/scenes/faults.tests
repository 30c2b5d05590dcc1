// Crashes, power failures and a failing disk.
import server/scenarios { send_sigterm, start, write_bytes }
import ./batches { claims, claims_digest, claims_held, with_claims_held }
import ./helpers {
  ask, batch_lines, goes_through, logged_events, output_rows, receive, send, sign_in, sign_in_again,
  sign_in_all, with_server,
}
import ./withdrawing { approve_deletion, with_typo_withdrawn }

with scenarios

// Signs the console in again, and has it answer until nothing more comes. `ran` is the commands
// that it has been given so far.
fn drain_console(edit ran: List<Text>, status: Int = 0) {
  var received = sign_in_again("books")
  while received.first() is some(line) {
    expect received.size == 1
    [keyword, id, ..] = line.words().list() else panic("the console got {line}")
    if keyword == "RUN" { ran.push(line) }
    has_run = ran.any(earlier => earlier.starts_with("RUN {id} "))
    received = send("books", if has_run { "DONE {id} {status}" } else { "LOST {id}" })
  }
}

// Each of these runs many times, with a crash, a power loss, a full disk or a failed sync at each
// write in turn.
test "whatever fails, the console gets nothing twice, out of order or without a recorded approval" {
  set_time_limit(120s)
  with_server(() => {
    sign_in_all(["books", "ann", "bob"])
    _ = send("ann", "RUN delete cash\nRUN status")
    var ran = List<Text>()
    reply = simulate(() => {
      answer = ask("bob", "APPROVE 1 delete cash")
      ran = receive("books").filter(line => line.starts_with("RUN"))
      if not ran.is_empty() {
        ran += send("books", "DONE 1 0").filter(line => line.starts_with("RUN"))
      }

      answer
    })

    drain_console(edit ran)
    in_order: List<Text> = ["RUN 1 delete cash", "RUN 2 status"]
    expect ran.size <= 2 and ran == in_order[..ran.size]

    _ = sign_in("ida")
    record = send("ida", "RECORD 1")[1..]
    is_approved = record[0].contains("approver=bob")
    expect is_approved or (ran.is_empty() and not reply.has("OK"))
    expect is_approved != record[0].contains("stage=held")
    for at, row in record { expect row.contains("stage=done") == (at < ran.size) }
    if is_approved and ran.size < 2 { expect record[ran.size].contains("stage=lost") }
  })
}

test "whatever fails, a rejection discards the whole queue or nothing" {
  set_time_limit(120s)
  with_server(() => {
    sign_in_all(["books", "ann", "bob"])
    _ = send("ann", "RUN delete cash\nRUN status\nRUN status")
    reply = simulate(() => ask("bob", "REJECT 1 no"))

    expect sign_in_again("books") == []
    _ = sign_in("ida")
    queue = send("ida", "QUEUE")[0]
    expect queue == "OK 0" or (queue == "OK 3" and not reply.has("OK"))
  })
}

test "whatever fails, a command runs unless the log shows its withdrawal, as it does after an OK" {
  set_time_limit(120s)
  with_typo_withdrawn(() => {
    reply = simulate(() => send("ann", "WITHDRAW 3"))

    for name in ["books", "bob"] { _ = sign_in_again(name) }
    is_withdrawn = logged_events("bob", 1).has("WITHDRAWN 3 ann")
    expect is_withdrawn or not reply.has("OK")
    approve_deletion()
    expect send("books", "DONE 1 0") == if is_withdrawn { [] } else { ["RUN 3 post cash 90"] }
  })
}

test "whatever fails, a batch is queued whole or not at all" {
  set_time_limit(120s)
  with_server(() => {
    sign_in_all(["ann"])
    _ = send("ann", batch_lines("March claims", claims))
    reply = simulate(() => send("ann", "END"))

    greeting = sign_in("ida")
    queue = send("ida", "QUEUE")[0]
    expect (queue == "OK 3" and greeting == [claims_held])
      or (queue == "OK 0" and greeting == [] and not reply.has("OK 1 3"))
  })
}

test "whatever fails, a batch is approved whole or not at all, and nothing runs after its failure" {
  set_time_limit(120s)
  with_claims_held(() => {
    var ran = List<Text>()
    reply = simulate(() => {
      answer = send("bob", "APPROVE 1 {claims_digest}")
      ran = receive("books").filter(line => line.starts_with("RUN"))
      if not ran.is_empty() {
        ran += send("books", "DONE 1 7").filter(line => line.starts_with("RUN"))
      }

      answer
    })

    drain_console(edit ran, status: 7)
    expect ran == [] or ran == ["RUN 1 {claims[0]}"]

    _ = sign_in("ida")
    record = send("ida", "SHOW 1")[1..]
    if record[0].contains("approver=bob") {
      expect record[1..].all(row => row.contains("approver=bob stage=discarded behind=1"))
    } else {
      expect record.all(row => row.contains("stage=held")) and ran == [] and not reply.has("OK")
    }
  })
}

test "whatever fails, output that was shown is in the log, and CHECK gets the rest just once" {
  set_time_limit(120s)
  with_server(() => {
    sign_in_all(["books", "ann"])
    _ = send("ann", "RUN status")
    output = output_rows(0, 4)
    shown = simulate(() => {
      _ = send("books", output[..2].join("\n"))
      _ = send("books", output[2])
      receive("ann").filter(line => line.starts_with("OUT"))
    })

    [check] = sign_in_again("books") else panic("the console is asked about the command")
    saved = check.strip_prefix("CHECK 1 ")?.to_int() else panic("the console got {check}")
    expect shown.size <= saved and shown == output[..shown.size]

    expect send("books", "{output[saved..].join("\n")}\nDONE 1 0") == []
    sign_in_all(["ida"])
    expect logged_events("ida", 1).filter(event => event.starts_with("OUT")) == output
  })
}

test "a command that can't be saved isn't sent, and ends its connection" {
  with_server(() => {
    sign_in_all(["books", "ann"])
    scenarios.set_disk_fault(:full)
    reply = write_bytes("ann", "RUN post cash 5\nRUN post cash 6\n", 10s)
    expect reply.bytes() == "ERR down\n" and reply.is_closed()
    expect receive("books") == []

    scenarios.set_disk_fault(:ok)
    scenarios.wait(5s)  // The store takes a moment to notice.
    _ = sign_in_again("ann")
    expect goes_through("ann", "post cash 7")
  })
}

test "the relay can start on a full disk, and scores commands once there's room" {
  with_server(() => {
    send_sigterm()
    scenarios.set_disk_fault(:full)
    start([])
    sign_in_all(["ida"])
    expect send("ida", "QUEUE") == ["OK 0"]

    scenarios.set_disk_fault(:ok)
    scenarios.wait(5s)
    sign_in_all(["books", "ann"])
    expect goes_through("ann", "post cash 7")
  })
}
