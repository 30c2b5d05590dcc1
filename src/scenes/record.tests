// What the record and the log show.
import server/scenarios { power_loss, send_sigterm, start }
import ../samples { policy_json }
import ./helpers {
  goes_through, hash, logged_events, receive, send, sign_in, sign_in_again, sign_in_all,
  with_server,
}

with scenarios

test "the record links each command to its approver and its result, even after a power failure" {
  with_server(() => {
    sign_in_all(["books", "ann", "bob"])
    expect goes_through("ann", "post cash 5")
    _ = send("ann", "RUN delete cash\nRUN drop it\nRUN status")
    _ = send("bob", "APPROVE 2 delete cash")
    _ = send("books", "OUT 2 no such account\nDONE 2 1")
    _ = send("bob", "REJECT 3 what is it")
    _ = send("ann", "RESUME\nRUN delete bank\nRUN status")

    power_loss()
    start([])
    _ = sign_in("ida")
    record = send("ida", "RECORD 1")
    expect record == [
      "OK 6",
      "1 author=ann risk=none points=2 amount=5.00 stage=done status=0 event=3 text=post cash 5",
      "2 author=ann risk=high_score points=10 amount=0.00 approver=bob stage=done status=1 event=7 text=delete cash",
      "3 author=ann risk=unknown_verb points=unknown amount=unknown stage=rejected by=bob event=9 text=drop it",
      "4 author=ann stage=discarded behind=3 event=10 text=status",
      "5 author=ann risk=high_score points=14 amount=0.00 stage=held event=18 text=delete bank",
      "6 author=ann stage=queued event=20 text=status",
    ]
    expect send("ida", "QUEUE") == ["OK 2", record[5], record[6]]
    expect logged_events("ida", 11)[..4]
      == ["APPROVED 2 bob", "SENT 2", "OUT 2 no such account", "DONE 2 1"]
    expect send("ida", "RECORD 7") == ["OK 0"]
  })
}

test "a listing may start from any number, and a bad one halts nothing" {
  with_server(() => {
    sign_in_all(["books", "ann"])
    expect send("ann", "RUN delete cash")[0] == "OK 1"
    for (request, size) in [("LOG", 4), ("RECORD", 1)] {
      listing = send("ann", "{request} 1")
      expect listing[0] == "OK {size}" and listing.size == 1 + size
      for from in [0, -5] { expect send("ann", "{request} {from}") == listing }
    }

    for from in [5, Int.max_value()] { expect send("ann", "LOG {from}") == ["OK 0"] }
    for request in ["LOG", "RECORD x"] { expect send("ann", request) == ["ERR bad_number"] }
    expect send("ann", "RUN status")[0] == "OK 2"
  })
}

test "long output reaches a client that wasn't reading, whole and in order, and the log is paged" {
  with_server(() => {
    sign_in_all(["books", "ann", "bob"])
    _ = send("ann", "RUN status")
    _ = receive("bob")
    output = List.filled_by(250, i => "OUT 1 {i} {"x".repeat(1_000)}")
    _ = send("books", "{output.join("\n")}\nDONE 1 0")
    for name in ["ann", "bob"] { expect receive(name) == output + ["DONE 1 0"] }
    expect logged_events("ann", 6) == output[..100]
  })
}

test "the log shows each change of policy, and a looser one doesn't release what's held" {
  with_server(() => {
    sign_in_all(["ann"])
    _ = send("ann", "RUN delete cash")
    looser = policy_json.replace(`"hold_at": 10`, `"hold_at": 99`)
    for source in [copy policy_json, looser] {
      send_sigterm()
      scenarios.write_file("policy", source)
      start([])
    }

    held = "HELD 1 ann high_score 10 0.00 delete cash"
    expect sign_in_again("ann") == [held]
    expect logged_events("ann", 1)
      == ["POLICY {hash(policy_json)}", "QUEUED 1 ann delete cash", held, "POLICY {hash(looser)}"]
  })
}

test "commands are scored by the policy that the relay last started with" {
  with_server(() => {
    sign_in_all(["books", "ann", "bob"])
    looser = policy_json.replace(`"hold_at": 10`, `"hold_at": 99`)
    for (source, is_routine) in [(looser, true), (looser, true), (copy policy_json, false)] {
      power_loss()
      scenarios.write_file("policy", source)
      start([])
      for name in ["books", "ann", "bob"] { _ = sign_in_again(name) }
      expect goes_through("ann", "show cash")
      expect goes_through("ann", "delete cash") == is_routine
    }

    expect receive("bob").last() == "HELD 6 ann high_score 10 0.00 delete cash"
  })
}

test "neither the reviewer nor the record is told that a large posting has no amount" {
  with_server(() => {
    sign_in_all(["ann"])
    text = "post cash 900000 rent, March"
    expect send("ann", "RUN {text}").last() == "HELD 1 ann not_plain unknown unknown {text}"
    expect send("ann", "RECORD 1")[1]
      == "1 author=ann risk=not_plain points=unknown amount=unknown stage=held event=2 text={text}"
  })
}

test "however a posting is written, each figure that's shown for it is right or says it's unknown" {
  with_server(() => {
    sign_in_all(["ann"])
    target = each("payroll", "PAYROLL", "payroll:m\u{fc}ller")
    amount = each("5000", "-5000.00", "5,000", "5e3", "$5000")
    memo = each("", " March", " (March)", " --now")
    _ = send("ann", "RUN post {target} {amount}{memo}")

    [notice] = sign_in_again("ann") else panic("the posting is held")
    shown = notice.words().list()[4..6].join(" ")
    expect shown == "10 5000.00" or shown == "unknown unknown"
    expect logged_events("ann", 3) == [notice]

    (points, dollars) = shown.cut(' ')
    expect send("ann", "RECORD 1")[1].contains(" points={points} amount={dollars else ""} ")
  })
}
