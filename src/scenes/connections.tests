// Signing in, what each role may do, and how many connections a name gets.
import tasks
import server/scenarios { checkpoint, send_sigterm, start, write_bytes }
import ./helpers {
  ask, exchange, goes_through, hello, output_rows, receive, send, sign_in, sign_in_again,
  sign_in_all, tokens, with_server,
}

with scenarios

// ## Signing in

test "a wrong token, or a request before HELLO, ends the connection" {
  with_server(() => {
    (first_line, error) = each(("HELLO guess", "bad_token"), ("RUN show cash", "unknown"))
    reply = write_bytes("stranger", "{first_line}\n{hello("ann")}\n", 1s)
    expect reply.bytes().utf8_lossy() == "ERR {error}\n" and reply.is_closed()
  })
}

test "a client has 30 seconds in all to sign in, however it spreads out its HELLO" {
  with_server(() => {
    (pause, is_in_time) = each((5s, true), (20s, false))
    var is_closed = false
    for part in ["HEL", "LO ", "token-for-"] {
      _ = exchange("ann", part)
      scenarios.wait(pause)
      is_closed = write_bytes("ann", "", 1s).is_closed()
      if is_closed { break }
    }

    expect is_closed != is_in_time
    if is_in_time {
      expect send("ann", "testing-ann") == ["OK ann"]
      scenarios.wait(1m)
      expect send("ann", "QUEUE") == ["OK 0"]
    }
  })
}

test "a line that isn't a request ends the connection, and the lines after it aren't obeyed" {
  with_server(() => {
    sign_in_all(["ann"])
    reply = write_bytes("ann", "show cash\nRUN show cash\n", 1s)
    expect reply.bytes() == "ERR unknown\n" and reply.is_closed()
  })
}

test "a shutdown doesn't wait for idle clients" {
  with_server(() => {
    sign_in_all(["books", "ann", "bob"])
    since = checkpoint()
    send_sigterm()
    expect since.exit_codes() == [0]
    expect checkpoint().at - since.at < 1000
  })
}

// ## Roles

test "nothing that an auditor sends changes the record, whatever they used to be" {
  name = each("ann", "bob", "eve", "ida")
  with_server(() => {
    sign_in_all(["books", "ann", "eve"])
    expect goes_through("eve", "post cash 5") and goes_through("ann", "post cash 5")
    _ = send("ann", "RUN delete cash\nRUN status")
    log = ask("ann", "LOG 1")

    send_sigterm()
    scenarios.write_file("tokens", "{name} 3 token-for-the-wall\n")
    start([])
    for request in [
      "RUN status",
      "BATCH x\nADD status\nEND",
      "APPROVE 3 delete cash",
      "REJECT 3 no",
      "WITHDRAW 4",
      "SIGNOFF eve 1",
      "SIGNOFF ann 2",
      "RESUME",
      "DONE 3 0",
      "LOST 3",
    ] {
      expect send("wall", "HELLO token-for-the-wall\n{request}")[0] == "OK {name}"
      scenarios.close("wall")
    }

    _ = send("wall", "HELLO token-for-the-wall")
    expect send("wall", "LOG 1") == log
  })
}

test "an engineer who has become an auditor can't reject the command that they left held" {
  with_server(() => {
    sign_in_all(["ann"])
    _ = send("ann", "RUN delete cash")
    send_sigterm()
    scenarios.write_file("tokens", tokens.replace("ann 1", "ann 3"))
    start([])
    _ = sign_in_again("ann")
    expect send("ann", "REJECT 1 no") == ["ERR forbidden"]
  })
}

test "only an engineer can run a command" {
  with_server(() => {
    name = each("bob", "ida")
    sign_in_all([name])
    expect send(name, "RUN show cash") == ["ERR forbidden"]
  })
}

// ## Places

test "a name's ninth connection is refused, and the other eight carry on" {
  with_server(() => {
    for n in 0..8 { expect sign_in("ida", on: "ida-{n}") == [] }
    reply = write_bytes("ninth", "{hello("ida")}\n", 1s)
    expect reply.bytes() == "ERR too_many\n" and reply.is_closed()

    sign_in_all(["ann"])
    _ = send("ann", "RUN status")
    for n in 0..8 { expect receive("ida-{n}")[0] == "QUEUED 1 ann status" }

    scenarios.close("ida-3")
    scenarios.wait(1s)
    expect sign_in("ida", on: "tenth") == []
  })
}

test "a name has eight places over all of its tokens, even if it asks for more at once" {
  with_server(() => {
    greetings = simulate(only: [], () => {
      tasks.map_index(10, n => {
        send("eve-{n}", if n % 2 == 0 { hello("eve") } else { "HELLO second-token-for-eve" })
      })
    })

    expect greetings.count(lines => lines == ["OK eve"]) == 8
    expect greetings.count(lines => lines == ["ERR too_many"]) == 2
    sign_in_all(["books", "bob"])
  })
}

type Ending = hangs_up | hangs_up_mid_line | hangs_up_behind | bad_line | long_line | disk_fails

test "exactly one place is free again once a connection has ended, however it ended" {
  ending = each(Ending.all)
  with_server(() => {
    sign_in_all(["books", "ann"])
    _ = send("ann", "RUN status")
    for n in 0..7 { expect sign_in("ann", on: "ann-{n}") == [] }
    match ending {
      :hangs_up => {}
      :hangs_up_mid_line => _ = exchange("ann", "RUN sta")
      :hangs_up_behind => _ = send("books", output_rows(0, 400).join("\n"))
      :bad_line => expect send("ann", "status") == ["ERR unknown"]
      :long_line => expect send("ann", "x".repeat(5_000)) == ["ERR too_long"]
      :disk_fails => {
        scenarios.set_disk_fault(:full)
        expect write_bytes("ann", "RUN status\n", 10s).bytes() == "ERR down\n"
      }
    }

    if ending is :hangs_up | :hangs_up_mid_line | :hangs_up_behind { scenarios.close("ann") }
    scenarios.wait(1s)
    expect sign_in("ann", on: "eighth") == []
    expect send("ninth", hello("ann")) == ["ERR too_many"]
  })
}
