// A console that reports out of turn, comes back or is replaced.
import tasks
import server/scenarios { power_loss, start, write_bytes }
import ../samples { policy_json }
import ./helpers {
  exchange, receive, send, sign_in, sign_in_again, sign_in_all, tokens, with_files, with_server,
}

with scenarios

test "the console can report only on the command that it's running" {
  with_server(() => {
    sign_in_all(["books", "ann"])
    _ = send("ann", "RUN delete cash")
    reply = write_bytes("books", each("DONE 1 0\n", "OUT 1 x\n", "DONE 2 0\n"), 1s)
    expect reply.bytes() == "ERR not_running\n" and reply.is_closed()
    expect receive("ann") == []
  })
}

// ## Losing the console

test "a console that comes back is asked for the result, and never gets the command again" {
  with_server(() => {
    sign_in_all(["books", "ann"])
    _ = send("ann", "RUN post cash 5\nRUN status")
    expect send("books", "OUT 1 first") == ["RUN 1 post cash 5"]
    if each(false, true) {
      power_loss()
      start([])
    }

    expect sign_in_again("books") == ["CHECK 1 1"]
    expect send("books", "OUT 1 second\nDONE 1 0") == ["RUN 2 status"]
    expect sign_in_again("books") == ["CHECK 2 0"]
  })
}

test "if the console can't say whether a command ran, those behind it are discarded" {
  with_server(() => {
    sign_in_all(["books", "ann"])
    _ = send("ann", "RUN post cash 5\nRUN status")
    _ = sign_in_again("books")
    expect send("books", "LOST 1") == []
    expect receive("ann") == ["CONSOLE books", "LOST 1", "DISCARDED 2 2"]

    // It may have run, so it still counts.
    expect send("ann", "SESSIONS") == ["OK 1", "ann points=2 amount=5.00 last=1"]
  })
}

// ## Replacing the console

test "the console is never refused, and each connection replaces the one before" {
  with_server(() => {
    for n in 0..20 {
      expect sign_in("books", on: "books-{n}") == []
      if n > 0 { expect receive("books-{n - 1}") == ["ERR replaced"] }
    }
  })
}

test "a console is replaced even in the middle of a line that's too long" {
  with_server(() => {
    sign_in_all(["books"])
    _ = exchange("books", "OUT 1 ".pad_end(5_000, 'x'))
    expect sign_in("books", on: "second") == []
    reply = write_bytes("books", "", 1s)
    expect reply.bytes() == "ERR replaced\n" and reply.is_closed()
  })
}

test "a console that has stopped reading is replaced, and never gets a line that isn't a command" {
  with_server(() => {
    sign_in_all(["books", "ann"])
    text = "show expenses:".pad_end(4_000, 'x')
    _ = send("ann", "RUN {text}\n".repeat(40).trim())
    expect receive("books") == ["RUN 1 {text}"]
    _ = write_bytes("books", List.filled_by(40, i => "DONE {i + 1} 0\n").join(""), 0s)
    scenarios.wait(5m)
    _ = sign_in("books", on: "second")

    reply = write_bytes("books", "", 1s)
    commands = List.filled_by(39, i => "RUN {i + 2} {text}\n").join("")
    expect reply.is_closed() and commands.bytes.starts_with(reply.bytes())
  })
}

test "a second console connection replaces the first" {
  with_server(() => {
    sign_in_all(["books", "ann"])
    expect sign_in("books", on: "second") == []
    reply = write_bytes("books", "", 1s)
    expect reply.bytes() == "ERR replaced\n" and reply.is_closed()

    _ = send("ann", "RUN status")
    expect receive("second") == ["RUN 1 status"]
  })
}

test "a console with another name takes over too, and is asked about the running command" {
  with_files("{tokens}\nstaging 4 token-for-testing-staging\n", policy_json, () => {
    sign_in_all(["books", "ann"])
    _ = send("ann", "RUN status")
    expect send("books", "OUT 1 up") == ["RUN 1 status"]
    expect receive("ann") == ["OUT 1 up"]

    expect sign_in("staging") == ["CHECK 1 1"]
    reply = write_bytes("books", "", 1s)
    expect reply.bytes() == "ERR replaced\n" and reply.is_closed()
    expect receive("ann") == ["CONSOLE staging"]
  })
}

test "when two consoles connect at once, only one gets the command" {
  with_server(() => {
    sign_in_all(["ann"])
    _ = send("ann", "RUN status")
    received =
      simulate(only: [], () => { tasks.map_index(2, i => sign_in("books", on: "books-{i}")) })

    expect (received[0] + received[1]).count(line => line == "RUN 1 status") == 1
  })
}
