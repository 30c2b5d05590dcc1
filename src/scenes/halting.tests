// A pasted script, whose tail mustn't run without its head.
import server/scenarios { write_bytes }
import ./helpers { ask, digest, exchange, goes_through, receive, send, sign_in_all, with_server }

with scenarios

test "the tail of a script doesn't run when it arrives after the rejection of its head" {
  with_server(() => {
    sign_in_all(["books", "ann", "bob"])
    _ = send("ann", each("RUN delete cash", "RUN delete cash\nRUN status"))
    _ = send("bob", "REJECT 1 no")
    expect ask("ann", "RUN post cash 5\nRUN post cash 6") == ["ERR halted", "ERR halted"]
    expect receive("books") == []

    expect send("ann", "RESUME") == ["OK"]
    expect goes_through("ann", "post cash 7")
  })
}

test "the commands after one that's refused don't go ahead of it" {
  with_server(() => {
    sign_in_all(["books", "ann"])
    expect send("ann", "RUN post\tcash 5\nRUN post cash 6") == ["ERR bad_text", "ERR halted"]

    reply = write_bytes("ann", "RESUME\nRUN {"x".repeat(5_000)}\nRUN status\n", 1s)
    expect reply.bytes() == "OK\nERR too_long\n" and reply.is_closed()
    expect receive("books") == []
  })
}

test "RESUME doesn't forgive a rejection that comes after it" {
  with_server(() => {
    sign_in_all(["books", "ann", "bob"])
    expect send("ann", "RUN delete cash")[0] == "OK 1"
    if each(true, false) { expect send("ann", "RUN") == ["ERR bad_text"] }
    expect send("ann", "RESUME") == ["OK"]
    expect ask("bob", "REJECT 1 no")[0] == "OK"
    expect ask("ann", "RUN post cash 7") == ["ERR halted"]
    expect receive("books") == []

    expect send("ann", "RESUME\nRUN post cash 7")[..2] == ["OK", "OK 2"]
    expect receive("books") == ["RUN 2 post cash 7"]
  })
}

test "RESUME doesn't forgive a loss that comes after it" {
  with_server(() => {
    sign_in_all(["books", "ann"])
    expect send("ann", "RUN status")[0] == "OK 1"
    expect send("ann", "RESUME") == ["OK"]
    expect send("books", "LOST 1") == ["RUN 1 status"]
    expect ask("ann", "RUN status") == ["ERR halted"]
  })
}

test "RESUME doesn't forgive a failure in a batch that comes after it" {
  with_server(() => {
    sign_in_all(["books", "ann", "bob"])
    _ = send("ann", "BATCH pair\nADD status\nADD show cash\nEND")
    _ = send("bob", "APPROVE 1 {digest(["status", "show cash"])}")
    expect receive("books") == ["RUN 1 status"]
    failed = each(1, 2)
    if failed == 2 { expect send("books", "DONE 1 0") == ["RUN 2 show cash"] }
    expect ask("ann", "RESUME") == ["OK"]
    expect send("books", "DONE {failed} 1") == []
    expect ask("ann", "RUN status") == ["ERR halted"]
  })
}

test "a command from before a RESUME halts its sender when it's discarded, unless it's withdrawn" {
  (withdrawals, reply) = each(("WITHDRAW 3", "ERR halted"), ("WITHDRAW 3\nWITHDRAW 2", "OK 4"))
  with_server(() => {
    sign_in_all(["books", "ann", "dan", "bob"])
    _ = send("dan", "RUN delete cash")
    expect ask("ann", "RUN status")[0] == "OK 2"
    expect send("ann", "RESUME\nRUN show cash")[..2] == ["OK", "OK 3"]
    _ = send("ann", withdrawals)
    expect ask("bob", "REJECT 1 no")[0] == "OK"
    expect ask("ann", "RUN status")[0] == reply
  })
}

test "half a command isn't run when its connection drops" {
  with_server(() => {
    sign_in_all(["books", "ann"])
    _ = exchange("ann", "RUN post cash 5")
    scenarios.close("ann")
    expect receive("books") == []
  })
}
