// These tests run the real main on a simulated network, disk and clock.
import server/scenarios { checkpoint, power_loss, run_command, send_sigterm, start, write_bytes }
import ./samples { policy_json }

with scenarios

// Eve is both an engineer and a reviewer.
const tokens = """
  ann 1 token-for-testing-ann
  eve 1 token-for-testing-eve
  eve 2 second-token-for-eve
  bob 2 token-for-testing-bob
  cat 2 token-for-testing-cat
  ida 3 token-for-testing-ida
  books 4 token-for-testing-books
  """

const arguments = "--listen 127.0.0.1:8090 --tokens tokens --policy policy --data data"

fn with_server(scenario: fn()) {
  scenarios.run(
    main,
    settings: arguments.words().list(),
    files: [("tokens", tokens), ("policy", policy_json)],
    scenario,
  )
}

// Sends a line on the named connection, which stays open, and returns the lines that have arrived.
fn send(connection: Str, line: Str) -> List<Text> { exchange(connection, "{line}\n") }

fn receive(connection: Str) -> List<Text> { exchange(connection, "") }

fn exchange(connection: Str, text: Str) -> List<Text> {
  write_bytes(connection, text, 1s).bytes().utf8_lossy().lines().map(line => Text(line))
}

// Opens a connection for each name, and signs it in.
fn join(names: [Str]) {
  for name in names {
    expect send(name, "HELLO token-for-testing-{name}") == ["OK {name}"]
  }
}

// Hangs up, signs in again, and returns whatever follows the greeting.
fn rejoin(name: Str) -> List<Text> {
  scenarios.close(name)
  received = send(name, "HELLO token-for-testing-{name}")
  expect received.first() == "OK {name}"
  copy received[1..]
}

// ## Signing in

test "a wrong token, or a request before HELLO, ends the connection" {
  with_server(() => {
    (first_line, error) = each(("HELLO guess", "bad_token"), ("RUN show cash", "unknown"))
    reply = write_bytes("stranger", "{first_line}\nHELLO token-for-testing-ann\n", 1s)
    expect reply.bytes().utf8_lossy() == "ERR {error}\n" and reply.is_closed()
  })
}

test "the relay doesn't start with a tokens file that could let one person act as two" {
  file = each(
    "Ann 2 token-for-testing-ann\n",
    "ann 9 token-for-testing-ann\n",
    "ann 1 token-for-testing-ann\nann 4 second-token-for-ann\n",
  )
  scenarios.run(main, autostart: false, files: [("tokens", file), ("policy", policy_json)], () => {
    expect run_command(arguments).exit_code == 2
  })
}

test "a line that isn't a request ends the connection, and the lines after it aren't obeyed" {
  with_server(() => {
    join(["ann"])
    reply = write_bytes("ann", "show cash\nRUN show cash\n", 1s)
    expect reply.bytes() == "ERR unknown\n" and reply.is_closed()
  })
}

test "a shutdown doesn't wait for idle clients" {
  with_server(() => {
    join(["ann", "bob", "books"])
    since = checkpoint()
    send_sigterm()
    expect since.exit_codes() == [0]
    expect checkpoint().at - since.at < 1000
  })
}

// ## Commands

test "only an engineer can run a command" {
  with_server(() => {
    name = each("bob", "ida")
    join([name])
    expect send(name, "RUN show cash") == ["ERR forbidden"]
  })
}

test "a command that was accepted survives a power failure" {
  with_server(() => {
    join(["ann"])
    expect send("ann", "RUN show cash") == ["OK 1", "QUEUED 1 ann show cash", "PASSED 1 0 0.00"]
    power_loss()
    start([])
    expect rejoin("ann") == []
    expect send("ann", "RUN show cash") == ["OK 2", "QUEUED 2 ann show cash"]
  })
}

test "a routine command goes straight through, and everyone present sees its output" {
  with_server(() => {
    join(["ann", "bob", "ida", "books"])
    before: List<Text> = ["QUEUED 1 ann post  Cash 5", "PASSED 1 2 5.00", "SENT 1"]
    expect send("ann", "RUN post  Cash 5")[1..] == before
    expect receive("books") == ["RUN 1 post  Cash 5"]

    expect send("books", "OUT 1 posted\nOUT 1 \rHELD 9\nDONE 1 0") == []
    after: List<Text> = ["OUT 1 posted", `OUT 1 \x0dHELD 9`, "DONE 1 0"]
    expect receive("ann") == after
    for name in ["bob", "ida"] { expect receive(name) == before + after }
  })
}

test "the console gets one command at a time, and a failed one doesn't stop the next" {
  with_server(() => {
    join(["ann", "books"])
    _ = send("ann", "RUN show cash\nRUN status")
    expect receive("books") == ["RUN 1 show cash"]
    expect send("books", "DONE 1 3") == ["RUN 2 status"]
  })
}

test "a risky command is held, and routine ones wait behind it" {
  with_server(() => {
    join(["ann", "eve", "books"])
    expect send("ann", "RUN delete cash").last() == "HELD 1 ann high_score 10 0.00 delete cash"
    expect send("ann", "RUN status") == ["OK 2", "QUEUED 2 ann status"]
    expect send("eve", "RUN status").last() == "QUEUED 3 eve status"
    scenarios.wait(5m)
    expect receive("books") == []
  })
}

test "the console can report only on the command that it's running" {
  with_server(() => {
    join(["ann", "books"])
    _ = send("ann", "RUN delete cash")
    reply = write_bytes("books", each("DONE 1 0\n", "OUT 1 x\n", "DONE 2 0\n"), 1s)
    expect reply.bytes() == "ERR not_running\n" and reply.is_closed()
    expect receive("ann") == []
  })
}

test "the relay doesn't start with a bad policy" {
  scenarios.run(main, autostart: false, files: [("tokens", tokens), ("policy", "[]")], () => {
    expect run_command(arguments).exit_code == 2
  })
}
