// What the scenes share. A scene runs the real main on a simulated network, disk and clock.
import codec
import sha256
import server/scenarios { write_bytes }
import ../main
import ../samples { policy_json }

// ## Starting the relay

// Eve is both an engineer and a reviewer.
pub const tokens = """
  ann 1 token-for-testing-ann
  dan 1 token-for-testing-dan
  eve 1 token-for-testing-eve
  eve 2 second-token-for-eve
  bob 2 token-for-testing-bob
  cat 2 token-for-testing-cat
  ida 3 token-for-testing-ida
  books 4 token-for-testing-books
  """

pub const arguments = "--listen 127.0.0.1:8090 --tokens tokens --policy policy --data data"

pub fn with_server(scenario: fn()) { with_files(tokens, policy_json, scenario) }

pub fn with_files(tokens_file: [u8], policy_file: [u8], scenario: fn()) {
  scenarios.run(
    main.main,
    settings: arguments.words().list(),
    files: [("tokens", tokens_file), ("policy", policy_file)],
    scenario,
  )
}

// ## Sending and receiving

pub fn exchange(connection: Str, text: Str) -> List<Text> {
  write_bytes(connection, text, 1s).bytes().utf8_lossy().lines().map(line => Text(line))
}

// Sends a line on the named connection, which stays open, and returns the lines that have arrived.
pub fn send(connection: Str, line: Str) -> List<Text> { exchange(connection, "{line}\n") }

pub fn receive(connection: Str) -> List<Text> { exchange(connection, "") }

// Sends a request on a connection, once whatever was waiting there has been read.
pub fn ask(name: Str, request: Str) -> List<Text> {
  _ = receive(name)
  send(name, request)
}

// ## Signing in

// A test sends this itself only if the reply is in doubt, or a request has to arrive along with it.
pub fn hello(name: Str) -> Text { "HELLO token-for-testing-{name}" }

// Returns whatever follows the OK. The connection has the same name, unless `on` gives another.
pub fn sign_in(name: Str, on: Str? = none) -> List<Text> {
  received = send(on else name, hello(name))
  expect received.first() == "OK {name}"
  copy received[1..]
}

// Put the console first, or the others hear of it.
pub fn sign_in_all(names: [Str]) {
  for name in names { expect sign_in(name) == [] }
}

pub fn sign_in_again(name: Str) -> List<Text> {
  scenarios.close(name)
  sign_in(name)
}

// ## Commands, batches and output

// Runs a command, and has the console finish it if it gets it. Returns whether it did.
pub fn goes_through(engineer: Str, text: Str) -> Bool {
  _ = send(engineer, "RUN {text}")
  [line] = receive("books") else return false
  ["RUN", id, ..] = line.words().list() else panic("the console got {line}")
  expect send("books", "DONE {id} 0") == []
  true
}

// The lines that open a batch and fill it, without the END.
pub fn batch_lines(title: Str, texts: [Text]) -> Text {
  "BATCH {title}" + texts.map(text => "\nADD {text}").join("")
}

pub fn hash(bytes: [u8]) -> Text { codec.hex(sha256.sha256(bytes)) }

// This follows README.md, and doesn't call the relay's own `digest_of`.
pub fn digest(texts: [Text]) -> Text { hash(texts.map(text => "{text}\n").join("")) }

// Lines of command 1's output, which are numbered from `from` up to `to`.
pub fn output_rows(from: Int, to: Int) -> List<Text> {
  List.filled_by(to - from, i => "OUT 1 {from + i} {"x".repeat(400)}")
}

// Returns the log's events from this one on, without their numbers and times.
pub fn logged_events(name: Str, from: Int) -> List<Text> {
  ask(name, "LOG {from}")[1..].map(line => line.split(' ').list()[2..].join(" "))
}
