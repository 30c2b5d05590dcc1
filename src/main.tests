// These tests run the real main on a simulated network, disk and clock.
import random
import server/scenarios { power_loss, run_command, send_sigterm, start, write_bytes }
import ./model { Model, Person, Step }
import ./samples { pick, policy_json }
import ./scenes/batches { claims, claims_digest, claims_held, with_claims_held }
import ./scenes/helpers {
  arguments, ask, batch_lines, exchange, goes_through, hash, hello, logged_events, output_rows,
  receive, send, sign_in, sign_in_again, sign_in_all, tokens, with_files, with_server,
}
import ./scenes/withdrawing { approve_deletion, with_typo_withdrawn }

with scenarios

fn before_startup(scenario: fn()) {
  scenarios.run(main, autostart: false, files: [("policy", policy_json)], scenario)
}

// Starts the relay with this tokens file. Returns what it said if it refused, or none if it
// listens.
fn startup_error(file: [u8]) -> Text? {
  scenarios.write_file("tokens", file)
  relay = scenarios.start_command(arguments)
  exit_code = relay.wait_for_exit(5s) else {
    expect relay.stdout().starts_with("listening")
    relay.signal(:term)
    expect relay.wait_for_exit(10s) == 0
    return none
  }

  expect exit_code == 2 and relay.stdout() == ""
  relay.stderr()
}

// A tokens file that has this as its second line, between two good ones.
fn file_with(line: Str) -> Text {
  "ann 1 token-for-testing-ann\n{line}\nbooks 4 token-for-testing-books\n"
}

// ## The policy

test "the relay doesn't start with a bad policy" {
  scenarios.run(main, autostart: false, files: [("tokens", tokens), ("policy", "[]")], () => {
    expect run_command(arguments).exit_code == 2
  })
}

// ## The tokens file

test "the relay doesn't start with a tokens file that could let one person act as two" {
  file = each(
    "Ann 2 token-for-testing-ann\n",
    "ann 9 token-for-testing-ann\n",
    "ann 1 token-for-testing-ann\nann 4 second-token-for-ann\n",
  )
  scenarios.run(main, autostart: false, files: [("tokens", file), ("policy", policy_json)], () => {
    expect run_command(arguments).exit_code == 2
  })
}

test "the relay doesn't start if a reviewer's second token is read-only, or has no known role" {
  (role, starts) = each((3, false), (0, false), (7, false), (1, true), (2, true))
  before_startup(() => {
    error = startup_error("bob 2 token-for-testing-bob\nbob {role} token-for-the-wall\n")
    expect (error is none) == starts
    if error is some(message) {
      expect message.contains("bob") == (role == 3) and message.contains("line 2 ") == (role != 3)
      expect not message.contains("token-for")
    }
  })
}

test "a refused line is named by its number, counting every line, and none of it is shown" {
  line = each(
    "9f86d081884c7d659a2feaa0c55ad015 2 bob",
    "9f86d081884c7d659a2feaa0c55ad015 2 christopher.robinson",
    "Zk3Qw9Lr7Tx2Vb8Nm4Hs6A 2 bob",
    "secrettokensecret1234 5 ann",
    "token-bbbbbbbbbbbbbbbbb 7 bob",
    "bob 7 token-for-testing-bob",
    "Bob 2 token-for-testing-bob",
    "bob 2 abcdefghijklmno",
    "christopher.robinson 2 abcdefghijklmnopqrst",
  )
  (top, number) = each(("", 2), ("# Who may connect\n\n", 4))
  words = line.words().list()
  before_startup(() => {
    expect startup_error("{top}{file_with(line)}") is some(message)
      and message.contains("line {number} ")
      and not message.contains(words[0])
      and not message.contains(words[2])
  })
}

test "a forbidden mix of roles names the person, but only if no line is refused" {
  file = file_with("ann 3 another-token-for-ann")
  before_startup(() => {
    expect startup_error(file)?.contains("ann") == true
    expect startup_error("{file}bob 2 {each("short", "token-for-testing-books")}\n")
        is some(message)
      and message.contains("line 4 ")
      and not message.contains("ann")
  })
}

test "a token that's just long enough signs in, and one that's hashed is measured as written" {
  (name, written, token) = each(
    ("bob", Text("abcdefghijklmnop"), "abcdefghijklmnop"),
    ("christopher.robinson", "abcdefghijklmnopqrstu", "abcdefghijklmnopqrstu"),
    ("bob", "sha256:{hash("short")}", "short"),
  )
  with_files(file_with("{name} 2 {written}"), policy_json, () => {
    expect send("reviewer", "HELLO {token}") == ["OK {name}"]
  })
}

test "a byte order mark doesn't make a token long enough to change places with its name" {
  before_startup(() => {
    expect startup_error("\u{feff}abcdefghijklmno 2 abcdefghijklmnop\n") is none
    expect startup_error("abcdefghijklmnop 2 \u{feff}abcdefghijklmno\n") is not none
  })
}

// Most of these could be a name or a token. A `#` or a byte order mark changes what a line means
// only if it comes first.
fn any_word(edit rng: random.Rng) -> Text {
  head = pick(edit rng, [Text(""), "", "", "", "", "", "#", "\u{feff}", "\u{feff}#", "sha256:"])
  size = pick(edit rng, [3, 14, 15, 16, 17, 20, 64, 71, 72])
  head + List.filled_by(size, _ => pick(edit rng, [Text("7"), "a", "f"])).join("")
}

test "if a line of the tokens file is accepted, it's refused with its name and token swapped" (
  seed: u64,
) {
  var rng = random.new(seed)
  before_startup(() => {
    for _ in 0..8 {
      (name, role, token) = (any_word(edit rng), 1 + rng.below(4), any_word(edit rng))
      if name.trim_prefix("\u{feff}").starts_with("#") { continue }  // The line is a comment.
      if startup_error("{name} {role} {token}\n") is not none { continue }
      expect startup_error("{token} {role} {name}\n") is not none
    }
  })
}

const role_words: List<Text> = [
  "1", "2", "3", "4", "1", "2", "03", "0", "5", "7", "-1", "1073741825", "reviewer",
]

test "the relay starts only if every line's role is known, and a name's roles go together" (
  seed: u64,
) {
  var rng = random.new(seed), file = pick(edit rng, [Text(""), "\u{feff}"])
  entries = List.filled_by(1 + rng.below(4), _ => {
    (pick(edit rng, [Text("ann"), "bob", "cat"]), pick(edit rng, role_words))
  })

  var first_refused: Int? = none
  for at, (name, role) in entries {
    token = "secret-for-testing-{at}"
    written = pick(edit rng, [copy token, "sha256:{hash(token)}"])
    gap = pick(edit rng, [Text(" "), "\t", "  "])
    file.add(pick(edit rng, [Text(""), "", " ", "\n", "# 7 old\n", " #dan 0 secret-of-old\n"]))
    if first_refused is none and not 1 <= (role.to_int() else 0) <= 4 {
      first_refused = file.count("\n") + 1
    }

    file.add("{name}{gap}{role}{gap}{written}{pick(edit rng, [Text("\n"), " \r\n"])}")
  }

  at_fault = ["ann", "bob", "cat"].filter(name => {
    roles = entries.filter(entry => entry.0 == name).map(entry => entry.1.to_int() else 0)
    not (roles.all(role => role == 1 or role == 2)
      or roles.all(role => role == 3)
      or roles.all(role => role == 4))
  })

  before_startup(() => {
    error = startup_error(file)
    expect (error is none) == at_fault.is_empty()
    if error is some(message) {
      named = ["ann", "bob", "cat"].filter(name => message.contains(name))
      match first_refused {
        some(number) => expect message.contains("line {number} ") and named.is_empty()
        none => expect named.size == 1 and at_fault.has(named[0])
      }

      expect not message.contains("secret") and not message.contains("sha256:")
    }
  })
}

test "a token in the wrong column isn't shown when its line is refused" {
  line = each(
    "bob secret-for-testing 2",
    "secret-for-testing bob 2",
    "2 secret-for-testing bob",
    "bob secret-for-testing secret-for-testing",
    "bob secret-for-testing",
    "secret-for-testing",
  )
  before_startup(() => {
    expect startup_error("{line}\n") is some(message) and not message.contains("secret")
  })
}

// Each of these is wrong in some column, and has "zq" in it, which no reason does.
const odd_words: List<List<u8>> = [
  copy "zq".bytes,
  copy "Zq-zq".bytes,
  copy "zq-secret-for-testing".bytes,
  copy "Secret-for-testing-zq-too".bytes,
  copy "token-zq-of-the-first-line".bytes,
  copy "sha256:zq-is-not-a-hash".bytes,
  copy "zq-with-a-\u{7}-control-character".bytes,
  concat(["zq-that-is-not-utf-8-", [u8(0xff)]]),
  copy "zq".repeat(150).bytes,
]

test "whatever is wrong with a line, its refusal gives its number and nothing from it" (seed: u64) {
  var rng = random.new(seed)
  before_startup(() => {
    for _ in 0..8 {
      var words =
        List.filled_by(pick(edit rng, [0, 1, 2, 2, 2, 2, 3]), _ => pick(edit rng, odd_words))
      role = pick(edit rng, [Text("1"), "2", "+2", "77", "zq"])
      words.insert(if rng.below(4) == 0 { 0 } else { min(1, words.size) }, copy role.bytes)
      others = List.filled_by(rng.below(3), _ => pick(edit rng, [Text("\n"), " \r\n", "# zq\n"]))
      file = concat([
        "ann 1 token-zq-of-the-first-line\n{others.join("")}",
        words.join(" "),
        pick(edit rng, [Text("\n"), ""]),
      ])
      message = startup_error(file) else continue
      expect message.contains("line {others.size + 2} ")
      expect not message.contains("zq") and not message.contains("77")
    }
  })
}

// ## Comparing with the model

fn redial(edit model: Model, person: Person) {
  scenarios.close(person.name)
  expect send(person.name, hello(person.name)) == model.dial(person)
}

fn hang_up_console(edit model: Model) {
  if model.has_console { scenarios.close("books") }
  model.has_console = false
}

// Takes the step in the relay and in the model, and compares what every connection gets.
fn take_step(edit model: Model, step: Step) {
  seen = model.log.size
  var listeners = Person.all.map(person => person), console_line = ""
  match step {
    :ask(person, request) => {
      received = send(person.name, model.request_line(request))
      reply = model.ask(person, request)
      expect received == [reply] + model.log[seen..]
      listeners.retain(other => other != person)
    }
    :redial(person) => redial(edit model, person)
    :report(report) => if model.has_console {
      console_line = "{model.report_line(report)}\n"
      model.report(report)
    }
    :console_dials => {
      hang_up_console(edit model)
      console_line = "{hello("books")}\n"
      model.dial_console()
    }
    :console_hangs_up => hang_up_console(edit model)
    :power_fails => {
      power_loss()
      start([])
      hang_up_console(edit model)
      for person in Person.all { redial(edit model, person) }
    }
  }

  if model.has_console or not console_line.is_empty() {
    expect exchange("books", console_line) == replace(edit model.console_inbox, [])
    if not model.has_console { scenarios.close("books") }
  }

  for person in listeners { expect receive(person.name) == model.log[seen..] }
}

// Returns every row of RECORD or LOG.
fn all_pages(request: Str) -> List<Text> {
  var rows = List<Text>()
  loop {
    page = send("bob", "{request} {rows.size + 1}")
    expect page[0] == "OK {page.size - 1}"
    if page.size == 1 { return rows }
    rows.extend(page[1..])
  }
}

fn compare_with_model(take_steps: fn(edit Model)) {
  with_server(() => {
    var model = Model("POLICY {hash(policy_json)}")
    sign_in_all(Person.all.map(person => person.name))
    take_steps(edit model)
    expect all_pages("RECORD") == model.record()
    expect all_pages("LOG").map(row => row.split(' ').list()[2..].join(" ")) == model.log
    expect send("bob", "SESSIONS")[1..] == model.sessions()
  })
}

type Steps = List<Step> where it.size <= 60

test "the relay agrees with the model, whatever anyone does" (steps: Steps) {
  compare_with_model(model => {
    take_step(edit model, :console_dials)
    for step in steps { take_step(edit model, step) }
  })
}

test "the relay agrees with the model through a long day's work" (seed: u64) {
  var rng = random.new(seed)
  compare_with_model(model => {
    for _ in 0..160 { take_step(edit model, model.likely_step(edit rng)) }
  })
}

// ## Faults

// Signs the console in again, and has it answer until nothing more comes. `ran` is the commands
// that it has been given so far.
fn drain_console(edit ran: List<Text>, status: Int = 0) {
  var received = sign_in_again("books")
  while received.first() is some(line) {
    expect received.size == 1
    [keyword, id, ..] = line.words().list() else panic("the console got {line}")
    if keyword == "RUN" { ran.push(line) }
    has_run = ran.any(earlier => earlier.starts_with("RUN {id} "))
    received = send("books", if has_run { "DONE {id} {status}" } else { "LOST {id}" })
  }
}

// Each of these runs many times, with a crash, a power loss, a full disk or a failed sync at each
// write in turn.
test "whatever fails, the console gets nothing twice, out of order or without a recorded approval" {
  set_time_limit(120s)
  with_server(() => {
    sign_in_all(["books", "ann", "bob"])
    _ = send("ann", "RUN delete cash\nRUN status")
    var ran = List<Text>()
    reply = simulate(() => {
      answer = ask("bob", "APPROVE 1 delete cash")
      ran = receive("books").filter(line => line.starts_with("RUN"))
      if not ran.is_empty() {
        ran += send("books", "DONE 1 0").filter(line => line.starts_with("RUN"))
      }

      answer
    })

    drain_console(edit ran)
    in_order: List<Text> = ["RUN 1 delete cash", "RUN 2 status"]
    expect ran.size <= 2 and ran == in_order[..ran.size]

    _ = sign_in("ida")
    record = send("ida", "RECORD 1")[1..]
    is_approved = record[0].contains("approver=bob")
    expect is_approved or (ran.is_empty() and not reply.has("OK"))
    expect is_approved != record[0].contains("stage=held")
    for at, row in record { expect row.contains("stage=done") == (at < ran.size) }
    if is_approved and ran.size < 2 { expect record[ran.size].contains("stage=lost") }
  })
}

test "whatever fails, a rejection discards the whole queue or nothing" {
  set_time_limit(120s)
  with_server(() => {
    sign_in_all(["books", "ann", "bob"])
    _ = send("ann", "RUN delete cash\nRUN status\nRUN status")
    reply = simulate(() => ask("bob", "REJECT 1 no"))

    expect sign_in_again("books") == []
    _ = sign_in("ida")
    queue = send("ida", "QUEUE")[0]
    expect queue == "OK 0" or (queue == "OK 3" and not reply.has("OK"))
  })
}

test "whatever fails, a command runs unless the log shows its withdrawal, as it does after an OK" {
  set_time_limit(120s)
  with_typo_withdrawn(() => {
    reply = simulate(() => send("ann", "WITHDRAW 3"))

    for name in ["books", "bob"] { _ = sign_in_again(name) }
    is_withdrawn = logged_events("bob", 1).has("WITHDRAWN 3 ann")
    expect is_withdrawn or not reply.has("OK")
    approve_deletion()
    expect send("books", "DONE 1 0") == if is_withdrawn { [] } else { ["RUN 3 post cash 90"] }
  })
}

test "whatever fails, a batch is queued whole or not at all" {
  set_time_limit(120s)
  with_server(() => {
    sign_in_all(["ann"])
    _ = send("ann", batch_lines("March claims", claims))
    reply = simulate(() => send("ann", "END"))

    greeting = sign_in("ida")
    queue = send("ida", "QUEUE")[0]
    expect (queue == "OK 3" and greeting == [claims_held])
      or (queue == "OK 0" and greeting == [] and not reply.has("OK 1 3"))
  })
}

test "whatever fails, a batch is approved whole or not at all, and nothing runs after its failure" {
  set_time_limit(120s)
  with_claims_held(() => {
    var ran = List<Text>()
    reply = simulate(() => {
      answer = send("bob", "APPROVE 1 {claims_digest}")
      ran = receive("books").filter(line => line.starts_with("RUN"))
      if not ran.is_empty() {
        ran += send("books", "DONE 1 7").filter(line => line.starts_with("RUN"))
      }

      answer
    })

    drain_console(edit ran, status: 7)
    expect ran == [] or ran == ["RUN 1 {claims[0]}"]

    _ = sign_in("ida")
    record = send("ida", "SHOW 1")[1..]
    if record[0].contains("approver=bob") {
      expect record[1..].all(row => row.contains("approver=bob stage=discarded behind=1"))
    } else {
      expect record.all(row => row.contains("stage=held")) and ran == [] and not reply.has("OK")
    }
  })
}

test "whatever fails, output that was shown is in the log, and CHECK gets the rest just once" {
  set_time_limit(120s)
  with_server(() => {
    sign_in_all(["books", "ann"])
    _ = send("ann", "RUN status")
    output = output_rows(0, 4)
    shown = simulate(() => {
      _ = send("books", output[..2].join("\n"))
      _ = send("books", output[2])
      receive("ann").filter(line => line.starts_with("OUT"))
    })

    [check] = sign_in_again("books") else panic("the console is asked about the command")
    saved = check.strip_prefix("CHECK 1 ")?.to_int() else panic("the console got {check}")
    expect shown.size <= saved and shown == output[..shown.size]

    expect send("books", "{output[saved..].join("\n")}\nDONE 1 0") == []
    sign_in_all(["ida"])
    expect logged_events("ida", 1).filter(event => event.starts_with("OUT")) == output
  })
}

test "a command that can't be saved isn't sent, and ends its connection" {
  with_server(() => {
    sign_in_all(["books", "ann"])
    scenarios.set_disk_fault(:full)
    reply = write_bytes("ann", "RUN post cash 5\nRUN post cash 6\n", 10s)
    expect reply.bytes() == "ERR down\n" and reply.is_closed()
    expect receive("books") == []

    scenarios.set_disk_fault(:ok)
    scenarios.wait(5s)  // The store takes a moment to notice.
    _ = sign_in_again("ann")
    expect goes_through("ann", "post cash 7")
  })
}

test "the relay can start on a full disk, and scores commands once there's room" {
  with_server(() => {
    send_sigterm()
    scenarios.set_disk_fault(:full)
    start([])
    sign_in_all(["ida"])
    expect send("ida", "QUEUE") == ["OK 0"]

    scenarios.set_disk_fault(:ok)
    scenarios.wait(5s)
    sign_in_all(["books", "ann"])
    expect goes_through("ann", "post cash 7")
  })
}
