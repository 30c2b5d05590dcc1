// Which files the relay starts with. The tests of a running relay are in scenes/.
import random
import server/scenarios { run_command }
import ./samples { pick, policy_json }
import ./scenes/helpers { arguments, hash, send, tokens, with_files }

with scenarios

fn before_startup(scenario: fn()) {
  scenarios.run(main, autostart: false, files: [("policy", policy_json)], scenario)
}

// Starts the relay with this tokens file. Returns what it said if it refused, or none if it
// listens.
fn startup_error(file: [u8]) -> Text? {
  scenarios.write_file("tokens", file)
  relay = scenarios.start_command(arguments)
  exit_code = relay.wait_for_exit(5s) else {
    expect relay.stdout().starts_with("listening")
    relay.signal(:term)
    expect relay.wait_for_exit(10s) == 0
    return none
  }

  expect exit_code == 2 and relay.stdout() == ""
  relay.stderr()
}

// A tokens file that has this as its second line, between two good ones.
fn file_with(line: Str) -> Text {
  "ann 1 token-for-testing-ann\n{line}\nbooks 4 token-for-testing-books\n"
}

// ## The policy

test "the relay doesn't start with a bad policy" {
  scenarios.run(main, autostart: false, files: [("tokens", tokens), ("policy", "[]")], () => {
    expect run_command(arguments).exit_code == 2
  })
}

// ## The tokens file

test "the relay doesn't start with a tokens file that could let one person act as two" {
  file = each(
    "Ann 2 token-for-testing-ann\n",
    "ann 9 token-for-testing-ann\n",
    "ann 1 token-for-testing-ann\nann 4 second-token-for-ann\n",
  )
  scenarios.run(main, autostart: false, files: [("tokens", file), ("policy", policy_json)], () => {
    expect run_command(arguments).exit_code == 2
  })
}

test "the relay doesn't start if a reviewer's second token is read-only, or has no known role" {
  (role, starts) = each((3, false), (0, false), (7, false), (1, true), (2, true))
  before_startup(() => {
    error = startup_error("bob 2 token-for-testing-bob\nbob {role} token-for-the-wall\n")
    expect (error is none) == starts
    if error is some(message) {
      expect message.contains("bob") == (role == 3) and message.contains("line 2 ") == (role != 3)
      expect not message.contains("token-for")
    }
  })
}

test "a refused line is named by its number, counting every line, and none of it is shown" {
  line = each(
    "9f86d081884c7d659a2feaa0c55ad015 2 bob",
    "9f86d081884c7d659a2feaa0c55ad015 2 christopher.robinson",
    "Zk3Qw9Lr7Tx2Vb8Nm4Hs6A 2 bob",
    "secrettokensecret1234 5 ann",
    "token-bbbbbbbbbbbbbbbbb 7 bob",
    "bob 7 token-for-testing-bob",
    "Bob 2 token-for-testing-bob",
    "bob 2 abcdefghijklmno",
    "christopher.robinson 2 abcdefghijklmnopqrst",
  )
  (top, number) = each(("", 2), ("# Who may connect\n\n", 4))
  words = line.words().list()
  before_startup(() => {
    expect startup_error("{top}{file_with(line)}") is some(message)
      and message.contains("line {number} ")
      and not message.contains(words[0])
      and not message.contains(words[2])
  })
}

test "a forbidden mix of roles names the person, but only if no line is refused" {
  file = file_with("ann 3 another-token-for-ann")
  before_startup(() => {
    expect startup_error(file)?.contains("ann") == true
    expect startup_error("{file}bob 2 {each("short", "token-for-testing-books")}\n")
        is some(message)
      and message.contains("line 4 ")
      and not message.contains("ann")
  })
}

test "a token that's just long enough signs in, and one that's hashed is measured as written" {
  (name, written, token) = each(
    ("bob", Text("abcdefghijklmnop"), "abcdefghijklmnop"),
    ("christopher.robinson", "abcdefghijklmnopqrstu", "abcdefghijklmnopqrstu"),
    ("bob", "sha256:{hash("short")}", "short"),
  )
  with_files(file_with("{name} 2 {written}"), policy_json, () => {
    expect send("reviewer", "HELLO {token}") == ["OK {name}"]
  })
}

test "a byte order mark doesn't make a token long enough to change places with its name" {
  before_startup(() => {
    expect startup_error("\u{feff}abcdefghijklmno 2 abcdefghijklmnop\n") is none
    expect startup_error("abcdefghijklmnop 2 \u{feff}abcdefghijklmno\n") is not none
  })
}

// Most of these could be a name or a token. A `#` or a byte order mark changes what a line means
// only if it comes first.
fn any_word(edit rng: random.Rng) -> Text {
  head = pick(edit rng, [Text(""), "", "", "", "", "", "#", "\u{feff}", "\u{feff}#", "sha256:"])
  size = pick(edit rng, [3, 14, 15, 16, 17, 20, 64, 71, 72])
  head + List.filled_by(size, _ => pick(edit rng, [Text("7"), "a", "f"])).join("")
}

test "if a line of the tokens file is accepted, it's refused with its name and token swapped" (
  seed: u64,
) {
  var rng = random.new(seed)
  before_startup(() => {
    for _ in 0..8 {
      (name, role, token) = (any_word(edit rng), 1 + rng.below(4), any_word(edit rng))
      if name.trim_prefix("\u{feff}").starts_with("#") { continue }  // The line is a comment.
      if startup_error("{name} {role} {token}\n") is not none { continue }
      expect startup_error("{token} {role} {name}\n") is not none
    }
  })
}

const role_words: List<Text> = [
  "1", "2", "3", "4", "1", "2", "03", "0", "5", "7", "-1", "1073741825", "reviewer",
]

test "the relay starts only if every line's role is known, and a name's roles go together" (
  seed: u64,
) {
  var rng = random.new(seed), file = pick(edit rng, [Text(""), "\u{feff}"])
  entries = List.filled_by(1 + rng.below(4), _ => {
    (pick(edit rng, [Text("ann"), "bob", "cat"]), pick(edit rng, role_words))
  })

  var first_refused: Int? = none
  for at, (name, role) in entries {
    token = "secret-for-testing-{at}"
    written = pick(edit rng, [copy token, "sha256:{hash(token)}"])
    gap = pick(edit rng, [Text(" "), "\t", "  "])
    file.add(pick(edit rng, [Text(""), "", " ", "\n", "# 7 old\n", " #dan 0 secret-of-old\n"]))
    if first_refused is none and not 1 <= (role.to_int() else 0) <= 4 {
      first_refused = file.count("\n") + 1
    }

    file.add("{name}{gap}{role}{gap}{written}{pick(edit rng, [Text("\n"), " \r\n"])}")
  }

  at_fault = ["ann", "bob", "cat"].filter(name => {
    roles = entries.filter(entry => entry.0 == name).map(entry => entry.1.to_int() else 0)
    not (roles.all(role => role == 1 or role == 2)
      or roles.all(role => role == 3)
      or roles.all(role => role == 4))
  })

  before_startup(() => {
    error = startup_error(file)
    expect (error is none) == at_fault.is_empty()
    if error is some(message) {
      named = ["ann", "bob", "cat"].filter(name => message.contains(name))
      match first_refused {
        some(number) => expect message.contains("line {number} ") and named.is_empty()
        none => expect named.size == 1 and at_fault.has(named[0])
      }

      expect not message.contains("secret") and not message.contains("sha256:")
    }
  })
}

test "a token in the wrong column isn't shown when its line is refused" {
  line = each(
    "bob secret-for-testing 2",
    "secret-for-testing bob 2",
    "2 secret-for-testing bob",
    "bob secret-for-testing secret-for-testing",
    "bob secret-for-testing",
    "secret-for-testing",
  )
  before_startup(() => {
    expect startup_error("{line}\n") is some(message) and not message.contains("secret")
  })
}

// Each of these is wrong in some column, and has "zq" in it, which no reason does.
const odd_words: List<List<u8>> = [
  copy "zq".bytes,
  copy "Zq-zq".bytes,
  copy "zq-secret-for-testing".bytes,
  copy "Secret-for-testing-zq-too".bytes,
  copy "token-zq-of-the-first-line".bytes,
  copy "sha256:zq-is-not-a-hash".bytes,
  copy "zq-with-a-\u{7}-control-character".bytes,
  concat(["zq-that-is-not-utf-8-", [u8(0xff)]]),
  copy "zq".repeat(150).bytes,
]

test "whatever is wrong with a line, its refusal gives its number and nothing from it" (seed: u64) {
  var rng = random.new(seed)
  before_startup(() => {
    for _ in 0..8 {
      var words =
        List.filled_by(pick(edit rng, [0, 1, 2, 2, 2, 2, 3]), _ => pick(edit rng, odd_words))
      role = pick(edit rng, [Text("1"), "2", "+2", "77", "zq"])
      words.insert(if rng.below(4) == 0 { 0 } else { min(1, words.size) }, copy role.bytes)
      others = List.filled_by(rng.below(3), _ => pick(edit rng, [Text("\n"), " \r\n", "# zq\n"]))
      file = concat([
        "ann 1 token-zq-of-the-first-line\n{others.join("")}",
        words.join(" "),
        pick(edit rng, [Text("\n"), ""]),
      ])
      message = startup_error(file) else continue
      expect message.contains("line {others.size + 2} ")
      expect not message.contains("zq") and not message.contains("77")
    }
  })
}
