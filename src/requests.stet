// Parses the lines that clients send. One space separates the parts of a line.
import ./command { CommandId }
import ./lines { Line }
import ./people { Name }
import ./refusal { Refusal }

pub const max_line_size = lines.max_text_size + 64  // with room for the words before the text

// What an engineer, a reviewer or an auditor may ask for.
pub type Request =
  | submit(Submission)
  | resume
  | approve(id: CommandId, text: Line)
  | reject(id: CommandId, note: Line)
  | withdraw(id: CommandId)
  | sign_off(engineer: Name, last_command: CommandId)
  | sessions
  | queue
  | record(from: CommandId)
  | show(id: CommandId)
  | log(from: Int)

// The requests that send commands. The refusal of one halts its connection, so it's still a
// submission if its text is bad.
pub type Submission = run(Line) | open_batch(title: Line) | add(Line) | end_batch | bad_text

// What the console may say.
pub type Report =
  | output(id: CommandId, bytes: List<u8>)
  | done(id: CommandId, status: Int)
  | lost(id: CommandId)

// Returns the token in a connection's first line.
pub fn parse_hello(line: [u8]) -> Text {
  (line.strip_prefix("HELLO ") else fail Refusal.unknown).utf8() else fail Refusal.bad_token
}

pub fn parse_request(line: [u8]) -> Request {
  (keyword, rest) = first_word(line)
  match keyword.utf8_lossy() {
    "RUN" => parse_submission(rest, text => :run(text))
    "BATCH" => parse_submission(rest, title => :open_batch(title))
    "ADD" => parse_submission(rest, text => :add(text))
    "END" if rest.is_empty() => :submit(:end_batch)
    "RESUME" if rest.is_empty() => :resume
    "APPROVE" => {
      (id, text) = first_word(rest)
      :approve(parse_number(id), parse_text(text))
    }
    "REJECT" => {
      (id, note) = first_word(rest)
      :reject(parse_number(id), parse_text(note))
    }
    "WITHDRAW" => :withdraw(parse_number(rest))
    "SIGNOFF" => {
      (engineer, id) = first_word(rest)
      :sign_off(Name.of(engineer.utf8_lossy()) else fail Refusal.no_session, parse_number(id))
    }
    "SESSIONS" if rest.is_empty() => :sessions
    "QUEUE" if rest.is_empty() => :queue
    "RECORD" => :record(parse_number(rest))
    "SHOW" => :show(parse_number(rest))
    "LOG" => :log(parse_number(rest))
    else => fail Refusal.unknown
  }
}

fn parse_submission(bytes: [u8], make: fn(Line) -> Submission) -> Request {
  text = parse_text(bytes) catch _ { return :submit(:bad_text) }
  :submit(make(text))
}

pub fn parse_report(line: [u8]) -> Report {
  (keyword, arguments) = first_word(line)
  (id, rest) = first_word(arguments)
  match keyword.utf8_lossy() {
    "OUT" => :output(parse_number(id), rest)
    "DONE" => :done(parse_number(id), parse_number(rest))
    "LOST" => :lost(parse_number(arguments))
    else => fail Refusal.unknown
  }
}

fn parse_number(word: [u8]) -> Int { word.to_int() else fail Refusal.bad_number }

fn first_word(line: [u8]) -> ([u8], [u8]) {
  (word, rest) = line.cut(' ')
  (word, rest else [])
}

// Spaces around a text aren't part of it, since a reviewer couldn't see them.
fn parse_text(bytes: [u8]) -> Line {
  text = bytes.trim_chars(" ").utf8() else fail Refusal.bad_text
  Line.of(text) else fail Refusal.bad_text
}
