// Parses the lines that clients send. One space separates the parts of a line.
import ./lines { Line }
import ./refusal { Refusal }

pub const max_line_size = lines.max_text_size + 64  // with room for the words before the text

// What an engineer, a reviewer or an auditor may ask for.
pub type Request = run(Line)

// Returns the token in a connection's first line.
pub fn parse_hello(line: [u8]) -> Text {
  (line.strip_prefix("HELLO ") else fail Refusal.unknown).utf8() else fail Refusal.bad_token
}

pub fn parse_request(line: [u8]) -> Request {
  (keyword, rest) = first_word(line)
  match keyword.utf8_lossy() {
    "RUN" => :run(parse_text(rest))
    else => fail Refusal.unknown
  }
}

fn first_word(line: [u8]) -> ([u8], [u8]) {
  (word, rest) = line.cut(' ')
  (word, rest else [])
}

// Spaces around a text aren't part of it, since a reviewer couldn't see them.
fn parse_text(bytes: [u8]) -> Line {
  text = bytes.trim_chars(" ").utf8() else fail Refusal.bad_text
  Line.of(text) else fail Refusal.bad_text
}
