// Text that's safe to put on a reviewer's screen.

pub const max_text_size = 4_096

// A command, a reviewer's note, or a batch's title or digest. It has no character that could end
// the line, move the cursor or reverse the text, so it can't pass for anything else.
pub type Line = Text where is_line(it)

fn is_line(text: Str) -> Bool {
  1 <= text.size <= max_text_size and text.chars.all(char => not char.is_unsafe_to_print())
}

// Writes each byte of the console's output that isn't safe to show as \xNN. Tabs are kept.
pub fn escape(output: [u8]) -> Text {
  var text = "", at = 0
  while at < output.size {
    if output.decode_char(at) is some((char, size))
        and (char == '\t' or not char.is_unsafe_to_print()) {
      text.push_char(char)
      at += size
    } else {
      text.add("\\x{output[at].hex(2)}")
      at += 1
    }
  }

  text
}
