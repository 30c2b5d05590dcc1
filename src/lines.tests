expect escape("caf\u{e9}\t12.50") == "caf\u{e9}\t12.50"
expect escape("a\rHELD\u{1b}[2K\u{202e}") == `a\x0dHELD\x1b[2K\xe2\x80\xae`
expect escape([0xff, 'a', 0xc3]) == `\xffa\xc3`

test "no output is unsafe to show once it's escaped" (bytes: List<u8>, text: Text) {
  escaped = escape(concat([bytes, text]))
  expect escaped.chars.all(char => char == '\t' or not char.is_unsafe_to_print())
}
