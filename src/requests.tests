expect parse_hello("HELLO secret") == "secret"
expect parse_hello("RUN show cash") fails :unknown

expect parse_request("RUN  post  cash 5 ") == :submit(:run("post  cash 5"))
expect parse_request("APPROVE 3 delete  cash") == :approve(3, "delete  cash")
expect parse_request("APPROVE 3") fails :bad_text
expect parse_request("APPROVE delete cash") fails :bad_number
expect parse_request("REJECT 3 wrong account") == :reject(3, "wrong account")
expect parse_request("WITHDRAW 3") == :withdraw(3)
expect parse_request("WITHDRAW 3 typo") fails :bad_number
expect parse_request("SIGNOFF ann 12") == :sign_off("ann", 12)
expect parse_request("SIGNOFF ann") fails :bad_number
expect parse_request("BATCH  March claims ") == :submit(:open_batch("March claims"))
expect parse_request("ADD  post  cash 5 ") == :submit(:add("post  cash 5"))
expect parse_request("END") == :submit(:end_batch)
expect parse_request("END now") fails :unknown
expect parse_request("SHOW 2") == :show(2)
expect parse_request("SHOW") fails :bad_number
expect parse_request("run show cash") fails :unknown
expect parse_request("") fails :unknown

test "a command can't hide anything from a reviewer's screen" {
  text = each("", " ", "a\rb", "a\tb", "a\u{1b}[2Kb", "a\u{202e}b", "a\u{2028}b", "a".repeat(4_097))
  keyword = each("RUN", "BATCH", "ADD")
  expect parse_request("{keyword} {text}") == :submit(:bad_text)
  expect parse_request(concat(["{keyword} a", [u8(0xff)]])) == :submit(:bad_text)
}

expect parse_report("OUT 7   a b ") == :output(7, copy "  a b ".bytes)
expect parse_report("OUT 7") == :output(7, [])
expect parse_report("DONE 7 -1") == :done(7, -1)
expect parse_report("LOST 7") == :lost(7)
expect parse_report("DONE 7") fails :bad_number
expect parse_report("RUN show cash") fails :unknown
