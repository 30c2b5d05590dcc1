// Who may connect, and what each of them is.
import io
import net
import system
import server/auth_throttle
import server/config
import ./refusal { Refusal }

// A name has only one spelling, so that "Ann" can't approve what "ann" wrote.
pub type Name = Text where is_name(it)

fn is_name(text: Str) -> Bool {
  not text.is_empty() and text.bytes.all(byte => byte is 'a'..='z' | '0'..='9' | '.' | '-' | '_')
}

// `number` is how the tokens file writes the role.
pub table Role | number: Int {
  engineer     | 1
  reviewer     | 2
  auditor      | 3
  console      | 4
}

// Any of a name's tokens gives all of its roles, so one that's read-only can have no other.
pub data Caller { name: Name, roles: List<Role> }
  where not roles.has(:auditor) or roles.all(role => role is :auditor)

const min_token_size = 16
const byte_order_mark = "\u{feff}"
const gaps = ascii_set(" \t")

pub type Directory { tokens: config.Tokens, callers: Map<Text, Caller> }

pub fn load(file: Path) -> Directory {
  source = io.read(file) catch e { fail config.exit_error(2, "can't read the tokens: {e}") }
  check_lines(source)
  tokens = with Fs = AlreadyRead { source } { config.tokens_from_file(file) }
  var callers = Map<Text, Caller>()
  for text in tokens.names() {
    name = Name.of(text) else panic("every line's name has been checked")
    roles = Role.all.filter(role => tokens.names_with(role.number).has(text))

    // Otherwise a person could report the results of their own commands.
    if roles.has(:console) and roles.size > 1 {
      fail config.exit_error(2, "{text} is a console, so it can't have another role")
    }

    if roles.has(:auditor) and not roles.all(role => role is :auditor) {
      fail config.exit_error(2, "{text} is an auditor, so they can't have another role")
    }

    callers[text] = Caller { name, roles }
  }

  Directory { tokens, callers }
}

// Why a line is refused. Any of its words could be a token, so a reason has no place for one.
table Fault    | reason: Literal {
  not_text     | "isn't UTF-8"
  wrong_words  | "should have a name, a role and a token, and nothing else"
  bad_name     | "has a name with something other than a-z, 0-9, dots, - and _"
  bad_role     | "has a role that isn't from 1 to 4"
  short_token  | "has a token that's under 16 bytes, or no longer than its name"
  marked_token | "has a token that begins with a byte order mark"
}

// The library then refuses a repeated token, or a malformed one or hash, also by its line's number.
fn check_lines(source: [u8]) {
  for at, line in (source.strip_prefix(byte_order_mark) else source).split('\n').list() {
    if fault_in(line) is some(fault) {
      fail config.exit_error(2, "line {at + 1} of the tokens file {fault.reason}")
    }
  }
}

// This splits a line just as the library does.
fn fault_in(line: [u8]) -> Fault? {
  text = line.trim().utf8() else return :not_text
  if text.is_empty() or text.starts_with("#") { return none }
  words = text.split_in(gaps).filter(word => not word.is_empty())
  [name, number, token] = words else return :wrong_words
  if not is_name(name) { return :bad_name }
  if not Role.all.any(role => role.number == number.to_int()) { return :bad_role }

  // Some tokens would do as names, so it's their sizes that tell them apart.
  if token.size < min_token_size or token.size <= name.size { return :short_token }

  // At the top of the file, the mark would be dropped, and the rest could pass for a shorter name.
  if token.starts_with(byte_order_mark) { return :marked_token }
  none
}

// Gives the library the very bytes that were checked. A pipe couldn't be read a second time.
type AlreadyRead { source: List<u8> }

AlreadyRead is Fs {
  fn read(self, _at: system.At, _max_bytes: Int) -> Fs.read { :ok(@source) }
  forward begin,
    write,
    list,
    list_with_stat,
    stat_path,
    prefetch,
    mkdir,
    mkdir_above,
    rename,
    remove
}

pub fn Directory.sign_in(self, socket: net.Conn, token: Str) -> Caller {
  match auth_throttle.verify_token_text(socket, token, @tokens) {
    :valid(name) => @callers.get(name) else panic("every token's name was loaded")
    :invalid => fail Refusal.bad_token
    :try_later => fail Refusal.try_later
  }
}
