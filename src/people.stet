// Who may connect, and what each of them is.
import io
import net
import system
import server/auth_throttle
import server/config
import ./refusal { Refusal }

// A name has only one spelling, so that "Ann" can't approve what "ann" wrote.
pub type Name = Text where is_name(it)

fn is_name(text: Str) -> Bool {
  not text.is_empty() and text.bytes.all(byte => byte is 'a'..='z' | '0'..='9' | '.' | '-' | '_')
}

// `number` is how the tokens file writes the role.
pub table Role | number: Int {
  engineer     | 1
  reviewer     | 2
  auditor      | 3
  console      | 4
}

// Any of a name's tokens gives all of its roles, so one that's read-only can have no other.
pub data Caller { name: Name, roles: List<Role> }
  where not roles.has(:auditor) or roles.all(role => role is :auditor)

const min_token_size = 16
const byte_order_mark = "\u{feff}"

pub type Directory { tokens: config.Tokens, callers: Map<Text, Caller> }

pub fn load(file: Path) -> Directory {
  source = io.read(file) catch e { fail config.exit_error(2, "can't read the tokens: {e}") }
  check_role_numbers(source)
  check_tokens(source)
  tokens = with Fs = AlreadyRead { source } { config.tokens_from_file(file) }
  var callers = Map<Text, Caller>()
  for text in tokens.names() {
    name = Name.of(text)
      else fail config.exit_error(2, "the name {text} may only have a-z, 0-9, dots, - and _")
    roles = Role.all.filter(role => tokens.names_with(role.number).has(text))

    // Otherwise a person could report the results of their own commands.
    if roles.has(:console) and roles.size > 1 {
      fail config.exit_error(2, "{text} is a console, so it can't have another role")
    }

    if roles.has(:auditor) and not roles.all(role => role is :auditor) {
      fail config.exit_error(2, "{text} is an auditor, so they can't have another role")
    }

    callers[text] = Caller { name, roles }
  }

  Directory { tokens, callers }
}

// `config.Tokens` takes any number for a role, and can't list those that it has.
fn check_role_numbers(source: [u8]) {
  for line in source.utf8_lossy().trim_prefix(byte_order_mark).lines() {
    [name, number, token, ..] = line.words().list() else continue
    if name.starts_with("#") or Role.all.any(role => role.number == number.to_int()) { continue }

    // If the columns may be out of order, the first could be a token. The library refuses such a
    // line by its number.
    if number.to_int() is not none or token.size >= min_token_size {
      fail config.exit_error(2, "{name} has a role that isn't from 1 to 4")
    }
  }
}

fn check_tokens(source: [u8]) {
  for at, line in source.utf8_lossy().lines() {
    [name, _, token] = line.words().list() else continue
    if name.starts_with("#") { continue }
    fault = token_fault(token, name) else continue
    fail config.exit_error(2, "line {at + 1} of the tokens file {fault.reason}")
  }
}

table Fault    | reason: Literal {
  short_token  | "has a token that's under 16 bytes, or no longer than its name"
  marked_token | "has a token that begins with a byte order mark"
}

// Some tokens would do as names, so it's their sizes that tell them apart.
fn token_fault(token: Str, name: Str) -> Fault? {
  if token.size < min_token_size or token.size <= name.size { return :short_token }

  // At the top of the file, the mark would be dropped, and the rest could pass for a shorter name.
  if token.starts_with(byte_order_mark) { return :marked_token }
  none
}

// Gives the library the very bytes that were checked. A pipe couldn't be read a second time.
type AlreadyRead { source: List<u8> }

AlreadyRead is Fs {
  fn read(self, _at: system.At, _max_bytes: Int) -> Fs.read { :ok(@source) }
  forward begin,
    write,
    list,
    list_with_stat,
    stat_path,
    prefetch,
    mkdir,
    mkdir_above,
    rename,
    remove
}

pub fn Directory.sign_in(self, socket: net.Conn, token: Str) -> Caller {
  match auth_throttle.verify_token_text(socket, token, @tokens) {
    :valid(name) => @callers.get(name) else panic("every token's name was loaded")
    :invalid => fail Refusal.bad_token
    :try_later => fail Refusal.try_later
  }
}
