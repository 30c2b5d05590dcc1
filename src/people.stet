// Who may connect, and what each of them is.
import net
import server/auth_throttle
import server/config
import ./refusal { Refusal }

// A name has only one spelling, so that "Ann" can't approve what "ann" wrote.
pub type Name = Text where is_name(it)

fn is_name(text: Str) -> Bool {
  not text.is_empty() and text.bytes.all(byte => byte is 'a'..='z' | '0'..='9' | '.' | '-' | '_')
}

// `number` is how the tokens file writes the role.
pub table Role | number: Int {
  engineer     | 1
  reviewer     | 2
  auditor      | 3
  console      | 4
}

// Any of a name's tokens gives all of its roles, so one that's read-only can have no other.
pub data Caller { name: Name, roles: List<Role> }
  where not roles.has(:auditor) or roles.all(role => role is :auditor)

pub type Directory { tokens: config.Tokens, callers: Map<Text, Caller> }

pub fn load(file: Path) -> Directory {
  tokens = config.tokens_from_file(file)
  var callers = Map<Text, Caller>()
  for text in tokens.names() {
    name = Name.of(text)
      else fail config.exit_error(2, "the name {text} may only have a-z, 0-9, dots, - and _")
    roles = Role.all.filter(role => tokens.names_with(role.number).has(text))
    if roles.is_empty() { fail config.exit_error(2, "{text} needs a role from 1 to 4") }

    // Otherwise a person could report the results of their own commands.
    if roles.has(:console) and roles.size > 1 {
      fail config.exit_error(2, "{text} is a console, so it can't have another role")
    }

    callers[text] = Caller { name, roles }
  }

  Directory { tokens, callers }
}

pub fn Directory.sign_in(self, socket: net.Conn, token: Str) -> Caller {
  match auth_throttle.verify_token_text(socket, token, @tokens) {
    :valid(name) => @callers.get(name) else panic("every token's name was loaded")
    :invalid => fail Refusal.bad_token
    :try_later => fail Refusal.try_later
  }
}
