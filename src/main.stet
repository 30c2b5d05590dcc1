// relay --listen HOST:PORT --tokens FILE --policy FILE --data DIR
//
// Passes an engineer's routine commands to a console, and holds the risky ones for a reviewer.
// README.md has the protocol.
import cli
import codec
import io
import json
import net
import sha256
import system
import tasks
import server/config
import server/listener
import server/rules
import server/saved_state
import server/saved_state_disk
import ./command { Command }
import ./console
import ./memory { BatchMemory, Pool }
import ./people { Directory }
import ./places { Places, Register }
import ./policy { Policy }
import ./state { State, database }
import ./talk

// The State's rules don't know who is asking, so there's no way round the methods that check roles.
claim never uses Command.new except [State.submit, State.submit_batch]
claim never uses Command.approve except [State.approve]
claim never uses Command.reject except [State.reject]
claim never uses Command.withdraw except [State.withdraw]

// Only the console reports on a command, and the policy is set only at startup.
claim never uses Command.finish except [console.serve]
claim never uses Command.lose except [console.serve]
claim never uses State.adopt_policy except [adopt_policy]

data Options is cli.Cli {
  listen: net.Address,  // where the console, engineers, reviewers and auditors connect
  tokens: cli.File,     // who may connect, with a name, a role and a token on each line
  policy: cli.File,     // the table that commands are scored against
  data: cli.File,       // the folder that holds the record
}

fn parse_policy(source: [u8]) -> Policy {
  json.decode_strict<Policy>(source) catch e { fail config.exit_error(2, "bad policy: {e}") }
}

fn adopt_policy(policy: Policy, source: [u8]) {
  hash = codec.hex(sha256.sha256(source))
  database.change(rules.no_caller(), (state, tx) => state.adopt_policy(policy, hash, tx.now))
}

fn run_listener(address: net.Address, directory: Directory) {
  has_listened = listener.serve(
    address.host,
    address.port,
    talk.options,
    port => Console.line("listening on {address.line_with_port(port)}"),
    connection => talk.handle_connection(edit connection, directory),
    talk.send_goodbye,
  )
  if not has_listened { tasks.quit(1) }
}

fn main() {
  system.private_file_modes()  // so that this machine's other users can't read the record
  options = cli.read<Options>("relay")
  directory = people.load(options.tokens.path())
  policy_source = io.read(options.policy.path())
  policy = parse_policy(policy_source)
  with saved_state.Store = saved_state_disk.open_in(database, options.data.path()) {
    adopt_policy(policy, policy_source)
    with Places = Register(talk.options.effective_max_connections()),
        BatchMemory = Pool(memory.limit()) {
      database.upkeep().run(() => run_listener(options.listen, directory))
    }
  }
}
