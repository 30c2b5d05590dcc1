// The relay's saved state. Each method edits a draft, which is discarded if the method fails.
import server/saved_state
import server/store
import ./command { Command, CommandId }
import ./lines { Line }
import ./people { Caller }
import ./refusal { Refusal }

pub type State {
  // Every command that was ever accepted.
  pub readonly commands: store.Table<CommandId, Command, store.OnDisk> = store.Table(),
  pub readonly next_id: CommandId = 1,
}

pub State is store.Tables

pub const database = saved_state.Database<State>.new()

pub State is saved_state.Stored {
  fn rules(_before: State, _after: State, edit _tx: saved_state.Tx) {}
}

pub fn State.submit(edit self, caller: Caller, text: Line) -> CommandId {
  if not caller.roles.has(:engineer) { fail Refusal.forbidden }
  id = @next_id
  @commands.insert(id, Command(caller.name, text))
  @next_id += 1
  id
}
