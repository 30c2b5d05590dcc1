// The relay's saved state. Each method edits a draft, which is discarded if the method fails.
import server/saved_state
import server/store
import ./command { Command, CommandId }
import ./events { Event, LogEntry }
import ./lines { Line }
import ./people { Caller }
import ./refusal { Refusal }

pub type State {
  // Every command that was ever accepted.
  pub readonly commands: store.Table<CommandId, Command, store.OnDisk> = store.Table(),
  pub readonly next_id: CommandId = 1,

  // Every event, numbered from 1.
  pub readonly log: store.Table<Int, LogEntry, store.OnDisk> = store.Table(),
  pub readonly next_event: Int = 1,
}

pub State is store.Tables

pub const database = saved_state.Database<State>.new()

pub State is saved_state.Stored {
  // This runs after every change, and nothing is saved if a rule is broken.
  fn rules(before: State, after: State, edit tx: saved_state.Tx) {
    log_is_fixed = after.log.all_old_rows(before.log, _ => false)
    tx.guard_rule("an event is never changed or removed", log_is_fixed)
  }
}

fn State.record(edit self, now: Moment, event: Event) {
  @log.insert(@next_event, LogEntry { at: now, event })
  @next_event += 1
}

pub fn State.submit(edit self, caller: Caller, text: Line, now: Moment) -> CommandId {
  if not caller.roles.has(:engineer) { fail Refusal.forbidden }
  id = @next_id
  @commands.insert(id, Command(caller.name, text))
  @next_id += 1
  @record(now, :queued(id, caller.name, text))
  id
}
