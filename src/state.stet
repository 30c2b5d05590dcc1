// The relay's saved state. Each method edits a draft, which is discarded if the method fails.
part state/queue, state/batches, state/reviews, state/sessions, state/console
part state/checks, state/specs

import server/saved_state
import server/store
import ./batch { Batch, OpenBatch, Summary, digest_of, summarize }
import ./command { Approval, Command, CommandId, stands_alone }
import ./events { Event, LogEntry }
import ./lines { Line }
import ./people { Caller, Name }
import ./policy { Cost, Policy, Verdict, no_cost }
import ./refusal { Refusal }
import ./safeguards

// What an engineer has had cleared since their last sign-off. Hanging up doesn't end it.
pub data Session { total: Cost, last_command: CommandId }

// The console's connections are numbered, and only the latest one counts.
pub type ConsoleId = distinct Int

pub type Commands = store.Table<CommandId, Command, store.OnDisk>

pub type State {
  // Every command that was ever accepted.
  pub readonly commands: Commands = store.Table(),

  // Each batch's title, under its first id. A copy in each command would double the queue's size.
  pub readonly titles: store.Table<CommandId, Line, store.OnDisk> = store.Table(),

  // The queue is the commands from `front` up to `next_id`. All those before it have ended.
  pub readonly front: CommandId = 1,
  pub readonly next_id: CommandId = 1,

  pub readonly sessions: store.Table<Name, Session> = store.Table(),

  pub readonly console: ConsoleId = ConsoleId(0),
  pub readonly output_lines: Int = 0,  // how many are saved for the command that was sent last

  // The policy in force is the one under this hash. It's in the State so that the rules can check
  // each verdict against it, and it's read from its file again at each start.
  pub readonly policy_sha256: Text = "",
  pub readonly policies: store.Table<Text, Frozen<Policy>, store.Unsaved> = store.Table(),

  // Every event, numbered from 1.
  pub readonly log: store.Table<Int, LogEntry, store.OnDisk> = store.Table(),
  pub readonly next_event: Int = 1,
}

pub State is store.Tables

pub const database = saved_state.Database<State>.new()

pub fn State.new() -> State { State {} }

fn State.log_event(edit self, now: Moment, event: Event) {
  @log.insert(@next_event, LogEntry { at: now, event })
  @next_event += 1
}

// Whoever edits the table could make anything routine, so the log shows which one was in force.
pub fn State.adopt_policy(edit self, policy: Policy, sha256: Str, now: Moment) {
  if not @policies.has(sha256) { @policies.insert(sha256, Frozen.of(policy)) }
  if sha256 == @policy_sha256 { return }
  @policy_sha256 = sha256
  @log_event(now, :policy_changed(sha256))
}

fn State.policy(self) -> Frozen<Policy> {
  @policies.get(@policy_sha256) else panic("a policy is adopted before anyone can connect")
}
