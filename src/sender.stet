// What a connection remembers of the commands that it has sent. None of it is saved.
//
// The tail of a pasted script may still be on its way when its head is refused or rejected, and
// mustn't run without it. So the connection is then halted, and sends no more until RESUME.
import server/rules
import server/store
import ./batch { OpenBatch }
import ./command { CommandId }
import ./lines { Line }
import ./memory { BatchMemory, Share, queue_limit }
import ./people { Caller }
import ./refusal { Refusal }
import ./requests { Submission }
import ./state { State, database }

type Mode =
  | ready
  | batching(open: OpenBatch, share: Share)  // A batch is open, and memory is set aside for it.
  | refused                                  // A submission has been refused since the last RESUME.

// `accepted` has the ids that could still halt the connection, oldest first. A batch has its last.
//
// Whatever drops a command discards all those behind it, so the last id that hasn't been withdrawn
// tells for all of them. But that one may be withdrawn later, from any of its author's connections,
// and then the one before it has to tell. So every id that's still in the queue is kept.
pub type Sender { mode: Mode = :ready, accepted: List<CommandId> = [] }

pub fn Sender.new() -> Sender { Sender {} }

// ## Halting

fn Sender.last_standing(self, state: State) -> CommandId? {
  @accepted.last_where(id => state.command(id).stage is not :withdrawn)
}

fn Sender.is_halted(self, state: State) -> Bool {
  @mode is :refused
    or (@last_standing(state) is some(id) and state.command(id).stops_later_commands())
}

// Fails unless this connection may send a command now. These refusals come before any that's about
// its open batch.
fn Sender.check(self, state: State, caller: Caller) {
  if not caller.roles.has(:engineer) { fail Refusal.forbidden }
  if @is_halted(state) { fail Refusal.halted }
}

// Call this in the change that accepted `latest`. The connection wasn't halted then, so the
// commands that have ended never will halt it, and are left out.
fn Sender.accepted_with(self, state: State, latest: CommandId) -> List<CommandId> {
  last = @last_standing(state) else return [latest]
  @accepted.filter(id => state.front <= id <= last) + [latest]
}

// Drops any open batch, and forgives a refusal and the commands that have ended. Any other may
// still halt the connection. This doesn't read the disk, so it can't fail.
pub fn Sender.resume(edit self, state: State) {
  @mode = :ready
  @accepted.retain(id => id >= state.front)
}

// ## Submitting

// Returns the reply. Any refusal drops the open batch, and halts the connection.
pub fn Sender.submit(edit self, caller: Caller, submission: Submission) -> Text {
  @carry_out(caller, submission) catch Refusal(refusal) {
    @mode = :refused
    fail refusal
  }
}

fn Sender.carry_out(edit self, caller: Caller, submission: Submission) -> Text {
  match submission {
    :bad_text => fail Refusal.bad_text
    :run(_) | :open_batch(_) if @mode is :batching(_, _) => {
      @check_now(caller)
      fail Refusal.in_batch
    }
    :run(text) => {
      id = @enqueue(caller, [text], (state, limit, now) => state.submit(caller, text, limit, now))
      "OK {id}"
    }
    :open_batch(title) => {
      @check_now(caller)
      @mode = :batching(OpenBatch { title }, BatchMemory.open())
      "OK"
    }
    :add(text) => {
      @check_now(caller)
      if edit @mode is :batching(open, share) {
        open.add(text)
        if not BatchMemory.grow(share.id, text.size) { fail Refusal.queue_full }
        return "OK"
      }

      fail Refusal.no_batch
    }
    :end_batch => {
      @check_now(caller)
      ended = replace(edit @mode, :ready)  // This keeps its share until the batch is saved.
      :batching(open, _) = ended else fail Refusal.no_batch
      last = @enqueue(caller, open.texts, (state, limit, now) => {
        state.submit_batch(caller, open, limit, now).last
      })

      "OK {last - open.texts.size + 1} {last}"
    }
  }
}

fn Sender.check_now(self, caller: Caller) {
  store.read_state(database.state(), state => @check(state, caller))
}

// `add` queues these texts if the queue stays within a limit, and returns the last one's id. The
// check is in the same change, so that a rejection can't come between the two.
fn Sender.enqueue(
  edit self,
  caller: Caller,
  texts: [Line],
  add: fn(edit State, Int, Moment) -> CommandId fails Refusal,
) -> CommandId {
  limit = queue_limit(texts)
  (last, accepted) = database.change(rules.no_caller(), (state, tx) => {
    @check(state, caller)
    id = add(edit state, limit, tx.now)
    (id, @accepted_with(state, id))
  })

  @accepted = accepted
  last
}
