// Serves a person: an engineer, a reviewer or an auditor. A reply is sent only once its change is
// on disk.
import server/listener
import server/rules
import server/store
import ./batch { Script }
import ./command { CommandId }
import ./listings { page_size }
import ./people { Caller }
import ./refusal { Refusal }
import ./requests { Request }
import ./room { OpenBatches, Share }
import ./state { Previous, database, queue_limit }

// A batch that isn't queued yet, and the memory that's set aside for it.
type OpenBatch { script: Script, share: Share }

// Each connection follows the log at its own pace, so a slow one misses nothing and delays nobody.
pub fn serve(edit connection: listener.Connection, caller: Caller) {
  var next_event = greet(edit connection, caller), previous = Previous {}
  var open_batch: OpenBatch? = none
  loop {
    // One page at a time, so that a flood of output doesn't keep a reviewer from being heard.
    entries = store.read_state(
      database.state(),
      state => state.log.all().from(next_event).limit(page_size).values(),
    )
    send_lines(edit connection, "", entries, entry => entry.event.line())
    next_event += entries.size

    news = database.watch(state => state.next_event > next_event)
    connection.mark_idle()
    line =
      connection.read_line_or(requests.max_line_size, news.key, () => news.is_due()) else continue
    reply = respond(
      edit connection,
      caller,
      requests.parse_request(line),
      edit previous,
      edit open_batch,
    ) catch Refusal(refusal) {
      // The client may be speaking another protocol, so its later lines mustn't be obeyed.
      if refusal is :unknown { fail refusal }
      if requests.sends_commands(line) {
        previous.is_refused = true
        open_batch = none
      }

      "ERR {refusal.name}"
    }

    if reply is some(text) { connection.send("{text}\n") }
  }
}

// Returns the number of the first event that the greeting doesn't cover.
fn greet(edit connection: listener.Connection, caller: Caller) -> Int {
  (notice, next_event) =
    store.read_state(database.state(), state => (state.held_notice(), state.next_event))
  connection.send("OK {caller.name}\n")
  if notice is some(event) { connection.send("{event.line()}\n") }
  next_event
}

// These refusals come before any that's about the connection's open batch.
fn check_sender(caller: Caller, previous: Previous) {
  store.read_state(database.state(), state => state.check_sender(caller, previous))
}

// Returns none if it has sent the reply itself.
fn respond(
  edit connection: listener.Connection,
  caller: Caller,
  request: Request,
  edit previous: Previous,
  edit open_batch: OpenBatch?,
) -> Text? {
  match request {
    :run(_) | :open_batch(_) if open_batch is not none => {
      check_sender(caller, previous)
      fail Refusal.in_batch
    }
    :run(text) => {
      max_queued = queue_limit()
      (id, sent) = database.change(rules.no_caller(), (state, tx) => {
        queued = state.submit(caller, text, previous, max_queued, tx.now)
        (queued, state.remember(previous, queued))
      })

      previous = sent
      "OK {id}"
    }
    :open_batch(title) => {
      check_sender(caller, previous)
      open_batch = OpenBatch { script: Script { title }, share: OpenBatches.open() }
      "OK"
    }
    :add(text) => {
      check_sender(caller, previous)
      edit open = open_batch else fail Refusal.no_batch
      open.script.add(text)
      if not OpenBatches.grow(open.share.id, text.size) { fail Refusal.queue_full }
      "OK"
    }
    :end_batch => {
      check_sender(caller, previous)
      open = open_batch.take() else fail Refusal.no_batch
      max_queued = queue_limit()
      (batch, sent) = database.change(rules.no_caller(), (state, tx) => {
        queued = state.submit_batch(caller, open.script, previous, max_queued, tx.now)
        (queued, state.remember(previous, queued.last))
      })

      previous = sent
      "OK {batch.first} {batch.last}"
    }
    :resume => {
      previous = database.state().resume(previous)
      open_batch = none
      "OK"
    }
    :approve(id, text) => {
      database.change(rules.no_caller(), (state, tx) => state.approve(caller, id, text, tx.now))
      "OK"
    }
    :reject(id, note) => {
      database.change(rules.no_caller(), (state, tx) => state.reject(caller, id, note, tx.now))
      "OK"
    }
    :withdraw(id) => {
      database.change(rules.no_caller(), (state, tx) => state.withdraw(caller, id, tx.now))
      "OK"
    }
    :sign_off(engineer, last_command) => {
      database.change(
        rules.no_caller(),
        (state, tx) => state.sign_off(caller, engineer, last_command, tx.now),
      )
      "OK"
    }
    :sessions => listings.sessions(database.state())
    :queue => store.read_state(database.state(), state => listings.record(state, state.front))
    :record(from) => store.read_state(database.state(), state => listings.record(state, from))
    :show(id) => {
      show_batch(edit connection, id)
      none
    }
    :log(from) => {
      page = store.read_state(database.state(), state => listings.log_page(state, from))
      send_lines(
        edit connection,
        "OK {page.size}\n",
        page,
        ((at, entry)) => listings.log_row(at, entry),
      )
      none
    }
  }
}

// The texts are read as they're sent, and all the rest at one moment.
fn show_batch(edit connection: listener.Connection, id: CommandId) {
  rows = store.read_state(database.state(), state => listings.batch_rows(state, id))
  send_lines(edit connection, "OK {rows.size}\n", rows, row => {
    store.read_state(database.state(), state => listings.finish_row(state, row))
  })
}

// A batch or a page of output may take 2 MB. If everyone who had stopped reading held that much,
// beside an open batch, a small relay couldn't discard its queue. So lines are made as they're
// sent.
fn send_lines<T, E>(
  edit connection: listener.Connection,
  heading: Str,
  items: [T],
  line_of: fn(T) -> Text fails E,
) {
  var text = Text(heading)
  for item in items {
    text.add("{line_of(item)}\n")
    if text.size >= 64 << 10 { connection.send(replace(edit text, "")) }
  }

  connection.send(text)
}
