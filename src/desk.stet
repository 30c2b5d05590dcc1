// Serves a person: an engineer, a reviewer or an auditor. A reply is sent only once its change is
// on disk.
import server/listener
import server/rules
import server/store
import ./batch { Script }
import ./listings { RowStart }
import ./people { Caller }
import ./refusal { Refusal }
import ./requests { Request }
import ./room { OpenBatches, Share, queue_limit }
import ./state { Previous, database }

// A batch that isn't queued yet, and the memory that's set aside for it.
type OpenBatch { script: Script, share: Share }

// Each connection follows the log at its own pace, so a slow one misses nothing and delays nobody.
pub fn serve(edit connection: listener.Connection, caller: Caller) {
  var next_event = greet(edit connection, caller), previous = Previous {}
  var open_batch: OpenBatch? = none
  loop {
    // One page at a time, so that a flood of output doesn't keep a reviewer from being heard.
    (first, end) = listings.log_page(database.state(), next_event)
    send_log(edit connection, first, end, is_numbered: false)
    next_event = end

    news = database.watch(state => state.next_event > next_event)
    connection.mark_idle()
    line =
      connection.read_line_or(requests.max_line_size, news.key, () => news.is_due()) else continue
    reply = respond(
      edit connection,
      caller,
      requests.parse_request(line),
      edit previous,
      edit open_batch,
    ) catch Refusal(refusal) {
      // The client may be speaking another protocol, so its later lines mustn't be obeyed.
      if refusal is :unknown { fail refusal }
      if requests.sends_commands(line) {
        previous.is_refused = true
        open_batch = none
      }

      "ERR {refusal.name}"
    }

    if reply is some(text) { connection.send("{text}\n") }
  }
}

// Returns the number of the first event that the greeting doesn't cover.
fn greet(edit connection: listener.Connection, caller: Caller) -> Int {
  (notice, next_event) =
    store.read_state(database.state(), state => (state.held_notice(), state.next_event))
  connection.send("OK {caller.name}\n")
  if notice is some(event) { connection.send("{event.line()}\n") }
  next_event
}

// These refusals come before any that's about the connection's open batch.
fn check_sender(caller: Caller, previous: Previous) {
  store.read_state(database.state(), state => state.check_sender(caller, previous))
}

// Returns none if it has sent the reply itself.
fn respond(
  edit connection: listener.Connection,
  caller: Caller,
  request: Request,
  edit previous: Previous,
  edit open_batch: OpenBatch?,
) -> Text? {
  match request {
    :run(_) | :open_batch(_) if open_batch is not none => {
      check_sender(caller, previous)
      fail Refusal.in_batch
    }
    :run(text) => {
      max_queued = queue_limit([text])
      (id, sent) = database.change(rules.no_caller(), (state, tx) => {
        queued = state.submit(caller, text, previous, max_queued, tx.now)
        (queued, state.remember(previous, queued))
      })

      previous = sent
      "OK {id}"
    }
    :open_batch(title) => {
      check_sender(caller, previous)
      open_batch = OpenBatch { script: Script { title }, share: OpenBatches.open() }
      "OK"
    }
    :add(text) => {
      check_sender(caller, previous)
      edit open = open_batch else fail Refusal.no_batch
      open.script.add(text)
      if not OpenBatches.grow(open.share.id, text.size) { fail Refusal.queue_full }
      "OK"
    }
    :end_batch => {
      check_sender(caller, previous)
      open = open_batch.take() else fail Refusal.no_batch
      max_queued = queue_limit(open.script.texts)
      (batch, sent) = database.change(rules.no_caller(), (state, tx) => {
        queued = state.submit_batch(caller, open.script, previous, max_queued, tx.now)
        (queued, state.remember(previous, queued.last))
      })

      previous = sent
      "OK {batch.first} {batch.last}"
    }
    :resume => {
      previous = database.state().resume(previous)
      open_batch = none
      "OK"
    }
    :approve(id, text) => {
      database.change(rules.no_caller(), (state, tx) => state.approve(caller, id, text, tx.now))
      "OK"
    }
    :reject(id, note) => {
      database.change(rules.no_caller(), (state, tx) => state.reject(caller, id, note, tx.now))
      "OK"
    }
    :withdraw(id) => {
      database.change(rules.no_caller(), (state, tx) => state.withdraw(caller, id, tx.now))
      "OK"
    }
    :sign_off(engineer, last_command) => {
      database.change(
        rules.no_caller(),
        (state, tx) => state.sign_off(caller, engineer, last_command, tx.now),
      )
      "OK"
    }
    :sessions => listings.sessions(database.state())
    :queue => {
      rows = store.read_state(database.state(), state => listings.record_rows(state, state.front))
      send_rows(edit connection, rows)
      none
    }
    :record(from) => {
      rows = store.read_state(database.state(), state => listings.record_rows(state, from))
      send_rows(edit connection, rows)
      none
    }
    :show(id) => {
      rows = store.read_state(database.state(), state => listings.batch_rows(state, id))
      send_rows(edit connection, rows)
      none
    }
    :log(from) => {
      (first, end) = listings.log_page(database.state(), from)
      connection.send("OK {end - first}\n")
      send_log(edit connection, first, end, is_numbered: true)
      none
    }
  }
}

// The texts are read as they're sent, and all the rest at one moment.
fn send_rows(edit connection: listener.Connection, rows: [RowStart]) {
  var text = "OK {rows.size}\n"
  for row in rows {
    line = store.read_state(database.state(), state => listings.finish_row(state, row))
    text.add("{line}\n")
    if text.size >= listings.piece_size { connection.send(replace(edit text, "")) }
  }

  connection.send(text)
}

fn send_log(edit connection: listener.Connection, first: Int, end: Int, is_numbered: Bool) {
  var at = first
  while at < end {
    (text, next) =
      store.read_state(database.state(), state => listings.log_piece(state, at, end, is_numbered))
    connection.send(text)
    at = next
  }
}
