// Serves a person: an engineer, a reviewer or an auditor. A reply is sent only once its change is
// on disk.
import server/listener
import server/rules
import server/store
import ./listings { RowStart }
import ./people { Caller }
import ./refusal { Refusal }
import ./requests { Request }
import ./sender { Sender }
import ./state { database }

// Each connection follows the log at its own pace, so a slow one misses nothing and delays nobody.
pub fn serve(edit connection: listener.Connection, caller: Caller) {
  var next_event = greet(edit connection, caller), sender = Sender()
  loop {
    // One page at a time, so that a flood of output doesn't keep a reviewer from being heard.
    (first, end) = listings.log_page(database.state(), next_event)
    send_log(edit connection, first, end, is_numbered: false)
    next_event = end

    news = database.watch(state => state.next_event > next_event)
    connection.mark_idle()
    line =
      connection.read_line_or(requests.max_line_size, news.key, () => news.is_due()) else continue
    reply = respond(
      edit connection,
      caller,
      requests.parse_request(line),
      edit sender,
    ) catch Refusal(refusal) {
      // The client may be speaking another protocol, so its later lines mustn't be obeyed.
      if refusal is :unknown { fail refusal }
      "ERR {refusal.name}"
    }

    if reply is some(text) { connection.send("{text}\n") }
  }
}

// Returns the number of the first event that the greeting doesn't cover.
fn greet(edit connection: listener.Connection, caller: Caller) -> Int {
  (notice, next_event) =
    store.read_state(database.state(), state => (state.held_notice(), state.next_event))
  connection.send("OK {caller.name}\n")
  if notice is some(event) { connection.send("{event.line()}\n") }
  next_event
}

// Returns none if it has sent the reply itself.
fn respond(
  edit connection: listener.Connection,
  caller: Caller,
  request: Request,
  edit sender: Sender,
) -> Text? {
  match request {
    :submit(submission) => sender.submit(caller, submission)
    :resume => {
      sender.resume(database.state())
      "OK"
    }
    :approve(id, text) => {
      database.change(rules.no_caller(), (state, tx) => state.approve(caller, id, text, tx.now))
      "OK"
    }
    :reject(id, note) => {
      database.change(rules.no_caller(), (state, tx) => state.reject(caller, id, note, tx.now))
      "OK"
    }
    :withdraw(id) => {
      database.change(rules.no_caller(), (state, tx) => state.withdraw(caller, id, tx.now))
      "OK"
    }
    :sign_off(engineer, last_command) => {
      database.change(
        rules.no_caller(),
        (state, tx) => state.sign_off(caller, engineer, last_command, tx.now),
      )
      "OK"
    }
    :sessions => listings.sessions(database.state())
    :queue => {
      rows = store.read_state(database.state(), state => listings.record_rows(state, state.front))
      send_rows(edit connection, rows)
      none
    }
    :record(from) => {
      rows = store.read_state(database.state(), state => listings.record_rows(state, from))
      send_rows(edit connection, rows)
      none
    }
    :show(id) => {
      rows = store.read_state(database.state(), state => listings.batch_rows(state, id))
      send_rows(edit connection, rows)
      none
    }
    :log(from) => {
      (first, end) = listings.log_page(database.state(), from)
      connection.send("OK {end - first}\n")
      send_log(edit connection, first, end, is_numbered: true)
      none
    }
  }
}

// The texts are read as they're sent, and all the rest at one moment.
fn send_rows(edit connection: listener.Connection, rows: [RowStart]) {
  var text = "OK {rows.size}\n"
  for row in rows {
    line = store.read_state(database.state(), state => listings.finish_row(state, row))
    text.add("{line}\n")
    if text.size >= listings.piece_size { connection.send(replace(edit text, "")) }
  }

  connection.send(text)
}

fn send_log(edit connection: listener.Connection, first: Int, end: Int, is_numbered: Bool) {
  var at = first
  while at < end {
    (text, next) =
      store.read_state(database.state(), state => listings.log_piece(state, at, end, is_numbered))
    connection.send(text)
    at = next
  }
}
