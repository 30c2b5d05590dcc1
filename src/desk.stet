// Serves a person: an engineer, a reviewer or an auditor. A reply is sent only once its change is
// on disk.
import server/listener
import server/rules
import server/store
import ./listings { Listing }
import ./people { Caller }
import ./refusal { Refusal }
import ./requests { Request }
import ./sender { Sender }
import ./state { database }

type Reply = line(Text) | listing(Listing)

// Each connection follows the log at its own pace, so a slow one misses nothing and delays nobody.
pub fn serve(edit connection: listener.Connection, caller: Caller) {
  var next_event = greet(edit connection, caller), sender = Sender()
  loop {
    // One page at a time, so that a flood of output doesn't keep a reviewer from being heard.
    next_event += listings.send_events(edit connection, next_event)

    news = database.watch(state => state.next_event > next_event)
    connection.mark_idle()
    line =
      connection.read_line_or(requests.max_line_size, news.key, () => news.is_due()) else continue
    reply = respond(caller, requests.parse_request(line), edit sender) catch Refusal(refusal) {
      // The client may be speaking another protocol, so its later lines mustn't be obeyed.
      if refusal is :unknown { fail refusal }
      :line("ERR {refusal.name}")
    }

    match reply {
      :line(text) => connection.send("{text}\n")
      :listing(listing) => listings.send(edit connection, listing)
    }
  }
}

// Returns the number of the first event that the greeting doesn't cover.
fn greet(edit connection: listener.Connection, caller: Caller) -> Int {
  (notice, next_event) =
    store.read_state(database.state(), state => (state.held_notice(), state.next_event))
  connection.send("OK {caller.name}\n")
  if notice is some(event) { connection.send("{event.line()}\n") }
  next_event
}

fn respond(caller: Caller, request: Request, edit sender: Sender) -> Reply {
  match request {
    :sessions => return :listing(listings.sessions())
    :queue => return :listing(listings.queue())
    :record(from) => return :listing(listings.record(from))
    :show(id) => return :listing(listings.batch(id))
    :log(from) => return :listing(listings.log(from))
    :submit(submission) => return :line(sender.submit(caller, submission))
    :resume => sender.resume(database.state())
    :approve(id, text) =>
      database.change(rules.no_caller(), (state, tx) => state.approve(caller, id, text, tx.now))
    :reject(id, note) =>
      database.change(rules.no_caller(), (state, tx) => state.reject(caller, id, note, tx.now))
    :withdraw(id) =>
      database.change(rules.no_caller(), (state, tx) => state.withdraw(caller, id, tx.now))
    :sign_off(engineer, last_command) => database.change(
      rules.no_caller(),
      (state, tx) => state.sign_off(caller, engineer, last_command, tx.now),
    )
  }

  :line("OK")
}
