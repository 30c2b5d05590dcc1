// Serves a person: an engineer, a reviewer or an auditor. A reply is sent only once its change is
// on disk.
import server/listener
import server/rules
import ./people { Caller }
import ./refusal { Refusal }
import ./requests { Request }
import ./state { database }

pub fn serve(edit connection: listener.Connection, caller: Caller) {
  loop {
    connection.mark_idle()
    line = connection.read_line(requests.max_line_size)
    reply = respond(caller, requests.parse_request(line)) catch Refusal(refusal) {
      // The client may be speaking another protocol, so its later lines mustn't be obeyed.
      if refusal is :unknown { fail refusal }
      "ERR {refusal.name}"
    }

    connection.send("{reply}\n")
  }
}

fn respond(caller: Caller, request: Request) -> Text {
  match request {
    :run(text) => {
      id = database.change(rules.no_caller(), (state, _) => state.submit(caller, text))
      "OK {id}"
    }
  }
}
