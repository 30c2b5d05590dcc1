// Signs a connection in, and hands it to the code for its role.
import error
import net
import tasks
import server/listener
import ./console
import ./desk
import ./people { Directory }
import ./places { Place, Places }
import ./refusal { Refusal }
import ./requests
import ./state { State }

const sign_in_timeout = 30s

pub const options: listener.Options = listener.Options {
  idle_timeout: sign_in_timeout,
  shutdown_timeout: 4s,
  memory_per_connection: 4 << 20,  // for an open batch, and a piece of a listing
}

pub fn handle_connection(edit connection: listener.Connection, directory: Directory) {
  // The place is kept until the last flush, which may wait for a client that isn't reading.
  var place: Place? = none
  serve(edit connection, directory, edit place) catch e {
    // A connection that isn't counted mustn't linger.
    if place is none { connection.write_timeout = options.on_end_timeout }
    match e {
      listener.EndReason(reason) => fail reason
      Refusal(refusal) => connection.send("ERR {refusal.name}\n")
      error.Error(failure) => {
        Log.line("can't use the record: {failure}")
        connection.send("ERR down\n")
      }
    }
  }

  connection.flush()
}

fn serve(edit connection: listener.Connection, directory: Directory, edit place: Place?) {
  // Whatever a connection does is done in the name, and with the roles, that it signed in with.
  claim before State.submit(_, who, _, _, _) { Directory.sign_in returned who }
  claim before State.submit_batch(_, who, _, _, _) { Directory.sign_in returned who }
  claim before State.approve(_, who, _, _, _) { Directory.sign_in returned who }
  claim before State.reject(_, who, _, _, _) { Directory.sign_in returned who }
  claim before State.withdraw(_, who, _, _) { Directory.sign_in returned who }
  claim before State.sign_off(_, who, _, _, _) { Directory.sign_in returned who }
  claim before console.serve(_, who) { Directory.sign_in returned who and who.roles.has(:console) }

  // Nobody is served without a place, apart from the console.
  claim before desk.serve(_, who) { Places.reserve(who.name) returned some(_) }

  connection.mark_idle()
  hello = tasks.limit_waits(sign_in_timeout, () => connection.read_line(requests.max_line_size))
  token = requests.parse_hello(hello)
  caller = directory.sign_in(connection.socket, token)

  // Anyone may only listen, or stop reading for a while. TCP drops a dead client.
  connection.idle_timeout = forever
  connection.write_timeout = forever
  if caller.roles.has(:console) {
    console.serve(edit connection, caller)
  } else {
    place = Places.reserve(caller.name) else fail Refusal.too_many
    desk.serve(edit connection, caller)
  }
}

pub fn send_goodbye(socket: net.Conn, reason: listener.EndReason) {
  match reason {
    :full => _ = Net.write(socket, "ERR busy\n")
    :too_long => _ = Net.write(socket, "ERR too_long\n")
    :draining | :idle | :stopped(_) | :closed | :aborted => {}
  }
}
