// Showing the console's output to everyone, whatever they do while it flows.
import random
import tasks
import server/scenarios
import ./helpers {
  exchange, hello, output_rows, receive, send, sign_in, sign_in_again, sign_in_all, with_server,
}

with scenarios

// Returns the events that a person got, once the listings among them have been taken out whole.
fn without_listings(received: [Text], listing_count: Int) -> List<Text> {
  var events = List<Text>(), listings = 0, rows_left = 0
  for line in received {
    if rows_left > 0 {
      expect line[0] is not 'A'..='Z'  // An event begins with a capital, and a row never does.
      rows_left -= 1
    } else if line.strip_prefix("OK ")?.to_int() is some(size) {
      listings += 1
      rows_left = size
    } else {
      events.push(line)
    }
  }

  expect listings == listing_count and rows_left == 0
  events
}

// The disk is slow, so that the output is saved a few lines at a time while the others act.
test "someone who signs in or asks for listings in mid-flow gets each later line once, in order" {
  set_time_limit(120s)
  with_server(() => {
    sign_in_all(["books", "ann", "bob"])
    _ = send("ann", "RUN status")
    _ = send("books", output_rows(0, 10).join("\n"))
    for name in ["ann", "bob"] { _ = receive(name) }

    scenarios.set_disk_fault(:slow(20ms))
    delay = each(0ms, 20ms, 30ms, 60ms)
    listings = "LOG 1\nRECORD 1\nQUEUE\nSESSIONS\nLOG 100"
    (_, asked, joined) = simulate(only: [], () => {
      tasks.all(
        () => send("books", output_rows(10, 400).join("\n")),
        () => {
          _ = tasks.sleep(delay)
          send("ann", listings)
        },
        () => {
          _ = tasks.sleep(delay)
          send("ida", "{hello("ida")}\n{listings}")
        },
      )
    })

    _ = send("books", "{output_rows(400, 410).join("\n")}\nDONE 1 0")
    scenarios.wait(5s)
    output = output_rows(10, 410) + ["DONE 1 0"]
    expect without_listings(asked + receive("ann"), 5) == output

    // Bob has read nothing, so the relay has been waiting to write to him.
    expect without_listings(send("bob", listings), 5) == output

    expect joined[0] == "OK ida"
    seen = without_listings(joined[1..] + receive("ida"), 5)
    expect seen.size > 11 and seen == output.last_items(seen.size)
  })
}

test "someone who stops reading for a few minutes still gets all of the output" {
  with_server(() => {
    sign_in_all(["books", "ann"])
    _ = send("ann", "RUN status")
    output = output_rows(0, 400) + ["DONE 1 0"]
    _ = send("books", output.join("\n"))
    scenarios.wait(5m)
    received = receive("ann")
    expect received.size == output.size and received == output
  })
}

test "no pause costs a person their connection or a line, whatever they were in the middle of" {
  with_server(() => {
    sign_in_all(["books", "ann"])
    _ = send("ann", "RUN status")
    name = each("eve", "bob", "ida")
    sign_in_all([name])

    // They may have typed part of a request, and may have more to read than the network holds.
    typed = each("", "QUE")
    _ = exchange(name, typed)
    output = output_rows(0, each(1, 400)) + ["DONE 1 0"]
    _ = send("books", output.join("\n"))
    scenarios.wait(each(2m, 48h), jumps: 10)

    received = receive(name)
    expect received.size == output.size and received == output
    expect send(name, "QUEUE".trim_prefix(typed)) == ["OK 0"]
    expect send("ann", "RUN status").has("OK 2") and receive("books") == ["RUN 2 status"]
  })
}

test "someone who signs in just as a command is held is told of it once" {
  with_server(() => {
    sign_in_all(["books", "ann"])
    _ = send("ann", "RUN status\nRUN delete cash")
    scenarios.set_disk_fault(:slow(20ms))
    delay = each(0ms, 10ms, 20ms, 30ms)
    (_, joined) = simulate(only: [], () => {
      tasks.all(
        () => send("books", "DONE 1 0"),
        () => {
          _ = tasks.sleep(delay)
          sign_in("bob")
        },
      )
    })

    received = (joined + receive("bob")).filter(line => line != "DONE 1 0")
    expect received == ["HELD 2 ann high_score 10 0.00 delete cash"]
  })
}

test "a line of output that's too long doesn't take the lines before it with it" {
  with_server(() => {
    sign_in_all(["books", "ann"])
    _ = send("ann", "RUN status")
    _ = receive("books")
    output = output_rows(0, each(2, 15, 40, 70))  // It depends on how the input is buffered.
    too_long = "OUT 1 ".pad_end(4_161, 'x')
    expect send("books", "{output.join("\n")}\n{too_long}") == []
    expect receive("ann") == output + ["{too_long.first_bytes(4_160)} [cut]"]
    expect sign_in_again("books") == ["CHECK 1 {output.size + 1}"]
  })
}

test "a command whose output has a very long line still gets its result, and the next one runs" {
  with_server(() => {
    sign_in_all(["books", "ann"])
    _ = send("ann", "RUN status\nRUN show cash")
    _ = receive("books")
    long = "OUT 1 ".pad_end(5_000, 'x')
    expect send("books", "{long}\nOUT 1 end\nDONE 1 0") == ["RUN 2 show cash"]
    expect receive("ann")[..3] == ["{long.first_bytes(4_160)} [cut]", "OUT 1 end", "DONE 1 0"]
  })
}

test "a result that's too long isn't taken for the start of it" {
  with_server(() => {
    sign_in_all(["books", "ann"])
    _ = send("ann", "RUN status")
    _ = receive("books")
    expect send("books", "DONE 1 {"0".repeat(5_000)}3") == ["ERR bad_number"]
    expect receive("ann") == []
  })
}

// Checks that a line was shown whole, or else that its start was, with a mark that it's not all.
fn expect_shown(line: Str, shown: Str) {
  if shown == line { return }
  expect line.size > "OUT 1 ".size + 4_096
  expect shown.strip_suffix(" [cut]") is some(head) and head.size > 4_096 and line.starts_with(head)
}

test "whatever a command prints, a console that answers CHECK gets it all reported" (seed: u64) {
  var rng = random.new(seed)
  sizes = [8, 100, 4_102, 4_155, 8_190, 70_000]
  output = List.filled_by(1 + rng.below(5), i => {
    "OUT 1 {i} ".pad_end(sizes[rng.below(sizes.size)] + rng.below(10), 'x')
  })

  ending = if rng.below(2) == 0 { "\n" } else { "\r\n" }
  with_server(() => {
    sign_in_all(["books", "ann"])
    _ = send("ann", "RUN status")

    // The first connection drops at any byte.
    all = "{output.join(ending)}{ending}"
    sent = all.first_bytes(rng.below(all.size + 1))
    _ = exchange("books", sent)
    saved = sent.count("\n")
    expect sign_in_again("books") == ["CHECK 1 {saved}"]
    expect send("books", (output[saved..] + ["DONE 1 0"]).join(ending)) == []

    shown = receive("ann").filter(line => line != "CONSOLE books")
    expect shown.size == output.size + 1 and shown.last() == "DONE 1 0"
    for at, line in output { expect_shown(line, shown[at]) }
  })
}
