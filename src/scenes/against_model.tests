// Compares the relay with the plain model in ../model.tests.
import random
import server/scenarios { power_loss, start }
import ../model { Model, Person, Step }
import ../samples { policy_json }
import ./helpers { ask, exchange, hash, hello, receive, send, sign_in_all, with_server }

with scenarios

fn redial(edit model: Model, person: Person) {
  scenarios.close(person.name)
  expect send(person.name, hello(person.name)) == model.dial(person)
}

fn hang_up_console(edit model: Model) {
  if model.has_console { scenarios.close("books") }
  model.has_console = false
}

// Takes the step in the relay and in the model, and compares what every connection gets.
fn take_step(edit model: Model, step: Step) {
  seen = model.log.size
  var listeners = Person.all.map(person => person), console_line = ""
  match step {
    :ask(person, request) => {
      received = send(person.name, model.request_line(request))
      reply = model.ask(person, request)
      expect received == [reply] + model.log[seen..]
      listeners.retain(other => other != person)
    }
    :redial(person) => redial(edit model, person)
    :report(report) => if model.has_console {
      console_line = "{model.report_line(report)}\n"
      model.report(report)
    }
    :console_dials => {
      hang_up_console(edit model)
      console_line = "{hello("books")}\n"
      model.dial_console()
    }
    :console_hangs_up => hang_up_console(edit model)
    :power_fails => {
      power_loss()
      start([])
      hang_up_console(edit model)
      for person in Person.all { redial(edit model, person) }
    }
  }

  if model.has_console or not console_line.is_empty() {
    expect exchange("books", console_line) == replace(edit model.console_inbox, [])
    if not model.has_console { scenarios.close("books") }
  }

  for person in listeners { expect receive(person.name) == model.log[seen..] }
}

// Returns every row of RECORD or LOG.
fn all_pages(request: Str) -> List<Text> {
  var rows = List<Text>()
  loop {
    page = send("bob", "{request} {rows.size + 1}")
    expect page[0] == "OK {page.size - 1}"
    if page.size == 1 { return rows }
    rows.extend(page[1..])
  }
}

fn compare_with_model(take_steps: fn(edit Model)) {
  with_server(() => {
    var model = Model("POLICY {hash(policy_json)}")
    sign_in_all(Person.all.map(person => person.name))
    take_steps(edit model)
    expect all_pages("RECORD") == model.record()
    expect all_pages("LOG").map(row => row.split(' ').list()[2..].join(" ")) == model.log
    expect send("bob", "SESSIONS")[1..] == model.sessions()
  })
}

type Steps = List<Step> where it.size <= 60

test "the relay agrees with the model, whatever anyone does" (steps: Steps) {
  compare_with_model(model => {
    take_step(edit model, :console_dials)
    for step in steps { take_step(edit model, step) }
  })
}

test "the relay agrees with the model through a long day's work" (seed: u64) {
  var rng = random.new(seed)
  compare_with_model(model => {
    for _ in 0..160 { take_step(edit model, model.likely_step(edit rng)) }
  })
}
