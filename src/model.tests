// Compares the relay with a plain model, which is written from SPEC.md and calls none of its code.
import ./people { Caller, Name }
import ./samples { sample_state }
import ./state { State }

// Ann is an engineer, Bob is a reviewer, and Eve is both.
table Person | is_engineer: Bool | is_reviewer: Bool {
  ann        | true              | false
  bob        | false             | true
  eve        | true              | true
}

// These scores were worked out by hand from policy.json.
table Sample | text: Str              | points: Int | dollars: Int | is_risky: Bool {
  look       | "show cash"            | 0           | 0            | false
  debit      | "post cash 400"        | 2           | 400          | false
  credit     | "post cash -600"       | 2           | 600          | false
  transfer   | "transfer cash bank 1" | 7           | 1            | false
  delete     | "delete cash"          | 10          | 0            | true
  unknown    | "drop all"             | 0           | 0            | true
}

// Each step but `run` is aimed at the command at the front.
type Step =
  | run(Person, Sample)
  | approve(Person, is_exact: Bool)
  | reject(Person)
  | sign_off(Person, engineer: Person)
  | console_runs_one

data Item { id: Int, author: Person, sample: Sample }

data Model {
  queue: List<Item> = [],
  is_held: Bool = false,     // whether the first in the queue is
  counted: List<Item> = [],  // what has been let through, and not signed off
  sent: List<(Int, Text)> = [],
  last_id: Int = 0,
}

fn Model.consider_first(edit self) {
  first = @queue.first() else return
  session = @counted.filter(item => item.author == first.author) + [first]
  @is_held = first.sample.is_risky
    or (first.sample.points > 0 and session.sum(item => item.sample.points) > 20)
    or (first.sample.dollars > 0 and session.sum(item => item.sample.dollars) > 1000)
  if not @is_held { @counted.push(first) }
}

// Returns whether the step was accepted.
fn Model.take_step(edit self, step: Step) -> Bool {
  match step {
    :run(author, sample) => {
      if not author.is_engineer { return false }
      @last_id += 1
      @queue.push(Item { id: @last_id, author, sample })
      if @queue.size == 1 { @consider_first() }
    }
    :approve(by, is_exact) => {
      if not (@is_held and is_exact and by.is_reviewer and by != @queue[0].author) { return false }
      @is_held = false
      @counted.push(@queue[0])
    }
    :reject(by) => {
      if not (@is_held and (by.is_reviewer or by == @queue[0].author)) { return false }
      @is_held = false
      @queue.clear()
    }
    :sign_off(by, engineer) => {
      if not by.is_reviewer or by == engineer { return false }
      if not @counted.any(item => item.author == engineer) { return false }
      @counted.retain(item => item.author != engineer)
    }
    :console_runs_one => {
      if @queue.is_empty() or @is_held { return false }
      first = @queue.remove(0)
      @sent.push((first.id, first.sample.text))
      @consider_first()
    }
  }

  true
}

fn caller(person: Person) -> Caller {
  var who = Caller { name: person.name, roles: [] }
  if person.is_engineer { who.roles.push(:engineer) }
  if person.is_reviewer { who.roles.push(:reviewer) }
  who
}

// Takes the step in the real State, aimed where the model says the front is.
fn take_real_step(edit state: State, edit sent: List<(Int, Text)>, step: Step, model: Model) {
  now = Moment.epoch()
  front = model.queue.first() else Item { id: model.last_id, author: :ann, sample: :delete }
  match step {
    :run(author, sample) => _ = state.submit(caller(author), sample.text, :nothing, now)
    :approve(by, is_exact) => {
      text = if is_exact { Text(front.sample.text) } else { front.sample.text.upper_ascii() }
      state.approve(caller(by), front.id, text, now)
    }
    :reject(by) => state.reject(caller(by), front.id, "no", now)
    :sign_off(by, engineer) => {
      last = model.counted.last_where(item => item.author == engineer)?.id else 0
      state.sign_off(caller(by), engineer.name, last, now)
    }
    :console_runs_one => {
      (id, text) = state.dispatch(state.console, now) else fail NothingToSend {}
      sent.push((id, text))
      state.finish(state.console, id, 0, now)
    }
  }
}

data NothingToSend {}

// With the console often taking a turn, the totals reach their limits.
test "the relay accepts the same steps as the model, and sends the same commands" (
  steps: List<(Step, Bool)>,
) {
  var state = sample_state(), sent = List<(Int, Text)>(), model = Model {}
  for (chosen, is_console_quick) in steps {
    var turns: List<Step> = [chosen]
    if is_console_quick { turns.push(:console_runs_one) }
    for step in turns {
      var is_accepted = true
      take_real_step(edit state, edit sent, step, model) catch _ { is_accepted = false }
      expect is_accepted == model.take_step(step)
      expect sent == model.sent
      expect (state.held_notice() is not none) == model.is_held
    }
  }
}
