// A plain model of the relay, which is written from SPEC.md and README.md and calls none of its
// code. It says which lines each connection gets, and scenes/against_model.tests compares the real
// relay with it.
import codec
import random
import sha256
import ./samples { pick }

// Ann is an engineer, Bob is a reviewer, and Eve is both.
pub table Person | is_engineer: Bool | is_reviewer: Bool {
  ann            | true              | false
  bob            | false             | true
  eve            | true              | true
}

// These scores were worked out by hand from policy.json.
pub table Sample | text: Str              | points: Int | dollars: Int | risk: Str {
  look           | "show cash"            | 0           | 0            | "none"
  debit          | "post cash 400"        | 2           | 400          | "none"
  credit         | "post cash -600"       | 2           | 600          | "none"
  transfer       | "transfer cash bank 1" | 7           | 1            | "none"
  delete         | "delete cash"          | 10          | 0            | "high_score"
  unknown        | "drop all"             | 0           | 0            | "unknown_verb"
}

// How far a command is from the back of the queue, where 1 is the last.
pub type Place = Int where 0 <= it <= 4

// A review is aimed at the command at the front.
pub type Request =
  | run(Sample)
  | run_bad_text
  | open_batch
  | add(Sample)
  | end_batch
  | resume
  | approve(is_exact: Bool)
  | reject
  | withdraw(Place)
  | sign_off(engineer: Person)

// So is a report.
pub type Report = output | done(has_failed: Bool) | lost

pub type Step =
  | ask(Person, Request)
  | redial(Person)
  | report(Report)
  | console_dials
  | console_hangs_up
  | power_fails

data Item {
  id: Int,
  author: Person,
  sample: Sample,
  first_event: Int,
  batch: Int? = none,
  is_in_script: Bool = true,  // until its author redials
  stage: Text = "queued",
  score: Text = "",
  approver: Text = "",
  output_lines: Int = 0,
}

pub type Model {
  ended: List<Item> = [],
  queue: List<Item> = [],
  counted: List<Item> = [],  // what has been let through, and not signed off
  halted: List<Person> = [],
  open_batches: Map<Text, List<Sample>> = Map(),  // by the sender's name
  pub has_console: Bool = false,
  pub log: List<Text> = [],
  pub console_inbox: List<Text> = [],
}

pub fn Model.new(policy_event: Text) -> Model { Model { log: [policy_event] } }

fn Model.is_first(self, stage: Str) -> Bool { @queue.first()?.stage == stage }

fn Model.front_id(self) -> Int { @ended.size + 1 }

fn Model.id_at(self, place: Place) -> Int { @front_id() + @queue.size - place }

fn Model.session_of(self, engineer: Person) -> List<Item> {
  @counted.filter(item => item.author == engineer)
}

fn Model.is_running(self) -> Bool { @is_first("sent") }

// The first command, and the rest of its batch if it's in one.
fn Model.under_review(self) -> List<Item> {
  @queue.filter(item => {
    item.id == @front_id() or (item.batch is not none and item.batch == @queue[0].batch)
  })
}

fn digest(items: [Item]) -> Text {
  codec.hex(sha256.sha256(items.map(item => "{item.sample.text}\n").join("")))
}

// ## What clients send

pub fn Model.request_line(self, request: Request) -> Text {
  var text = Text(@queue.first()?.sample.text else "delete cash")
  if @queue.first()?.batch is not none { text = digest(@under_review()) }
  match request {
    :run(sample) => "RUN {sample.text}"
    :run_bad_text => "RUN show\tcash"
    :open_batch => "BATCH some work"
    :add(sample) => "ADD {sample.text}"
    :end_batch => "END"
    :resume => "RESUME"
    :approve(is_exact) => "APPROVE {@front_id()} {if is_exact { text } else { text.upper_ascii() }}"
    :reject => "REJECT {@front_id()} no"
    :withdraw(place) => "WITHDRAW {@id_at(place)}"
    :sign_off(engineer) => "SIGNOFF {engineer.name} {@session_of(engineer).last()?.id else 0}"
  }
}

pub fn Model.report_line(self, report: Report) -> Text {
  match report {
    :output => "OUT {@front_id()} row {@log.size}"
    :done(has_failed) => "DONE {@front_id()} {if has_failed { 3 } else { 0 }}"
    :lost => "LOST {@front_id()}"
  }
}

// ## What the relay does

// Scores the first command if it's new there, and sends it if it's cleared.
fn Model.move_on(edit self) {
  while @is_first("withdrawn") { @end_first("withdrawn") }
  if @is_first("queued") {
    if @queue[0].batch is none { @score_first() } else { @hold_batch() }
  }

  if @is_first("cleared") and @has_console {
    @queue[0].stage = "sent"
    @log.push("SENT {@front_id()}")
    @console_inbox.push("RUN {@front_id()} {@queue[0].sample.text}")
  }
}

fn Model.score_first(edit self) {
  Item { id, author, sample, .. } = copy @queue[0]
  session = @session_of(author) + [@queue[0]]
  risk = if sample.risk != "none" {
    sample.risk
  } else if sample.points > 0 and session.sum(item => item.sample.points) > 20 {
    "points_total"
  } else if sample.dollars > 0 and session.sum(item => item.sample.dollars) > 1000 {
    "amount_total"
  } else {
    "none"
  }

  points = if sample is :unknown { Text("unknown") } else { "{sample.points}" }
  amount = if sample is :unknown { Text("unknown") } else { "{sample.dollars}.00" }
  @queue[0].score = " risk={risk} points={points} amount={amount}"
  if risk == "none" {
    @clear(0, "PASSED {id} {points} {amount}")
  } else {
    @queue[0].stage = "held"
    @log.push("HELD {id} {author.name} {risk} {points} {amount} {sample.text}")
  }
}

fn Model.hold_batch(edit self) {
  items = @under_review()
  for at, item in items {
    @queue[at].stage = "held"
    @queue[at].score = match item.sample {
      :unknown => " risk=unknown_verb points=unknown amount=unknown"
      else => " risk={if item.sample.points >= 10 { "high_score" } else { "batch" }}"
        + " points={item.sample.points} amount={item.sample.dollars}.00"
    }
  }

  points = items.sum(item => item.sample.points)
  dollars = items.sum(item => item.sample.dollars)
  high = items.count(item => item.sample.points >= 10)
  unscored = items.count(item => item.sample is :unknown)
  @log.push(
    "HELDBATCH {@front_id()} {@front_id() + items.size - 1} {items[0].author.name} {points}"
      + " {dollars}.00 {high} {unscored} {digest(items)} some work"
  )
}

fn Model.clear(edit self, at: Int, event: Text) {
  @queue[at].stage = "cleared"
  @counted.push(@queue[at])
  @log.push(event)
}

fn Model.end_first(edit self, stage: Text) { @ended.push(Item { ..@queue.remove(0), stage }) }

fn Model.drop_queue(edit self, stage: Text, event: Text) {
  id = @front_id()
  @log.push(event)
  dropped = @queue.filter(item => item.stage != "withdrawn")
  if dropped.size > 1 {
    @log.push("DISCARDED {dropped[1].id} {dropped[dropped.size - 1].id}")
  }

  @halted += dropped.filter(item => item.is_in_script).map(item => item.author)
  @end_first(stage)
  while not @queue.is_empty() {
    @end_first(if @is_first("withdrawn") { "withdrawn" } else { "discarded behind={id}" })
  }
}

// Forgives what has happened so far.
fn Model.resume(edit self, person: Person) {
  @halted.retain(other => other != person)
  @open_batches.swap_remove(person.name)
}

fn Model.refuse(edit self, person: Person, error: Str) -> Text {
  @halted.push(person)
  @open_batches.swap_remove(person.name)
  "ERR {error}"
}

fn Model.enqueue(edit self, author: Person, sample: Sample, batch: Int?) {
  id = @front_id() + @queue.size
  @log.push("QUEUED {id} {author.name} {sample.text}")
  @queue.push(Item { id, author, sample, first_event: @log.size, batch })
}

// Returns the reply.
pub fn Model.ask(edit self, person: Person, request: Request) -> Text {
  if request is :run(_) | :open_batch | :add(_) | :end_batch {
    is_open = @open_batches.has(person.name)
    if not person.is_engineer { return @refuse(person, "forbidden") }
    if @halted.has(person) { return @refuse(person, "halted") }
    if is_open and request is :run(_) | :open_batch { return @refuse(person, "in_batch") }
    if not is_open and request is :add(_) | :end_batch { return @refuse(person, "no_batch") }
  }

  var reply = "OK"
  id = @front_id() + @queue.size
  match request {
    :run(sample) => {
      @enqueue(person, sample, none)
      reply = "OK {id}"
    }
    :run_bad_text => return @refuse(person, "bad_text")
    :open_batch => @open_batches[person.name] = []
    :add(sample) => @open_batches.get_or_insert(person.name, []).push(sample)
    :end_batch => {
      samples = @open_batches.swap_remove(person.name) else panic("a batch is open")
      if samples.is_empty() { return @refuse(person, "empty_batch") }
      @log.push("BATCH {id} {id + samples.size - 1} {person.name} some work")
      for sample in samples { @enqueue(person, sample, id) }
      reply = "OK {id} {id + samples.size - 1}"
    }
    :resume => @resume(person)
    :approve(is_exact) => {
      if not person.is_reviewer { return "ERR forbidden" }
      if not @is_first("held") { return "ERR not_held" }
      if person == @queue[0].author { return "ERR own_work" }
      if not is_exact { return "ERR wrong_text" }
      for at, item in @under_review() {
        @queue[at].approver = " approver={person.name}"
        @clear(at, "APPROVED {item.id} {person.name}")
      }
    }
    :reject => {
      if not @is_first("held") { return "ERR not_held" }
      if not person.is_reviewer and person != @queue[0].author { return "ERR forbidden" }
      @drop_queue("rejected by={person.name}", "REJECTED {@front_id()} {person.name} no")
    }
    :withdraw(place) => {
      at = @queue.find_where(item => item.id == @id_at(place) and item.stage == "queued")
        else return "ERR not_queued"
      if person != @queue[at].author { return "ERR forbidden" }
      if @queue[at].batch is some(first) and @queue.count(item => item.batch == first) > 1 {
        return "ERR in_batch"
      }

      @queue[at].stage = "withdrawn"
      @log.push("WITHDRAWN {@id_at(place)} {person.name}")
    }
    :sign_off(engineer) => {
      if not person.is_reviewer { return "ERR forbidden" }
      if person == engineer { return "ERR own_work" }
      last = @session_of(engineer).last()?.id else return "ERR no_session"
      @counted.retain(item => item.author != engineer)
      @log.push("SIGNEDOFF {engineer.name} {person.name} {last}")
    }
  }

  @move_on()
  reply
}

// Returns the greeting.
pub fn Model.dial(edit self, person: Person) -> List<Text> {
  @resume(person)
  for edit item in @queue {
    if item.author == person { item.is_in_script = false }
  }

  var greeting: List<Text> = ["OK {person.name}"]
  if @is_first("held") {
    greeting += @log.filter(
      line => ["HELD", "HELDBATCH"].any(word => line.starts_with("{word} {@front_id()} "))
    )
  }

  greeting
}

pub fn Model.dial_console(edit self) {
  @has_console = true
  @log.push("CONSOLE books")
  @console_inbox.push("OK books")
  if @is_running() {
    @console_inbox.push("CHECK {@front_id()} {@queue[0].output_lines}")
  }

  @move_on()
}

pub fn Model.report(edit self, report: Report) {
  if not @is_running() {
    @console_inbox.push("ERR not_running")
    @has_console = false
    return
  }

  event = @report_line(report)
  match report {
    :output => {
      @log.push(event)
      @queue[0].output_lines += 1
    }
    :done(true) if @queue[0].batch is not none => @drop_queue("done status=3", event)
    :done(has_failed) => {
      @log.push(event)
      @end_first("done status={if has_failed { 3 } else { 0 }}")
    }
    :lost => @drop_queue("lost", event)
  }

  @move_on()
}

// ## Listings

pub fn Model.record(self) -> List<Text> {
  (@ended + @queue).map(item => {
    batch = item.batch.map(first => " batch={first}") else ""
    "{item.id} author={item.author.name}{batch}{item.score}{item.approver} stage={item.stage}"
      + " event={item.first_event} text={item.sample.text}"
  })
}

pub fn Model.sessions(self) -> List<Text> {
  Person.all.filter_map(engineer => {
    session = @session_of(engineer)
    points = session.sum(item => item.sample.points)
    dollars = session.sum(item => item.sample.dollars)
    "{engineer.name} points={points} amount={dollars}.00 last={(try session.last()).id}"
  })
}

// ## Choosing steps

// Steps that are drawn evenly are mostly refused, and seldom take a total to its limit. These are
// mostly ones that get work done.
pub fn Model.likely_step(self, edit rng: random.Rng) -> Step {
  anyone = pick(edit rng, Person.all)
  engineer = pick(edit rng, [Person.ann, :eve])
  reviewer = pick(edit rng, [Person.bob, :eve])
  match rng.below(100) {
    0..=1 => :power_fails
    2..=4 => :console_hangs_up
    5..=7 => :console_dials
    8..=10 => :redial(anyone)
    11..=13 => :ask(anyone, :sign_off(engineer))
    14..=21 => :ask(anyone, pick(edit rng, [
      Request.run_bad_text,
      :open_batch,
      :end_batch,
      :resume,
      :reject,
      :approve(true),
      :approve(false),
    ]))
    22..=29 if @halted.has(engineer) or rng.below(4) == 0 => :ask(engineer, :resume)
    30..=39 if not @has_console => :console_dials
    40..=84 if @is_first("held") =>
      :ask(reviewer, if rng.below(4) == 0 { :reject } else { :approve(true) })
    40..=84 if @is_running() => :report(pick(edit rng, [
      Report.output,
      :output,
      :done(false),
      :done(false),
      :done(false),
      :done(true),
      :lost,
    ]))
    85..=94 if @queue.size > 1 and rng.below(2) == 0 =>
      :ask(engineer, :withdraw(pick(edit rng, [Place(1), 1, 2, 3])))
    _ if @open_batches.get(engineer.name) is some(samples) => :ask(
      engineer,
      if rng.below(3) < samples.size { :end_batch } else { :add(pick(edit rng, Sample.all)) },
    )
    95..=99 => :ask(engineer, :open_batch)
    else => :ask(engineer, :run(pick(edit rng, Sample.all)))
  }
}
