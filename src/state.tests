// Most of these tests break a rule in `State.rules` on purpose, which the relay itself never does.
import ./batch { Summary }
import ./memory { max_queue_size }
import ./samples { sample_policy, sample_state }

const now = Moment.epoch()
const ann = Caller { name: "ann", roles: [:engineer] }
const bob = Caller { name: "bob", roles: [:reviewer] }

// A relay to which Ann has sent these commands. The console has the first, unless that's held.
fn relay_with(texts: [Line]) -> State {
  var state = sample_state()
  for text in texts { _ = state.submit(ann, text, max_queue_size, now) }

  _ = state.dispatch(state.console, now)
  state
}

const march = OpenBatch { title: "March", texts: ["post cash 5", "delete cash", "drop all"] }

fn State.add_march(edit self) { _ = @submit_batch(ann, march, max_queue_size, now) }

fn State.approve_march(edit self) { @approve(bob, 1, digest_of(march.texts), now) }

// Ann's batch is the commands from 1 to 3, which are held.
fn relay_with_batch() -> State {
  var state = sample_state()
  state.add_march()
  state
}

// Returns the name of the first rule that this edit breaks.
fn broken_rule(before: State, make_edit: fn(edit State) fails Refusal) -> Text? {
  var after = copy before, tx = saved_state.fake_tx("", now)
  tx.skip_proof()
  make_edit(edit after)
  saved_state.run_rules(before, after, edit tx)
  Text((try tx.broken_rule).text())
}

fn cleared_command(
  author: Name,
  text: Line,
  cost: Cost = Cost { points: 2, amount: 5 },
) -> Command {
  var command = Command(author, text, 2)
  command.judge(Verdict { cost, risk: none })
  command
}

// ## The record

test "a command can end, but can't be removed, rewritten or made ready to send again" {
  rule = "a command moves one stage at a time, and is never rewritten"
  relay = relay_with(["post cash 5"])
  expect broken_rule(relay, state => state.finish(state.console, 1, 0, now)) is none
  expect broken_rule(relay, state => state.commands.remove(1)) == rule
  expect broken_rule(relay, state => state.commands.put(1, cleared_command("ann", "post cash 5")))
    == rule

  var forged = each(cleared_command("eve", "post cash 5"), cleared_command("ann", "post cash 6"))
  forged.send()
  expect broken_rule(relay, state => state.commands.put(1, forged)) == rule
}

test "an event can't be changed or removed" {
  rule = "an event is never changed or removed"
  relay = relay_with(["post cash 5"])
  expect broken_rule(relay, state => state.log.put(1, LogEntry { at: now, event: :sent(1) }))
    == rule
  expect broken_rule(relay, state => state.log.remove(1)) == rule
}

// ## Batches

test "a batch is held at once, or else when the command ahead of it ends" {
  var relay = relay_with(["status"])
  relay.add_march()
  expect relay.held_notice() is none
  relay.finish(relay.console, 1, 7, now)

  digest = digest_of(march.texts)
  expect relay.held_notice()?.line() == "HELDBATCH 2 4 ann 12 5.00 1 1 {digest} March"
  expect relay_with_batch().held_notice()?.line() == "HELDBATCH 1 3 ann 12 5.00 1 1 {digest} March"
}

test "a batch is queued only if all of it fits" {
  var relay = relay_with(["status"])
  expect relay.submit_batch(ann, march, 3, now) fails :queue_full
  expect relay.submit_batch(ann, march, 4, now).last == 4
}

test "a batch can't arrive with a command missing, or with another in its place" {
  relay = relay_with(["status"])
  at = each(2..=4)
  expect broken_rule(relay, state => {
    state.add_march()
    was = state.command(at)
    match each(0..3) {
      0 => state.commands.remove(at)
      1 => state.commands.put(at, Command("ann", was.text, was.first_event))
      else => state.commands.put(at, Command("eve", was.text, was.first_event, was.batch))
    }
  }) == "a batch is queued, scored and approved whole"
}

test "a batch can't be scored in part, or be added to later" {
  rule = "a batch is queued, scored and approved whole"
  var relay = relay_with(["status"])
  relay.add_march()
  expect broken_rule(relay, state => state.enqueue("ann", "status", state.command(2).batch, now))
    == rule
  expect broken_rule(relay, state => state.edit_command(each(2..=4), command => {
    command.judge(sample_policy().judge_in_batch(command.text))
  })) == rule
}

test "a batch can't be approved in part, or by two reviewers" {
  relay = relay_with_batch()
  expect broken_rule(relay, state => state.approve_march()) is none

  at = each(1..=3)
  expect broken_rule(relay, state => {
    state.approve_march()
    var command = relay.command(at)
    if each(true, false) { command.approve("cat", digest_of(march.texts)) }
    state.commands.put(at, command)
  }) == "a batch is queued, scored and approved whole"
}

test "a batch keeps its title and its digest" {
  expect broken_rule(relay_with_batch(), state => state.titles.put(1, "April"))
    == "a title is never changed or removed"

  var relay = relay_with(["status"])
  relay.add_march()
  was = relay.command(2)
  forged = Command("ann", was.text, was.first_event, Batch { first: 2, last: 4, digest: "other" })
  expect broken_rule(relay, state => state.commands.put(2, forged))
    == "a command moves one stage at a time, and is never rewritten"
}

// ## Verdicts

test "a policy can't be swapped for another under the same hash" {
  looser = Policy { ..sample_policy(), hold_at: 99 }
  expect broken_rule(sample_state(), state => state.adopt_policy(looser, "looser", now)) is none
  expect broken_rule(sample_state(), state => state.policies.put("sample", Frozen.of(looser)))
    == "a policy is never changed or removed"
}

// Ann has 600.00 to her name, and nothing is queued.
fn relay_with_total() -> State {
  var state = relay_with(["post cash 600"])
  state.finish(state.console, 1, 0, now)
  state
}

test "a command can't be cleared with a verdict of its own" {
  forged = each(
    cleared_command("ann", "delete cash", no_cost),
    cleared_command("ann", "drop all", no_cost),
    cleared_command("ann", "post cash 300", Cost { points: 2, amount: 3 }),
    cleared_command("ann", "post cash 600", Cost { points: 2, amount: 600 }),
  )
  expect broken_rule(relay_with_total(), state => state.commands.insert(2, forged))
    == "every verdict is the policy's"
}

test "a batch's command can't be given a lower score than the policy's" {
  expect broken_rule(sample_state(), state => {
    state.add_march()
    was = state.command(2)
    var forged = Command("ann", was.text, was.first_event, was.batch)
    forged.judge(Verdict { cost: no_cost, risk: :batch })
    state.commands.put(2, forged)
  }) == "every verdict is the policy's"
}

test "the limits would hold even if a verdict were wrong" {
  (cost, is_small) = each(
    (Cost { points: 9, amount: 400 }, true),
    (Cost { points: 10, amount: 0 }, false),
    (Cost { points: 0, amount: 400.01 }, false),
  )
  before = relay_with_total()
  var after = copy before
  after.commands.insert(2, cleared_command("ann", "status", cost))
  after.charge("ann", cost, 2)
  expect safeguards.unreviewed_work_is_small(before, after) == is_small
}

// ## Totals

test "a command that passes or is approved has to be counted in full, for its author" {
  rule = "every command that's cleared is counted"
  relay = each(sample_state(), relay_with(["post payroll 5"]))
  (engineer, total) = each(
    ("ann", no_cost),
    ("ann", Cost { points: 2, amount: 4.99 }),
    ("eve", Cost { points: 2, amount: 5 }),
  )
  expect broken_rule(relay, state => {
    if state.held_notice() is none {
      _ = state.submit(ann, "post cash 5", max_queue_size, now)
    } else {
      state.approve(bob, 1, "post payroll 5", now)
    }

    state.sessions.remove("ann")
    state.sessions.put(engineer, Session { total, last_command: 1 })
  }) == rule
}

test "a batch has to be counted in full, up to its last command" {
  session = each(
    Session { total: Cost { points: 2, amount: 5 }, last_command: 3 },
    Session { total: Cost { points: 12, amount: 0 }, last_command: 3 },
    Session { total: Cost { points: 12, amount: 5 }, last_command: 1 },
  )
  expect broken_rule(relay_with_batch(), state => {
    state.approve_march()
    state.sessions.put("ann", session)
  }) == "every command that's cleared is counted"
}

test "a total can't be lowered without someone else's sign-off, or raised without a command" {
  rule = "only someone else's sign-off lowers a total"
  relay = relay_with(["post cash 5"])
  expect broken_rule(relay, state => state.sign_off(bob, "ann", 1, now)) is none
  expect broken_rule(relay, state => state.sessions.remove("ann")) == rule
  expect broken_rule(relay, state => {
    state.sessions.put("ann", Session { total: no_cost, last_command: 1 })
  }) == rule

  expect broken_rule(relay, state => {
    state.sessions.remove("ann")
    state.log_event(now, :signed_off("ann", "ann", 1))
  }) == rule

  expect broken_rule(relay, state => state.charge("ann", Cost { points: 1, amount: 0 }, 1))
    == "only a command that's cleared is counted"
}

// ## Discarding

fn State.edit_command(edit self, id: CommandId, make_edit: fn(edit Command) fails Refusal) {
  var command = @command(id)
  make_edit(edit command)
  @commands.put(id, command)
}

test "a rejected or lost command can't leave one behind it in the queue" {
  is_held = each(true, false)
  relay = relay_with([if is_held { "delete cash" } else { "status" }, "status", "status"])
  expect broken_rule(relay, state => {
    if is_held { state.reject(bob, 1, "no", now) } else { state.lose(state.console, 1, now) }
  }) is none

  expect broken_rule(relay, state => {
    state.edit_command(1, command => if is_held {
      command.reject("bob", "no")
    } else {
      command.lose()
    })

    state.edit_command(each(2, 3), command => command.discard(1))
  }) == "a rejection, a loss or a failure in a batch discards the queue"
}

test "a command can't be discarded behind one that's held, running or done" {
  relay = relay_with([each("delete cash", "status"), "status"])
  expect broken_rule(relay, state => {
    if state.held_notice() is none and each(true, false) {
      state.edit_command(1, command => command.finish(1))
    }

    state.discard_queue(now)
  }) == "nothing else discards a command"
}

// The console has the first command of Ann's batch.
fn relay_running_batch() -> State {
  var state = relay_with_batch()
  state.approve_march()
  _ = state.dispatch(state.console, now)
  state
}

test "a batch goes on only while its commands end with 0" {
  var relay = relay_running_batch()
  status = each(0, 1, -1)
  expect broken_rule(relay, state => state.finish(state.console, 1, status, now)) is none
  relay.finish(relay.console, 1, status, now)
  expect relay.dispatch(relay.console, now)?.0 == if status == 0 { some(2) } else { none }
}

test "the rest of a batch can't be kept after a failure, or discarded after a success" {
  expect broken_rule(relay_running_batch(), state => {
    state.edit_command(1, command => command.finish(7))
    state.edit_command(each(2, 3), command => command.discard(1))
  }) == "a rejection, a loss or a failure in a batch discards the queue"

  expect broken_rule(relay_running_batch(), state => {
    state.edit_command(1, command => command.finish(0))
    state.discard_queue(now)
  }) == "nothing else discards a command"
}

// ## Withdrawing

// Ann's first command is running, and she has withdrawn these of the four behind it.
fn relay_without(withdrawn: [CommandId]) -> State {
  var state = relay_with(List.filled(5, "status"))
  for id in withdrawn { state.withdraw(ann, id, now) }
  state
}

test "whichever commands are withdrawn, the others run in order, or are the ones discarded" {
  withdrawn = [2, 3, 4, 5].filter(_ => each(true, false))
  others = [2, 3, 4, 5].filter(id => not withdrawn.has(id))
  var relay = relay_without(withdrawn)
  if each(true, false) {
    for id in [1] + others {
      expect relay.unfinished_command()?.0 == id
      expect broken_rule(relay, state => state.finish(state.console, id, 0, now)) is none
      relay.finish(relay.console, id, 0, now)
      _ = relay.dispatch(relay.console, now)
    }
  } else {
    expect broken_rule(relay, state => state.lose(state.console, 1, now)) is none
    relay.lose(relay.console, 1, now)
    expect relay.log.get(relay.next_event - 1)?.event
      == if others.is_empty() { :lost(1) } else { :discarded(others[0], others[others.size - 1]) }
  }

  expect relay.front == 6
  for id in withdrawn { expect relay.command(id).stage is :withdrawn }
}

test "a withdrawn command can't be queued again, cleared or discarded" {
  relay = relay_without([2])
  var forged = Command("ann", "status", relay.command(2).first_event)
  match each(0..3) {
    0 => {}
    1 => forged.judge(Verdict { cost: no_cost, risk: none })
    else => forged.discard(1)
  }

  expect broken_rule(relay, state => state.commands.put(2, forged))
    == "a command moves one stage at a time, and is never rewritten"
}

test "a batch's command can be withdrawn only if it's all of the batch" {
  var relay = relay_with(["status"])
  relay.add_march()
  expect relay.withdraw(ann, each(2..=4), now) fails :in_batch

  _ = relay.submit_batch(ann, OpenBatch { title: "One", texts: ["status"] }, 5, now)
  expect broken_rule(relay, state => state.withdraw(ann, 5, now)) is none
}

// ## The log and the record agree

type Action =
  | submit
  | approve
  | reject
  | dispatch
  | finish
  | lose
  | sign_off
  | adopt_policy
  | submit_batch
  | approve_batch
  | reject_batch
  | fail_in_batch
  | withdraw
  | lose_with_withdrawn

// A relay on which the action will succeed.
fn relay_before(action: Action) -> State {
  if action is :submit | :submit_batch { return sample_state() }
  if action is :approve_batch | :reject_batch { return relay_with_batch() }
  if action is :fail_in_batch { return relay_running_batch() }
  if action is :lose_with_withdrawn { return relay_without([2, 5]) }
  if action is :finish | :lose | :sign_off { return relay_with(["status", "delete cash"]) }
  var state = relay_with(["delete cash", "status"])
  if action is :dispatch { state.approve(bob, 1, "delete cash", now) }
  state
}

fn State.act(edit self, action: Action) {
  match action {
    :submit => _ = @submit(ann, "status", max_queue_size, now)
    :approve => @approve(bob, 1, "delete cash", now)
    :reject | :reject_batch => @reject(bob, 1, "no", now)
    :dispatch => _ = @dispatch(@console, now)
    :finish => @finish(@console, 1, 0, now)
    :lose | :lose_with_withdrawn => @lose(@console, 1, now)
    :sign_off => @sign_off(bob, "ann", 1, now)
    :adopt_policy => @adopt_policy(sample_policy(), "another", now)
    :submit_batch => @add_march()
    :approve_batch => @approve_march()
    :fail_in_batch => @finish(@console, 1, 7, now)
    :withdraw => @withdraw(ann, 2, now)
  }
}

fn events_of(action: Action) -> List<Event> {
  var state = relay_before(action)
  first = state.next_event
  state.act(action)
  state.log.all().from(first).values().map(entry => entry.event)
}

// Takes the action, but logs these events in place of its own.
fn rule_broken_by_log(action: Action, logged: [Event]) -> Text? {
  relay = relay_before(action)
  broken_rule(relay, state => {
    state.act(action)
    state.log = copy relay.log
    state.next_event = relay.next_event
    for event in logged { state.log_event(now, event) }
  })
}

test "none of a change's events can be left out, or logged twice" {
  action = each(Action.all)
  logged = events_of(action)
  expect rule_broken_by_log(action, logged) is none

  at = each(0..logged.size)
  expect rule_broken_by_log(action, logged + [logged[at]])
    == "every event in the log happened, and is there once"
  expect rule_broken_by_log(action, logged[..at] + logged[at + 1..])
    == if action is :sign_off {
      "only someone else's sign-off lowers a total"
    } else {
      "every step in the record is in the log"
    }
}

test "an event can't have another person, text, score or status than the record" {
  (action, at, wrong) = each(
    (Action.submit, 0, Event.queued(1, "eve", "status")),
    (:submit, 0, :queued(1, "ann", "show cash")),
    (:submit, 1, :passed(1, Cost { points: 1, amount: 0 })),
    (:approve, 0, :approved(1, "cat")),
    (:approve, 0, :passed(1, Cost { points: 10, amount: 0 })),
    (:reject, 0, :rejected(1, "cat", "no")),
    (:reject, 0, :rejected(1, "bob", "yes")),
    (:reject, 1, :discarded(2, 3)),
    (:dispatch, 0, :sent(2)),
    (:finish, 0, :done(1, 1)),
    (:finish, 1, :held(2, "ann", :high_score, Cost { points: 10, amount: 0 }, "show cash")),
    (:lose, 0, :done(1, 0)),
    (:withdraw, 0, :withdrawn(2, "eve")),
    (:withdraw, 0, :withdrawn(1, "ann")),
    (:approve_batch, 2, :approved(3, "cat")),
    (:reject_batch, 1, :discarded(2, 2)),
    (:submit_batch, 0, :batch_queued(1, 2, "ann", "March")),
    (:submit_batch, 0, :batch_queued(1, 3, "eve", "March")),
    (:submit_batch, 0, :batch_queued(1, 3, "ann", "April")),
    (:submit_batch, 4, :held(1, "ann", :batch, Cost { points: 2, amount: 5 }, "post cash 5")),
  )
  var logged = events_of(action)
  logged[at] = wrong
  expect rule_broken_by_log(action, logged) == "every step in the record is in the log"
}

test "a discarding's event can't begin or end with a withdrawn command, or be split" {
  wrong: List<Event> = each(
    [:discarded(2, 4)],
    [:discarded(3, 5)],
    [:discarded(3, 3), :discarded(4, 4)],
    [:discarded(3, 4), :discarded(4, 3)],
  )
  expect rule_broken_by_log(:lose_with_withdrawn, [Event.lost(1)] + wrong)
    == "every event in the log happened, and is there once"
}

test "a held batch's event can't have other figures, another digest or another title" {
  var logged = events_of(:submit_batch)
  :batch_held(batch, author, summary, title) = copy logged[4] else panic("the batch is held")
  logged[4] = each(
    Event.batch_held(Batch { ..batch, digest: "other" }, author, summary, title),
    :batch_held(batch, author, Summary { ..summary, amount: 0 }, title),
    :batch_held(batch, author, Summary { ..summary, high: 0 }, title),
    :batch_held(batch, author, summary, "April"),
  )
  expect rule_broken_by_log(:submit_batch, logged) == "every step in the record is in the log"
}

test "an event can't be logged unless the same change makes it true" {
  event = each(
    Event.queued(1, "ann", "status"),
    :passed(1, no_cost),
    :approved(1, "bob"),
    :sent(1),
    :output(1, []),
    :done(1, 0),
    :discarded(2, 2),
    :withdrawn(2, "ann"),
    :signed_off("ann", "bob", 1),
    :console_joined("books"),
    :policy_changed("sample"),
    :batch_queued(1, 2, "ann", "March"),
  )
  expect broken_rule(relay_with(["status", "status"]), state => state.log_event(now, event))
    == "every event in the log happened, and is there once"
}

test "output can be logged only for the command that's running" {
  (text, id) = each(("status", 2), ("delete cash", 1))
  expect broken_rule(relay_with([text, "status"]), state => {
    state.log_event(now, :output(id, []))
    state.output_lines += 1
  }) == "every event in the log happened, and is there once"
}

test "an event can't skip a number, or be put where nobody will be shown it" {
  rule = "the log has no gaps"
  relay = relay_with(["status"])
  entry = LogEntry { at: now, event: :output(1, []) }
  expect broken_rule(relay, state => { state.next_event += each(1, -1) }) == rule
  expect broken_rule(relay, state => state.log.insert(each(0, state.next_event), entry)) == rule
}

// ## The console

// Its report can be on its way to the store just as the new console signs in.
test "a console that has been replaced can't report, or be given a command" {
  var relay = relay_with(["status"])
  replaced = relay.console
  _ = relay.attach_console("books", now)
  expect relay.add_output(replaced, 1, [[]], now) fails :replaced
  expect relay.finish(replaced, 1, 0, now) fails :replaced
  expect relay.lose(replaced, 1, now) fails :replaced
  expect relay.dispatch(replaced, now) fails :replaced
}
