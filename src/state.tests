// These tests break each rule in `State.rules` on purpose, which the relay itself never does.
import ./policy { Verdict }
import ./samples { sample_state }

const now = Moment.epoch()

// Returns whether the rules allow this edit, once Ann's "post cash 5" has been sent to the console.
fn is_allowed(make_edit: fn(edit State) fails Refusal) -> Bool {
  var before = sample_state()
  ann = Caller { name: "ann", roles: [:engineer] }
  _ = before.submit(ann, "post cash 5", :nothing, now)
  _ = before.dispatch(before.console, now)

  var after = copy before, tx = saved_state.fake_tx("", now)
  tx.skip_proof()
  make_edit(edit after)
  saved_state.run_rules(before, after, edit tx)
  tx.broken_rule is none
}

fn cleared_command(author: Name, text: Line) -> Command {
  var command = Command(author, text, 1)
  command.judge(Verdict { cost: Cost { points: 2, amount: 5 }, risk: none })
  command
}

test "a command can end, but can't be removed, rewritten or made ready to send again" {
  expect is_allowed(state => state.finish(state.console, 1, 0, now))
  expect not is_allowed(state => state.commands.remove(1))
  expect not is_allowed(state => state.commands.put(1, cleared_command("ann", "post cash 5")))

  var forged = each(cleared_command("eve", "post cash 5"), cleared_command("ann", "post cash 6"))
  forged.send()
  expect not is_allowed(state => state.commands.put(1, forged))
}

test "an event can't be changed or removed" {
  expect not is_allowed(state => state.log.put(1, LogEntry { at: now, event: :sent(1) }))
  expect not is_allowed(state => state.log.remove(1))
}

test "a total can't be lowered without someone else's sign-off" {
  bob = Caller { name: "bob", roles: [:reviewer] }
  expect is_allowed(state => state.sign_off(bob, "ann", 1, now))
  expect not is_allowed(state => state.sessions.put("ann", Session {
    total: no_cost,
    last_command: 1,
  }))

  expect not is_allowed(state => {
    state.sessions.remove("ann")
    state.record(now, :signed_off("ann", "ann", 1))
  })
}
