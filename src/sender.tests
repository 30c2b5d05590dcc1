import ./batch { digest_of }
import ./memory { max_queue_size }
import ./samples { sample_state }

const now = Moment.epoch()
const ann = Caller { name: "ann", roles: [:engineer] }
const bob = Caller { name: "bob", roles: [:reviewer] }

test "a connection is halted just if one of its commands that isn't withdrawn is dropped" {
  var relay = sample_state(), sender = Sender(), own = List<CommandId>()
  for _ in 0..4 {
    id = relay.submit(ann, "status", max_queue_size, now)
    if each(true, false) { continue }  // Another connection sent it.
    sender.accepted = sender.accepted_with(relay, id)
    own.push(id)
    if id > 1 and each(true, false) { relay.withdraw(ann, id, now) }
  }

  expect not sender.is_halted(relay)
  _ = relay.dispatch(relay.console, now)
  relay.lose(relay.console, 1, now)
  expect sender.is_halted(relay) == own.any(id => relay.command(id).stage is not :withdrawn)
}

test "a connection forgets the commands that have ended, and its last ones if they're withdrawn" {
  var relay = sample_state()
  for _ in 1..=5 { _ = relay.submit(ann, "status", max_queue_size, now) }
  _ = relay.dispatch(relay.console, now)
  relay.withdraw(ann, 4, now)
  relay.finish(relay.console, 1, 0, now)
  expect Sender { accepted: [1, 2, 3, 4] }.accepted_with(relay, 5) == [2, 3, 5]
}

test "a batch's last id tells whether an earlier command in it has failed" {
  var relay = sample_state()
  texts: List<Line> = ["post cash 5", "delete cash", "drop all"]
  _ = relay.submit_batch(ann, OpenBatch { title: "March", texts }, max_queue_size, now)
  relay.approve(bob, 1, digest_of(texts), now)
  _ = relay.dispatch(relay.console, now)
  status = each(0, 1, -1)
  relay.finish(relay.console, 1, status, now)
  expect Sender { accepted: [3] }.is_halted(relay) == (status != 0)
}
