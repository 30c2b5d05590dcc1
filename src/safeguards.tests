import ./policy { Verdict, no_cost }

// Ann's command, at each point that it can reach.
type Point =
  | queued
  | held
  | approved
  | passed
  | sent
  | done
  | lost
  | rejected
  | discarded
  | withdrawn

fn command_at(point: Point, first_event: Int = 1) -> Command {
  var command = Command("ann", "delete cash", first_event)
  match point {
    :queued => {}
    :held | :approved | :rejected => command.judge(Verdict { cost: no_cost, risk: :high_score })
    :passed | :sent | :done | :lost => command.judge(Verdict { cost: no_cost, risk: none })
    :discarded => command.discard(0)
    :withdrawn => command.withdraw()
  }

  if point is :approved { command.approve("bob", "delete cash") }
  if point is :rejected { command.reject("bob", "no") }
  if point is :sent | :done | :lost { command.send() }
  if point is :done { command.finish(0) }
  if point is :lost { command.lose() }
  command
}

test "a command can take only these steps" {
  steps: List<(Point, Point)> = [
    (:queued, :held),
    (:queued, :passed),
    (:queued, :discarded),
    (:queued, :withdrawn),
    (:held, :approved),
    (:held, :rejected),
    (:passed, :sent),
    (:sent, :done),
    (:sent, :lost),
  ]
  from = each(Point.all)
  to = each(Point.all)
  expect moves_forward(command_at(from), command_at(to)) == (from == to or steps.has((from, to)))
}

test "a command doesn't arrive already approved, sent or ended" {
  point = each(Point.all)
  expect moves_forward(none, command_at(point)) == (point is :queued | :held | :passed)
}

expect not moves_forward(command_at(:sent), command_at(:sent, first_event: 2))

test "a held or cleared command can be discarded only behind one of its own batch" {
  var command = Command("ann", "status", 1, Batch { first: 5, last: 7, digest: "abc" })
  command.judge(Verdict { cost: no_cost, risk: :batch })
  if each(true, false) { command.approve("bob", "abc") }
  expect goes_with_batch(command, :discarded(5)) and not goes_with_batch(command, :discarded(4))
  expect not goes_with_batch(command_at(each(Point.all)), :discarded(5))
}
