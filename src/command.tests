import ./policy { no_cost }

fn held_command() -> Command {
  var command = Command("ann", "delete cash", 1)
  command.judge(Verdict { cost: no_cost, risk: :high_score })
  command
}

test "an approval has to repeat the text byte for byte" {
  var command = held_command()
  text: Line = each("delete Cash", "delete  cash", "delete cas", "delete cash bank")
  expect command.approve("bob", text) fails :wrong_text
  expect command.stage is :held
}

test "a command is approved only once" {
  var command = held_command()
  command.approve("bob", "delete cash")
  expect command.approve("cat", "delete cash") fails :not_held
  expect command.approval?.reviewer == "bob"
}

test "a batch's command is approved by its digest, and not by its own text" {
  var command = Command("ann", "status", 1, Batch { first: 1, last: 2, digest: "abc" })
  command.judge(Verdict { cost: no_cost, risk: :batch })
  expect command.approve("bob", each("status", "ABC", "ab")) fails :wrong_text
  expect command.approve("ann", "abc") fails :own_work
  command.approve("bob", "abc")
  expect command.stage is :cleared
}
