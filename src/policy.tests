import ./samples { policy_json, sample_policy }

fn score(text: Str) -> Cost { sample_policy().score(text) }

fn risk(text: Str, points: Points = 0, amount: Amount = 0) -> Risk? {
  sample_policy().judge(text, Cost { points, amount }).risk
}

// A score is the verb's points plus those of each target.
expect score("status") == no_cost
expect score("post cash 12.50 taxi - airport") == Cost { points: 2, amount: 12.50 }
expect score("transfer bank payroll 5") == Cost { points: 15, amount: 5 }

// The most exact entry gives a target's points.
expect score("show expenses:travel").points == 0
expect score("show expenses:directors").points == 8
expect score("show expenses:directors:travel").points == 8

test "another spelling doesn't lower a score" {
  text = each("POST Payroll 5", "post   payroll   05.00", "post payroll -5", "post payroll. 5.")
  expect score(text) == Cost { points: 10, amount: 5 }
}

test "whatever the table doesn't describe is held" {
  (text, expected) = each(
    ("", Risk.unknown_verb),
    ("drop cash", :unknown_verb),
    ("show", :wrong_words),
    ("show cash delete cash", :wrong_words),
    ("post cash", :wrong_words),
    ("show 4000", :unknown_target),
    ("show cashbox", :unknown_target),
    ("post 5 cash", :unknown_target),
    ("post cash 1e3", :bad_amount),
    ("post cash --5", :bad_amount),
    ("post cash -", :bad_amount),
    ("post cash 0.001", :bad_amount),
    ("post cash 99999999999999999999", :bad_amount),
    ("post cash 1 x; delete cash", :not_plain),
    ("post cash 1 $(delete cash)", :not_plain),
    ("post cash 1,000,000", :not_plain),
    ("show expenses:*", :not_plain),
    ("show \"cash\"", :not_plain),
    ("show c\u{430}sh", :not_ascii),
    ("delete ca\u{200b}sh", :not_ascii),
    ("post cash 1 --force", :not_plain),
    ("show -a", :not_plain),
  )
  expect risk(text) == expected
}

// A command is held when its score reaches `hold_at`, or a total would go over its limit.
expect risk("transfer cash bank 5") is none
expect risk("post payroll 5") == :high_score
expect risk("post cash 5", points: 18) is none
expect risk("post cash 5", points: 19) == :points_total
expect risk("post cash 5", amount: 995) is none
expect risk("post cash 5.01", amount: 995) == :amount_total
expect risk("post cash 92233720368547758.07", amount: 995) == :amount_total
expect risk("show cash", points: 500, amount: 5_000) is none

test "a table with an entry that could never match, or a misspelled field, is refused" {
  (right, wrong) = each(
    (`"payroll*"`, `"Payroll*"`),
    (`"payroll*"`, `"*payroll"`),
    (`"delete"`, `"delete all"`),
    (`"memo"`, `"memos"`),
    (`"amount": 1000`, `"amount": -1`),
  )
  expect json.decode_strict<Policy>(policy_json.replace(right, wrong)) fails json.Error { .. }
}

test "any text gets a verdict" (text: Text, total: Cost) {
  _ = sample_policy().judge(each("", "post cash ", "show ") + text, total)
}
