import ./policy { no_cost }
import ./samples { sample_policy }

// These digests are from sha256sum.
expect digest_of(["status"]) == "410f0d9cd0f7d301a94ed7fe486e60b5ee007fca5b7fc1e6bda3dc8475e7525c"

expect digest_of(["post expenses:travel 600 taxi", "post payroll 900", "post cash 5 O'Brien"])
  == "828b93e968c36617d0b9d2d4617cf0161b5995a59196bce6357a7354d4b51cf2"

test "the digest changes if a script is reordered, split elsewhere or cut short" {
  other = each<List<Line>>(["c", "ab"], ["a", "bc"], ["abc"], ["ab"], ["ab", "c", "c"])
  expect digest_of(other) != digest_of(["ab", "c"])
}

fn summary_of(texts: [Str]) -> Summary {
  summarize(texts.map(text => sample_policy().judge_in_batch(text)))
}

expect summary_of(["status"]).cost() == no_cost

expect summary_of(["post cash -600", "post payroll 900", "post cash 5 O'Brien", "drop all"])
  == Summary { points: 12, amount: 1500, high: 1, unscored: 2 }

test "a sum that's too large to hold is unknown, and the other is still shown" {
  largest = "post cash 92233720368547758.07"
  expect summary_of([largest, "status"]).figures() == ("2", "92233720368547758.07")

  summary = summary_of([largest, "post cash 0.01", "post cash 0"])
  expect summary.figures() == ("6", "unknown") and summary.cost() is none

  most = Verdict { cost: Cost { points: Int.max_value(), amount: 1 }, risk: :high_score }
  expect summarize([most, most]).figures() == ("unknown", "2.00")
}
