import random
import ./samples { pick, policy_json, sample_policy }

fn score(text: Str) -> Cost { sample_policy().score(text) }

fn risk(text: Str, points: Points = 0, amount: Amount = 0) -> Risk? {
  sample_policy().judge(text, Cost { points, amount }).risk
}

// A score is the verb's points plus those of each target.
expect score("status") == no_cost
expect score("post cash 12.50 taxi - airport") == Cost { points: 2, amount: 12.50 }
expect score("transfer bank payroll 5") == Cost { points: 15, amount: 5 }

// The most exact entry gives a target's points.
expect score("show expenses:travel").points == 0
expect score("show expenses:directors").points == 8
expect score("show expenses:directors:travel").points == 8

test "another spelling doesn't lower a score" {
  text = each("POST Payroll 5", "post   payroll   05.00", "post payroll -5", "post payroll. 5.")
  expect score(text) == Cost { points: 10, amount: 5 }
}

test "whatever the table doesn't describe is held" {
  (text, expected) = each(
    ("", Risk.unknown_verb),
    ("drop cash", :unknown_verb),
    ("show", :wrong_words),
    ("show cash delete cash", :wrong_words),
    ("post cash", :wrong_words),
    ("show 4000", :unknown_target),
    ("show cashbox", :unknown_target),
    ("post 5 cash", :unknown_target),
    ("post cash 1e3", :bad_amount),
    ("post cash --5", :bad_amount),
    ("post cash -", :bad_amount),
    ("post cash 0.001", :bad_amount),
    ("post cash 999.000", :bad_amount),
    ("post cash 99999999999999999999", :bad_amount),
    ("post cash 1 x; delete cash", :not_plain),
    ("post cash 1 $(delete cash)", :not_plain),
    ("post cash 1,000,000", :not_plain),
    ("show expenses:*", :not_plain),
    ("show \"cash\"", :not_plain),
    ("show c\u{430}sh", :not_ascii),
    ("delete ca\u{200b}sh", :not_ascii),
    ("post cash 1 --force", :not_plain),
    ("show -a", :not_plain),
  )
  expect risk(text) == expected
}

// Every other reason for having no score comes before a pair of marks, and that before a memo.
expect risk("post expenses::a") == :wrong_words
expect risk("post expenses::a 1 000 -f") == :not_plain
expect risk("transfer expenses::a cash 1e3 0") == :bad_amount
expect risk("transfer cash expenses::a 1 000") == :unknown_target

// A command is held when its score reaches `hold_at`, or a total would go over its limit.
expect risk("transfer cash bank 5") is none
expect risk("post payroll 5") == :high_score
expect risk("post cash 5", points: 18) is none
expect risk("post cash 5", points: 19) == :points_total
expect risk("post cash 5", amount: 995) is none
expect risk("post cash 5.01", amount: 995) == :amount_total
expect risk("post cash 92233720368547758.07", amount: 995) == :amount_total
expect risk("show cash", points: 500, amount: 5_000) is none

test "a batch's command is never routine, and isn't held for a total" {
  (text, expected) = each(
    ("status", Risk.batch),
    ("post cash 5000", :batch),
    ("transfer cash bank 5", :batch),
    ("post payroll 5", :high_score),
    ("post cash 5 O'Brien", :not_plain),
    ("post cash 1 000", :bad_amount),
  )
  expect sample_policy().judge_in_batch(text).risk == expected
}

test "a table with an entry that could never match or is given twice, or a misspelled field, is refused" {
  (right, wrong) = each(
    (`"payroll*"`, `"Payroll*"`),
    (`"payroll*"`, `"*payroll"`),
    (`"delete"`, `"delete all"`),
    (`"memo"`, `"memos"`),
    (`"bank": 4`, `"bank": 4, "bank": 0`),
    (`"amount": 1000`, `"amount": -1`),
  )
  expect json.decode_strict<Policy>(policy_json.replace(right, wrong)) fails json.Error { .. }
}

test "any text gets a verdict" (text: Text, total: Cost) {
  _ = sample_policy().judge(each("", "post cash ", "show ") + text, total)
}

// ## A plain scorer, which is written from README.md and calls none of the policy's code

data Entry { stem: Text, has_star: Bool, points: u32 }

fn Entry.pattern(self) -> Text {
  if @has_star { "{@stem}*" } else { @stem }
}

fn plain_entry(entries: [Entry], target: Str) -> Entry? {
  entries
    .filter(entry => if entry.has_star {
      target.starts_with(entry.stem)
    } else {
      target == entry.stem
    })
    .max_by(entry => (not entry.has_star, entry.stem.size))
}

fn count_pairs(text: Str) -> Int {
  text.char_list()
    .chunks_by(char => char is '.' | '-' | '_' | ':')
    .filter(run => run[0] is '.' | '-' | '_' | ':')
    .sum(run => run.size - 1)
}

// An entry's stem begins its target, so it spells out every pair if it has as many.
fn plain_target_points(entries: [Entry], target: Str) -> u32? {
  entry = try plain_entry(entries, target)
  if count_pairs(target) == count_pairs(entry.stem) { entry.points } else { none }
}

fn plain_cents(word: Str) -> Int? {
  (whole, rest) = (word.strip_prefix("-") else word).cut('.')
  fraction = rest else ""
  digits = "{whole}{fraction}"
  if digits.is_empty() or not digits.bytes.all(byte => byte.is_digit()) { return none }
  if fraction.size > 2 { return none }
  "{whole}{"{fraction}00".first_bytes(2)}".to_int()
}

// Returns every text of up to this many of the letters, including the empty one.
fn all_texts(letters: Str, max_size: Int) -> List<Text> {
  if max_size == 0 { return [""] }
  [""] + all_texts(letters, max_size - 1)
    .flat_map(text => letters.char_list().map(letter => "{text}{letter}"))
}

// The policy goes through JSON, as an operator's does. It has `do`, and two verbs that look like
// it.
fn policy_with(verb: Verb, entries: [Entry], hold_at: Points = 0, limit: Cost = no_cost) -> Policy {
  takes = verb.takes.map(slot => "\"{slot.name}\"").join(",")
  targets = entries.map(entry => "\"{entry.pattern()}\": {entry.points}").join(",")
  source = """
    \{
      "hold_at": {hold_at},
      "session_limit": \{ "points": {limit.points}, "amount": {limit.amount} },
      "verbs": \{
        "d": \{ "points": 0, "memo": true },
        "do": \{ "points": {verb.points}, "takes": [{takes}], "memo": {verb.memo} },
        "done": \{ "points": 0, "memo": true }
      },
      "targets": \{ {targets} }
    }
    """
  json.decode_strict<Policy>(source) catch e { panic("{source} is valid: {e}") }
}

test "every short word is read as the amount that it shows, or isn't an amount" {
  for word in all_texts("-.019e_", 5) { expect amount_size(word)?.units == plain_cents(word) }
}

// Returns the cents in a word if its dots can be read as separating thousands, as in 1.250.000.
fn grouped_cents(word: Str) -> Int? {
  groups = word.trim_prefix("-").split('.').list()
  if groups[1..].any(group => group.size != 3) { return none }
  (try groups.join("").to_int()) * 100
}

test "no amount is scored at less than a console could take it for, whatever a dot means there" {
  for word in all_texts("-.01", 7) {
    size = amount_size(word) else continue
    for cents in [plain_cents(word), grouped_cents(word)] { expect size.units >= (cents else 0) }
  }
}

test "a console that reads on past a space finds no more of an amount than was scored" {
  policy = sample_policy()
  for tail in all_texts("-.01 a", 6) {
    cost = policy.score("post cash {tail}") catch _ { continue }
    joined = tail.replace(" ", "").trim_prefix("-")
    number = joined.first_bytes(joined.bytes.skip(0, ascii_set(".01")))
    expect (tail, plain_cents(number)) == (tail, some(cost.amount.units))
  }
}

// Each bit of `chosen` says whether the table has that pattern.
fn small_table(patterns: [Str], chosen: Int) -> List<Entry> {
  var entries = List<Entry>()
  for at, pattern in patterns {
    entry = Entry {
      stem: pattern.trim_suffix("*"),
      has_star: pattern.ends_with("*"),
      points: u32(at * 3 % 7),
    }

    if ((chosen >> at) & 1) == 1 { entries.push(entry) }
  }

  entries
}

test "in every small table, in either order, a target gets its most exact entry" {
  patterns = ["*", "a", "a*", "ab", "ab*", "aba*", "b*"]
  entries = small_table(patterns, each(0..1 << patterns.size))
  for ordered in [copy entries, entries.reversed()] {
    policy = policy_with(Verb { points: 0 }, ordered)
    for target in all_texts("ab", 4)[1..] {
      expect policy.entry_for(target)?.points == plain_entry(entries, target)?.points
    }
  }
}

test "no target is scored lower than the one that a console could tidy it into" {
  policy = sample_policy()
  for marks in all_texts(".-_:", 3) {
    cost = policy.score("show expenses:{marks}directors") catch _ { continue }
    expect (marks, cost.points) == (marks, score("show expenses:directors").points)
  }
}

test "in every small table, a target is scored unless it has a pair that its entry doesn't" {
  patterns = ["*", "a*", "a:*", "a::*", "a::", "a:-a", ":-*"]
  entries = small_table(patterns, each(0..1 << patterns.size))
  policy = policy_with(Verb { points: 0, takes: [:target] }, entries)
  for target in all_texts("a:-", 5)[1..].filter(text => not text.starts_with("-")) {
    verdict = policy.judge("do {target}", no_cost)
    points = plain_target_points(entries, target)
    expect (verdict.risk is some(:unknown_target)) == (points is none)
    expect verdict.cost.points == (points else 0)
  }
}

// Returns the points and cents of `do` with these words, or none if the table doesn't describe it.
fn plain_score(verb: Verb, entries: [Entry], words: [Text]) -> (Int, Int)? {
  if words.size < verb.takes.size or (words.size > verb.takes.size and not verb.memo) {
    return none
  }

  var points = Int(verb.points), cents = 0
  for at, word in words {
    slot = verb.takes.get(at)
    if not word.bytes.all(byte => byte.is_letter() or byte.is_digit() or ".-_:".has(byte)) {
      return none
    }

    if slot is some(:amount) {
      cents = try cents.checked_add(try plain_cents(word))
    } else if word.starts_with("-") and word != "-" {
      return none
    } else if slot is some(:target) {
      points += try plain_target_points(entries, word.lower_ascii())
    } else if at > 0 and verb.takes.get(at - 1) is some(:amount) and ".0123456789".has(word[0]) {
      return none
    }
  }

  (points, cents)
}

const stems: List<Text> = ["a", "ab", "a:b", "a-b", "b", "1", "a:", "a::", "a_-b"]
const point_values: List<u32> = [0, 0, 1, 2, 5, 9, 4_294_967_295]

// Most words fit their slot, so that most commands get as far as a score.
fn random_word(edit rng: random.Rng, slot: Slot?) -> Text {
  if rng.below(12) == 0 {
    pick(edit rng, [
      "-",
      "-a",
      "--ab",
      "-5",
      "a*",
      "a;",
      "1,5",
      "+5",
      "\u{430}",
      "a\tb",
      "1.005",
      ".a",
      "do",
    ])
  } else if slot is some(:amount) {
    size = pick(edit rng, [
      "0", "0.01", ".5", "7.", "007", "12.34", "12.340", "999.99", "92233720368547758.07",
    ])
    pick(edit rng, ["", "-"]) + size
  } else {
    pick(edit rng, stems) + pick(edit rng, ["", "", "b", "B", ":c", ".", "c._"])
  }
}

test "with any table, a command gets the plain scorer's verdict" (seed: u64) {
  var rng = random.new(seed), entries = List<Entry>()
  for stem in stems + [""] {
    for has_star in [false, true] {
      if rng.below(2) == 0 and (has_star or stem != "") {
        entries.push(Entry { stem, has_star, points: pick(edit rng, point_values) })
      }
    }
  }

  rng.shuffle(edit entries)
  verb = Verb {
    points: pick(edit rng, point_values),
    takes: List.filled_by(rng.below(5), _ => pick(edit rng, Slot.all)),
    memo: rng.below(2) == 0,
  }

  hold_at = rng.below(20)
  limit = Cost { points: rng.below(30), amount: Money.units(rng.below(3_000)) }
  policy = policy_with(verb, entries, hold_at, limit)

  for _ in 0..50 {
    count = max(verb.takes.size + pick(edit rng, [-1, 0, 0, 0, 0, 1, 2]), 0)
    words = List.filled_by(count, at => random_word(edit rng, verb.takes.get(at)))
    line = ([Text(pick(edit rng, ["do", "DO", "dO"]))] + words).join(pick(edit rng, [" ", "  "]))
    total = Cost { points: rng.below(30), amount: Money.units(rng.below(3_000)) }
    verdict = policy.judge(pick(edit rng, [copy line, line.upper_ascii()]), total)

    (points, cents) = plain_score(verb, entries, words) else {
      expect verdict.cost == no_cost
      expect verdict.risk is not none | some(:high_score | :points_total | :amount_total | :batch)
      continue
    }

    expect (verdict.cost.points, verdict.cost.amount.units) == (points, cents)
    expect verdict.risk
      == if points >= hold_at {
        some(Risk.high_score)
      } else if points > 0 and total.points + points > limit.points {
        :points_total
      } else if cents > 0 and i128(total.amount.units) + cents > limit.amount.units {
        :amount_total
      } else {
        none
      }
  }
}
