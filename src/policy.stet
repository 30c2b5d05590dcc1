// Scores a command against the operator's table, and decides whether it needs approval.
import json { Json }

pub type Money = Decimal(2)
pub type Amount = Money where it >= 0
pub type Points = Int where it >= 0

// What one command adds to its session, or what a whole session has added up to.
pub data Cost is Json { points: Points, amount: Amount }

pub const no_cost = Cost { points: 0, amount: 0 }

// Returns none if a sum is too large to hold.
pub fn Cost.plus(self, other: Cost) -> Cost? {
  Cost {
    points: try @points.checked_add(other.points),
    amount: try Money.checked_add(@amount, other.amount),
  }
}

// Why a command is held. With the first six, the table can't say what it would do.
pub type Risk =
  | not_ascii       // It has a character that may be invisible, or may look like another.
  | not_plain       // It has punctuation or an option, which the console might treat specially.
  | unknown_verb    // The table doesn't have its first word.
  | wrong_words     // It has too many or too few words for its verb.
  | unknown_target  // The table doesn't have one of its targets, or a pair of marks in one.
  | bad_amount      // An amount isn't a plain number, may go on in the memo, or is too large.
  | high_score      // Its own points reach `hold_at`.
  | points_total    // It would take its session's points over the limit.
  | amount_total    // It would take its session's amount over the limit.
  | batch           // It's in a batch, and its own points are under `hold_at`.

// A command with no risk is routine.
pub data Verdict { cost: Cost, risk: Risk? }

// Without a score, the cost is nothing. That's what is counted, but not what the command does.
pub fn Verdict.has_score(self) -> Bool {
  @risk is none | some(:high_score | :points_total | :amount_total | :batch)
}

// The points and the amount, as people are shown them.
pub fn Verdict.figures(self) -> (Text, Text) {
  if @has_score() { ("{@cost.points}", "{@cost.amount}") } else { ("unknown", "unknown") }
}

// ## The table

// Commands are looked up in lower case, so an entry with a capital would never match.
type Word = Text where is_word(it), "must be one word of a-z, 0-9 and . - _ :"

type Pattern = Text
  where it == "*" or is_word(it.trim_suffix("*")),
    "must be one word of a-z, 0-9 and . - _ :, which may end with *"

type Slot = target | amount

// `takes` has a slot for each word after the verb. With `memo`, any other words may follow those.
data Verb { points: u32, takes: List<Slot> = [], memo: Bool = false }

pub data Policy is Json {
  hold_at: Points,
  session_limit: Cost,
  verbs: Map<Word, Verb>,
  targets: Map<Pattern, u32>,
}

fn is_word(text: Str) -> Bool {
  not text.is_empty() and text.bytes.all(byte => is_plain(byte) and byte is not 'A'..='Z')
}

fn is_plain(byte: u8) -> Bool {
  byte is 'a'..='z' | 'A'..='Z' | '0'..='9' | '.' | '-' | '_' | ':'
}

fn is_mark(byte: u8) -> Bool { byte is '.' | '-' | '_' | ':' }

fn is_amount_byte(byte: u8) -> Bool { byte is '0'..='9' | '.' }

// A word such as --force could change what a verb does, even in a memo.
fn is_option(word: Str) -> Bool { word.size > 1 and word.starts_with("-") }

// ## Scoring

// Fails if the table doesn't describe the command.
pub fn Policy.score(self, text: Str) -> Cost fails Risk {
  // A command that gets a score has nothing that a console might take for a second command, a
  // quote or a wildcard.
  claim if succeeds {
    every byte in text.bytes {
      byte is ' ' | '-' | '.' | '0'..='9' | ':' | 'A'..='Z' | '_' | 'a'..='z'
    }
  }

  claim if succeeds { is_score_of(self, text.lower_ascii().words().list(), result) }
  claim if succeeds { has_one_reading(self, text.lower_ascii().words().list()) }
  claim never (fails :high_score | :points_total | :amount_total | :batch)

  if not text.is_ascii() { fail Risk.not_ascii }
  if not text.bytes.all(byte => byte == ' ' or is_plain(byte)) { fail Risk.not_plain }
  lower = text.lower_ascii()
  words = lower.words().list()
  verb = @verbs.get(words.first() else fail Risk.unknown_verb) else fail Risk.unknown_verb

  arguments = words[1..]
  if arguments.size < verb.takes.size { fail Risk.wrong_words }
  if arguments.size > verb.takes.size and not verb.memo { fail Risk.wrong_words }

  for at, word in arguments {
    if is_option(word) and verb.takes.get(at) is not some(:amount) { fail Risk.not_plain }
  }

  var points: Points = verb.points, amount: Amount = 0, has_untidy_target = false
  for at, slot in verb.takes {
    invariant every i in 0..at { fills(self, verb.takes[i], arguments[i]) }
    invariant points
      == verb.points + range_list(0, at).sum(i => points_in(self, verb.takes[i], arguments[i]))
    invariant amount.units == range_list(0, at).sum(i => cents_in(verb.takes[i], arguments[i]))
    invariant has_untidy_target or every i in 0..at {
      if verb.takes[i] is :target { is_tidy(self, arguments[i]) }
    }

    match slot {
      :target => {
        entry = @entry_for(arguments[at]) else fail Risk.unknown_target
        points += entry.points
        if has_pair_beyond(arguments[at], entry.stem_size) { has_untidy_target = true }
      }
      :amount => {
        size = amount_size(arguments[at]) else fail Risk.bad_amount
        amount = Money.checked_add(amount, size) else fail Risk.bad_amount
      }
    }
  }

  // A console could take a::b for a:b. A bad amount is named first, so this is after the loop.
  if has_untidy_target { fail Risk.unknown_target }

  // A console could take 1 000 for a thousand.
  if verb.takes.last() is some(:amount)
      and arguments.get(verb.takes.size) is some(memo)
      and memo.get(0) is some(first)
      and is_amount_byte(first) {
    fail Risk.bad_amount
  }

  Cost { points, amount }
}

// The verb is in the table, each of its slots has a word that fits, and all of those are added up.
spec fn is_score_of(policy: Policy, words: [Str], cost: Cost) -> Bool {
  words.size > 0
    and policy.verbs.get(words[0]) is some(verb)
    and (words.size == 1 + verb.takes.size or (verb.memo and words.size > verb.takes.size))
    and every i in 0..verb.takes.size { fills(policy, verb.takes[i], words[i + 1]) }
    and cost.points
      == verb.points
        + range_list(0, verb.takes.size).sum(i => points_in(policy, verb.takes[i], words[i + 1]))
    and cost.amount.units
      == range_list(0, verb.takes.size).sum(i => cents_in(verb.takes[i], words[i + 1]))
}

// A console finds no target to tidy, and no more of an amount in the memo.
spec fn has_one_reading(policy: Policy, words: [Str]) -> Bool {
  words.size > 0
    and policy.verbs.get(words[0]) is some(verb)
    and every i in 0..verb.takes.size {
      if verb.takes[i] is :target and words.get(i + 1) is some(target) { is_tidy(policy, target) }
    }
    and if verb.takes.last() is some(:amount) and words.get(verb.takes.size + 1) is some(memo) {
      memo.get(0) is not some('0'..='9' | '.')
    }
}

// Wherever two marks are side by side, an entry that fits the target spells it out that far.
spec fn is_tidy(policy: Policy, target: Str) -> Bool {
  policy.targets.has(target) or every at in 1..target.size {
    if target[at - 1] is '.' | '-' | '_' | ':' and target[at] is '.' | '-' | '_' | ':' {
      any size in at + 1..=target.size { policy.has_star_entry(target, size) }
    }
  }
}

spec fn Policy.has_star_entry(self, target: Str, size: Int) -> Bool {
  @targets.has("{target.first_bytes(size)}*")
}

spec fn fills(policy: Policy, slot: Slot, word: Str) -> Bool {
  match slot {
    :target => policy.entry_for(word) is not none
    :amount => amount_size(word) is not none
  }
}

spec fn points_in(policy: Policy, slot: Slot, word: Str) -> Int {
  if slot is :target and policy.entry_for(word) is some(entry) { entry.points } else { 0 }
}

spec fn cents_in(slot: Slot, word: Str) -> Int {
  if slot is :amount and amount_size(word) is some(size) { size.units } else { 0 }
}

// The entry that applies to a target, and how many of the target's bytes it spells out.
data TargetEntry { points: u32, stem_size: Size }

// An exact entry comes first, and then the longest one that ends with *.
fn Policy.entry_for(self, target: Str) -> TargetEntry? {
  claim if result is some(entry) {
    @targets.has(target)
      or (entry.stem_size <= target.size and @has_star_entry(target, entry.stem_size))
  }

  if @targets.get(target) is some(points) { return TargetEntry { points, stem_size: target.size } }
  for stem_size in reverse 0..=target.size {
    if @targets.get("{target.first_bytes(stem_size)}*") is some(points) {
      return TargetEntry { points, stem_size }
    }
  }

  none
}

// Whether two marks are side by side, with one or both of them after the stem.
fn has_pair_beyond(target: Str, stem_size: Size) -> Bool {
  claim result or every at in max(stem_size, 1)..target.size {
    not (is_mark(target[at - 1]) and is_mark(target[at]))
  }

  for at in max(stem_size, 1)..target.size {
    if is_mark(target[at - 1]) and is_mark(target[at]) { return true }
  }

  false
}

// The sign is dropped, so that a credit can't make room for another debit.
fn amount_size(word: Str) -> Amount? {
  digits = word.trim_prefix("-")
  if not digits.bytes.all(is_amount_byte) { return none }

  // A console could take 1.000 for a thousand.
  if digits.cut('.').1 is some(fraction) and fraction.size > 2 { return none }
  Amount.of(try Money.read(digits))
}

// ## Deciding

// `total` is what the command's session has added up to before it.
pub fn Policy.judge(self, text: Str, total: Cost) -> Verdict {
  // A command is routine exactly when the table describes it, its own score is low, and it keeps
  // within the limit each total that it adds to.
  claim (result.risk is none)
    == (Policy.score returned _
      and result.cost.points < @hold_at
      and (result.cost.points == 0 or total.points + result.cost.points <= @session_limit.points)
      and (result.cost.amount == 0 or total.amount + result.cost.amount <= @session_limit.amount))
  claim if Policy.score returned _ { Policy.score(self, text) returned result.cost }
  claim result.has_score() == (Policy.score returned _)
  claim result.risk is not some(:batch)

  cost = @score(text) catch risk { return Verdict { cost: no_cost, risk } }
  Verdict { cost, risk: @risk_of(cost, total) }
}

// A batch is held whatever its session has added up to.
pub fn Policy.judge_in_batch(self, text: Str) -> Verdict {
  claim result.risk is not none
  claim result.has_score() == (Policy.score returned _)
  claim if result.has_score() {
    Policy.score(self, text) returned result.cost
      and result.risk == if result.cost.points >= @hold_at { Risk.high_score } else { :batch }
  } else {
    result.cost == no_cost
  }

  cost = @score(text) catch risk { return Verdict { cost: no_cost, risk } }
  Verdict { cost, risk: if cost.points >= @hold_at { Risk.high_score } else { :batch } }
}

// A command that adds nothing to a total isn't held for it, so an engineer can always look around.
fn Policy.risk_of(self, cost: Cost, total: Cost) -> Risk? {
  if cost.points >= @hold_at {
    :high_score
  } else if cost.points > 0 and cost.points > @session_limit.points - total.points {
    :points_total
  } else if cost.amount > 0 and cost.amount > @session_limit.amount - total.amount {
    :amount_total
  } else {
    none
  }
}
