// A script that's queued, scored and approved as one.
import codec
import sha256
import ./command { CommandId }
import ./lines { Line }
import ./policy { Amount, Cost, Money, Points, Verdict }
import ./refusal { Refusal }

const max_batch_size = 500  // commands

// Its commands are those from `first` to `last`, and each of them has a copy of this.
pub data Batch { first: CommandId, last: CommandId, digest: Line }

// What an engineer has sent of a batch that isn't queued yet.
pub data OpenBatch { title: Line, texts: List<Line> = [] }

pub fn OpenBatch.add(edit self, text: Line) {
  if @texts.size >= max_batch_size { fail Refusal.batch_full }
  @texts.push(text)
}

// No text has a newline in it, so two different scripts are never hashed as the same bytes.
pub fn digest_of(texts: [Line]) -> Line {
  var hash = sha256.Sha256()
  for text in texts {
    hash.add(text)
    hash.add("\n")
  }

  codec.hex(hash.digest())
}

// What a reviewer is told of a batch's scores. A sum is none if it's too large to hold.
pub data Summary { points: Points?, amount: Amount?, high: Int, unscored: Int }

pub fn summarize(verdicts: [Verdict]) -> Summary {
  claim is_summary_of(result, verdicts)

  var points: Points? = 0, amount: Amount? = 0
  for at, verdict in verdicts {
    invariant is_sum(points, verdicts[..at].sum(earlier => earlier.cost.points))
    invariant is_sum(amount?.units, verdicts[..at].sum(earlier => earlier.cost.amount.units))

    if points is some(sum) { points = sum.checked_add(verdict.cost.points) }
    if amount is some(sum) { amount = Money.checked_add(sum, verdict.cost.amount) }
  }

  Summary {
    points,
    amount,
    high: verdicts.count(verdict => verdict.risk is some(:high_score)),
    unscored: verdicts.count(verdict => not verdict.has_score()),
  }
}

pub spec fn is_summary_of(summary: Summary, verdicts: [Verdict]) -> Bool {
  is_sum(summary.points, verdicts.sum(verdict => verdict.cost.points))
    and is_sum(summary.amount?.units, verdicts.sum(verdict => verdict.cost.amount.units))
    and summary.high == verdicts.count(verdict => verdict.risk is some(:high_score))
    and summary.unscored == verdicts.count(verdict => not verdict.has_score())
}

spec fn is_sum(shown: Int?, exact: Int) -> Bool {
  match shown {
    some(sum) => sum == exact
    none => exact > Int.max_value()
  }
}

// What an approval adds to the author's session.
pub fn Summary.cost(self) -> Cost? { Cost { points: try @points, amount: try @amount } }

// The points and the amount, as people are shown them.
pub fn Summary.figures(self) -> (Text, Text) {
  (@points.map(sum => "{sum}") else "unknown", @amount.map(sum => "{sum}") else "unknown")
}
