// How a batch joins the queue, and is scored and held as one.
part of state

pub fn State.submit_batch(
  edit self,
  caller: Caller,
  open_batch: OpenBatch,
  max_queued: Int,
  now: Moment,
) -> Batch {
  claim if caller.roles.has(:auditor) { fails }

  // The batch is all of the open one, in its sender's name, and its digest is that of those texts.
  claim if succeeds {
    caller.roles.has(:engineer)
      and result.first == old @next_id
      and result.last == result.first + open_batch.texts.size - 1
      and result.digest == digest_of(open_batch.texts)
      and every id in result.first..=result.last {
        @commands.row(id) is some(command)
          and command.author == caller.name
          and command.text == open_batch.texts[id - result.first]
          and command.batch == result
      }
  }

  // It doesn't make the queue longer than the relay can discard.
  claim if succeeds { @next_id - @front <= max_queued }

  if not caller.roles.has(:engineer) { fail Refusal.forbidden }
  OpenBatch { title, texts } = open_batch
  if texts.is_empty() { fail Refusal.empty_batch }
  if @next_id - @front + texts.size > max_queued { fail Refusal.queue_full }

  batch = Batch { first: @next_id, last: @next_id + texts.size - 1, digest: digest_of(texts) }
  @titles.insert(batch.first, title)
  @log_event(now, :batch_queued(batch.first, batch.last, caller.name, title))
  @enqueue_all(caller.name, texts, batch, now)
  if batch.first == @front { @hold_batch(batch, caller.name, now) }
  batch
}

fn State.enqueue_all(edit self, author: Name, texts: [Line], batch: Batch, now: Moment) {
  claim has_queued(old self, self, author, texts, batch)

  for at, text in texts {
    invariant has_queued(old self, self, author, texts[..at], batch)

    @enqueue(author, text, batch, now)
  }
}

fn State.hold_batch(edit self, batch: Batch, author: Name, now: Moment) {
  require batch.first == @front and batch.first <= batch.last
  claim has_judged(old @commands, @commands, batch, author, batch.last + 1)
  claim @policies.row(@policy_sha256) is some(policy) and every id in batch.first..=batch.last {
    @commands.row(id) is some(command) and command.verdict == policy.judge_in_batch(command.text)
  }

  // A reviewer is told the batch's own digest and title, and the sums of its recorded scores.
  claim logged_just(old self, self) is some(event) and is_notice_of(event, self, batch, author)

  @judge_all(batch, author, @policy())
  @log_event(now, @batch_notice(batch, author))
}

fn State.judge_all(edit self, batch: Batch, author: Name, policy: Policy) {
  require batch.first <= batch.last
  claim has_judged(old @commands, @commands, batch, author, batch.last + 1)
  claim every id in batch.first..=batch.last {
    @commands.row(id) is some(command) and command.verdict == policy.judge_in_batch(command.text)
  }

  for id in batch.first..batch.last + 1 {
    invariant has_judged(old @commands, @commands, batch, author, id)
    invariant every other in batch.first..id {
      @commands.row(other) is some(judged) and judged.verdict == policy.judge_in_batch(judged.text)
    }

    var command = @batch_command(id, batch, author)
    command.judge(policy.judge_in_batch(command.text))
    @commands.put(id, command)
  }
}

fn State.batch_command(self, id: CommandId, batch: Batch, author: Name) -> Command {
  command = @command(id)
  if command.batch != batch or command.author != author {
    panic("nothing comes between a batch's commands")
  }

  command
}

fn State.summary_of(self, batch: Batch) -> Summary {
  claim every id in batch.first..=batch.last { @commands.row(id)?.verdict is not none }
  claim safeguards.sums_up(result, @commands, batch)

  var verdicts = List<Verdict>()
  for id in batch.first..batch.last + 1 {
    invariant verdicts == safeguards.recorded_verdicts(@commands, batch.first, id)
    invariant every earlier in batch.first..id { @commands.row(earlier)?.verdict is not none }

    verdicts.push(@command(id).verdict else panic("a batch is scored whole"))
  }

  summarize(verdicts)
}

fn State.batch_notice(self, batch: Batch, author: Name) -> Event {
  claim is_notice_of(result, self, batch, author)

  title = @titles.get(batch.first) else panic("every batch has a title")
  :batch_held(batch, author, @summary_of(batch), title)
}
