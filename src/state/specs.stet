// The terms that the State's claims are written in. None of this runs, and it's kept apart from the
// methods that it describes, so that one slip can't be in both.
part of state

// ## The log

// Returns none unless exactly one event has been added to the log.
spec fn logged_just(before: State, after: State) -> Event? {
  is_one = after.next_event == before.next_event + 1
    and before.log.row(before.next_event) is none
    and after.log.differs_only_at(before.log, before.next_event)
  if is_one { after.log.row(before.next_event)?.event } else { none }
}

spec fn is_notice_of(event: Event, state: State, batch: Batch, author: Name) -> Bool {
  event is :batch_held(held, by, summary, title)
    and held == batch
    and by == author
    and safeguards.sums_up(summary, state.commands, batch)
    and state.titles.row(batch.first) == title
}

spec fn has_logged_output(before: State, after: State, id: CommandId, output: [List<u8>]) -> Bool {
  after.next_event == before.next_event + output.size and every number: Int {
    if before.next_event <= number < after.next_event {
      before.log.row(number) is none
        and after.log.row(number)?.event is some(:output(from, bytes))
        and from == id
        and bytes == output[number - before.next_event]
    } else {
      after.log.row(number) == before.log.row(number)
    }
  }
}

// ## Commands

spec fn is_same_command(was: Command, command: Command) -> Bool {
  command.author == was.author
    and command.text == was.text
    and command.first_event == was.first_event
    and command.batch == was.batch
}

spec fn is_withdrawn(commands: Commands, id: CommandId) -> Bool {
  commands.row(id)?.stage is some(:withdrawn)
}

spec fn has_queued(before: State, after: State, author: Name, texts: [Line], batch: Batch) -> Bool {
  after.next_id == before.next_id + texts.size
    and after.next_event == before.next_event + texts.size
    and every id: CommandId {
      if before.next_id <= id < after.next_id {
        before.commands.row(id) is none
          and after.commands.row(id) is some(command)
          and command.author == author
          and command.text == texts[id - before.next_id]
          and command.first_event == before.next_event + id - before.next_id
          and command.batch == batch
          and command.stage is :queued
          and after.log.row(command.first_event)?.event == :queued(id, author, command.text)
      } else {
        after.commands.row(id) == before.commands.row(id)
      }
    }
    and every number: Int {
      if before.next_event <= number < after.next_event {
        before.log.row(number) is none
          and after.log.row(number)?.event is some(:queued(id, by, text))
          and id == before.next_id + number - before.next_event
          and by == author
          and text == texts[number - before.next_event]
      } else {
        after.log.row(number) == before.log.row(number)
      }
    }
}

spec fn has_judged(
  before: Commands,
  after: Commands,
  batch: Batch,
  author: Name,
  end: Int,
) -> Bool {
  every id: CommandId {
    if batch.first <= id < end {
      before.row(id) is some(was)
        and after.row(id) is some(command)
        and is_same_command(was, command)
        and was.batch == batch
        and was.author == author
        and was.stage is :queued
        and was.verdict is none
        and was.approval is none
        and command.stage is :held
        and command.verdict is not none
        and command.approval is none
    } else {
      after.row(id) == before.row(id)
    }
  }
}

spec fn has_approved(
  before: State,
  after: State,
  batch: Batch,
  author: Name,
  approval: Approval,
  end: Int,
) -> Bool {
  after.next_event == before.next_event + end - batch.first
    and every id: CommandId {
      if batch.first <= id < end {
        before.commands.row(id) is some(was)
          and after.commands.row(id) is some(command)
          and is_same_command(was, command)
          and was.batch == batch
          and was.author == author
          and was.stage is :held
          and was.verdict is not none
          and was.approval is none
          and command.stage is :cleared
          and command.verdict == was.verdict
          and command.approval == approval
          and after.log.row(before.next_event + id - batch.first)?.event
            == :approved(id, approval.reviewer)
      } else {
        after.commands.row(id) == before.commands.row(id)
      }
    }
    and every number: Int {
      if before.next_event <= number < after.next_event {
        before.log.row(number) is none
          and after.log.row(number)?.event is some(:approved(id, reviewer))
          and id == batch.first + number - before.next_event
          and reviewer == approval.reviewer
      } else {
        after.log.row(number) == before.log.row(number)
      }
    }
}

// Each command between the front and `end` is discarded or was withdrawn, and no other is touched.
spec fn has_discarded(before: Commands, after: Commands, front: CommandId, end: CommandId) -> Bool {
  every id: CommandId {
    if front < id < end and not is_withdrawn(before, id) {
      before.row(id) is some(was)
        and (was.stage is :queued
          or (was.stage is :held | :cleared and was.batch is some(batch) and batch.first <= front))
        and after.row(id) is some(left)
        and left.stage == :discarded(front)
        and is_same_command(was, left)
        and left.verdict == was.verdict
        and left.approval == was.approval
    } else {
      after.row(id) == before.row(id)
    }
  }
}

// The span is the first and the last command between the front and `end` that isn't withdrawn.
spec fn spans_the_rest(
  span: (CommandId, CommandId)?,
  commands: Commands,
  front: CommandId,
  end: CommandId,
) -> Bool {
  match span {
    none => every id in front + 1..end { is_withdrawn(commands, id) }
    some((first, last)) => front < first <= last < end
      and not is_withdrawn(commands, first)
      and not is_withdrawn(commands, last)
      and every id in front + 1..end { first <= id <= last or is_withdrawn(commands, id) }
  }
}

// ## Totals

spec fn grew_by(before: State, after: State, engineer: Name, cost: Cost) -> Bool {
  after.total_of(engineer).points == before.total_of(engineer).points + cost.points
    and after.total_of(engineer).amount == before.total_of(engineer).amount + cost.amount
}

spec fn grew_by_all(before: State, after: State, engineer: Name, batch: Batch) -> Bool {
  verdicts = safeguards.recorded_verdicts(before.commands, batch.first, batch.last + 1)
  after.total_of(engineer).points
      == before.total_of(engineer).points + verdicts.sum(verdict => verdict.cost.points)
    and after.total_of(engineer).amount.units
      == before.total_of(engineer).amount.units + verdicts.sum(verdict => verdict.cost.amount.units)
}
