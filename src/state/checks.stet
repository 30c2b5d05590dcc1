// Has the store check each change against the rules in safeguards.stet.
part of state

pub State is saved_state.Stored {
  // This runs after every change, and nothing is saved if a rule is broken.
  fn rules(before: State, after: State, edit tx: saved_state.Tx) {
    kept_log =
      tx.keeps_rule("an event is never changed or removed", safeguards.log_is_fixed(before, after))
    proved require kept_log

    kept_commands = tx.keeps_rule(
      "a command moves one stage at a time, and is never rewritten",
      safeguards.commands_move_forward(before, after),
    )
    proved require kept_commands

    kept_titles = tx.keeps_rule(
      "a title is never changed or removed",
      safeguards.titles_are_fixed(before, after),
    )
    proved require kept_titles

    kept_batches = tx.keeps_rule(
      "a batch is queued, scored and approved whole",
      safeguards.batches_move_together(before, after),
    )
    proved require kept_batches

    kept_policies = tx.keeps_rule(
      "a policy is never changed or removed",
      safeguards.policies_are_fixed(before, after),
    )
    proved require kept_policies

    kept_verdicts = tx.keeps_rule(
      "every verdict is the policy's",
      safeguards.verdicts_follow_policy(before, after),
    )
    proved require kept_verdicts

    kept_limits = tx.keeps_rule(
      "what passes without a reviewer keeps within the limits",
      safeguards.unreviewed_work_is_small(before, after),
    )
    proved require kept_limits

    kept_counts = tx.keeps_rule(
      "every command that's cleared is counted",
      safeguards.cleared_commands_are_counted(before, after),
    )
    proved require kept_counts

    kept_totals = tx.keeps_rule(
      "only someone else's sign-off lowers a total",
      safeguards.only_sign_offs_lower_totals(before, after),
    )
    proved require kept_totals

    kept_sessions = tx.keeps_rule(
      "only a command that's cleared is counted",
      safeguards.nothing_else_is_counted(before, after),
    )
    proved require kept_sessions

    kept_drops = tx.keeps_rule(
      "a rejection, a loss or a failure in a batch discards the queue",
      safeguards.drops_discard_the_queue(before, after),
    )
    proved require kept_drops

    kept_queue = tx.keeps_rule(
      "nothing else discards a command",
      safeguards.nothing_else_is_discarded(before, after),
    )
    proved require kept_queue

    kept_numbers = tx.keeps_rule("the log has no gaps", safeguards.log_has_no_gaps(before, after))
    proved require kept_numbers

    kept_steps = tx.keeps_rule(
      "every step in the record is in the log",
      safeguards.every_step_is_logged(before, after),
    )
    proved require kept_steps

    kept_events = tx.keeps_rule(
      "every event in the log happened, and is there once",
      safeguards.every_event_happened(before, after),
    )
    proved require kept_events

    if not tx.skips_proof {
      proved require if safeguards.is_in_order(before) { safeguards.is_in_order(after) }
    }
  }
}
