// Each engineer's running totals, and the sign-off that clears them.
part of state

fn State.total_of(self, engineer: Name) -> Cost { @sessions.get(engineer)?.total else no_cost }

// Adds a command or a batch to its author's session, as it's cleared.
fn State.charge(edit self, engineer: Name, cost: Cost, last_command: CommandId) {
  total = @total_of(engineer).plus(cost) else fail Refusal.too_large
  @sessions.put(engineer, Session { total, last_command })
}

// The reviewer names the last command that they've seen, so that a later one can't slip in.
pub fn State.sign_off(
  edit self,
  caller: Caller,
  engineer: Name,
  last_command: CommandId,
  now: Moment,
) {
  claim if caller.roles.has(:auditor) { fails }
  claim if succeeds { caller.roles.has(:reviewer) and caller.name != engineer }
  claim if succeeds {
    @log.row(old @next_event)?.event == :signed_off(engineer, caller.name, last_command)
  }

  if not caller.roles.has(:reviewer) { fail Refusal.forbidden }
  if caller.name == engineer { fail Refusal.own_work }
  session = @sessions.get(engineer) else fail Refusal.no_session
  if session.last_command != last_command { fail Refusal.not_latest }
  @sessions.remove(engineer)
  @log_event(now, :signed_off(engineer, caller.name, last_command))
}
