// Why a request was refused. The client gets "ERR" and the case's name.
pub type Refusal =
  | unknown      // The line isn't a request.
  | bad_token    // Nobody has that token.
  | try_later    // This address has tried too many wrong tokens.
  | too_many     // This name has as many connections as it may.
  | forbidden    // The caller doesn't have the role for it.
  | bad_text     // The text is empty or too long, or has a character that isn't safe to show.
  | halted       // One of this connection's commands was refused, dropped or failed in a batch.
  | not_held     // That isn't the command that's held.
  | not_queued   // There's no such command, or it isn't waiting its turn.
  | own_work     // Nobody may approve their own command, or sign off their own session.
  | wrong_text   // The approval's text isn't exactly the command's, or its batch's digest.
  | queue_full   // Too many commands are waiting, or there isn't the memory for more.
  | in_batch     // This connection has a batch open, or WITHDRAW's command is only part of one.
  | no_batch     // This connection has no batch open, or SHOW's command isn't in one.
  | batch_full   // The batch has as many commands as it may.
  | empty_batch  // The batch has no commands.
  | no_session   // That engineer has run nothing since their last sign-off.
  | not_latest   // The session's latest command isn't the one that the sign-off names.
  | too_large    // The session's totals can't hold this command or batch too.
  | bad_number   // A number is missing or malformed.
  | not_running  // The console reported on a command that it wasn't running.
  | replaced     // A console has connected since this one did.
