// Why a request was refused. The client gets "ERR" and the case's name.
pub type Refusal =
  | unknown      // The line isn't a request.
  | bad_token    // Nobody has that token.
  | try_later    // This address has tried too many wrong tokens.
  | forbidden    // The caller doesn't have the role for it.
  | bad_text     // The text is empty or too long, or has a character that isn't safe to show.
  | not_held     // That isn't the command that's held.
  | own_work     // Nobody may approve their own command.
  | wrong_text   // The approval's text isn't exactly the command's.
  | queue_full   // Too many commands are waiting.
  | bad_number   // A number is missing or malformed.
  | not_running  // The console reported on a command that it wasn't running.
