// Why a request was refused. The client gets "ERR" and the case's name, and nothing has changed.
pub type Refusal =
  | unknown  // There's no such command.
  | bad      // An argument is missing, malformed or out of range.
  | missing  // The spool has no such sheet.
  | exists   // A different job has that name.
  | full     // The spool has no room for another job.
