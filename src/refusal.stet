// Why a request was refused. The client gets "ERR" and the case's name, and nothing has changed.
pub type Refusal =
  | unknown  // There's no such command.
  | bad  // An argument is missing, malformed or out of range.
  | missing  // The spool has no such sheet.
  | exists  // A different job has that name.
  | full  // The spool has no room for another job.
  | busy  // The printer can't change its shape until it has finished the sheets that it began.
  | unfinished  // Some of that sheet's sides haven't been sent.
