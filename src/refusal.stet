// Why a request was refused. The client gets "ERR" and the case's name, and nothing has changed.
// README.md lists these for users.
pub type Refusal =
  | unknown  // There's no such command.
  | bad  // An argument is missing, malformed or out of range.
  | missing  // The spool has no such sheet or job, or it has been collected.
  | exists  // A different job has that name.
  | canceled  // A cancel has taken sheets from that job, and it isn't collected yet.
  | full  // The spool has no room for another job.
  | busy  // A begun job can't be rushed, and a printer with sheets to finish can't change shape.
  | unfinished  // Some of that sheet's sides haven't been sent.
  | hello  // That command is the printer's, and this connection hasn't said HELLO.
  | replaced  // The printer has called in on a newer connection.
  | step  // That isn't the next step, or an earlier one whose sheet isn't acknowledged.
  | impossible  // The jam report doesn't fit the sheets that were fed and acknowledged.
  | jammed  // That has to wait until the jam is cleared.
  | unread  // This connection hasn't been given the jam's instructions since it last said HELLO.
  | running  // The printer isn't jammed.
  | partial  // That sheet isn't the last of a job that's all in the tray.
