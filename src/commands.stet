// The requests that change the spool. Each one edits a draft of the State, which is discarded if
// the request is refused, and returns its reply.
import ./path { Shape }
import ./protocol { Command, PrinterCommand }
import ./refusal { Refusal }
import ./replies
import ./state { State }

pub fn run(edit state: State, command: Command) -> Text {
  match command {
    :submit(ticket) => {
      job = state.submit(ticket)
      "OK sheets={job.first_sheet}-{job.last_sheet()}"
    }
    :collect(sheet) => {
      state.collect(sheet)
      "OK"
    }
  }
}

// Returns the number of this call too, which the connection shows with each later command.
pub fn call_in(edit state: State, shape: Shape) -> (Size, Text) {
  state.printer.call_in(shape)
  (state.printer.calls, replies.status(state))
}

pub fn run_for_printer(edit state: State, call: Size, command: PrinterCommand) -> Text {
  // An old connection may still have requests on their way, which mustn't mix with the new one's.
  if call != state.printer.calls { fail Refusal.replaced }

  match command {
    :next(step) => match state.printer.take_side(step, state.upcoming(state.printer.path)) {
      :side(side) => replies.side(step, state.imprint_of(side))
      :wait => "WAIT"
      :idle => "IDLE"
    }
    :acknowledge(sheet) => {
      state.printer.acknowledge(sheet)
      "OK"
    }
    :jam(report) => {
      state.printer.report_jam(report, state.job_of(report.first_lost(state.printer.path)))
      replies.recovery(state)
    }
    :cleared => {
      state.printer.clear_jam()
      "OK"
    }
  }
}
