// The requests that change the spool. Each one edits a draft of the State, which is discarded if
// the request is refused, and returns its reply.
import ./job { SheetNumber }
import ./order { turn_of }
import ./paper { Paper, with_side, without }
import ./path { Shape }
import ./printer { Step }
import ./protocol { Command, PrinterCommand }
import ./recovery { Report }
import ./refusal { Refusal }
import ./replies
import ./session { Session }
import ./specs {
  describes, is_valid, is_wanted, keeps_the_pile, keeps_the_sequence, keeps_what_is_begun, owed,
  Told, told, unsent,
}
import ./state { is_allowed_edit, State }

pub fn run(edit state: State, command: Command) -> Text {
  claim if is_valid(old state) { is_valid(state) and keeps_the_pile(old state, state) }
  claim if is_valid(old state) { keeps_the_sequence(old state, state) }

  claim if is_valid(old state) { keeps_what_is_begun(old state, state) }

  // The saved spool's rules never refuse one of these commands.
  claim if is_valid(old state) {
    every key: Int {
      was = (old state).job_ending_at(key)
      now = state.job_ending_at(key)
      if now != was { is_allowed_edit(old state, state, key, was, now) }
    }
  }

  // The claims of these four say when a request is refused.
  claim if fails {
    match command {
      :submit(_) => State.submit failed
      :collect(_) => State.collect failed
      :cancel(_, _) => State.cancel failed
      :rush(_) => State.rush failed
    }
  }

  claim State.submit.calls.size <= 1
  claim if succeeds and command is :submit(ticket) {
    any State.submit(_, given) returned job {
      given == ticket and result == replies.ok_with_sheets(job)
    }
  }

  // A cancel gets the spool as it was, and nothing changes it afterwards.
  claim if command is :cancel(name, stop) {
    if succeeds {
      any State.cancel(_, named, asked) returned rest {
        named == name and asked == stop and result == replies.canceled(rest)
      }
    }
  } else {
    State.cancel never called
  }

  claim before State.cancel(given, _, _) { identical(given, old state) }
  claim every State.cancel(after_it, _, _) returned _ { identical(after_it, state) }

  // The same goes for a rush.
  claim if command is :rush(name) {
    if succeeds {
      any State.rush(_, named) returned job {
        named == name and result == replies.ok_with_sheets(job)
      }
    }
  } else {
    State.rush never called
  }

  claim before State.rush(given, _) { identical(given, old state) }
  claim every State.rush(after_it, _) returned _ { identical(after_it, state) }

  claim if succeeds {
    told(state) == match command {
      :submit(_) | :cancel(_, _) => Told { ..told(old state), requested: state.requested }
      :collect(sheet) => Told { ..told(old state), collected: max(old state.collected, sheet) }
      :rush(_) => told(old state)
    }
  }

  reply = match command {
    :submit(ticket) => replies.ok_with_sheets(state.submit(ticket))
    :collect(sheet) => {
      state.collect(sheet)
      "OK"
    }
    :cancel(name, stop) => replies.canceled(state.cancel(name, stop))
    :rush(name) => replies.ok_with_sheets(state.rush(name))
  }

  // The commands that move jobs leave every begun sheet where it was.
  prove if is_valid(old state) and command is :cancel(_, _) | :rush(_) {
    is_valid(state) and keeps_the_pile(old state, state) and keeps_the_sequence(old state, state)
  } by {
    specs.only_begun_sheets_matter(old state, state)
  }

  reply
}

pub fn call_in(edit state: State, session: Session, shape: Shape) -> Text {
  claim if is_valid(old state) { is_valid(state) and keeps_the_pile(old state, state) }
  claim if is_valid(old state) { keeps_the_sequence(old state, state) }

  // A printer can always call in as it was, even during a jam, but never on an older connection.
  spec path = old state.printer.path
  spec is_empty = old state.printer.jam is none and path.stacked >= max(path.fed, path.discarded)
  spec is_replaced = session.connection_number < old state.printer.caller
  claim succeeds == (not is_replaced and (shape == path.shape or is_empty))
  claim if succeeds {
    told(state) == Told { ..told(old state), caller: session.connection_number, shape }
  } else {
    identical(state, old state)
  }

  state.printer.call_in(session.connection_number, shape)
  replies.status(state)
}

pub fn run_for_printer(edit state: State, session: Session, command: PrinterCommand) -> Text {
  claim if is_valid(old state) { is_valid(state) }

  // **Unseen jams.** Whatever is sent without a jam's instructions, that jam stays as it is.
  claim if old state.printer.jam is not none and not session.has_instructions {
    identical(state, old state)
  }

  // The latest caller's commands go to the functions below, whose claims say the rest.
  claim if session.connection_number != old state.printer.caller {
    fails :replaced and identical(state, old state)
  } else {
    match command {
      :next(step) => if succeeds { next(_, step) returned result } else { next(_, step) failed }
      :acknowledge(sheet) => if succeeds {
        acknowledge(_, sheet) returned result
      } else {
        acknowledge(_, sheet) failed
      }
      :jam(report) => if succeeds { jam(_, report) returned result } else { jam(_, report) failed }
      :cleared => if succeeds {
        cleared(_, session) returned result
      } else {
        cleared(_, session) failed
      }
    }
  }

  // They get the spool as it was, and nothing changes it after them.
  claim before next(given, _) { identical(given, old state) }
  claim before acknowledge(given, _) { identical(given, old state) }
  claim before jam(given, _) { identical(given, old state) }
  claim before cleared(given, _) { identical(given, old state) }
  claim every next(left, _) returned _ { identical(left, state) }
  claim every acknowledge(left, _) returned _ { identical(left, state) }
  claim every jam(left, _) returned _ { identical(left, state) }
  claim every cleared(left, _) returned _ { identical(left, state) }

  // An old connection may still have requests on their way, which mustn't mix with the new one's.
  if session.connection_number != state.printer.caller { fail Refusal.replaced }

  match command {
    :next(step) => next(edit state, step)
    :acknowledge(sheet) => acknowledge(edit state, sheet)
    :jam(report) => jam(edit state, report)
    :cleared => cleared(edit state, session)
  }
}

fn next(edit state: State, step: Step) -> Text {
  spec was_valid = is_valid(old state)
  spec before = old state.printer
  spec is_next = step == before.steps + 1
  claim if was_valid { is_valid(state) }
  claim told(state) == told(old state)

  // Outside a jam, the next step is always answered, and so is an earlier one until its sheet is
  // acknowledged.
  claim succeeds == (before.jam is none and (is_next or before.sent.has(step)))
  claim every other: Int {
    if other != step { state.printer.sent.get(other) == before.sent.get(other) }
  }

  // **Idle** means that every side of every requested sheet has been sent.
  claim if was_valid and succeeds {
    (result == "IDLE") == (is_next and before.path.printed == state.requested)
  }

  // The printer only waits when it's full and has a finished sheet to acknowledge.
  claim if succeeds and result == "WAIT" {
    path = before.path
    path.fed - path.stacked == path.shape.capacity and path.stacked < path.printed
  }

  claim if fails or not is_next or result == "IDLE" or result == "WAIT" { state.printer == before }

  // Any other reply is a side that its sheet's job has, so a two-sided sheet is never sent as
  // `only`.
  claim if was_valid and succeeds and result != "IDLE" and result != "WAIT" {
    state.printer.steps == max(before.steps, step)
      and state.printer.sent.get(step) is some(side)
      and is_wanted(state, side)
      and result == replies.side(step, state.imprint_of(side))
  }

  // **The pages.** Printing what a new SIDE line says puts the right pages on the right paper.
  claim if was_valid {
    if state.printer.steps > before.steps and state.printer.sent.get(step) is some(side) {
      sent = state.imprint_of(side)
      every pile: [Paper] {
        if describes(old state, pile) { describes(state, with_side(pile, sent)) }
      }
    } else {
      keeps_the_pile(old state, state)
    }
  }

  // **The order.** A new side is the next of the restart sequence, and once that's used up, the
  // next in the interleaved order of all the jobs.
  claim if was_valid and state.printer.steps > before.steps {
    state.printer.sent.get(step) is some(side)
      and if owed(old state).size > 0 {
        owed(old state) == [turn_of(side)] + owed(state)
      } else {
        unsent(old state) == [turn_of(side)] + unsent(state) and owed(state).size == 0
      }
  }

  offer = state.printer.take_side(step, state.upcoming(state.printer.path))
  proof specs.the_queue_moves_on(old state, state, before.path.discarded)
  proof specs.the_queue_moves_on(old state, state, state.requested)
  prove if was_valid and before.jam is none {
    (owed(old state).size > 0) == (before.path.printed < before.path.discarded)
  }

  // The claims say nothing of a request that panics, so this shows that `imprint_of` has a job with
  // this side to find.
  prove if was_valid and offer is :side(side) { is_wanted(state, side) }
  match offer {
    :side(side) => replies.side(step, state.imprint_of(side))
    :wait => "WAIT"
    :idle => "IDLE"
  }
}

fn acknowledge(edit state: State, sheet: SheetNumber) -> Text {
  claim never panics
  claim if is_valid(old state) { is_valid(state) and keeps_the_pile(old state, state) }
  claim if is_valid(old state) { keeps_the_sequence(old state, state) }
  claim succeeds == (state.printer.jam is none and sheet <= state.printer.path.printed)
  claim if succeeds {
    told(state)
      == Told { ..told(old state), acknowledged: max(old state.printer.path.stacked, sheet) }
  }

  state.printer.acknowledge(sheet)
  "OK"
}

fn jam(edit state: State, report: Report) -> Text {
  spec is_new = is_valid(old state) and old state.printer.jam is none
  spec lost = report.first_lost(old state.printer.path)
  claim if is_valid(old state) { is_valid(state) and keeps_the_pile(old state, state) }
  claim if succeeds { told(state) == Told { ..told(old state), jam: report } }

  // During a jam only the same report is accepted, and the instructions don't change.
  claim if old state.printer.jam is some(plan) {
    succeeds == (report == plan.report) and identical(state, old state)
  }

  // Any report that could be true is accepted, unless its damage is in a collected job.
  claim if is_new {
    succeeds == (report.is_possible(state.printer.path) and lost > state.collected)
  }

  // **Stapled sets.** Printing restarts from the first lost sheet, or if that's in a stapled job,
  // from the first sheet of its set. That's so even if no paper was moving.
  claim if is_new and succeeds {
    state.printer.jam is some(plan) and match state.owner(lost) {
      some(job) if job.ticket.is_stapled => any set in 1..job.ticket.copies + 1 {
        plan.kept + 1 == job.sheet_at(set, 1) and plan.kept < lost < job.sheet_at(set + 1, 1)
      }
      else => plan.kept + 1 == lost
    }
  }

  claim if succeeds { result == replies.recovery(state) }

  state.printer.report_jam(report, state.job_of(report.first_lost(state.printer.path)))
  replies.recovery(state)
}

fn cleared(edit state: State, session: Session) -> Text {
  spec before = old state.printer
  claim never panics
  claim if is_valid(old state) { is_valid(state) }
  claim succeeds == if before.jam is none { before.steps == 0 } else { session.has_instructions }
  claim if succeeds {
    told(state) == Told {
      ..told(old state),
      jam: none,
      acknowledged: before.jam?.kept else before.path.stacked,
    }
  } else {
    identical(state, old state)
  }

  // Removing the listed discards leaves the kept sheets as they were, and no others.
  claim if succeeds and before.jam is some(plan) {
    every pile: [Paper] {
      if describes(old state, pile) {
        left = without(pile, plan.discards(before.path))
        left == pile[..plan.kept] and describes(state, left)
      }
    }
  } else {
    keeps_the_pile(old state, state)
  }

  // The restart sequence that was listed is still owed, from step 1.
  claim owed(state) == owed(old state)
  claim if succeeds { state.printer.jam is none and state.printer.steps == 0 }

  state.printer.clear_jam(session.has_instructions)
  "OK"
}
