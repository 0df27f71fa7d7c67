// A model of the printer and its paper, which knows only the lines of the protocol. It's written
// from the spec, and shares no logic with the spool.
import ./protocol

type Few = Int where 0 <= it <= 8
type Kind = one_sided | two_sided | booklet
data Order { pages: Few, copies: Few, kind: Kind, is_stapled: Bool }

type Event =
  | submit(Order)
  | submit_again(job: Few)
  | cancel(Cancel)
  | rush(job: Few)
  | print(sides: Few)
  | ask_again
  | land(sheets: Few)
  | acknowledge
  | collect
  | jam(Jam)
  | call_in(duplex: Few, spare: Few)

data Cancel { job: Few, is_now: Bool }

data Jam {
  takes_a_side: Bool,      // It takes one more side, which never gets onto the paper.
  pushed_out: Few,         // This many sheets go into the tray as they are.
  damage_depth: Few?,      // This far down the tray, a sheet is damaged.
  cancel: Cancel? = none,  // Someone cancels a job before the jam is cleared.
  rush: Few? = none,       // Someone rushes this job before the jam is cleared.
}

// `ink` is what's printed on the sheet, as in "job=a front=4,1 back=2,3 staple".
data Sheet { number: Int, ink: Text }

// `restart` is the sheet to go back to if this one is lost.
data Wanted { ink: Text, restart: Int, ends_a_copy: Bool }

data Submitted {
  name: Text,
  ticket: Text,
  first_sheet: Int,
  last_sheet: Int,
  is_canceled: Bool = false,
}

fn Submitted.sheets(self) -> Text { "sheets={@first_sheet}-{@last_sheet}" }

type Room {
  state: State = State.new(),
  capacity: Int,
  duplex: Int,
  wanted: List<Wanted> = [],
  jobs: List<Submitted> = [],
  tray: List<Sheet> = [],  // This includes the sheets that were collected.
  inside: List<Sheet> = [],
  promised: List<Text> = [],  // what's left of the restart sequence
  taken: List<Text> = [],  // the SIDE lines since the last jam
  owed: Set<Int> = Set(),  // the sheets that were thrown away, and don't have all their sides again
  begun: Set<Int> = Set(),  // the sheets that NEXT has ever given a side of
  session: Session = Session(0),
  step: Int = 1,
  acknowledged: Int = 0,
  collected: Int = 0,
}

// Hands a line to the spool as talk.stet would, with no network or disk. Each HELLO comes on a new
// connection, which the printer stays on if it's accepted.
fn Room.ask(edit self, line: Str) -> Text {
  request = protocol.parse(line)
  reply = match request {
    :command(command) => run(edit @state, command)
    :hello(shape) => {
      newer = Session(@session.connection_number + 1)
      status = call_in(edit @state, newer, shape)
      @session = newer
      status
    }
    :printer(command) => run_for_printer(edit @state, @session, command)
    :query(:status) => replies.status(@state)
    :query(:sheet(sheet)) => replies.sheet(@state, sheet)
    :query(:recovery) => replies.recovery(@state)
    :query(:job(name)) => replies.job(@state, name)
    :query(:jobs(from)) => replies.jobs(@state, from)
  }

  @session.record_accepted(request)
  reply
}

fn number_in(word: Str) -> Int {
  word.cut_last('=').1?.to_int() else panic("no number in {word}")
}

// ## What was asked for

fn one_copy(kind: Kind, page_count: Int) -> List<Text> {
  var pages: List<Text> = List.filled_by(page_count, i => "{i + 1}"), sheets = List<Text>()
  multiple = match kind {
    :one_sided => 1
    :two_sided => 2
    :booklet => 4
  }

  while pages.size % multiple != 0 { pages.push("blank") }

  while not pages.is_empty() {
    first = pages.remove(0)
    sheets.push(match kind {
      :one_sided => "only={first}"
      :two_sided => "front={first} back={pages.remove(0)}"
      :booklet => {
        second = pages.remove(0)
        outer = pages.split_off(pages.size - 2)
        "front={outer[1]},{first} back={second},{outer[0]}"
      }
    })
  }

  sheets
}

fn Room.submit(edit self, order: Order) {
  // A removed job's name is used again.
  names = List.filled_by(@jobs.size + 1, at => "job-{at}")
  name = names.first_where(free => @jobs.all(job => job.name != free)) else panic("one is spare")
  pages = order.pages + 1
  copies = order.copies % 3 + 1
  first = @wanted.size + 1
  for _ in 0..copies {
    set_start = @wanted.size + 1
    sheets = one_copy(order.kind, pages)
    for at, faces in sheets {
      ends_a_copy = at == sheets.size - 1
      staple = if order.is_stapled and ends_a_copy { " staple" } else { "" }
      restart = if order.is_stapled { set_start } else { set_start + at }
      @wanted.push(Wanted { ink: "job={name} {faces}{staple}", restart, ends_a_copy })
    }
  }

  finish = "{order.kind.name.replace("_", "-")}{if order.is_stapled { " stapled" } else { "" }}"
  ticket = "{name} {pages} {copies} {finish}"
  job = Submitted { name, ticket, first_sheet: first, last_sheet: @wanted.size }
  expect @ask("SUBMIT {ticket}") == "OK {job.sheets()}"
  @jobs.push(job)
}

// A client that lost its reply repeats a job, which may be anywhere short of being collected.
fn Room.submit_again(edit self, choice: Size) {
  waiting = @jobs.filter(job => job.last_sheet > @collected)
  if waiting.is_empty() { return }
  job = waiting[choice % waiting.size]
  if job.is_canceled {
    expect @ask("SUBMIT {job.ticket}") fails :canceled
  } else {
    expect @ask("SUBMIT {job.ticket}") == "OK {job.sheets()}"
  }
}

fn Room.cancel(edit self, cancel: Cancel) {
  if @jobs.is_empty() { return }
  at = cancel.job % @jobs.size
  job = @jobs[at]
  request = "CANCEL {job.name}{if cancel.is_now { " now" } else { "" }}"
  if job.last_sheet <= @collected {
    expect @ask(request) fails :missing
    return
  }

  own = @begun.keys().filter(sheet => job.first_sheet <= sheet <= job.last_sheet)
  last_begun = own.max() else {
    @drop_sheets(job.first_sheet, job.last_sheet)
    _ = @jobs.remove(at)
    expect @ask(request) == "OK removed"
    expect @ask(request) fails :missing
    return
  }

  var last = last_begun
  while not cancel.is_now and last < job.last_sheet and not @wanted[last - 1].ends_a_copy {
    last += 1
  }

  @drop_sheets(last + 1, job.last_sheet)
  @jobs[at].last_sheet = last
  if last < job.last_sheet { @jobs[at].is_canceled = true }
  for _ in 0..2 { expect @ask(request) == "OK {@jobs[at].sheets()}" }
}

// Nobody wants these sheets any more, and the ones after them move up.
fn Room.drop_sheets(edit self, first: Int, last: Int) {
  count = last - first + 1
  @wanted.remove_range(first - 1, last)
  for edit later in @wanted[first - 1..] { later.restart -= count }
  for edit job in @jobs {
    if job.first_sheet > last {
      job.first_sheet -= count
      job.last_sheet -= count
    }
  }
}

fn Room.rush(edit self, choice: Size) {
  if @jobs.is_empty() { return }
  at = choice % @jobs.size
  job = @jobs[at]
  request = "RUSH {job.name}"
  if job.last_sheet <= @collected {
    expect @ask(request) fails :missing
    return
  }

  if @begun.any(sheet => job.first_sheet <= sheet <= job.last_sheet) {
    expect @ask(request) fails :busy
    return
  }

  // It passes one job at a time, until it comes to the printer's, or to one with discards to redo.
  var place = at
  fed = @tray.size + @inside.size
  while @jobs.get(place - 1) is some(ahead) {
    if ([fed] + @owed.keys()).any(sheet => ahead.first_sheet <= sheet <= ahead.last_sheet) { break }
    @swap_with_next(place - 1)
    place -= 1
  }

  for _ in 0..2 { expect @ask(request) == "OK {@jobs[place].sheets()}" }
}

fn Room.swap_with_next(edit self, at: Int) {
  was_wanted = copy @wanted
  var next = @jobs[at].first_sheet
  @jobs.swap(at, at + 1)
  for edit job in @jobs[at..at + 2] {
    shift = next - job.first_sheet
    for sheet in was_wanted[job.first_sheet - 1..job.last_sheet] {
      @wanted[next - 1] = Wanted { ..sheet, restart: sheet.restart + shift }
      next += 1
    }

    job.first_sheet += shift
    job.last_sheet += shift
  }
}

fn Room.check_status(edit self) {
  counts = "collected={@collected} stacked={@acknowledged} fed={@tray.size + @inside.size}"
  expect @ask("STATUS")
    == "STATUS running {counts} requested={@wanted.size} next={@step} shape={@capacity},{@duplex}"
}

// The sheets up to `good` are acknowledged, and aren't about to be thrown away.
fn Room.check_jobs(edit self, good: Int) {
  var listing = ""
  for job in copy @jobs {
    if job.last_sheet <= @collected {
      expect @ask("JOB {job.name}") fails :missing
      continue
    }

    is_begun = @begun.any(sheet => job.first_sheet <= sheet <= job.last_sheet)
    progress = if not is_begun {
      "queued"
    } else if job.last_sheet <= good {
      "done"
    } else {
      "printing"
    }

    line =
      "JOB {job.ticket} {job.sheets()} {progress}{if job.is_canceled { " canceled" } else { "" }}"
    expect @ask("JOB {job.name}") == line
    listing.add("{line}\n")
  }

  expect @ask("JOBS") == "{listing}END"
}

fn Room.check_sheets(edit self) {
  for number in 1..=@wanted.size + 1 {
    if @collected < number <= @wanted.size {
      reply = @ask("SHEET {number}")
      words = reply.words().list()
      expect "{words[2]} {words[5..].join(" ")}" == @wanted[number - 1].ink
    } else {
      expect @ask("SHEET {number}") fails :missing
    }
  }
}

// ## The printer

fn Room.call_in(edit self, duplex: Int, capacity: Int) {
  is_busy = not @owed.is_empty() or @tray.size + @inside.size > @acknowledged
  if is_busy and (duplex, capacity) != (@duplex, @capacity) {
    expect @ask("HELLO {capacity} {duplex}") fails :busy
    return
  }

  expect @ask("HELLO {capacity} {duplex}").ends_with(" next={@step} shape={capacity},{duplex}")
  @duplex = duplex
  @capacity = capacity
}

// How the reply to NEXT should begin. A sheet is fed whenever the loop lets it, and otherwise the
// oldest in the loop gets its back.
fn Room.due(self) -> Text {
  in_loop = @inside.filter(sheet => not is_finished(sheet))
  next = @tray.size + @inside.size + 1
  if @wanted.get(next - 1) is some(wanted) and (@owed.is_empty() or @owed.has(next)) {
    fits = if wanted.ink.contains("only=") { in_loop.is_empty() } else { in_loop.size < @duplex }
    is_full = next - 1 - @acknowledged == @capacity  // The spool can't see a sheet land.
    if fits {
      return if is_full { "WAIT" } else { "SIDE {@step} sheet={next} " }
    }
  }

  if in_loop.first() is some(oldest) { "SIDE {@step} sheet={oldest.number} " } else { "IDLE" }
}

// Returns false if there was no side to take.
fn Room.take_side(edit self, is_printed: Bool = true) -> Bool {
  line = @ask("NEXT {@step}")
  expect line.starts_with(@due())
  if line == "WAIT" or line == "IDLE" { return false }
  expect @ask("NEXT {@step}") == line
  if not @promised.is_empty() { expect @promised.remove(0) == line }
  @taken.push(line)
  @step += 1

  words = line.words().list()
  number = number_in(words[2])
  @begun.add(number)
  ink = if is_printed { words[6..].join(" ") } else { "{words[6].cut('=').0}=unprinted" }
  if words[6].starts_with("back") {
    at = @inside.find_where(sheet => not is_finished(sheet)) else panic("the loop is empty")
    expect @inside[at].number == number
    @inside[at].ink.add(" {ink}")
  } else {
    @inside.push(Sheet { number, ink: "{words[3]} {ink}" })
    expect @inside.size <= @capacity
  }

  expect @owed.is_empty() or @owed.has(number)
  if not words[6].starts_with("front") { @owed.swap_remove(number) }
  true
}

// The spool can't know that any side has arrived until its sheet is acknowledged.
fn Room.ask_again(edit self) {
  for at, line in copy @taken {
    if number_in(line.words().list()[2]) > @acknowledged {
      expect @ask("NEXT {at + 1}") == line
    } else {
      expect @ask("NEXT {at + 1}") fails :step
    }
  }
}

fn is_finished(sheet: Sheet) -> Bool { sheet.ink.contains("only=") or sheet.ink.contains("back=") }

// Any finished sheet can come out, so one that was sent too early would overtake the loop.
fn Room.land(edit self) {
  if @inside.find_where(is_finished) is some(at) { @tray.push(@inside.remove(at)) }
}

fn Room.acknowledge(edit self) {
  top = @tray.last()?.number else return
  expect @ask("ACK {top}") == "OK"
  @acknowledged = top
}

fn Room.collect(edit self) {
  @collected = @jobs.last_where(job => job.last_sheet <= @acknowledged)?.last_sheet else return
  expect @ask("COLLECT {@collected}") == "OK"
}

fn Room.jam(edit self, jam: Jam) {
  if jam.takes_a_side { _ = @take_side(is_printed: false) }
  for _ in 0..min(jam.pushed_out, @inside.size) { @tray.push(@inside.remove(0)) }

  var report = "JAM {@tray.size}", first_lost = @acknowledged + 1
  if jam.damage_depth is some(depth) and @tray.size - depth > @collected {
    damaged = @tray.size - depth
    @tray[damaged - 1].ink.add(" crumpled")
    report.add(" damaged {damaged}")
    first_lost = min(first_lost, damaged)
  }

  instructions = @ask(report)
  if jam.cancel is some(cancel) { @cancel(cancel) }
  if jam.rush is some(job) { @rush(job) }
  expect @ask(report) == instructions
  expect @ask("RECOVERY") == instructions
  lines = instructions.lines()
  @promised = lines.filter(line => line.starts_with("SIDE")).map(line => "{line}")
  discarded =
    lines.filter(line => line.starts_with("DISCARD")).flat_map(line => @discard(line, first_lost))

  // The printer is empty, the tray is right, and no more was thrown away than had to be.
  expect @inside.is_empty()
  expect @tray.map(sheet => sheet.ink) == @wanted[..@tray.size].map(sheet => sheet.ink)
  expect @tray.size + 1 == (@wanted.get(first_lost - 1)?.restart else first_lost)

  // The sequence has every side of these discards and of any that an earlier jam left to redo,
  // and no other.
  @owed.extend(discarded)
  resent = @promised.map(line => number_in(line.words().list()[2]))
  expect resent.sorted() == @owed.keys()
    .sorted()
    .flat_map(
      number => List.filled(if @wanted[number - 1].ink.contains("only=") { 1 } else { 2 }, number)
    )

  expect lines[0] == "RECOVERY keep={@tray.size}"
  expect lines.first_where(line => line.starts_with("RESEND")).map(line => "{line}")
    == @owed.keys().max().map(last => "RESEND sheets={@tray.size + 1}-{last}")

  @check_jobs(good: @tray.size)
  for _ in 0..2 { expect @ask("CLEARED") == "OK" }
  @step = 1
  @taken = []
  @acknowledged = @tray.size
}

// Follows one instruction, and returns the sheets that it named.
fn Room.discard(edit self, line: Str, first_lost: Int) -> List<Int> {
  ["DISCARD", place, range, reason] = line.words().list() else panic("can't read {line}")
  (first, last) = range.cut('-')
  edit pile = if place == "tray" { @tray } else { @inside }
  var numbers = List<Int>()
  for number in number_in(first)..=(last?.to_int() else panic("can't read {line}")) {
    at = pile.find_where(sheet => sheet.number == number) else panic("it isn't there")
    expect reason == fault_of(pile.remove(at), @acknowledged, first_lost)
    numbers.push(number)
  }

  numbers
}

// Why a sheet has to go. A side counts once it's taken, even if it never got onto the paper.
fn fault_of(sheet: Sheet, acknowledged: Int, first_lost: Int) -> Text {
  if not is_finished(sheet) { return "one-side" }
  if sheet.number > acknowledged { return "unacknowledged" }
  if sheet.ink.contains("crumpled") { return "damaged" }
  if sheet.number > first_lost { "above-damage" } else { "spoiled-set" }
}

// ## Runs

fn check_run(duplex: Int, capacity: Int, events: [Event]) {
  var room = Room { capacity, duplex }
  room.call_in(duplex, capacity)
  for event in events {
    match event {
      :submit(order) => room.submit(order)
      :submit_again(job) => room.submit_again(job)
      :cancel(cancel) => room.cancel(cancel)
      :rush(job) => room.rush(job)
      :print(sides) => for _ in 0..sides { _ = room.take_side() }
      :ask_again => room.ask_again()
      :land(sheets) => for _ in 0..sheets { room.land() }
      :acknowledge => room.acknowledge()
      :collect => room.collect()
      :jam(jam) => room.jam(jam)
      :call_in(new_duplex, spare) => room.call_in(new_duplex + 1, new_duplex + 1 + spare)
    }

    room.check_status()
    room.check_jobs(good: room.acknowledged)
  }

  room.check_sheets()

  // Each round has to bring out a sheet, or the printer is stuck.
  for _ in 0..room.wanted.size - room.acknowledged {
    while room.take_side() {}
    room.land()
    room.acknowledge()
  }

  expect room.tray.map(sheet => sheet.ink) == room.wanted.map(sheet => sheet.ink)
  expect room.inside.is_empty() and room.promised.is_empty()
  expect room.ask("NEXT {room.step}") == "IDLE"
}

test "whatever happens, the tray ends up with every sheet once and in order" (
  duplex: Few,
  spare: Few,
  first: Order,
  events: List<Event>,
) {
  check_run(duplex + 1, duplex + 1 + spare, [Event.submit(first)] + events)
}

// Four jobs of mixed layouts, and the printing of their first sides.
fn mixed_queue(is_stapled: Bool, sides: Int) -> List<Event> {
  var events =
    Kind.all.reversed().map(kind => Event.submit(Order { pages: 4, copies: 1, kind, is_stapled }))
  events.push(:submit(Order { pages: 2, copies: 0, kind: :two_sided, is_stapled }))
  for _ in 0..sides { events.extend([:acknowledge, :land(1), :print(1)]) }
  events
}

test "a jam at any side of a mixed queue is recovered from, and so is another in the restart" {
  var events = mixed_queue(each(true, false), each(0..35))
  jam = Jam {
    takes_a_side: each(true, false),
    pushed_out: each(0, 2),
    damage_depth: each<Few?>(none, 3),
  }

  events.extend([:jam(jam), :print(each<Few>(0, 1, 4)), :land(1), :acknowledge, :jam(jam)])
  events.push(:call_in(0, 0))
  check_run(3, 5, events)
}

test "any job can be canceled at any side of a mixed queue, before, during or after a jam" {
  var events = mixed_queue(is_stapled: true, each(0..35))
  cancel = Cancel { job: each<Few>(0, 1, 2, 3), is_now: each(true, false) }
  jam = Jam { takes_a_side: false, pushed_out: 1, damage_depth: 1 }
  events.append(
    each<List<Event>>(
      [:cancel(cancel), :print(3), :land(3), :acknowledge, :jam(jam)],
      [:jam(Jam { ..jam, cancel })],
      [:jam(jam), :print(1), :cancel(cancel), :ask_again],
    )
  )
  check_run(3, 5, events)
}

test "any job can be rushed at any side of a mixed queue, before, during or after a jam" {
  var events = mixed_queue(is_stapled: true, each(0..35))
  events.push(:submit(Order { pages: 0, copies: 0, kind: :one_sided, is_stapled: false }))
  rush = each<Few>(0, 1, 2, 3, 4)
  jam = Jam { takes_a_side: false, pushed_out: 1, damage_depth: 1 }
  events.append(
    each<List<Event>>(
      [:collect, :rush(rush), :print(3), :land(3), :acknowledge, :jam(jam)],
      [:jam(Jam { ..jam, rush })],
      [:collect, :jam(jam), :rush(rush)],
      [:jam(jam), :print(1), :rush(rush), :ask_again],
      [:jam(jam), :jam(Jam { ..jam, rush })],
    )
  )
  check_run(3, 5, events)
}
