// Parses a line into a request. README.md lists the commands.
import ./job { CopyCount, Name, SheetNumber, Stop, Ticket }
import ./layout { Layout, PageCount }
import ./path { Shape, SheetCount }
import ./printer { Step }
import ./recovery { Report }
import ./refusal { Refusal }

pub type Request = query(Query) | command(Command) | hello(Shape) | printer(PrinterCommand)

pub type Query = status | sheet(SheetNumber) | recovery | job(Name) | jobs(from: SheetNumber)
pub type Command = submit(Ticket) | collect(SheetNumber) | cancel(Name, Stop) | rush(Name)
pub type PrinterCommand = next(Step) | acknowledge(SheetNumber) | jam(Report) | cleared

pub fn parse(line: [u8]) -> Request {
  claim never panics

  words = (line.utf8() else fail Refusal.unknown).words().list()
  if words.is_empty() or not is_command(words[0]) { fail Refusal.unknown }
  parse_words(words) else fail Refusal.bad
}

fn is_command(word: Str) -> Bool {
  word is "STATUS" | "SHEET" | "RECOVERY" | "SUBMIT" | "COLLECT" | "HELLO" | "NEXT" | "ACK" | "JAM"
    | "CLEARED" | "JOB" | "JOBS" | "CANCEL" | "RUSH"
}

fn parse_words(words: [Str]) -> Request? {
  match words {
    ["STATUS"] => :query(:status)
    ["SHEET", sheet] => :query(:sheet(try parse_sheet(sheet)))
    ["RECOVERY"] => :query(:recovery)
    ["JOB", name] => :query(:job(try Name.of(name)))
    ["JOBS"] => :query(:jobs(1))
    ["JOBS", sheet] => :query(:jobs(try parse_sheet(sheet)))
    ["SUBMIT", ..] => :command(:submit(try parse_ticket(words[1..])))
    ["COLLECT", sheet] => :command(:collect(try parse_sheet(sheet)))
    ["CANCEL", name] => :command(:cancel(try Name.of(name), :after_copy))
    ["CANCEL", name, "now"] => :command(:cancel(try Name.of(name), :now))
    ["RUSH", name] => :command(:rush(try Name.of(name)))
    ["HELLO", capacity, duplex] => :hello(try parse_shape(capacity, duplex))
    ["NEXT", step] => :printer(:next(try Step.of(try step.parse_digits(10))))
    ["ACK", sheet] => :printer(:acknowledge(try parse_sheet(sheet)))
    ["JAM", ..] => :printer(:jam(try parse_report(words[1..])))
    ["CLEARED"] => :printer(:cleared)
    else => none
  }
}

fn parse_ticket(arguments: [Str]) -> Ticket? {
  [name, pages, copies, layout_word, ..] = arguments else return none
  is_stapled = match arguments[4..] {
    [] => false
    ["stapled"] => true
    else => return none
  }

  Ticket {
    name: try Name.of(name),
    pages: try PageCount.of(try pages.parse_digits(10)),
    copies: try CopyCount.of(try copies.parse_digits(10)),
    layout: try Layout.all.first_where(each => each.word == layout_word),
    is_stapled,
  }
}

fn parse_shape(capacity_word: Str, duplex_word: Str) -> Shape? {
  capacity = try SheetCount.of(try capacity_word.parse_digits(10))
  duplex = try SheetCount.of(try duplex_word.parse_digits(10))
  if duplex <= capacity { Shape { capacity, duplex } } else { none }
}

fn parse_report(arguments: [Str]) -> Report? {
  [top, ..] = arguments else return none
  damaged: SheetNumber? = match arguments[1..] {
    [] => none
    ["damaged", sheet] => try parse_sheet(sheet)
    else => return none
  }

  Report { top: try Size.of(try top.parse_digits(10)), damaged }
}

fn parse_sheet(word: Str) -> SheetNumber? { SheetNumber.of(try word.parse_digits(10)) }
