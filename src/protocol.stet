// Parses a line into a request. README.md lists the commands.
import ./job { CopyCount, Name, SheetNumber, Stop, Ticket }
import ./layout { Layout, PageCount }
import ./path { Shape, SheetCount }
import ./printer { Step }
import ./recovery { Report }
import ./refusal { Refusal }

pub type Request = query(Query) | command(Command) | hello(Shape) | printer(PrinterCommand)

pub type Query = status | sheet(SheetNumber) | recovery | job(Name) | jobs(from: SheetNumber)
pub type Command = submit(Ticket) | collect(SheetNumber) | cancel(Name, Stop) | rush(Name)
pub type PrinterCommand = next(Step) | acknowledge(SheetNumber) | jam(Report) | cleared

pub fn parse(line: [u8]) -> Request {
  claim never panics

  words = (line.utf8() else fail Refusal.unknown).words().list()
  if words.is_empty() { fail Refusal.unknown }
  parse_command(words[0], words[1..]) else fail Refusal.bad
}

// Fails if `word` isn't a command, and returns none if its arguments are wrong.
fn parse_command(word: Str, arguments: [Str]) -> Request? {
  match word {
    "STATUS" => if arguments.is_empty() { :query(:status) } else { none }
    "SHEET" => :query(:sheet(try parse_sheet(try only_word(arguments))))
    "RECOVERY" => if arguments.is_empty() { :query(:recovery) } else { none }
    "JOB" => :query(:job(try Name.of(try only_word(arguments))))
    "JOBS" => {
      from = if arguments.is_empty() { 1 } else { try parse_sheet(try only_word(arguments)) }
      :query(:jobs(from))
    }
    "SUBMIT" => :command(:submit(try parse_ticket(arguments)))
    "COLLECT" => :command(:collect(try parse_sheet(try only_word(arguments))))
    "CANCEL" => :command(try parse_cancel(arguments))
    "RUSH" => :command(:rush(try Name.of(try only_word(arguments))))
    "HELLO" => :hello(try parse_shape(arguments))
    "NEXT" => :printer(:next(try parse_step(try only_word(arguments))))
    "ACK" => :printer(:acknowledge(try parse_sheet(try only_word(arguments))))
    "JAM" => :printer(:jam(try parse_report(arguments)))
    "CLEARED" => if arguments.is_empty() { :printer(:cleared) } else { none }
    else => fail Refusal.unknown
  }
}

fn only_word(arguments: [Str]) -> Str? {
  [word] = arguments else return none
  word
}

fn parse_ticket(arguments: [Str]) -> Ticket? {
  [name, pages, copies, layout_word, ..] = arguments else return none
  is_stapled = match arguments[4..] {
    [] => false
    ["stapled"] => true
    else => return none
  }

  Ticket {
    name: try Name.of(name),
    pages: try PageCount.of(try pages.parse_digits(10)),
    copies: try CopyCount.of(try copies.parse_digits(10)),
    layout: try Layout.all.first_where(each => each.word == layout_word),
    is_stapled,
  }
}

fn parse_cancel(arguments: [Str]) -> Command? {
  match arguments {
    [name] => :cancel(try Name.of(name), :after_copy)
    [name, "now"] => :cancel(try Name.of(name), :now)
    else => none
  }
}

fn parse_shape(arguments: [Str]) -> Shape? {
  [capacity_word, duplex_word] = arguments else return none
  capacity = try SheetCount.of(try capacity_word.parse_digits(10))
  duplex = try SheetCount.of(try duplex_word.parse_digits(10))
  if duplex <= capacity { Shape { capacity, duplex } } else { none }
}

fn parse_report(arguments: [Str]) -> Report? {
  [top, ..] = arguments else return none
  damaged: SheetNumber? = match arguments[1..] {
    [] => none
    ["damaged", sheet] => try parse_sheet(sheet)
    else => return none
  }

  Report { top: try Size.of(try top.parse_digits(10)), damaged }
}

fn parse_sheet(word: Str) -> SheetNumber? { SheetNumber.of(try word.parse_digits(10)) }

fn parse_step(word: Str) -> Step? { Step.of(try word.parse_digits(10)) }
