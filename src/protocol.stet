// Parses a line into a request. README.md lists the commands.
import ./job { CopyCount, Name, SheetNumber, Ticket }
import ./layout { Layout, PageCount }
import ./refusal { Refusal }

pub type Request = submit(Ticket) | sheet(SheetNumber)

pub fn parse(line: [u8]) -> Request {
  words = (line.utf8() else fail Refusal.unknown).words().list()
  command = words.first() else fail Refusal.unknown
  arguments = words[1..]
  request: Request? = match command {
    "SUBMIT" => parse_ticket(arguments).map(ticket => Request.submit(ticket))
    "SHEET" => parse_one_sheet(arguments).map(sheet => Request.sheet(sheet))
    else => fail Refusal.unknown
  }

  request else fail Refusal.bad
}

fn parse_ticket(arguments: [Str]) -> Ticket? {
  [name, pages, copies, layout_word, ..] = arguments else return none
  is_stapled = match arguments[4..] {
    [] => false
    ["stapled"] => true
    else => return none
  }

  Ticket {
    name: try Name.of(name),
    pages: try PageCount.of(try pages.parse_digits(10)),
    copies: try CopyCount.of(try copies.parse_digits(10)),
    layout: try Layout.all.first_where(each => each.word == layout_word),
    is_stapled,
  }
}

fn parse_one_sheet(arguments: [Str]) -> SheetNumber? {
  [word] = arguments else return none
  SheetNumber.of(try word.parse_digits(10))
}
