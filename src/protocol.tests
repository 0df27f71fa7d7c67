test "a ticket is read back as it was written" (pages: PageCount, copies: CopyCount) {
  ticket = Ticket {
    name: "a-1",
    pages,
    copies,
    layout: each(Layout.all),
    is_stapled: each(true, false),
  }

  finish = if ticket.is_stapled { " stapled" } else { "" }
  expect parse("SUBMIT a-1 {pages} {copies} {ticket.layout.word}{finish}")
    == :command(:submit(ticket))
}

test "a ticket that's malformed or out of range is refused" {
  arguments = each(
    "",
    "a 1 1",
    "a 0 1 booklet",
    "a 1 0 booklet",
    "a -1 1 booklet",
    "a 100001 1 booklet",
    "a 1 100001 booklet",
    "a 99999999999999999999 1 booklet",
    "a 1 1 folded",
    "a 1 1 booklet glued",
    "a 1 1 booklet stapled twice",
    "a=b 1 1 booklet",
    "{"a".repeat(65)} 1 1 booklet",
  )
  expect parse("SUBMIT {arguments}") fails :bad
}

test "a printer's command that's malformed or out of range is refused" {
  line =
    each("HELLO", "HELLO 0 0", "HELLO 2 3", "HELLO 1001 1", "NEXT", "NEXT 0", "ACK 0", "ACK 1 2")
  expect parse(line) fails :bad
}

test "a jam report that's malformed or out of range is refused" {
  arguments = each("", "-1", "9223372036854775807", "3 2", "3 damaged", "3 damaged 0")
  expect parse("JAM {arguments}") fails :bad
}

test "a question about jobs that's malformed or out of range is refused" {
  line = each("JOB", "JOB a b", "JOB a=b", "JOBS 0", "JOBS x", "JOBS -1", "JOBS 1 2")
  expect parse(line) fails :bad
}

test "a cancel that's malformed is refused" {
  expect parse("CANCEL {each("", "a later", "a now now", "a=b", "a".repeat(65))}") fails :bad
}

test "a rush that's malformed is refused" {
  expect parse("RUSH {each("", "a now", "a/b", "a".repeat(65))}") fails :bad
}

expect parse("CANCEL now") == :command(:cancel("now", :after_copy))
expect parse("") fails :unknown
expect parse("submit a 1 1 booklet") fails :unknown

test "no line makes the parser panic" (line: List<u8>) {
  _ = parse(line) catch _ {}
}
