// Returns what the printer is offered for sheets such as "221", where 2 is a two-sided one. It
// acknowledges a sheet only when it's told to wait.
fn offers(sheets: Str, capacity: SheetCount, duplex: SheetCount) -> List<Text> {
  var path = Path.new(), words = List<Text>()
  path.reshape(Shape { capacity, duplex })
  loop {
    upcoming: Upcoming = match sheets.get(path.fed) {
      none => :nothing
      some('1') => :one_sided
      else => :two_sided
    }

    match path.take_side(upcoming) {
      :side(side) => words.push("{side.face.name[..1].upper_ascii()}{side.sheet}")
      :wait => {
        words.push("wait")
        path.acknowledge(path.stacked + 1)
      }
      :idle => return words
    }
  }
}

expect offers("22222", 9, 3).join(" ") == "F1 F2 F3 B1 F4 B2 F5 B3 B4 B5"
expect offers("22", 1, 1).join(" ") == "F1 B1 wait F2 B2"
expect offers("2222", 3, 2).join(" ") == "F1 F2 B1 F3 B2 wait F4 B3 B4"
expect offers("22112", 9, 3).join(" ") == "F1 F2 B1 B2 O3 O4 F5 B5"
expect offers("111", 2, 1).join(" ") == "O1 O2 wait O3"
expect offers("", 2, 1).is_empty()

test "waiting doesn't change the order of the sides" (two_sided: List<Bool>) {
  sheets = two_sided.map(is_two_sided => if is_two_sided { "2" } else { "1" }).join("")
  duplex = each(1..4)
  expect offers(sheets, duplex + each(0..3), duplex).filter(word => word != "wait")
    == offers(sheets, max_capacity, duplex).filter(word => word != "wait")
}

test "a sheet can't be acknowledged without its back, and the printer can't change around it" {
  var path = Path.new()
  expect path.take_side(:two_sided) == :side(Side { sheet: 1, face: :front })
  expect path.acknowledge(1) fails :unfinished
  expect path.reshape(Shape { capacity: 2, duplex: 1 }) fails :busy

  expect path.take_side(:nothing) == :side(Side { sheet: 1, face: :back })
  path.acknowledge(1)
  path.reshape(Shape { capacity: 2, duplex: 1 })
}

test "a restart finishes the discarded sheets before it begins another" {
  var path = Path.new()
  path.reshape(Shape { capacity: 9, duplex: 3 })
  for _ in 0..2 { _ = path.take_side(:two_sided) }
  path.restart_after(0)
  expect path.reshape(Shape { capacity: 9, duplex: 1 }) fails :busy

  for (sheet, face) in [(1, Face.front), (2, :front), (1, :back), (2, :back), (3, :front)] {
    expect path.take_side(:two_sided) == :side(Side { sheet, face })
  }
}
