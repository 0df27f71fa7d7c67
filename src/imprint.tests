import ./layout { Layout }

// The sides that have a staple, in two copies of five pages that begin at sheet 11.
fn staples(layout: Layout, is_stapled: Bool) -> List<Text> {
  job = Job {
    ticket: Ticket { name: "a", pages: 5, copies: 2, layout, is_stapled },
    first_sheet: 11,
  }

  var sides = List<Text>()
  for sheet in job.first_sheet..=job.last_sheet() {
    for face in layout.faces() {
      if of(job, sheet, face).has_staple { sides.push("{face.name} {sheet}") }
    }
  }

  sides
}

expect staples(:one_sided, is_stapled: true) == ["only 15", "only 20"]
expect staples(:two_sided, is_stapled: true) == ["back 13", "back 16"]
expect staples(:booklet, is_stapled: true) == ["back 12", "back 14"]
expect Layout.all.all(layout => staples(layout, is_stapled: false).is_empty())
