// Every face of one copy, with 0 for a blank.
fn all_faces(layout: Layout, pages: PageCount) -> List<List<Int>> {
  var faces = List<List<Int>>()
  for leaf in 1..=layout.sheets_for(pages) {
    for face in layout.faces() {
      faces.push(layout.pages_on(pages, leaf, face).map(page => page else 0))
    }
  }

  faces
}

expect all_faces(:one_sided, 3) == [[1], [2], [3]]
expect all_faces(:two_sided, 3) == [[1], [2], [3], [0]]
expect all_faces(:booklet, 1) == [[0, 1], [0, 0]]
expect all_faces(:booklet, 6) == [[0, 1], [2, 0], [6, 3], [4, 5]]
expect all_faces(:booklet, 8) == [[8, 1], [2, 7], [6, 3], [4, 5]]

test "a booklet reads in order once its sheets are nested and folded" {
  pages = each(1..42)

  // Start at the center, and wrap each sheet around those that are inside it.
  var booklet = List<Int>()
  for sheet in all_faces(:booklet, pages).chunks(2).list().reversed() {
    [[back_cover, cover], [inside_cover, inside_back_cover]] = sheet else panic("it isn't a sheet")
    booklet = [cover, inside_cover] + booklet + [inside_back_cover, back_cover]
  }

  expect booklet == List.filled_by(pages, i => i + 1) + List.filled(booklet.size - pages, 0)
  expect booklet.size - pages < 4
}
