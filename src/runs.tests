import ./samples { run_of }

// Reads a picture such as "bb.c", which has a letter for each minute's worker, or a dot for nobody.
fn drawn(picture: Str) -> List<Run> {
  var found = List<Run>(), start = 0
  for end in 1..=picture.size {
    if end < picture.size and picture[end] == picture[start] { continue }
    if picture[start] != '.' { found.push(run_of("{Char(picture[start])}", start, end)) }
    start = end
  }

  found
}

expect drawn("bb.cb") == [run_of("b", 0, 2), run_of("c", 3, 4), run_of("b", 4, 5)]

test "a new run shortens, splits or replaces the others" {
  expect adding([], run_of("c", 1, 2)) == drawn(".c")
  expect adding(drawn("bbbb"), run_of("c", 1, 2)) == drawn("bcbb")
  expect adding(drawn("bbd.ee"), run_of("c", 1, 5)) == drawn("bcccce")
}

test "one person's runs that touch become one" {
  expect adding(drawn(each("bcbb", "b.bb", "bbbb")), run_of("b", 1, 2)) == drawn("bbbb")
  expect adding(drawn("b...b"), run_of("b", 2, 3)) == drawn("b.b.b")
}

test "minutes that are taken out go back to the engineer" {
  left = without(drawn(".bbbc"), Span { start: 2, end: 4 })
  expect left == drawn(".b..c")
  expect filled(left, Span { start: 0, end: 6 }, "a") == drawn("abaaca")
  expect filled(drawn("bc"), Span { start: 0, end: 2 }, "a") == drawn("bc")
}

test "runs are cut down to a span, and those that only touch it go" {
  expect inside(drawn("bbccdd"), Span { start: 1, end: 5 }) == drawn(".bccd")
  expect inside(drawn("bbccdd"), Span { start: 2, end: 4 }) == drawn("..cc")
  expect inside(drawn(".bb"), Span { start: 0, end: 9 }) == drawn(".bb")
}
