fn spans(pairs: [(Int, Int)]) -> List<Span> { pairs.map(((start, end)) => Span { start, end }) }

const night = Span { start: 0, end: 600 }

test "three short incidents leave less sleep than one long one" {
  three_short = spans([(420, 430), (120, 130), (270, 280)])
  expect minutes_worked(three_short, night) == 30
  expect longest_stretch(three_short, night) == Span { start: 430, end: 600 }
  expect first_stretch(three_short, 0, 480) == Span { start: 430, end: 910 }

  one_long = spans([(0, 120)])
  expect minutes_worked(one_long, night) == 120
  expect longest_stretch(one_long, night) == Span { start: 120, end: 600 }
  expect first_stretch(one_long, 0, 480) == Span { start: 120, end: 600 }
}

test "overlapping, nested and repeated incidents count each minute once" {
  work = spans([(100, 160), (140, 200), (110, 120), (100, 160), (200, 210)])
  expect minutes_worked(work, night) == 110
  expect longest_stretch(work, night) == Span { start: 210, end: 600 }
}

test "only the part of an incident that's in the night counts" {
  work = spans([(-30, 15), (590, 640)])
  expect minutes_worked(work, night) == 25
  expect longest_stretch(work, night) == Span { start: 15, end: 590 }
}

test "a night may have no work, or no quiet" {
  expect longest_stretch([], night) == night
  expect longest_stretch(spans([(-5, 300), (300, 605)]), night) is none
}

test "work in a rest's last minute starts it over, and work just after it doesn't" {
  expect first_stretch(spans([(100, 130), (609, 615)]), 0, 480).end == 1_095
  expect first_stretch(spans([(100, 130), (610, 615)]), 0, 480).end == 610
}
