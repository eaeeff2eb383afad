test "a lesson may end at midnight, but not run past it" {
  eleven = on_the_clock(23 * 60)
  expect Span.lasting(eleven, 60) == Span { start: 1380, end: 1440 }
  expect Span.lasting(eleven, 65) is none
}

test "lessons that only touch don't overlap" {
  first = Span { start: 900, end: 930 }
  expect not first.overlaps(Span { start: 930, end: 960 })
  expect not first.overlaps(Span { start: 870, end: 900 })
  expect first.overlaps(Span { start: 925, end: 960 })
  expect first.overlaps(Span { start: 905, end: 920 })
}

expect Span { start: 5, end: 725 }.in_words() == "12:05 AM to 12:05 PM"
