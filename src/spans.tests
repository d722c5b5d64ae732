import ./samples { day }

fn days(after: Int, end: Int) -> Span { Span { after: day(after), end: :at(day(end)) } }

fn spans_of(added: [Span]) -> Spans {
  var spans = Spans()
  for span in added { spans.add(span) }
  spans
}

test "neither end is in a span, even where two meet" {
  spans = spans_of([days(1, 2), days(2, 3)])
  expect not spans.has(day(each(1, 2, 3)))
  expect spans.has(each(day(1) + 1us, day(2) - 1us, day(2) + 1us, day(3) - 1us))
}

test "spans that overlap are merged, and an empty one is left out" {
  spans = spans_of([days(8, 9), days(5, 7), days(1, 3), days(12, 11), days(2, 6)])
  expect spans.spans == [days(1, 7), days(8, 9)]
}

type Day = Int where 0 <= it <= 20

test "a moment is in the set just if it's in a span that was added" (added: List<(Day, Day?)>) {
  spans = spans_of(added.map(((after, end)) => Span {
    after: day(after),
    end: if end is some(number) { :at(day(number)) } else { :permanent },
  }))

  for half_days in -1..44 {
    time = day(0) + 12h * half_days
    expect spans.has(time)
      == added.any(((after, end)) => day(after) < time and time < day(end else 99))
  }
}
